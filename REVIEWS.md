# Reviews
Bugs 1 to 4 below have since been fixed, and the owner has settled questions 1 to 5. README.md says what holds today.

## 2027-01-09, at 9de5042
No wrong answer was found. `make_way` is far too slow on two kinds of input.

### What was tried
- Both calls agreed, in every placement, move, backlog and spare, with a separate model written from the tickets and NOTES.md, on 280,000 drawn plans. Those had all four directions, many ties, zeros, `unlimited`, extreme priorities, and tiny quantities among huge ones. In 16,000 of them, unserved work took room that returns had left.
- Empty and bad input, and totals at and past the largest Int, gave the right answers.
- Over 900 years within the stated limits were timed, and some longer plans. The times below are from `stet build`, on four cores.

### Bug 1: a year within the stated limits takes 80 s
The input has 365 periods, 10,000 amounts, limits of up to seven, and 9.9% more work than capacity. Quantities are seconds of a day. Each day is mostly taken by a standing job, and the last 30 aren't booked yet.

```stet
var rng = random.new(1)
standing = List.filled_by(335, home => Amount { quantity: 83_000, home, priority: 30 })
flexible = List.filled_by(6_700, i => Amount {
  quantity: 1 + rng.below(340), home: i % 335, priority: 20,
  max_early: 7, max_late: 7, is_divisible: true,
})
large = List.filled_by(1_000, _ => Amount {
  quantity: 4_700 + rng.below(2_000), home: rng.below(335), priority: rng.below(10),
  max_early: 7, max_late: 7,
})
small = List.filled_by(1_965, _ => Amount {
  quantity: 1 + rng.below(10), home: rng.below(335), priority: rng.below(10),
})
amounts = standing + flexible + large + small
rescue = overflow.make_way(List.filled(365, 86_400), amounts, :later_then_earlier)
```

- **Right:** a few seconds at most. The ticket "Make way for work that would be lost" (5334be9) asks that of such a year, and README.md says that the slowest one drawn took about two.
- **Seen:** 80 s. With 10 added to each priority in `small`, it takes 3.7 s, and gives the same number of moves (79,211) and of unserved amounts (981). Of 24 other years of this kind, 13 took over 15 s, some with `:later` alone, and 6 were stopped after a minute.

### Bug 2: whole amounts with no limits take minutes in a long plan
The input is a year by the hour, with about a tenth more work than capacity.

```stet
var rng = random.new(1)
amounts = List.filled_by(100_000, _ => Amount {
  quantity: 1 + rng.below(40), home: rng.below(8_760), priority: rng.below(10),
  max_early: overflow.unlimited, max_late: overflow.unlimited,
})
rescue = overflow.make_way(List.filled(8_760, 212), amounts, :later_then_earlier)
```

- **Right:** seconds. No time is promised at this size, but the input is ordinary and there are only 3,061 moves to make. A like plan takes 1.2 s if half of its amounts are divisible, and 0.15 s with limits of up to seven.
- **Seen:** 172 s, and 43 s with `:later`, where `spill` takes under 0.05 s. A like plan of 3,650 periods and 30,000 amounts takes 13 s.

### For the owner to decide
These follow the tickets, or are gaps that README.md or NOTES.md names, but they could hurt a user. The direction is `:later`, and an amount has home 0, priority 0 and limits of 0, and can't be split, unless it says otherwise.

1. **Should the rounds be played again after the returns?** Work can expire though one move would now save it. Take capacities [8, 5, 0, 5, 5, 8]. A is 8, priority 5, late 5; B is 4; C is 4, priority 4, late 1; D is 5, priority 3, late 3; E is 5, home 2, priority 1, late 1; and F is 5, home 2, late 2. D's return empties period 3, and F, which was already served, returns to it from period 4. So the more urgent E expires, and period 4 ends up empty. Had F stayed, all would have been served. This goes with the open question in NOTES.md.
2. **Should a chain be able to move two amounts that can't be split?** Take capacities [8, 8, 8]. A is 8, priority 2, late 1; B is 8, home 1, late 1; and C is 8, priority 1. C expires and period 2 stays empty, though moving B and then A would serve all three.
3. **Is the cost of many passes of returns acceptable in long plans?** Take "a pass each" in test/returns.stet, with a unit of 2, and add a last period that's filled by whole amounts of 100, with home 0, priority -5 and no late limit. With 361 returns and 9,600 of those amounts, it takes 0.37 s, about as README.md says. With 3,650 and 30,000 it takes 12 s, and with 8,756 and 90,000 it takes 103 s. That input was built to be slow.

## 2027-01-09, at 29e1b6e
This second look at the same code found no wrong answer either. `make_way` is far too slow on two more kinds of input. The bugs and questions above still stand, so these are numbered after them.

### What was tried
All of it ran in a program that added the package with `stet add`. The times are from `stet build`.
- Both calls agreed exactly with a new model, written from the tickets and NOTES.md, on 3,000 plans of 15 to 365 periods and up to 2,920 amounts, with 349,000 moves in all.
- Those plans gave the matching moves and spare when they were mirrored in time, multiplied by a billion, or given shifted priorities and an amount of 0.
- In 320,000 small plans, one argument was changed at a time. Giving an amount the top priority never cost it any work. For the other changes, see question 5.
- The moves were carried out one at a time on the plan of `spill`. See question 4.
- About 100 plans were timed: years with nothing to rescue, years that are all divisible, a few crowded periods, and up to a million periods.
- A caller builds for JavaScript and for Wasm, but those builds weren't run.

### Bug 3: a year with nothing to rescue takes over 30 s
The input has 365 days of eight hours, counted in seconds, 9,757 amounts, and 9.8% more work than capacity. All but the last two days are fully booked with jobs that may slip by a day. Every tenth day has an order that's a little longer than a day, and can't be split.

```stet
var rng = random.new(1), amounts = List<Amount>()
for home in 0..363 {
  var left = 28_800
  while left > 0 {
    quantity = min(left, 1 + rng.below(2_215))
    amounts.push(Amount { quantity, home, max_late: 1, is_divisible: true })
    left -= quantity
  }
}

for i in 0..36 { amounts.push(Amount { quantity: 30_240, home: 10 * i, max_late: 7 }) }
rescue = overflow.make_way(List.filled(365, 28_800), amounts, :later)
```

- **Right:** the plan of `spill` and no moves, in a few seconds at most. The ticket "Make way for work that would be lost" (5334be9) asks that of such a year, and README.md says that it "usually takes under a second, however large the quantities".
- **Seen:** that answer, after 31 to 35 s, where `spill` takes 1 ms. A like year takes 3 s if it's drawn in minutes, and over 50 s with `:later_then_earlier` and both limits set. If the 36 orders are divisible, it takes 0.4 s, for 2.9 million moves.
- The orders needn't be longer than a day. It also takes 33 s if they're exactly a day long, and half an hour of each day is a job that can't move.
- Unlike in bug 1, no amount is rescued here, so check a fix on both.

### Bug 4: crowded periods take minutes, even if all is divisible
The input is twelve months of small orders, with more of them early in the year, and 8% more work than capacity.

```stet
var rng = random.new(1)
count = 400_000
amounts = List.filled_by(count, _ => Amount {
  quantity: 1 + rng.below(40), home: min(rng.below(12), rng.below(12)),
  priority: rng.below(10), max_late: rng.below(4), is_divisible: true,
})
rescue = overflow.make_way(List.filled(12, count * 19 / 12), amounts, :later)
```

- **Right:** seconds. No time is promised at this size, so this is the lesser one. But the input is ordinary, and there are only about two moves for each amount.
- **Seen:** 56 s, where `spill` takes 0.12 s. Twice the amounts make twice the moves, but take four times as long: 100,000 take 3.8 s, and 200,000 take 16 s. A million were stopped after 330 s, and a million over 365 periods take 193 s. Unlike in bug 2, the plan is short, the limits are small and nothing is whole.

### For the owner to decide
These follow the tickets. The defaults are as in the questions above.

4. **Should the result say when and where rescued work was placed?** README.md says that you can carry out the moves one at a time, in the order listed. But a move can take work that isn't in the plan of `spill`, and that no earlier move put there. Take capacities [3, 2, 4], with all amounts divisible. A is 5, priority 2, late 2; B is 1, priority 1, late 1; and C is 3, late 1. `spill` leaves B unserved, yet the last move is "B, 1 from 0 to 1, for C". The caller has to work out that B was placed in period 0 after the first move. That happened in 13 of 200 drawn quarters at 85% load, and in 833 of the 3,000 longer plans. The moves don't always name the rescued work, either. With capacities [4, 4], where A is 4, priority 1, late 1, B is 2 and C is 1 and divisible, the only move is for B, and C is rescued too.
5. **Should README.md warn that loosening the input can lose work?** Take capacities [1, 6, 6]. A is 5, priority 2, late 1; B is 1, priority 2, late 2; and C is 6, home 1, late 2. `make_way` serves them all. Make A divisible, and 4 of it expire, while the less urgent C is served and period 2 has 5 to spare. That was rare, in 10 of the 320,000 plans. One more unit of capacity lowered the total served in 311 of them, each with some work that can't be split.
