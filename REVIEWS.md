# Reviews

## 2027-01-09, at 9de5042
No wrong answer was found. `make_way` is far too slow on two kinds of input.

### What was tried
- Both calls agreed, in every placement, move, backlog and spare, with a separate model written from the tickets and NOTES.md, on 280,000 drawn plans. Those had all four directions, many ties, zeros, `unlimited`, extreme priorities, and tiny quantities among huge ones. In 16,000 of them, unserved work took room that returns had left.
- Empty and bad input, and totals at and past the largest Int, gave the right answers.
- Over 900 years within the stated limits were timed, and some longer plans. The times below are from `stet build`, on four cores.

### Bug 1: a year within the stated limits takes 80 s
The input has 365 periods, 10,000 amounts, limits of up to seven, and 9.9% more work than capacity. Quantities are seconds of a day. Each day is mostly taken by a standing job, and the last 30 aren't booked yet.

```stet
var rng = random.new(1)
standing = List.filled_by(335, home => Amount { quantity: 83_000, home, priority: 30 })
flexible = List.filled_by(6_700, i => Amount {
  quantity: 1 + rng.below(340), home: i % 335, priority: 20,
  max_early: 7, max_late: 7, is_divisible: true,
})
large = List.filled_by(1_000, _ => Amount {
  quantity: 4_700 + rng.below(2_000), home: rng.below(335), priority: rng.below(10),
  max_early: 7, max_late: 7,
})
small = List.filled_by(1_965, _ => Amount {
  quantity: 1 + rng.below(10), home: rng.below(335), priority: rng.below(10),
})
amounts = standing + flexible + large + small
rescue = overflow.make_way(List.filled(365, 86_400), amounts, :later_then_earlier)
```

- **Right:** a few seconds at most. The ticket "Make way for work that would be lost" (5334be9) asks that of such a year, and README.md says that the slowest one drawn took about two.
- **Seen:** 80 s. With 10 added to each priority in `small`, it takes 3.7 s, and gives the same number of moves (79,211) and of unserved amounts (981). Of 24 other years of this kind, 13 took over 15 s, some with `:later` alone, and 6 were stopped after a minute.

### Bug 2: whole amounts with no limits take minutes in a long plan
The input is a year by the hour, with about a tenth more work than capacity.

```stet
var rng = random.new(1)
amounts = List.filled_by(100_000, _ => Amount {
  quantity: 1 + rng.below(40), home: rng.below(8_760), priority: rng.below(10),
  max_early: overflow.unlimited, max_late: overflow.unlimited,
})
rescue = overflow.make_way(List.filled(8_760, 212), amounts, :later_then_earlier)
```

- **Right:** seconds. No time is promised at this size, but the input is ordinary and there are only 3,061 moves to make. A like plan takes 1.2 s if half of its amounts are divisible, and 0.15 s with limits of up to seven.
- **Seen:** 172 s, and 43 s with `:later`, where `spill` takes under 0.05 s. A like plan of 3,650 periods and 30,000 amounts takes 13 s.

### For the owner to decide
These follow the tickets, or are gaps that README.md or NOTES.md names, but they could hurt a user. The direction is `:later`, and an amount has home 0, priority 0 and limits of 0, and can't be split, unless it says otherwise.

1. **Should the rounds be played again after the returns?** Work can expire though one move would now save it. Take capacities [8, 5, 0, 5, 5, 8]. A is 8, priority 5, late 5; B is 4; C is 4, priority 4, late 1; D is 5, priority 3, late 3; E is 5, home 2, priority 1, late 1; and F is 5, home 2, late 2. D's return empties period 3, and F, which was already served, returns to it from period 4. So the more urgent E expires, and period 4 ends up empty. Had F stayed, all would have been served. This goes with the open question in NOTES.md.
2. **Should a chain be able to move two amounts that can't be split?** Take capacities [8, 8, 8]. A is 8, priority 2, late 1; B is 8, home 1, late 1; and C is 8, priority 1. C expires and period 2 stays empty, though moving B and then A would serve all three.
3. **Is the cost of many passes of returns acceptable in long plans?** Take "a pass each" in test/returns.stet, with a unit of 2, and add a last period that's filled by whole amounts of 100, with home 0, priority -5 and no late limit. With 361 returns and 9,600 of those amounts, it takes 0.37 s, about as README.md says. With 3,650 and 30,000 it takes 12 s, and with 8,756 and 90,000 it takes 103 s. That input was built to be slow.
