// Makes way in years by the hour, whose orders may go far and mostly can't be split. It would take
// minutes if the search for room went through all of the periods in an amount's reach.
import overflow { Amount, unlimited }
import ./support/timed { Answer }

const hours = 8_760
const count = 100_000

fn time_unlimited_orders() {
  capacities = List.filled(hours, 212)
  amounts = List.filled_by(count, i => Amount {
    quantity: 1 + i * i % 1_009 % 40,
    home: i * i % 100_003 % hours,
    priority: i % 10,
    max_early: unlimited,
    max_late: unlimited,
  })

  timed.check(timed.make_way("by the hour", capacities, amounts, :later, 5s), Answer {
    moves: 3_594,
    short_amounts: 1_900,
    unserved: 56_183,
    fingerprint: -3260292697424023678,
  })

  timed.check(timed.make_way("by the hour", capacities, amounts, :later_then_earlier, 5s), Answer {
    moves: 4_221,
    short_amounts: 1_759,
    unserved: 52_440,
    fingerprint: 1854732210541690179,
  })
}

fn main() { time_unlimited_orders() }
