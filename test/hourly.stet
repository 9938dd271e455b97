// Makes way in years by the hour, whose orders may go far and mostly can't be split. It would take
// minutes if the search for room went through all of the periods in an amount's reach.
import overflow { Amount, Direction, unlimited }
import random
import ./support/timed { Answer }

const hours = 8_760
const count = 100_000

fn time_unlimited_orders() {
  capacities = List.filled(hours, 212)
  amounts = List.filled_by(count, i => Amount {
    quantity: 1 + i * i % 1_009 % 40,
    home: i * i % 100_003 % hours,
    priority: i % 10,
    max_early: unlimited,
    max_late: unlimited,
  })

  timed.check(timed.make_way("by the hour", capacities, amounts, :later, 5s), Answer {
    moves: 3_594,
    short_amounts: 1_900,
    unserved: 56_183,
    fingerprint: -3260292697424023678,
  })

  timed.check(timed.make_way("by the hour", capacities, amounts, :later_then_earlier, 5s), Answer {
    moves: 4_221,
    short_amounts: 1_759,
    unserved: 52_440,
    fingerprint: 1854732210541690179,
  })
}

// `limit` is the most periods that an order may move, and `largest` the most that it may need.
table Kind       | limit: Int | largest: Int | divisible_in_100: Int {
  in_seconds     | unlimited  | 40_000       | 0
  some_divisible | unlimited  | 40           | 1
  with_limits    | 4_000      | 40           | 0
}

fn time_a_drawn_year(kind: Kind, direction: Direction, edit rng: random.Rng) {
  amounts = List.filled_by(count, _ => Amount {
    quantity: 1 + rng.below(kind.largest),
    home: rng.below(hours),
    priority: rng.below(10),
    max_early: kind.limit - rng.below(2_000),
    max_late: kind.limit - rng.below(2_000),
    is_divisible: rng.below(100) < kind.divisible_in_100,
  })

  capacity = amounts.sum(amount => amount.quantity) / hours * 10 / 11
  rescue = timed.make_way(kind.name, List.filled(hours, capacity), amounts, direction, 10s)
  if rescue.newly_served.is_empty() { panic("nothing was rescued") }
}

fn main() {
  var rng = random.new(1)
  for direction in Direction.all {
    for kind in Kind.all { time_a_drawn_year(kind, direction, edit rng) }
  }

  time_unlimited_orders()
}
