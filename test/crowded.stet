// Makes way in twelve months that hold hundreds of thousands of orders. It would take minutes if a
// move, or the search for one, went through all of a period's placements.
import overflow { Amount, Direction }
import random
import ./support/timed { Answer }

fn time_crowded_months() {
  amounts = List.filled_by(400_000, i => Amount {
    quantity: 1 + i % 41 % 40,
    home: min(i % 12, i / 12 % 12),
    priority: i % 11 % 10,
    max_late: i % 13 % 4,
    is_divisible: true,
  })

  rescue = timed.make_way("crowded months", List.filled(12, 633_333), amounts, :later)
  timed.check(rescue, Answer {
    moves: 815_826,
    short_amounts: 62_692,
    unserved: 1_257_335,
    fingerprint: 8103979096511322346,
  })
}

// More of the orders are at the end of the year that work moves away from.
fn time_drawn_months(count: Size, whole_in_2: Int, direction: Direction, edit rng: random.Rng) {
  priorities = 1 + rng.below(10)
  amounts = List.filled_by(count, _ => {
    month = min(rng.below(12), rng.below(12))
    Amount {
      quantity: 1 + rng.below(40),
      home: if direction is :later | :later_then_earlier { month } else { 11 - month },
      priority: rng.below(priorities),
      max_early: rng.below(4),
      max_late: rng.below(4),
      is_divisible: rng.below(2) >= whole_in_2,
    }
  })

  name = "{count} orders, {50 * whole_in_2}% whole"
  time_limit = 15s * count / 400_000
  rescue = timed.make_way(name, List.filled(12, count * 19 / 12), amounts, direction, time_limit)
  if rescue.newly_served.is_empty() { panic("nothing was rescued") }
}

fn main() {
  var rng = random.new(1)
  for whole_in_2 in 0..=2 {
    for direction in Direction.all { time_drawn_months(400_000, whole_in_2, direction, edit rng) }
  }

  // Four times the orders get only four times as long.
  time_drawn_months(1_600_000, 0, :later, edit rng)
  time_crowded_months()
}
