// Makes way in years whose large orders can't be split and mostly fit nowhere. Each could gather
// part of its room by thousands of moves, in every period that it tries, only to undo them.
import overflow { Amount, Direction, Rescue }
import random
import ./support/timed { Answer }

fn time_standing_jobs() {
  standing = List.filled_by(335, home => Amount { quantity: 83_000, home, priority: 30 })
  flexible = List.filled_by(6_700, i => Amount {
    quantity: 1 + 37 * i % 340,
    home: i % 335,
    priority: 20,
    max_early: 7,
    max_late: 7,
    is_divisible: true,
  })

  large = List.filled_by(1_000, i => Amount {
    quantity: 4_700 + 613 * i % 2_000,
    home: 101 * i % 335,
    priority: i % 10,
    max_early: 7,
    max_late: 7,
  })

  small =
    List.filled_by(1_965, i => Amount { quantity: 1 + i % 7, home: 53 * i % 335, priority: i % 10 })

  amounts = standing + flexible + large + small
  rescue = timed.make_way("standing jobs", List.filled(365, 86_400), amounts, :later_then_earlier)
  timed.check(rescue, Answer {
    moves: 52_577,
    short_amounts: 979,
    unserved: 5_576_282,
    fingerprint: 433586718028421384,
  })

  if rescue.newly_served.size != 1_156 or rescue.newly_served.sum(part => part.quantity) != 22_391 {
    panic("the wrong parts were newly served")
  }
}

// Each day but the last two begins with some work that can't move, and jobs fill the rest of it.
fn time_nothing_to_rescue(fixed: Int, order: Int) {
  var amounts = List<Amount>(), i = 0
  for home in 0..363 {
    if fixed > 0 { amounts.push(Amount { quantity: fixed, home }) }
    var left = 28_800 - fixed
    while left > 0 {
      quantity = min(left, 1 + 997 * i % 2_215)
      amounts.push(Amount { quantity, home, max_late: 1, is_divisible: true })
      left -= quantity
      i += 1
    }
  }

  amounts += List.filled_by(36, at => Amount { quantity: order, home: 10 * at, max_late: 7 })
  capacities = List.filled(365, 28_800)
  rescue = timed.make_way("nothing to rescue", capacities, amounts, :later)
  plan = overflow.spill(capacities, amounts, :later)
  if rescue != Rescue { plan, moves: [], newly_served: [] } or plan.unserved.size != 36 {
    panic("the plan isn't that of spill")
  }
}

// What keeps an order from gathering 9,000 in a day.
type Obstacle = fixed_work | work_with_nowhere_to_go | a_narrow_week | too_little_spare

// The year is fully booked, but for ten days at the end that work can move toward. Tiny amounts are
// rescued between the orders' turns, so the plan keeps changing.
fn time_a_drawn_year(obstacle: Obstacle, direction: Direction, edit rng: random.Rng) {
  var amounts = List<Amount>()
  for home in 0..355 {
    standing = match obstacle {
      :fixed_work | :work_with_nowhere_to_go => 20_000
      :a_narrow_week => if 340 <= home < 347 { 27_800 } else { 0 }
      :too_little_spare => 0
    }

    limit = if obstacle is :work_with_nowhere_to_go { 7 } else { 0 }
    amounts.push(Amount {
      quantity: standing,
      home,
      priority: 30,
      max_early: limit,
      max_late: limit,
    })

    var left = 28_800 - standing
    while left > 0 {
      quantity = min(left, 1 + rng.below((28_800 - standing) / 12))
      left -= quantity
      amounts.push(Amount {
        quantity,
        home,
        priority: 20,
        max_early: 1 + rng.below(7),
        max_late: 1 + rng.below(7),
        is_divisible: true,
      })
    }
  }

  amounts += List.filled_by(600, i => Amount {
    quantity: if i < 130 { 9_000 + rng.below(2_000) } else { 1 + rng.below(3) },
    home: rng.below(330),
    priority: rng.below(10),
    max_early: if i < 130 { 7 } else { 0 },
    max_late: if i < 130 { 7 } else { 0 },
  })

  var capacities = List.filled(355, 28_800)
  capacities.grow_by(10, if obstacle is :too_little_spare { 899 } else { 28_800 })
  if direction is :earlier | :earlier_then_later {
    capacities.reverse()
    for edit amount in amounts { amount.home = 364 - amount.home }
  }

  unserved = timed.make_way(obstacle.name, capacities, amounts, direction).plan.unserved
  if unserved.size != 130 or unserved.any(part => part.quantity < 9_000) {
    panic("the wrong amounts were rescued")
  }
}

fn main() {
  var rng = random.new(1)
  for obstacle in Obstacle.all {
    for direction in Direction.all { time_a_drawn_year(obstacle, direction, edit rng) }
  }

  time_nothing_to_rescue(0, 30_240)
  time_nothing_to_rescue(1_800, 28_800)
  time_standing_jobs()
}
