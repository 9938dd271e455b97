// Tries `make_way` on drawn plans, and compares it with its slow model.
import overflow { Amount, Direction }
import random
import ./draw { Mix }
import ./models/slow_make_way
import ./models/slow_spill { can_reach }

fn expect_as_model(capacities: [Int], amounts: [Amount], direction: Direction) {
  expect overflow.make_way(capacities, amounts, direction)
    == slow_make_way.make_way(capacities, amounts, direction)
}

// Generated values seldom leave both unserved work and room that only a chain can get at.
test "rescues in nearly full plans match the model" (seed: u32, direction: Direction) {
  var rng = random.new(seed)
  for _ in 0..20 {
    period_count = 2 + rng.below(8)
    unit = [3, 8, 1 << 56][rng.below(3)]
    capacities = draw.capacities(period_count, 3 * unit, edit rng)
    mix = Mix {
      most_quantity: unit,
      most_limit: 1 + rng.below(3),
      divisible_in_100: 25 * rng.below(5),
    }

    var amounts = draw.amounts(period_count * (2 + rng.below(3)), period_count, mix, edit rng)
    for edit amount in amounts {
      if rng.below(20) == 0 { amount.max_late = overflow.unlimited }
    }

    expect_as_model(capacities, amounts, direction)
  }
}

// Large, urgent amounts fill some periods and crowd the rest out. Each can then make way by going
// far off, which opens room for long runs of returns, and leaves some of it to unserved work.
test "plans with many returns match the model" (seed: u32, direction: Direction) {
  var rng = random.new(seed)
  for _ in 0..20 {
    period_count = 4 + rng.below(9)
    unit = [2, 5, 1 << 50][rng.below(3)]
    mix = Mix {
      least_quantity: 1,
      most_quantity: 2 * unit,
      priority_count: 4,
      most_limit: 1 + rng.below(5),
      divisible_in_100: 25 * rng.below(3),
    }

    var capacities = draw.capacities(period_count, 3 * unit, edit rng)
    var amounts = draw.amounts(period_count * (1 + rng.below(2)), period_count, mix, edit rng)
    far = overflow.unlimited
    for _ in 0..3 {
      home = rng.below(period_count)
      quantity = capacities[home] + rng.below(3 * unit)
      capacities[home] = quantity
      capacities[[0, period_count - 1][rng.below(2)]] += quantity
      amounts.push(Amount { quantity, home, priority: 9, max_early: far, max_late: far })
      amounts.push(Amount { quantity: 1, home })
    }

    expect_as_model(capacities, amounts, direction)
  }
}

// About one drawn plan in a million needs this.
test "a dead end is searched again once the plan has changed, even within a turn" {
  capacities = [11, 11, 8, 3]
  amounts = [
    Amount { quantity: 1, home: 2, priority: 2, max_early: 1, is_divisible: true },
    Amount { quantity: 1, home: 3, priority: 2, max_early: 2 },
    Amount { quantity: 4, home: 2, priority: 1, max_late: 2, is_divisible: true },
    Amount { quantity: 4, home: 1, priority: 2, max_early: 1, max_late: 1 },
    Amount { quantity: 5, home: 2, priority: 1, max_early: 2, max_late: 1 },
    Amount { quantity: 7, home: 1, priority: 2 },
    Amount { quantity: 4, home: 2, max_early: 1 },
    Amount { quantity: 4, home: 3, priority: 1, is_divisible: true },
    Amount { quantity: 7, home: 0, priority: 2, max_early: 1, max_late: 1 },
  ]

  expect_as_model(capacities, amounts, :later_then_earlier)
}

// No plan can serve more than the capacity of some periods and all the work that can avoid them.
test "if all is divisible, the total served meets a bound on every plan" (
  seed: u32,
  direction: Direction,
) {
  var rng = random.new(seed)
  capacities = draw.capacities(6, 16, edit rng)
  mix = Mix { most_quantity: 7, priority_count: 9, most_limit: 2, divisible_in_100: 100 }
  amounts = draw.amounts(12, 6, mix, edit rng)

  periods = [0, 1, 2, 3, 4, 5]
  bounds = List.filled_by(1 << 6, mask => {
    others = periods.filter(period => ((mask >> period) & 1) == 0)
    can_avoid = amounts.filter(amount => others.any(period => can_reach(amount, period, direction)))
    capacities.sum()
      - others.sum(period => capacities[period])
      + can_avoid.sum(amount => amount.quantity)
  })

  plan = overflow.make_way(capacities, amounts, direction).plan
  expect bounds.min() == plan.placements.sum(placement => placement.quantity)
}

// These hold too many placements for one row of a shelf.
test "crowded periods match the model" {
  direction = each(Direction.all)
  divisible_in_100 = each(0, 50, 100)
  var rng = random.new(each(1..3))
  mix = Mix { least_quantity: 1, most_quantity: 12, most_limit: 2, divisible_in_100 }
  homes = [0, 0, 1, 1, 1, 3, 3, 3]
  amounts = draw.amounts(300, homes.size, mix, edit rng)
    .map(amount => Amount { ..amount, home: homes[amount.home] })

  capacities = List.filled(4, 450)
  expect_as_model(capacities, amounts, direction)
}

// One of a few numbers that are far apart, or a close neighbor, so that some tie and some nearly
// do.
fn near_one_of(edit rng: random.Rng, tops: [Int]) -> Int {
  tops[rng.below(tops.size)] - rng.below(3)
}

test "plans with huge limits and priorities match the model" {
  direction = each(Direction.all)
  var rng = random.new(each(1..50))
  limits = [2, 1002, 1 << 32, 1 << 62, overflow.unlimited]
  priorities = [each(Int.min_value() + 2, 1), Int.max_value()]
  capacities = draw.capacities(5, 20, edit rng)
  amounts = List.filled_by(40, _ => Amount {
    quantity: rng.below(5),
    home: rng.below(capacities.size),
    priority: near_one_of(edit rng, priorities),
    max_early: near_one_of(edit rng, limits),
    max_late: near_one_of(edit rng, limits),
    is_divisible: rng.below(2) == 0,
  })

  expect overflow.spill(capacities, amounts, direction)
    == slow_spill.spill(capacities, amounts, direction)
  expect_as_model(capacities, amounts, direction)
}
