// Compares the package with a slow model, which hands out one unit or one whole amount at a time.
import overflow { Amount, Direction, Placement, Plan, Unserved }
import random

fn can_reach(amount: Amount, period: Int, direction: Direction) -> Bool {
  if period < amount.home {
    return direction is not :later and amount.home - period <= amount.max_early
  }

  if period > amount.home {
    return direction is not :earlier and period - amount.home <= amount.max_late
  }

  true
}

fn goes_before(a: Amount, b: Amount, direction: Direction) -> Bool {
  if a.priority != b.priority { return a.priority > b.priority }
  ends_sooner_by = (i128(b.home) + b.max_late) - (i128(a.home) + a.max_late)
  starts_later_by = (i128(a.home) - a.max_early) - (i128(b.home) - b.max_early)
  match direction {
    :later => ends_sooner_by > 0
    :earlier => starts_later_by > 0
    :later_then_earlier => (ends_sooner_by, starts_later_by) > (0, 0)
    :earlier_then_later => (starts_later_by, ends_sooner_by) > (0, 0)
  }
}

// Each turn is an amount's chance at one period.
fn turns(period_count: Size, amounts: [Amount], direction: Direction) -> List<(Size, Size)> {
  var order: List<Size> = List.filled_by(amounts.size, index => index)
  order.sort_with((a, b) => goes_before(amounts[a], amounts[b], direction))

  var all = order.map(index => (index, Size(amounts[index].home)))
  for index in order {
    amount = amounts[index]
    var periods: List<Size> = List.filled_by(period_count, period => period)
    periods.retain(period => period != amount.home and can_reach(amount, period, direction))
    periods.sort_by(period => {
      is_second_choice = (period > amount.home) == (direction is :earlier_then_later)
      (is_second_choice, (period - amount.home).abs())
    })

    for period in periods { all.push((index, period)) }
  }

  all
}

fn model(capacities: [Int], amounts: [Amount], direction: Direction) -> Plan {
  var spare = copy capacities, left = amounts.map(amount => amount.quantity)
  var served = List.filled(capacities.size, List<Placement>())
  for (index, period) in turns(capacities.size, amounts, direction) {
    piece = if amounts[index].is_divisible { 1 } else { amounts[index].quantity }
    var quantity = 0
    while left[index] > 0 and spare[period] >= piece {
      left[index] -= piece
      spare[period] -= piece
      quantity += piece
    }

    if quantity > 0 {
      served[period].push(Placement { amount: index, period, quantity })
    }
  }

  // Walks through time, with each amount's waiting units on a shelf.
  var shelf = List.filled(amounts.size, 0), backlog = List<Int>()
  var unserved = List.filled_by(amounts.size, index => Unserved {
    amount: index,
    quantity: 0,
    expired_after: none,
  })

  for period in 0..capacities.size {
    for part in served[period] { shelf[part.amount] -= part.quantity }
    for index, amount in amounts {
      if amount.home == period { shelf[index] += amount.quantity }
      if amount.home <= period
          and shelf[index] > 0
          and not can_reach(amount, period + 1, direction) {
        unserved[index] = Unserved { amount: index, quantity: shelf[index], expired_after: period }
        shelf[index] = 0
      }
    }

    // Work that's done early leaves a shelf below zero until it's due.
    backlog.push(shelf.sum(units => max(units, 0)))
  }

  for index, units in shelf { unserved[index].quantity += units }
  unserved.retain(part => part.quantity > 0)
  Plan { placements: served.flat_map(parts => parts), unserved, backlog, spare }
}

type Few = Int where 0 <= it <= 6
data Sketch { quantity: Few, home: u8, priority: Few, early: Few, late: Few, is_divisible: Bool }

test "small plans match the model" (
  first: Few,
  rest: List<Few>,
  sketches: List<Sketch>,
  direction: Direction,
) {
  capacities = ([first] + rest).map(capacity => Int(capacity))
  amounts = sketches.map(sketch => Amount {
    quantity: sketch.quantity,
    home: Int(sketch.home) % capacities.size,
    priority: sketch.priority % 3,
    max_early: sketch.early,
    max_late: sketch.late,
    is_divisible: sketch.is_divisible,
  })

  expect overflow.spill(capacities, amounts, direction) == model(capacities, amounts, direction)
}

test "long plans with little room match the model" {
  direction = each(Direction.all)
  period_count = each(3, 16, 17, 100, 256, 300)
  var rng = random.new(each(1..4))
  capacities =
    List.filled_by(period_count, _ => if rng.below(8) == 0 { Int(rng.below(12)) } else { 0 })
  amounts = List.filled_by(60, _ => Amount {
    quantity: rng.below(9),
    home: rng.below(period_count),
    priority: rng.below(3),
    max_early: rng.below(period_count + 1),
    max_late: rng.below(period_count + 1),
    is_divisible: rng.below(2) == 0,
  })

  expect overflow.spill(capacities, amounts, direction) == model(capacities, amounts, direction)
}

// One of a few numbers that are far apart, or a close neighbor, so that some tie and some nearly
// do.
fn near_one_of(edit rng: random.Rng, tops: [Int]) -> Int {
  tops[rng.below(tops.size)] - rng.below(3)
}

test "plans with huge limits and priorities match the model" {
  direction = each(Direction.all)
  var rng = random.new(each(1..50))
  limits = [2, 1002, 1 << 32, 1 << 62, overflow.unlimited]
  priorities = [each(Int.min_value() + 2, 1), Int.max_value()]
  capacities = List.filled_by(5, _ => Int(rng.below(20)))
  amounts = List.filled_by(40, _ => Amount {
    quantity: rng.below(5),
    home: rng.below(capacities.size),
    priority: near_one_of(edit rng, priorities),
    max_early: near_one_of(edit rng, limits),
    max_late: near_one_of(edit rng, limits),
    is_divisible: rng.below(2) == 0,
  })

  expect overflow.spill(capacities, amounts, direction) == model(capacities, amounts, direction)
}

test "any input is either planned or refused" (
  capacities: List<Int>,
  amounts: List<Amount>,
  direction: Direction,
) {
  is_valid = capacities.all(capacity => capacity >= 0)
    and amounts.all(each => min(each.quantity, min(each.max_early, each.max_late)) >= 0)
    and amounts.all(each => 0 <= each.home < capacities.size)
    and amounts.sum(each => i128(each.quantity)) <= Int.max_value()

  _ = overflow.spill(capacities, amounts, direction) catch _ {
    expect not is_valid
    return
  }

  expect is_valid
}
