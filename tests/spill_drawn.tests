// Tries `spill` on drawn plans, and compares it with its slow model.
import overflow { Amount, Direction }
import random
import ./draw { Mix }
import ./models/slow_spill

type Few = Int where 0 <= it <= 6
data Sketch { quantity: Few, home: u8, priority: Few, early: Few, late: Few, is_divisible: Bool }

test "small plans match the model" (
  first: Few,
  rest: List<Few>,
  sketches: List<Sketch>,
  direction: Direction,
) {
  capacities = ([first] + rest).map(capacity => Int(capacity))
  amounts = sketches.map(sketch => Amount {
    quantity: sketch.quantity,
    home: Int(sketch.home) % capacities.size,
    priority: sketch.priority % 3,
    max_early: sketch.early,
    max_late: sketch.late,
    is_divisible: sketch.is_divisible,
  })

  expect overflow.spill(capacities, amounts, direction)
    == slow_spill.spill(capacities, amounts, direction)
}

test "long plans with little room match the model" {
  direction = each(Direction.all)
  period_count = each(3, 16, 17, 100, 256, 300)
  var rng = random.new(each(1..4))
  capacities =
    List.filled_by(period_count, _ => if rng.below(8) == 0 { Int(rng.below(12)) } else { 0 })
  mix = Mix { most_quantity: 8, most_limit: period_count, divisible_in_100: 50 }
  amounts = draw.amounts(60, period_count, mix, edit rng)
  expect overflow.spill(capacities, amounts, direction)
    == slow_spill.spill(capacities, amounts, direction)
}

test "any input is either planned or refused" (
  capacities: List<Int>,
  amounts: List<Amount>,
  direction: Direction,
) {
  is_valid = capacities.all(capacity => capacity >= 0)
    and amounts.all(each => min(each.quantity, min(each.max_early, each.max_late)) >= 0)
    and amounts.all(each => 0 <= each.home < capacities.size)
    and amounts.sum(each => i128(each.quantity)) <= Int.max_value()

  _ = overflow.spill(capacities, amounts, direction) catch _ {
    expect not is_valid
    return
  }

  expect is_valid
}
