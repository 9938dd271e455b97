// Makes way in a year of 365 periods, with 10,000 amounts and a tenth more work than capacity. The
// spare room is at the year's ends, so chains are long, and many whole amounts try them in vain.
import overflow { Amount, Direction }
import random
import ./support/timed

fn draw_amounts(largest: Int, whole_in_10: Int) -> List<Amount> {
  var rng = random.new(1)
  List.filled_by(10_000, _ => {
    is_divisible = rng.below(10) >= whole_in_10
    Amount {
      quantity: 1 + rng.below(largest),
      home: rng.below(365),
      priority: rng.below(10) + if is_divisible { 10 } else { 0 },
      max_early: 5 + rng.below(3),
      max_late: 5 + rng.below(3),
      is_divisible,
    }
  })
}

fn main() {
  weights = List.filled_by(365, period => if 10 <= period < 355 { 4 } else { 25 })
  for largest in [40, 1 << 48] {
    for whole_in_10 in [0, 3, 9] {
      amounts = draw_amounts(largest, whole_in_10)
      share = amounts.sum(amount => amount.quantity) / weights.sum() * 10 / 11
      capacities = weights.map(weight => weight * share)
      for direction in Direction.all {
        name = "up to {largest}, {10 * whole_in_10}% whole"
        rescue = timed.make_way(name, capacities, amounts, direction, 10s)
        if rescue.moves.is_empty() { panic("nothing was rescued") }
      }
    }
  }
}
