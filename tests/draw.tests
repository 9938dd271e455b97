// Draws amounts at random, for the tests that compare with a model.
import overflow { Amount }
import random

// What the amounts are drawn from. Each number is drawn evenly, and the ranges include their ends.
pub data Mix {
  least_quantity: Int = 0,
  most_quantity: Int,
  priority_count: Int = 3,

  // For `max_early` and for `max_late`.
  most_limit: Int,
  divisible_in_100: Int,
}

pub fn amounts(count: Size, period_count: Size, mix: Mix, edit rng: random.Rng) -> List<Amount> {
  List.filled_by(count, _ => Amount {
    quantity: mix.least_quantity + rng.below(mix.most_quantity - mix.least_quantity + 1),
    home: rng.below(period_count),
    priority: rng.below(mix.priority_count),
    max_early: rng.below(mix.most_limit + 1),
    max_late: rng.below(mix.most_limit + 1),
    is_divisible: rng.below(100) < mix.divisible_in_100,
  })
}

// Each is less than `end`.
pub fn capacities(period_count: Size, end: Int, edit rng: random.Rng) -> List<Int> {
  List.filled_by(period_count, _ => Int(rng.below(end)))
}
