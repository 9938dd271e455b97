// Plans a million amounts over a million periods, and checks the books. Most amounts have to pass
// over a long run of periods that are full or too small, so a search that looked at each period
// would take many minutes.
import overflow { Amount, Direction, Plan }
import random

const count = 1_000_000

fn check_books(capacities: [Int], amounts: [Amount], plan: Plan) {
  var loads = copy plan.spare, totals = List.filled(amounts.size, 0)
  for part in plan.unserved { totals[part.amount] += part.quantity }
  for part in plan.placements {
    loads[part.period] += part.quantity
    totals[part.amount] += part.quantity
  }

  if loads != capacities or plan.spare.any(room => room < 0) { panic("a period's books are wrong") }
  if totals != amounts.map(amount => amount.quantity) { panic("an amount's parts don't add up") }
}

fn main() {
  var rng = random.new(1)
  capacities = List.filled_by(count, _ => Int(rng.below(20)))
  amounts = List.filled_by(count, _ => Amount {
    quantity: 1 + rng.below(30),
    home: count / 2 + rng.below(1000),
    priority: rng.below(10),
    max_early: overflow.unlimited,
    max_late: overflow.unlimited,
    is_divisible: rng.below(2) == 0,
  })

  for direction in Direction.all {
    started = Clock.monotonic()
    plan = overflow.spill(capacities, amounts, direction)
    elapsed = Clock.monotonic() - started
    Console.print("{direction.name}: {plan.placements.size} placements in {elapsed}")
    check_books(capacities, amounts, plan)
    if elapsed > 60s { panic("planning is far slower than it should be") }
  }
}
