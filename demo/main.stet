// A workshop plans four weeks of orders. Quantities are hours, and weeks count from 0.

must not panic

import overflow { Amount }

fn main() {
  hours = [40, 40, 16, 40]
  names = ["staircase", "chairs", "table", "shop sign", "shelves"]
  orders = [
    Amount { quantity: 32, home: 1, priority: 2 },
    Amount { quantity: 50, home: 1, priority: 1, max_early: 1, max_late: 2, is_divisible: true },
    Amount { quantity: 24, home: 0, max_late: 1 },
    Amount { quantity: 20, home: 2 },
    Amount { quantity: 30, home: 3, max_late: overflow.unlimited, is_divisible: true },
  ]

  plan = overflow.spill(hours, orders, :later_then_earlier)

  for placement in plan.placements {
    Console.print("week {placement.period}: {placement.quantity} h of {names[placement.amount]}")
  }

  for missed in plan.unserved {
    fate = if missed.expired_after is some(week) {
      "expired after week {week}"
    } else {
      "still waiting"
    }

    Console.print("unserved: {missed.quantity} h of {names[missed.amount]}, {fate}")
  }

  Console.print("backlog: {plan.backlog}")
  Console.print("spare: {plan.spare}")
}
