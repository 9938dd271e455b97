import overflow { Amount, Direction, Rescue, Unserved, make_way, spill }

test "if nothing can be rescued, the plan is that of spill" {
  amounts = [
    Amount { quantity: 5, home: 1, priority: 9, max_early: 1, max_late: 1, is_divisible: true },
    Amount { quantity: 1, home: 2 },
    Amount { quantity: 1, home: 2, priority: 1 },
    Amount { quantity: 9, home: 0, max_late: overflow.unlimited },
    Amount { quantity: 0, home: 0 },
  ]

  direction = each(Direction.all)
  plan = spill([1, 2, 3], amounts, direction)
  expect make_way([1, 2, 3], amounts, direction) == Rescue { plan, moves: [] }
}

test "there may be no amounts to make way for, and no periods" {
  expect make_way([4], [], :later).plan.spare == [4]
  expect make_way([], [], :later).plan.spare.is_empty()
}

test "it refuses what spill does, in the same way" (
  capacities: List<Int>,
  amounts: List<Amount>,
  direction: Direction,
) {
  _ = spill(capacities, amounts, direction) catch expected {
    _ = make_way(capacities, amounts, direction) catch problem {
      expect problem == expected
      return
    }

    panic("bad input was accepted")
  }

  expect make_way(capacities, amounts, direction) succeeds
}
