import ./tests/helpers { missed, placed }

test "by default, an amount has priority 0, and can't be moved or split" {
  plain = Amount { quantity: 1, home: 0 }
  expect (plain.priority, plain.max_early, plain.max_late, plain.is_divisible) == (0, 0, 0, false)
}

test "amounts that fit stay at home" {
  plan = spill([5, 5], [Amount { quantity: 5, home: 1 }, Amount { quantity: 2, home: 0 }], :later)
  expect placed(plan) == [(1, 2, 0), (0, 5, 1)]
  expect plan.unserved.is_empty() and plan.spare == [3, 0]
}

test "a higher priority is served first, and a tie goes to the first in the list" {
  amounts = [Int.min_value(), 7, Int.max_value(), 7].map(priority => {
    Amount { quantity: 1, home: 0, priority }
  })

  plan = spill([2], amounts, :later)
  expect placed(plan) == [(2, 1, 0), (1, 1, 0)]
  expect missed(plan) == [(0, 1), (3, 1)]
}

test "a divisible amount is served in part" {
  plan = spill([3], [Amount { quantity: 5, home: 0, is_divisible: true }], :later)
  expect placed(plan) == [(0, 3, 0)] and missed(plan) == [(0, 2)]
}

test "a whole amount that doesn't fit leaves the room to a smaller one" {
  plan = spill(
    [3],
    [Amount { quantity: 5, home: 0, priority: 1 }, Amount { quantity: 2, home: 0 }],
    :later,
  )
  expect placed(plan) == [(1, 2, 0)] and missed(plan) == [(0, 5)]
}

test "the excess goes in the chosen direction, nearest period first" {
  amounts = [Amount { quantity: 5, home: 2, max_early: 2, max_late: 2, is_divisible: true }]
  capacities = [9, 1, 1, 2, 9]
  expect placed(spill(capacities, amounts, :later)) == [(0, 1, 2), (0, 2, 3), (0, 2, 4)]
  expect placed(spill(capacities, amounts, :earlier)) == [(0, 3, 0), (0, 1, 1), (0, 1, 2)]
}

test "the second direction only gets what the first has no room for" {
  amounts = [Amount { quantity: 5, home: 1, max_early: 1, max_late: 1, is_divisible: true }]
  expect spill([3, 1, 3], amounts, :later_then_earlier).spare == [2, 0, 0]
  expect spill([3, 1, 3], amounts, :earlier_then_later).spare == [0, 0, 2]
}

test "nothing moves beyond its limits" {
  amounts = [Amount { quantity: 9, home: 3, max_early: 2, max_late: 1, is_divisible: true }]
  plan = spill([1, 1, 1, 1, 1, 1], amounts, each(:later_then_earlier, :earlier_then_later))
  expect plan.spare == [1, 0, 0, 0, 0, 1] and missed(plan) == [(0, 5)]
}

test "an unlimited amount reaches both ends of the plan" {
  amount = Amount {
    quantity: 9,
    home: 1,
    max_early: unlimited,
    max_late: unlimited,
    is_divisible: true,
  }

  plan = spill([1, 1, 1, 1], [amount], each(:later_then_earlier, :earlier_then_later))
  expect plan.spare == [0, 0, 0, 0] and missed(plan) == [(0, 5)]
}

test "a whole amount passes over periods that are too small" {
  amounts = [Amount { quantity: 4, home: 2, max_early: 2, max_late: 2 }]
  expect placed(spill([4, 3, 3, 3, 5], amounts, :later)) == [(0, 4, 4)]
  expect placed(spill([4, 3, 3, 3, 5], amounts, :earlier)) == [(0, 4, 0)]
}

test "a period serves its own amounts before a spilled one of higher priority" {
  urgent = Amount { quantity: 5, home: 0, priority: 9, max_late: 1, is_divisible: true }
  plan = spill([1, 3], [urgent, Amount { quantity: 2, home: 1 }], :later)
  expect placed(plan) == [(0, 1, 0), (1, 2, 1), (0, 1, 1)] and missed(plan) == [(0, 3)]
}

test "spare room goes to the higher priority, even from further away" {
  near = Amount { quantity: 1, home: 1, max_late: 1 }
  far = Amount { quantity: 1, home: 0, priority: 1, max_late: 2 }
  expect placed(spill([0, 0, 1], [near, far], :later)) == [(1, 1, 2)]
}

test "among equal priorities, an amount that can move gives way to one that can't" {
  fixed = Amount { quantity: 1, home: 1 }
  movable = Amount { ..fixed, max_early: each(0, 1), max_late: each(0, 1) }
  direction = each(Direction.all)
  can_move = match direction {
    :later => movable.max_late > 0
    :earlier => movable.max_early > 0
    :later_then_earlier | :earlier_then_later => movable.max_early + movable.max_late > 0
  }

  expect spill([1, 1, 1], [movable, fixed], direction).unserved.is_empty() == can_move
}

test "among equal priorities, spare room goes to the amount that expires first" {
  lasting = Amount { quantity: 1, home: 1, max_late: 2 }
  perishable = Amount { quantity: 1, home: 0, max_late: 2 }
  expect placed(spill([0, 0, 1, 1], [lasting, perishable], :later)) == [(1, 1, 2), (0, 1, 3)]
}

test "in a tie, limits count in full, however far they reach past the plan" {
  limit = each(2, 1000, 1 << 32, unlimited - 1)
  tight = Amount { quantity: 1, home: 1, max_early: limit, max_late: limit }
  loose_late = Amount { ..tight, max_late: limit + 1 }
  loose_early = Amount { ..tight, max_early: limit + 1 }
  both_ways = each(Direction.later_then_earlier, Direction.earlier_then_later)

  // The one unit of room is at home, or on one side.
  expect missed(spill([0, 1, 0], [loose_late, tight], :later)) == [(0, 1)]
  expect missed(spill([0, 0, 1], [loose_late, tight], :later)) == [(0, 1)]
  expect missed(spill([0, 1, 0], [loose_early, tight], :earlier)) == [(0, 1)]
  expect missed(spill([1, 0, 0], [loose_early, tight], :earlier)) == [(0, 1)]
  expect missed(spill([0, 0, 1], [loose_late, tight], both_ways)) == [(0, 1)]
  expect missed(spill([0, 0, 1], [loose_early, tight], both_ways)) == [(0, 1)]
}

test "a tie goes by the limit on the first side, and a single direction ignores the other" {
  ends_soon = Amount { quantity: 1, home: 0, max_early: unlimited }
  starts_late = Amount { quantity: 1, home: 0, max_late: unlimited }
  fixed = Amount { quantity: 1, home: 0 }
  expect missed(spill([1], [starts_late, ends_soon], :later_then_earlier)) == [(0, 1)]
  expect missed(spill([1], [ends_soon, starts_late], :earlier_then_later)) == [(0, 1)]
  expect missed(spill([1], [ends_soon, fixed], :later)) == [(1, 1)]
  expect missed(spill([1], [starts_late, fixed], :earlier)) == [(1, 1)]
}

test "in a tie between unlimited amounts, their homes decide" {
  near = Amount { quantity: 1, home: 1, max_early: unlimited, max_late: unlimited }
  expect placed(spill([0, 0, 1], [near, Amount { ..near, home: 0 }], :later)) == [(1, 1, 2)]
  expect placed(spill([1, 0, 0], [near, Amount { ..near, home: 2 }], :earlier)) == [(1, 1, 0)]
}

test "late work is in the backlog until it's served, and early work never is" {
  amounts = [Amount { quantity: 9, home: 1, max_early: 1, max_late: 2, is_divisible: true }]
  expect spill([2, 1, 2, 9], amounts, :earlier_then_later).backlog == [0, 6, 4, 0]
}

test "unserved work is in the backlog until it expires" {
  plan =
    spill([0, 1, 1, 9], [Amount { quantity: 5, home: 0, max_late: 2, is_divisible: true }], :later)
  expect plan.backlog == [5, 4, 0, 0]
  expect plan.unserved == [Unserved { amount: 0, quantity: 3, expired_after: 2 }]
}

test "work that can only move earlier expires at home" {
  plan = spill([0, 0, 9], [Amount { quantity: 5, home: 1, max_early: 1, max_late: 1 }], :earlier)
  expect plan.backlog == [0, 0, 0]
  expect plan.unserved == [Unserved { amount: 0, quantity: 5, expired_after: 1 }]
}

test "work that outlasts the plan stays in the backlog" {
  ending = Amount { quantity: 2, home: 0, max_late: 1 }
  lasting = Amount { quantity: 3, home: 1, max_late: each(1, unlimited) }
  plan = spill([0, 0], [ending, lasting], :later)
  expect plan.backlog == [2, 3]
  expect plan.unserved.map(part => part.expired_after) == [some(1), none]
}

test "the amounts may add up to the largest Int, and no further" {
  most = Int.max_value()
  large = Amount { quantity: most - 1, home: 0, max_late: 1 }
  expect spill([0, most], [large, Amount { ..large, quantity: 1 }], :later).backlog == [most, 0]
  expect spill([0, most], [large, Amount { ..large, quantity: 2 }], :later) fails :total_too_large
}

test "an amount of nothing is neither placed nor unserved" {
  plan =
    spill([each(0, 1)], [Amount { quantity: 0, home: 0, is_divisible: each(false, true) }], :later)
  expect plan.placements.is_empty() and plan.unserved.is_empty()
}

test "there may be no amounts, and no periods" {
  expect spill([4], [], :later).spare == [4]
  expect spill([], [], :later).spare.is_empty()
}

test "bad input is refused, with its position" {
  good = Amount { quantity: 1, home: 0 }
  expect spill([1, -1], [good], :later) fails :negative_capacity(1)
  expect spill([1], [good, Amount { ..good, quantity: -1 }], :later) fails :negative_quantity(1)
  expect spill([1], [good, Amount { ..good, home: each(-1, 1) }], :later) fails :no_such_home(1)
  expect spill([1], [good, Amount { ..good, max_early: -1 }], :later) fails :negative_limit(1)
  expect spill([1], [good, Amount { ..good, max_late: -1 }], :later) fails :negative_limit(1)
  expect spill([], [good], :later) fails :no_such_home(0)
}

test "of several faults, the first bad capacity is reported, or else the first bad amount" {
  good = Amount { quantity: 1, home: 0 }
  negative = Amount { ..good, quantity: -1 }
  homeless = Amount { ..good, home: 9 }
  expect spill([1, -1, -2], [negative, homeless], :later) fails :negative_capacity(1)
  expect spill([1], [good, negative, homeless, negative], :later) fails :negative_quantity(1)
  expect spill([1], [good, homeless, negative, homeless], :later) fails :no_such_home(1)
}

test "of one amount's faults, its quantity is reported, then its limits, and then its home" {
  bad = Amount { quantity: -1, home: -1, max_early: each(-1, 0), max_late: -1 }
  expect spill([1], [bad], :later) fails :negative_quantity(0)
  expect spill([1], [Amount { ..bad, quantity: 1 }], :later) fails :negative_limit(0)
}

test "a bad amount is reported even after the total has grown too large" {
  good = Amount { quantity: 1, home: 0 }
  too_much = [Amount { ..good, quantity: Int.max_value() }, good]
  negative = Amount { ..good, quantity: -1 }
  expect spill([1], too_much + [negative], :later) fails :negative_quantity(2)
  expect spill([1], too_much + [Amount { ..good, max_late: -1 }], :later) fails :negative_limit(2)
  expect spill([1], too_much + [Amount { ..good, home: 1 }], :later) fails :no_such_home(2)
  expect spill([1], too_much + [good], :later) fails :total_too_large
}

test "a problem says what's wrong" {
  expect "{Problem.negative_capacity(2)}" == "period 2 has a negative capacity"
  expect "{Problem.negative_quantity(3)}" == "amount 3 has a negative quantity"
  expect "{Problem.negative_limit(1)}" == "amount 1 has a negative max_early or max_late"
  expect "{Problem.no_such_home(4)}" == "the home of amount 4 isn't one of the periods"
  expect "{Problem.total_too_large}" == "the amounts add up to more than an Int can hold"
}
