// Each placement as (amount, period, quantity).
fn Plan.placed(self) -> List<(Int, Int, Int)> {
  @placements.map(each => (Int(each.amount), Int(each.period), each.quantity))
}

// Each unserved part as (amount, quantity).
fn Plan.missed(self) -> List<(Int, Int)> {
  @unserved.map(each => (Int(each.amount), each.quantity))
}

test "amounts that fit stay at home" {
  plan = spill([5, 5], [Amount { quantity: 5, home: 1 }, Amount { quantity: 2, home: 0 }])
  expect plan.placed() == [(1, 0, 2), (0, 1, 5)]
  expect plan.unserved.is_empty() and plan.spare == [3, 0]
}

test "a higher priority is served first, and a tie goes to the first in the list" {
  amounts = [Int.min_value(), 7, Int.max_value(), 7].map(priority => {
    Amount { quantity: 1, home: 0, priority }
  })

  plan = spill([2], amounts)
  expect plan.placed() == [(2, 0, 1), (1, 0, 1)]
  expect plan.missed() == [(0, 1), (3, 1)]
}

test "a divisible amount is served in part" {
  plan = spill([3], [Amount { quantity: 5, home: 0, is_divisible: true }])
  expect plan.placed() == [(0, 0, 3)] and plan.missed() == [(0, 2)]
}

test "a whole amount that doesn't fit leaves the room to a smaller one" {
  plan = spill([3], [Amount { quantity: 5, home: 0, priority: 1 }, Amount { quantity: 2, home: 0 }])
  expect plan.placed() == [(1, 0, 2)] and plan.missed() == [(0, 5)]
}

test "an amount of nothing is neither placed nor unserved" {
  plan = spill([each(0, 1)], [Amount { quantity: 0, home: 0, is_divisible: each(false, true) }])
  expect plan.placements.is_empty() and plan.unserved.is_empty()
}

test "there may be no amounts, and no periods" {
  expect spill([4], []).spare == [4]
  expect spill([], []).spare.is_empty()
}

test "bad input is refused, with its position" {
  good = Amount { quantity: 1, home: 0 }
  expect spill([1, -1], [good]) fails :negative_capacity(1)
  expect spill([1], [good, Amount { ..good, quantity: -1 }]) fails :negative_quantity(1)
  expect spill([1], [good, Amount { ..good, home: each(-1, 1) }]) fails :no_such_home(1)
  expect spill([], [good]) fails :no_such_home(0)
}

test "a problem says what's wrong" {
  expect "{Problem.negative_capacity(2)}" == "period 2 has a negative capacity"
  expect "{Problem.negative_quantity(3)}" == "amount 3 has a negative quantity"
  expect "{Problem.no_such_home(4)}" == "the home of amount 4 isn't one of the periods"
}
