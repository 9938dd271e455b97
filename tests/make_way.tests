import overflow { Amount, Direction, Rescue, Unserved, make_way, spill }
import ./helpers { moved, newly_served, placed }

// The amounts' positions.
const a = 0
const b = 1
const c = 2
const d = 3
const e = 4
const f = 5

test "one move saves work that would expire" {
  amounts = [
    Amount { quantity: 8, home: 0, priority: 1, max_late: 1 },
    Amount { quantity: 8, home: 1, max_late: 1 },
  ]

  expect spill([0, 8, 8], amounts, :later).unserved
    == [Unserved { amount: a, quantity: 8, expired_after: 1 }]

  rescue = make_way([0, 8, 8], amounts, :later)
  expect moved(rescue) == [(b, 8, 1, 2, a)]
  expect placed(rescue.plan) == [(a, 8, 1), (b, 8, 2)] and rescue.plan.unserved.is_empty()
  expect rescue.plan.backlog == [8, 8, 0] and rescue.plan.spare == [0, 0, 0]
}

test "a long chain rescues part of an amount" {
  five = Amount { quantity: 5, home: 0, is_divisible: true }
  amounts = [
    Amount { ..five, priority: 1, max_late: 1 },
    five,
    Amount { ..five, home: 1, max_late: 1 },
    Amount { ..five, home: 2, max_late: 1 },
  ]

  rescue = make_way([6, 5, 5, 3], amounts, :later)
  expect moved(rescue) == [(d, 3, 2, 3, b), (c, 3, 1, 2, b), (a, 3, 0, 1, b)]
  expect placed(rescue.plan)
    == [(a, 2, 0), (b, 4, 0), (c, 2, 1), (a, 3, 1), (d, 2, 2), (c, 3, 2), (d, 3, 3)]
  expect rescue.plan.unserved == [Unserved { amount: b, quantity: 1, expired_after: 0 }]
  expect rescue.plan.backlog == [3, 3, 3, 0] and rescue.plan.spare == [0, 0, 0, 0]
}

test "work that can't be split gets all of its room, or nothing moves" {
  amounts = [
    Amount { quantity: 8, home: 0, priority: 1, max_late: 1, is_divisible: true },
    Amount { quantity: 6, home: 0 },
  ]

  short = make_way([10, 3], amounts, :later)
  expect short == Rescue { plan: spill([10, 3], amounts, :later), moves: [] }
  expect placed(short.plan) == [(a, 8, 0)]
  expect short.plan.unserved == [Unserved { amount: b, quantity: 6, expired_after: 0 }]
  expect short.plan.backlog == [0, 0] and short.plan.spare == [2, 3]

  enough = make_way([10, 4], amounts, :later)
  expect moved(enough) == [(a, 4, 0, 1, b)]
  expect placed(enough.plan) == [(a, 4, 0), (b, 6, 0), (a, 4, 1)]
    and enough.plan.unserved.is_empty()
  expect enough.plan.backlog == [4, 0] and enough.plan.spare == [0, 0]
}

test "the last in rank moves first, to the first period in its own order" {
  flexible = Amount { quantity: 3, home: 1, max_early: 1, max_late: 1, is_divisible: true }
  amounts = [
    Amount { ..flexible, priority: 2 },
    Amount { ..flexible, priority: 1 },
    Amount { quantity: 4, home: 1, is_divisible: true },
  ]

  both = make_way([2, 6, 2], amounts, :later_then_earlier)
  expect moved(both) == [(b, 2, 1, 2, c), (b, 1, 1, 0, c), (a, 1, 1, 0, c)]
  expect placed(both.plan) == [(a, 1, 0), (b, 1, 0), (a, 2, 1), (c, 4, 1), (b, 2, 2)]
  expect both.plan.unserved.is_empty()
  expect both.plan.backlog == [0, 2, 0] and both.plan.spare == [0, 0, 0]

  later = make_way([2, 6, 2], amounts, :later)
  expect moved(later) == [(b, 2, 1, 2, c)] and later.plan.spare == [2, 0, 0]
  expect later.plan.unserved == [Unserved { amount: c, quantity: 2, expired_after: 1 }]
}

test "the fewest moves come before rank" {
  two = Amount { quantity: 2, home: 0, is_divisible: true }
  amounts = [
    Amount { ..two, priority: 3, max_late: 2 },
    Amount { ..two, priority: 2, max_late: 1 },
    Amount { ..two, home: 1, max_late: 1 },
    two,
  ]

  rescue = make_way([4, 2, 2], amounts, :later)
  expect moved(rescue) == [(a, 2, 0, 2, d)]
  expect placed(rescue.plan) == [(b, 2, 0), (d, 2, 0), (c, 2, 1), (a, 2, 2)]
  expect rescue.plan.unserved.is_empty()
  expect rescue.plan.backlog == [2, 2, 0] and rescue.plan.spare == [0, 0, 0]
}

test "the more urgent is rescued first" {
  two = Amount { quantity: 2, home: 0, max_late: 1, is_divisible: true }
  amounts = [Amount { ..two, quantity: 4, home: 1 }, two, Amount { ..two, priority: 1 }]
  rescue = make_way([0, 4, 2], amounts, :later)
  expect moved(rescue) == [(a, 2, 1, 2, c)]
  expect placed(rescue.plan) == [(a, 2, 1), (c, 2, 1), (a, 2, 2)]
  expect rescue.plan.unserved == [Unserved { amount: b, quantity: 2, expired_after: 1 }]
  expect rescue.plan.backlog == [4, 2, 0] and rescue.plan.spare == [0, 0, 0]
}

test "a second round uses room that the first one opened" {
  amounts = [
    Amount { quantity: 3, home: 0, priority: 1 },
    Amount { quantity: 3, home: 0, priority: 2, max_late: 1 },
    Amount { quantity: 5, home: 1, priority: 2, max_late: 1 },
    Amount { quantity: 2, home: 1 },
  ]

  rescue = make_way([3, 5, 5], amounts, :later)
  expect moved(rescue) == [(c, 5, 1, 2, d), (b, 3, 0, 1, a)]
  expect placed(rescue.plan) == [(a, 3, 0), (d, 2, 1), (b, 3, 1), (c, 5, 2)]
  expect rescue.plan.unserved.is_empty()
  expect rescue.plan.backlog == [3, 5, 0] and rescue.plan.spare == [0, 0, 0]
}

test "a chain may end in a whole move, and the room beyond the need becomes spare" {
  amounts = [
    Amount { quantity: 3, home: 0, priority: 1, max_late: 1, is_divisible: true },
    Amount { quantity: 2, home: 0 },
    Amount { quantity: 7, home: 1, max_late: 1 },
  ]

  rescue = make_way([3, 7, 7], amounts, :later)
  expect moved(rescue) == [(c, 7, 1, 2, b), (a, 2, 0, 1, b)]
  expect placed(rescue.plan) == [(a, 1, 0), (b, 2, 0), (a, 2, 1), (c, 7, 2)]
  expect rescue.plan.unserved.is_empty()
  expect rescue.plan.backlog == [2, 7, 0] and rescue.plan.spare == [0, 5, 0]
}

test "late work may move back toward its home" {
  amounts = [
    Amount { quantity: 5, home: 0, priority: 3, max_late: 3 },
    Amount { quantity: 3, home: 0, priority: 2, max_late: 2 },
    Amount { quantity: 1, home: 0, priority: 1 },
    Amount { quantity: 3, home: 1, max_late: 1 },
  ]

  rescue = make_way([5, 0, 3, 5], amounts, :later)
  expect moved(rescue) == [(a, 5, 0, 3, c), (b, 3, 2, 0, d)]
  expect placed(rescue.plan) == [(b, 3, 0), (c, 1, 0), (d, 3, 2), (a, 5, 3)]
}

test "work returns home, to room that was freed beyond the need" {
  amounts = [
    Amount { quantity: 8, home: 0, priority: 2, max_late: 2 },
    Amount { quantity: 2, home: 0 },
    Amount { quantity: 6, home: 0, priority: 1, max_late: 1 },
  ]

  rescue = make_way([8, 6, 8], amounts, :later)
  expect moved(rescue) == [(a, 8, 0, 2, b), (c, 6, 1, 0, c)]
  expect placed(rescue.plan) == [(c, 6, 0), (b, 2, 0), (a, 8, 2)]
    and rescue.plan.unserved.is_empty()
  expect rescue.plan.backlog == [8, 8, 0] and rescue.plan.spare == [0, 6, 0]
}

test "all of a placement returns or none of it, even if it's divisible" {
  amounts = [
    Amount { quantity: 8, home: 0, priority: 2, max_late: 2 },
    Amount { quantity: 3, home: 0 },
    Amount { quantity: 6, home: 0, priority: 1, max_late: 1, is_divisible: true },
  ]

  rescue = make_way([8, 6, 8], amounts, :later)
  expect moved(rescue) == [(a, 8, 0, 2, b)]
  expect placed(rescue.plan) == [(b, 3, 0), (c, 6, 1), (a, 8, 2)]
    and rescue.plan.unserved.is_empty()
  expect rescue.plan.backlog == [14, 8, 0] and rescue.plan.spare == [5, 0, 0]
}

test "a return joins the part that's already there" {
  amounts = [
    Amount { quantity: 8, home: 0, priority: 2, max_late: 2 },
    Amount { quantity: 2, home: 0 },
    Amount { quantity: 6, home: 0, priority: 1, max_late: 1, is_divisible: true },
  ]

  rescue = make_way([10, 4, 8], amounts, :later)
  expect moved(rescue) == [(a, 8, 0, 2, b), (c, 4, 1, 0, c)]
  expect placed(rescue.plan) == [(c, 6, 0), (b, 2, 0), (a, 8, 2)]
    and rescue.plan.unserved.is_empty()
  expect rescue.plan.backlog == [8, 8, 0] and rescue.plan.spare == [2, 4, 0]
}

test "an amount's nearer part returns first" {
  amounts = [
    Amount { quantity: 8, home: 0, priority: 2, max_late: 3 },
    Amount { quantity: 4, home: 0 },
    Amount { quantity: 7, home: 0, priority: 1, max_late: 2, is_divisible: true },
  ]

  rescue = make_way([8, 4, 3, 8], amounts, :later)
  expect moved(rescue) == [(a, 8, 0, 3, b), (c, 4, 1, 0, c), (c, 3, 2, 1, c)]
  expect placed(rescue.plan) == [(c, 4, 0), (b, 4, 0), (c, 3, 1), (a, 8, 3)]
  expect rescue.plan.unserved.is_empty()
  expect rescue.plan.backlog == [11, 8, 8, 0] and rescue.plan.spare == [0, 1, 3, 0]
}

test "where there's room for one return, rank decides" {
  amounts = [
    Amount { quantity: 8, home: 0, priority: 3, max_late: 2 },
    Amount { quantity: 3, home: 0 },
    Amount { quantity: 3, home: 0, priority: 1, max_late: 1 },
    Amount { quantity: 4, home: 0, priority: 2, max_late: 1 },
  ]

  rescue = make_way([8, 7, 8], amounts, :later)
  expect moved(rescue) == [(a, 8, 0, 2, b), (d, 4, 1, 0, d)]
  expect placed(rescue.plan) == [(d, 4, 0), (b, 3, 0), (c, 3, 1), (a, 8, 2)]
  expect rescue.plan.unserved.is_empty()
  expect rescue.plan.backlog == [11, 8, 0] and rescue.plan.spare == [1, 4, 0]
}

test "a second pass uses room that the first one opened" {
  amounts = [
    Amount { quantity: 4, home: 0, priority: 2, max_late: 2 },
    Amount { quantity: 3, home: 0, priority: 1 },
    Amount { quantity: 3, home: 0, max_late: 2 },
  ]

  rescue = make_way([6, 4, 4], amounts, :later)
  expect moved(rescue) == [(a, 4, 0, 2, b), (c, 3, 1, 0, c), (a, 4, 2, 1, a)]
  expect placed(rescue.plan) == [(b, 3, 0), (c, 3, 0), (a, 4, 1)]
    and rescue.plan.unserved.is_empty()
  expect rescue.plan.backlog == [4, 0, 0] and rescue.plan.spare == [0, 0, 4]
}

test "work returns from the second side to the first, and not the other way" {
  amounts = [
    Amount { quantity: 8, home: 2, priority: 2, max_late: 1 },
    Amount { quantity: 2, home: 2 },
    Amount { quantity: 5, home: 1, priority: 1, max_early: 1, max_late: 1 },
  ]

  later = make_way([5, 0, 8, 8], amounts, :later_then_earlier)
  expect moved(later) == [(a, 8, 2, 3, b), (c, 5, 0, 2, c)]
  expect placed(later.plan) == [(b, 2, 2), (c, 5, 2), (a, 8, 3)] and later.plan.unserved.is_empty()
  expect later.plan.backlog == [0, 5, 8, 0] and later.plan.spare == [5, 0, 1, 0]

  earlier = make_way([5, 0, 8, 8], amounts, :earlier_then_later)
  expect moved(earlier) == [(a, 8, 2, 3, b)]
  expect placed(earlier.plan) == [(c, 5, 0), (b, 2, 2), (a, 8, 3)]
    and earlier.plan.unserved.is_empty()
  expect earlier.plan.backlog == [0, 0, 8, 0] and earlier.plan.spare == [0, 0, 6, 0]
}

test "a move that a return takes back stays listed" {
  amounts = [
    Amount { quantity: 8, home: 0, priority: 2, max_late: 2 },
    Amount { quantity: 4, home: 0 },
    Amount { quantity: 2, home: 0, priority: 1, max_late: 1, is_divisible: true },
  ]

  rescue = make_way([10, 2, 8], amounts, :later)
  expect moved(rescue) == [(c, 2, 0, 1, b), (a, 8, 0, 2, b), (c, 2, 1, 0, c)]
  expect placed(rescue.plan) == [(c, 2, 0), (b, 4, 0), (a, 8, 2)]
    and rescue.plan.unserved.is_empty()
  expect rescue.plan.backlog == [8, 8, 0] and rescue.plan.spare == [4, 2, 0]
}

// No chain could free period 3, since that takes two whole moves.
test "unserved work gets the room that returns leave behind" {
  is_divisible = each(false, true)
  amounts = [
    Amount { quantity: 8, home: 0, priority: 3, max_late: 4 },
    Amount { quantity: 4, home: 0 },
    Amount { quantity: 4, home: 0, priority: 2, max_late: 1 },
    Amount { quantity: 5, home: 0, priority: 1, max_late: 3 },
    Amount { quantity: if is_divisible { 7 } else { 5 }, home: 2, max_late: 1, is_divisible },
  ]

  rescue = make_way([8, 5, 0, 5, 8], amounts, :later)
  expect moved(rescue) == [(a, 8, 0, 4, b), (c, 4, 1, 0, c), (d, 5, 3, 1, d)]
  expect placed(rescue.plan) == [(c, 4, 0), (b, 4, 0), (d, 5, 1), (e, 5, 3), (a, 8, 4)]
  expect rescue.plan.unserved.map(part => part.quantity) == if is_divisible { [2] } else { [] }
  expect rescue.plan.spare == [0, 0, 0, 0, 0]
  expect newly_served(rescue) == [(b, 4, 0, 1), (e, 5, 3, 3)]
  carry_out([8, 5, 0, 5, 8], amounts, :later)
}

test "a return comes before unserved work, even if that ranks higher" {
  amounts = [
    Amount { quantity: 8, home: 0, priority: 5, max_late: 5 },
    Amount { quantity: 4, home: 0 },
    Amount { quantity: 4, home: 0, priority: 4, max_late: 1 },
    Amount { quantity: 5, home: 0, priority: 3, max_late: 3 },
    Amount { quantity: 5, home: 2, priority: 1, max_late: 1 },
    Amount { quantity: 5, home: 2, max_late: 2 },
  ]

  rescue = make_way([8, 5, 0, 5, 5, 8], amounts, :later)
  expect moved(rescue) == [(a, 8, 0, 5, b), (c, 4, 1, 0, c), (d, 5, 3, 1, d), (f, 5, 4, 3, f)]
  expect rescue.plan.unserved == [Unserved { amount: e, quantity: 5, expired_after: 3 }]
}

test "the quantities may add up to the largest Int, and each capacity may be as large" {
  most = Int.max_value()
  amounts = [
    Amount {
      quantity: most / 2 + 1,
      home: 0,
      priority: 1,
      max_late: overflow.unlimited,
      is_divisible: true,
    },
    Amount { quantity: most / 2, home: 0, is_divisible: each(false, true) },
  ]

  rescue = make_way([most / 2 + 1, most, most], amounts, :later)
  expect moved(rescue) == [(a, most / 2, 0, 1, b)] and rescue.plan.unserved.is_empty()
}

test "if nothing can be rescued, the plan is that of spill" {
  amounts = [
    Amount { quantity: 5, home: 1, priority: 9, max_early: 1, max_late: 1, is_divisible: true },
    Amount { quantity: 1, home: 2 },
    Amount { quantity: 1, home: 2, priority: 1 },
    Amount { quantity: 9, home: 0, max_late: overflow.unlimited },
    Amount { quantity: 0, home: 0 },
  ]

  direction = each(Direction.all)
  plan = spill([1, 2, 3], amounts, direction)
  expect make_way([1, 2, 3], amounts, direction) == Rescue { plan, moves: [] }
}

test "there may be no amounts to make way for, and no periods" {
  expect make_way([4], [], :later).plan.spare == [4]
  expect make_way([], [], :later).plan.spare.is_empty()
}

test "it refuses what spill does, in the same way" (
  capacities: List<Int>,
  amounts: List<Amount>,
  direction: Direction,
) {
  _ = spill(capacities, amounts, direction) catch expected {
    _ = make_way(capacities, amounts, direction) catch problem {
      expect problem == expected
      return
    }

    panic("bad input was accepted")
  }

  expect make_way(capacities, amounts, direction) succeeds
}

// Starts from the plan of `spill`, and takes one step at a time, as a planner would.
fn carry_out(capacities: [Int], amounts: [Amount], direction: Direction) {
  start = spill(capacities, amounts, direction)
  var held = List.filled(amounts.size, List.filled(capacities.size, 0))
  for part in start.placements { held[part.amount][part.period] = part.quantity }

  rescue = make_way(capacities, amounts, direction)
  for made in 0..=rescue.moves.size {
    for part in rescue.newly_served {
      if part.moves_before == made { held[part.amount][part.period] += part.quantity }
    }

    for period, capacity in capacities { expect held.sum(row => row[period]) <= capacity }
    move = rescue.moves.get(made) else break
    expect move.quantity <= held[move.amount][move.from]
    held[move.amount][move.from] -= move.quantity
    held[move.amount][move.to] += move.quantity
  }

  for part in rescue.plan.placements { held[part.amount][part.period] -= part.quantity }
  expect held.all(row => row.all(quantity => quantity == 0))
}

test "work that's rescued and then moved is there when its move comes" {
  amounts = [
    Amount { quantity: 5, home: 0, priority: 2, max_late: 2, is_divisible: true },
    Amount { quantity: 1, home: 0, priority: 1, max_late: 1, is_divisible: true },
    Amount { quantity: 3, home: 0, max_late: 1, is_divisible: true },
  ]

  rescue = make_way([3, 2, 4], amounts, :later)
  expect moved(rescue) == [(a, 1, 0, 2, b), (a, 2, 0, 2, c), (a, 1, 1, 2, c), (b, 1, 0, 1, c)]
  expect newly_served(rescue) == [(b, 1, 0, 1), (c, 3, 0, 4)]
  carry_out([3, 2, 4], amounts, :later)
}

test "work that's rescued with no move of its own is listed too" {
  amounts = [
    Amount { quantity: 4, home: 0, priority: 1, max_late: 1 },
    Amount { quantity: 2, home: 0 },
    Amount { quantity: 1, home: 0, is_divisible: true },
  ]

  rescue = make_way([4, 4], amounts, :later)
  expect moved(rescue) == [(a, 4, 0, 1, b)]
  expect newly_served(rescue) == [(b, 2, 0, 1), (c, 1, 0, 1)]
  carry_out([4, 4], amounts, :later)
}

test "work that's rescued in two periods is listed for each" {
  amounts = [
    Amount { quantity: 5, home: 0, priority: 1, max_late: 2, is_divisible: true },
    Amount { quantity: 6, home: 0, max_late: 1, is_divisible: true },
  ]

  rescue = make_way([2, 3, 9], amounts, :later)
  expect moved(rescue) == [(a, 2, 0, 2, b), (a, 3, 1, 2, b)]
  expect newly_served(rescue) == [(b, 2, 0, 1), (b, 3, 1, 2)]
  expect rescue.plan.unserved == [Unserved { amount: b, quantity: 1, expired_after: 1 }]
  carry_out([2, 3, 9], amounts, :later)
}

// README.md warns of this.
test "making an amount divisible can lose work, if other work can't be split" {
  is_divisible = each(false, true)
  amounts = [
    Amount { quantity: 5, home: 0, priority: 2, max_late: 1, is_divisible },
    Amount { quantity: 1, home: 0, priority: 2, max_late: 2 },
    Amount { quantity: 6, home: 1, max_late: 2 },
  ]

  lost = make_way([1, 6, 6], amounts, :later).plan.unserved.map(part => part.quantity)
  expect lost == if is_divisible { [4] } else { [] }
}

test "a chain may lead toward the start" {
  amounts = [
    Amount { quantity: 4, home: 1, priority: 1, max_early: 1, max_late: 5, is_divisible: true },
    Amount { quantity: 4, home: 2, priority: 1, max_early: 1, is_divisible: true },
    Amount { quantity: 5, home: 2, max_late: 5, is_divisible: true },
  ]

  rescue = make_way([3, 4, 4], amounts, :earlier)
  expect moved(rescue) == [(a, 3, 1, 0, c), (b, 3, 2, 1, c)]
  expect newly_served(rescue) == [(c, 3, 2, 2)]
  expect rescue.plan.unserved == [Unserved { amount: c, quantity: 2, expired_after: 2 }]
  expect rescue.plan.backlog == [0, 0, 0]
}

test "an attempt is undone at home, and the amount is served next door" {
  amounts = [
    Amount { quantity: 2, home: 0, priority: 2 },
    Amount { quantity: 2, home: 0, priority: 2, max_late: 2, is_divisible: true },
    Amount { quantity: 4, home: 1, priority: 1, max_late: 1 },
    Amount { quantity: 4, home: 0, max_late: 1 },
  ]

  rescue = make_way([4, 4, 4], amounts, :later)
  expect moved(rescue) == [(c, 4, 1, 2, d)] and newly_served(rescue) == [(d, 4, 1, 1)]
  expect placed(rescue.plan) == [(a, 2, 0), (b, 2, 0), (d, 4, 1), (c, 4, 2)]
  expect rescue.plan.backlog == [4, 4, 0]
}

test "work may be rescued on its second side" {
  amounts = [
    Amount { quantity: 4, home: 0 },
    Amount { quantity: 4, home: 2, max_late: 1 },
    Amount { quantity: 4, home: 1, priority: 1, max_early: 1, max_late: 1 },
  ]

  rescue = make_way([4, 0, 4, 4], amounts, :earlier_then_later)
  expect moved(rescue) == [(b, 4, 2, 3, c)] and newly_served(rescue) == [(c, 4, 2, 1)]
  expect rescue.plan.unserved.is_empty() and rescue.plan.backlog == [0, 4, 4, 0]
}

test "work is rescued in part, and the rest outlasts the plan" {
  amounts = [
    Amount { quantity: 3, home: 1, priority: 1, max_early: 1, is_divisible: true },
    Amount { quantity: 5, home: 1, max_late: overflow.unlimited, is_divisible: true },
  ]

  rescue = make_way([2, 3], amounts, :later_then_earlier)
  expect moved(rescue) == [(a, 2, 1, 0, b)] and newly_served(rescue) == [(b, 2, 1, 1)]
  expect rescue.plan.unserved == [Unserved { amount: b, quantity: 3, expired_after: none }]
  expect rescue.plan.backlog == [0, 3]
}

test "work that's served twice in one period is listed twice, and has one placement" {
  amounts = [
    Amount { quantity: 3, home: 0, priority: 2, max_late: 1 },
    Amount { quantity: 1, home: 0, priority: 2, max_late: 2, is_divisible: true },
    Amount { quantity: 4, home: 0, priority: 1, is_divisible: true },
    Amount { quantity: 5, home: 1, priority: 1, max_late: 1 },
    Amount { quantity: 2, home: 1 },
  ]

  rescue = make_way([4, 5, 6], amounts, :later)
  expect moved(rescue) == [(b, 1, 0, 2, c), (d, 5, 1, 2, e), (a, 3, 0, 1, c)]
  expect newly_served(rescue) == [(c, 1, 0, 1), (e, 2, 1, 2), (c, 3, 0, 3)]
  expect placed(rescue.plan).filter(((_, _, period)) => period == 0) == [(c, 4, 0)]
}

test "work that was rescued may return" {
  amounts = [
    Amount { quantity: 5, home: 0, priority: 2, max_late: 2 },
    Amount { quantity: 1, home: 0, max_late: 1 },
    Amount { quantity: 3, home: 0, priority: 2, max_late: 1 },
    Amount { quantity: 3, home: 0, priority: 1, is_divisible: true },
  ]

  rescue = make_way([4, 5, 5], amounts, :later)
  expect moved(rescue) == [(a, 5, 1, 2, b), (c, 3, 0, 1, d), (b, 1, 1, 0, b)]
  expect newly_served(rescue) == [(b, 1, 1, 1), (d, 2, 0, 2)]
  expect placed(rescue.plan) == [(d, 3, 0), (b, 1, 0), (c, 3, 1), (a, 5, 2)]
  expect rescue.plan.spare == [0, 2, 0]
}

test "two amounts share the room that returns leave" {
  amounts = [
    Amount { quantity: 8, home: 0, priority: 3, max_late: 4 },
    Amount { quantity: 4, home: 0 },
    Amount { quantity: 4, home: 0, priority: 2, max_late: 1 },
    Amount { quantity: 5, home: 0, priority: 1, max_late: 3 },
    Amount { quantity: 4, home: 2, priority: -1, max_late: 1, is_divisible: true },
    Amount { quantity: 3, home: 2, max_late: 1 },
  ]

  rescue = make_way([8, 5, 0, 5, 8], amounts, :later)
  expect moved(rescue) == [(a, 8, 0, 4, b), (c, 4, 1, 0, c), (d, 5, 3, 1, d)]
  expect newly_served(rescue) == [(b, 4, 0, 1), (f, 3, 3, 3), (e, 2, 3, 3)]
  expect rescue.plan.unserved == [Unserved { amount: e, quantity: 2, expired_after: 3 }]
}

test "an amount of nothing still needs a home" {
  amounts = [Amount { quantity: 1, home: 0 }, Amount { quantity: 0, home: 1 }]
  expect spill([1], amounts, :later) fails :no_such_home(1)
  expect make_way([1], amounts, :later) fails :no_such_home(1)
  expect "{overflow.Problem.no_such_home(1)}" == "the home of amount 1 isn't one of the periods"
}
