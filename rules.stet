// The terms that the claims on `spill` and `make_way` are written in. None of this is compiled, and
// it calls none of the code that it judges.

part of overflow

pub spec fn is_valid_input(capacities: [Int], amounts: [Amount]) -> Bool {
  (every capacity in capacities { capacity >= 0 })
    and (every amount in amounts { is_valid_amount(amount, capacities.size) })
    and amounts.sum(amount => amount.quantity) <= Int.max_value()
}

pub spec fn is_valid_amount(amount: Amount, period_count: Int) -> Bool {
  amount.quantity >= 0
    and amount.max_early >= 0
    and amount.max_late >= 0
    and 0 <= amount.home < period_count
}

// A problem names a real fault, and there's none before it. The capacities come first, then the
// amounts, and then their total. Within an amount, it's the quantity, the limits and then the home.
pub spec fn is_first_fault(problem: Problem, capacities: [Int], amounts: [Amount]) -> Bool {
  bad_period = capacities.find_where(capacity => capacity < 0)
  if bad_period is some(period) { return problem is :negative_capacity(at) and at == period }

  bad_amount = amounts.find_where(amount => not is_valid_amount(amount, capacities.size))
  index = bad_amount
    else return problem is :total_too_large and amounts.sum(each => each.quantity) > Int.max_value()

  amount = amounts[index]
  if amount.quantity < 0 {
    problem is :negative_quantity(at) and at == index
  } else if amount.max_early < 0 or amount.max_late < 0 {
    problem is :negative_limit(at) and at == index
  } else {
    problem is :no_such_home(at) and at == index
  }
}

// How much of an amount is placed, in all periods together.
pub spec fn placed_of(placements: [Placement], amount: Int) -> Int {
  placements.sum(placement => if placement.amount == amount { placement.quantity } else { 0 })
}

pub spec fn unserved_of(unserved: [Unserved], amount: Int) -> Int {
  unserved.sum(missed => if missed.amount == amount { missed.quantity } else { 0 })
}

// How much is placed in a period.
pub spec fn load(placements: [Placement], period: Int) -> Int {
  placements.sum(placement => if placement.period == period { placement.quantity } else { 0 })
}

// No two placements have both the same amount and the same period.
pub spec fn has_no_repeats(placements: [Placement]) -> Bool {
  every j in 0..placements.size {
    every i in 0..j {
      placements[i].amount != placements[j].amount or placements[i].period != placements[j].period
    }
  }
}

// The order is strict, so no amount is listed twice.
pub spec fn is_in_amount_order(unserved: [Unserved]) -> Bool {
  every j in 0..unserved.size {
    every i in 0..j { unserved[i].amount < unserved[j].amount }
  }
}

pub spec fn can_reach(amount: Amount, period: Int, direction: Direction) -> Bool {
  period == amount.home
    or (direction is not :later and amount.home - amount.max_early <= period < amount.home)
    or (direction is not :earlier and amount.home < period <= amount.home + amount.max_late)
}

// A placement is of a real amount, in a real period within its reach, and splits it only if that's
// allowed.
pub spec fn is_allowed(
  part: Placement,
  amounts: [Amount],
  period_count: Int,
  direction: Direction,
) -> Bool {
  amount = amounts.get(part.amount) else return false
  part.period < period_count
    and can_reach(amount, part.period, direction)
    and part.quantity > 0
    and (amount.is_divisible or part.quantity == amount.quantity)
}

// Whether this much room could serve any of an amount.
pub spec fn is_enough(room: Int, amount: Amount) -> Bool {
  if amount.is_divisible { room > 0 } else { room >= amount.quantity }
}

// Whether one amount chooses before another. Priority decides, then the limit on the first side,
// then any on the second, and last the position in the list.
pub spec fn goes_before(index: Int, other: Int, amounts: [Amount], direction: Direction) -> Bool {
  a = amounts.get(index) else return false
  b = amounts.get(other) else return false
  if a.priority != b.priority { return a.priority > b.priority }

  ends_sooner_by = (b.home + b.max_late) - (a.home + a.max_late)
  starts_later_by = (a.home - a.max_early) - (b.home - b.max_early)
  (first, second) = match direction {
    :later => (ends_sooner_by, 0)
    :earlier => (starts_later_by, 0)
    :later_then_earlier => (ends_sooner_by, starts_later_by)
    :earlier_then_later => (starts_later_by, ends_sooner_by)
  }

  if first != 0 { first > 0 } else if second != 0 { second > 0 } else { index < other }
}

// Whether a placement has a better right to its period than an amount does. A period's own amounts
// come before spilled ones, and after that, the one that chooses first.
pub spec fn is_ahead(part: Placement, index: Int, amounts: [Amount], direction: Direction) -> Bool {
  rival = amounts.get(part.amount) else return false
  amount = amounts.get(index) else return false
  if (rival.home == part.period) != (amount.home == part.period) {
    return rival.home == part.period
  }

  goes_before(part.amount, index, amounts, direction)
}

pub spec fn is_in_period_order(placements: [Placement]) -> Bool {
  every j in 0..placements.size {
    every i in 0..j { placements[i].period <= placements[j].period }
  }
}

// Of two placements in one period, the one with the better right to it is listed first.
pub spec fn is_ranked_in_each_period(
  placements: [Placement],
  amounts: [Amount],
  direction: Direction,
) -> Bool {
  every j in 0..placements.size {
    every i in 0..j {
      if placements[i].period == placements[j].period {
        is_ahead(placements[i], placements[j].amount, amounts, direction)
      }
    }
  }
}

// How much is placed in a period, leaving out all that has less right to it than an amount does.
pub spec fn load_ahead(
  placements: [Placement],
  period: Int,
  index: Int,
  amounts: [Amount],
  direction: Direction,
) -> Int {
  placements.sum(placement => {
    counts = placement.amount == index or is_ahead(placement, index, amounts, direction)
    if placement.period == period and counts { placement.quantity } else { 0 }
  })
}

// A period would have no room for more of an amount even if all that has less right to it were
// taken out.
pub spec fn is_crowded_out(
  index: Int,
  period: Int,
  capacities: [Int],
  amounts: [Amount],
  direction: Direction,
  placements: [Placement],
) -> Bool {
  amount = amounts.get(index) else return false
  capacity = capacities.get(period) else return false
  not is_enough(capacity - load_ahead(placements, period, index, amounts, direction), amount)
}

// This follows from `is_best_left`, as proved.stet shows. It's here for callers whose claims name
// it.
pub spec fn is_home_or_crowded_out(
  part: Placement,
  capacities: [Int],
  amounts: [Amount],
  direction: Direction,
  placements: [Placement],
) -> Bool {
  amount = amounts.get(part.amount) else return false
  part.period == amount.home
    or is_crowded_out(part.amount, amount.home, capacities, amounts, direction, placements)
}

// Whether an amount would rather have one period than another. Its home is best, then all of the
// first side, and then the second. On each side, nearer is better.
pub spec fn prefers(amount: Amount, period: Int, other: Int, direction: Direction) -> Bool {
  if period == amount.home or other == amount.home { return other != amount.home }
  if period < amount.home < other { return direction is :earlier | :earlier_then_later }
  if other < amount.home < period { return direction is :later | :later_then_earlier }
  (period - amount.home).abs() < (other - amount.home).abs()
}

// An amount is crowded out of every period in its reach that it would rather have than this one.
pub spec fn is_best_left(
  index: Int,
  chosen: Int,
  capacities: [Int],
  amounts: [Amount],
  direction: Direction,
  placements: [Placement],
) -> Bool {
  amount = amounts.get(index) else return false
  every period in 0..capacities.size {
    if can_reach(amount, period, direction) and prefers(amount, period, chosen, direction) {
      is_crowded_out(index, period, capacities, amounts, direction, placements)
    }
  }
}

// The work that's due by the end of a period, and is either served later or unserved but not yet
// expired.
pub spec fn waiting_after(
  period: Int,
  amounts: [Amount],
  direction: Direction,
  placements: [Placement],
  unserved: [Unserved],
) -> Int {
  served_after(placements, period, amounts) + alive_after(unserved, period, amounts, direction)
}

pub spec fn served_after(placements: [Placement], period: Int, amounts: [Amount]) -> Int {
  placements.sum(
    placement => if is_due(amounts, placement.amount, period) and period < placement.period {
      placement.quantity
    } else {
      0
    }
  )
}

pub spec fn alive_after(
  unserved: [Unserved],
  period: Int,
  amounts: [Amount],
  direction: Direction,
) -> Int {
  unserved.sum(missed => {
    is_alive = is_due(amounts, missed.amount, period)
      and can_reach(amounts[missed.amount], period + 1, direction)
    if is_alive { missed.quantity } else { 0 }
  })
}

pub spec fn is_due(amounts: [Amount], index: Int, period: Int) -> Bool {
  amounts.get(index) is some(amount) and amount.home <= period
}

// An unserved part expires after the last period that it can reach, if the plan goes that far.
pub spec fn has_true_expiry(
  part: Unserved,
  amounts: [Amount],
  period_count: Int,
  direction: Direction,
) -> Bool {
  amount = amounts.get(part.amount) else return false
  last = part.expired_after else return can_reach(amount, period_count, direction)
  last < period_count
    and can_reach(amount, last, direction)
    and not can_reach(amount, last + 1, direction)
}

pub spec fn total_of(placements: [Placement]) -> Int {
  placements.sum(placement => placement.quantity)
}

// How much of an amount is placed in one period.
pub spec fn placed_at(placements: [Placement], amount: Int, period: Int) -> Int {
  placements.sum(placement => if placement.amount == amount and placement.period == period {
    placement.quantity
  } else {
    0
  })
}

// What a move adds to a period, which is negative for the one that it leaves.
pub spec fn inflow(move: Move, period: Int) -> Int {
  (if move.to == period { move.quantity } else { 0 })
    - if move.from == period { move.quantity } else { 0 }
}

// What some moves add to an amount's placement in a period.
pub spec fn moved_in(moves: [Move], amount: Int, period: Int) -> Int {
  moves.sum(move => if move.amount == amount { inflow(move, period) } else { 0 })
}

// What some moves add to a period, of all amounts together.
pub spec fn load_moved_in(moves: [Move], period: Int) -> Int {
  moves.sum(move => inflow(move, period))
}

pub spec fn gain_of(parts: [NewlyServed], amount: Int) -> Int {
  parts.sum(gain => if gain.amount == amount { gain.quantity } else { 0 })
}

// How much of an amount is in a period, once some steps have been carried out on a plan.
pub spec fn held_after(
  start: [Placement],
  moves: [Move],
  parts: [NewlyServed],
  amount: Int,
  period: Int,
) -> Int {
  placed_at(start, amount, period)
    + moved_in(moves, amount, period)
    + parts.sum(gain => if gain.amount == amount and gain.period == period {
      gain.quantity
    } else {
      0
    })
}

// How much is in a period by then.
pub spec fn load_after(
  start: [Placement],
  moves: [Move],
  parts: [NewlyServed],
  period: Int,
) -> Int {
  load(start, period)
    + load_moved_in(moves, period)
    + parts.sum(gain => if gain.period == period { gain.quantity } else { 0 })
}

// The moves are made in order, and each part is placed as soon as its `moves_before` have been. No
// step is empty, takes work that isn't there, or puts a period over its capacity.
pub spec fn can_be_carried_out(
  start: [Placement],
  capacities: [Int],
  moves: [Move],
  parts: [NewlyServed],
) -> Bool {
  decreases moves.size + parts.size

  if parts.last() is some(gain) and gain.moves_before == moves.size {
    return can_be_carried_out(start, capacities, moves, parts[..parts.size - 1])
      and gain.quantity > 0
      and gain.period < capacities.size
      and load_after(start, moves, parts, gain.period) <= capacities[gain.period]
  }

  move = moves.last() else return parts.is_empty()
  earlier = moves[..moves.size - 1]
  can_be_carried_out(start, capacities, earlier, parts)
    and 0 < move.quantity <= held_after(start, earlier, parts, move.amount, move.from)
    and move.to < capacities.size
    and load_after(start, moves, parts, move.to) <= capacities[move.to]
}

// A move is for its own amount, and takes it to a period in its reach that it would rather have.
pub spec fn is_return(move: Move, amounts: [Amount], direction: Direction) -> Bool {
  amount = amounts.get(move.amount) else return false
  move.made_way_for == move.amount
    and move.quantity > 0
    and can_reach(amount, move.to, direction)
    and prefers(amount, move.to, move.from, direction)
}

// A placement wouldn't fit whole into any period in its reach that its amount would rather have.
pub spec fn is_settled(
  part: Placement,
  spare: [Int],
  amounts: [Amount],
  direction: Direction,
) -> Bool {
  amount = amounts.get(part.amount) else return false
  every period, room in spare {
    if can_reach(amount, period, direction) and prefers(amount, period, part.period, direction) {
      room < part.quantity
    }
  }
}

// A plan keeps its books, its limits and its form. Each amount's parts add up to it, and each
// period's load and spare to its capacity. Nothing moves beyond its limits, or is split without
// leave. The lists are in order and have no repeats, and the expiries and the backlog are true.
pub spec fn is_sound(
  plan: Plan,
  capacities: [Int],
  amounts: [Amount],
  direction: Direction,
) -> Bool {
  (every index, amount in amounts {
    placed_of(plan.placements, index) + unserved_of(plan.unserved, index) == amount.quantity
  })
    and plan.spare.size == capacities.size
    and (every period, room in plan.spare {
      room >= 0 and load(plan.placements, period) + room == capacities[period]
    })
    and (every placement in plan.placements {
      is_allowed(placement, amounts, capacities.size, direction)
    })
    and has_no_repeats(plan.placements)
    and is_in_period_order(plan.placements)
    and is_ranked_in_each_period(plan.placements, amounts, direction)
    and is_in_amount_order(plan.unserved)
    and (every missed in plan.unserved {
      missed.quantity > 0 and has_true_expiry(missed, amounts, capacities.size, direction)
    })
    and plan.backlog.size == capacities.size
    and every period, total in plan.backlog {
      total == waiting_after(period, amounts, direction, plan.placements, plan.unserved)
    }
}

// Nothing is unserved while a period in its reach has room for it.
pub spec fn turns_nothing_away(plan: Plan, amounts: [Amount], direction: Direction) -> Bool {
  every missed in plan.unserved {
    amounts.get(missed.amount) is some(amount) and every period, room in plan.spare {
      if can_reach(amount, period, direction) { not is_enough(room, amount) }
    }
  }
}

// Unserved work is crowded out of all of its reach, and placed work out of each period that it
// would rather have.
pub spec fn keeps_the_queue(
  plan: Plan,
  capacities: [Int],
  amounts: [Amount],
  direction: Direction,
) -> Bool {
  (every missed in plan.unserved {
    amounts.get(missed.amount) is some(amount) and every period in 0..capacities.size {
      if can_reach(amount, period, direction) {
        is_crowded_out(missed.amount, period, capacities, amounts, direction, plan.placements)
      }
    }
  })
    and every each in plan.placements {
      is_best_left(each.amount, each.period, capacities, amounts, direction, plan.placements)
    }
}

pub spec fn are_all_divisible(amounts: [Amount]) -> Bool {
  every amount in amounts { amount.is_divisible }
}

// Any way to place some of the work within the capacities and the reaches.
pub spec fn is_possible(
  placements: [Placement],
  capacities: [Int],
  amounts: [Amount],
  direction: Direction,
) -> Bool {
  (every placement in placements { is_allowed(placement, amounts, capacities.size, direction) })
    and (every index, amount in amounts { placed_of(placements, index) <= amount.quantity })
    and every period, capacity in capacities { load(placements, period) <= capacity }
}
