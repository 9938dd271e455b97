// Harms that a plan must never do. They're stated without the terms for rank and preference that
// the calls' own claims use, so a mistake that those share with the code would show up here.
import ./overflow {
  Amount, Direction, Placement, Plan, Unserved, placed_of, unserved_of, can_reach, is_crowded_out,
  is_enough, load, load_ahead, make_way, spill,
}

// How much of a period is held by work that should give way to an amount. That's less urgent
// spills, and in the amount's home, it's also all other spills and the period's own less urgent
// work.
pub spec fn held_by_lesser(
  placements: [Placement],
  amounts: [Amount],
  urgent: Amount,
  period: Int,
) -> Int {
  placements.sum(placement => {
    gives_way = amounts.get(placement.amount) is some(rival)
      and if period == urgent.home {
        rival.home != period or rival.priority < urgent.priority
      } else {
        rival.home != period and rival.priority < urgent.priority
      }

    if placement.period == period and gives_way { placement.quantity } else { 0 }
  })
}

// Whether a period could serve more of an amount, if all of that work gave way together.
pub spec fn could_make_room(plan: Plan, amounts: [Amount], index: Int, period: Int) -> Bool {
  urgent = amounts.get(index) else return false
  spare = plan.spare.get(period) else return false
  is_enough(spare + held_by_lesser(plan.placements, amounts, urgent, period), urgent)
}

// Work is never unserved while a period in its reach could have made room for it.
pub proof fn urgent_work_is_not_dropped(
  capacities: [Int],
  amounts: [Amount],
  direction: Direction,
) {
  claim if spill(capacities, amounts, direction) returns plan {
    every missed in plan.unserved {
      every period in 0..capacities.size {
        if can_reach(amounts[missed.amount], period, direction) {
          not could_make_room(plan, amounts, missed.amount, period)
        }
      }
    }
  }

  if spill(capacities, amounts, direction) returns plan {
    crowded_out_for_good(plan, capacities, amounts, direction)
  }
}

// Nor is it sent past such a period, on its way from its home to where it's served.
pub proof fn urgent_work_is_not_sent_further(
  capacities: [Int],
  amounts: [Amount],
  direction: Direction,
) {
  claim if spill(capacities, amounts, direction) returns plan {
    every moved in plan.placements {
      every period in 0..capacities.size {
        home = amounts[moved.amount].home
        if home <= period < moved.period or moved.period < period <= home {
          not could_make_room(plan, amounts, moved.amount, period)
        }
      }
    }
  }

  if spill(capacities, amounts, direction) returns plan {
    crowded_out_for_good(plan, capacities, amounts, direction)
  }
}

// Work only leaves its home if it's crowded out. A caller's own claims may rely on this.
pub proof fn work_leaves_home_only_if_crowded_out(
  capacities: [Int],
  amounts: [Amount],
  direction: Direction,
) {
  claim if spill(capacities, amounts, direction) returns plan {
    every placement in plan.placements {
      overflow.is_home_or_crowded_out(placement, capacities, amounts, direction, plan.placements)
    }
  }
}

// How much work has a period as its home.
pub spec fn demand(amounts: [Amount], period: Int) -> Int {
  amounts.sum(amount => if amount.home == period { amount.quantity } else { 0 })
}

// A period that has the capacity for all of its own work serves all of it.
pub proof fn only_excess_is_spilled(
  capacities: [Int],
  amounts: [Amount],
  direction: Direction,
  period: Size,
) {
  require period < capacities.size and demand(amounts, period) <= capacities[period]
  claim if spill(capacities, amounts, direction) returns plan {
    (every placement in plan.placements {
      if amounts[placement.amount].home == period { placement.period == period }
    }) and every missed in plan.unserved { amounts[missed.amount].home != period }
  }

  if spill(capacities, amounts, direction) returns plan {
    parts_add_up_to_demand(plan, amounts, period, amounts.size)
    prove every at, placement in plan.placements {
      if amounts[placement.amount].home == period { placement.period == period }
    } by {
      rest = plan.placements.without(at)
      prove load_ahead(rest, period, placement.amount, amounts, direction)
        <= placed_from(rest, amounts, period)
      prove unserved_from(plan.unserved, amounts, period) >= 0
    }

    prove every missed in plan.unserved { amounts[missed.amount].home != period } by {
      prove if amounts[missed.amount].home == period {
        load_ahead(plan.placements, period, missed.amount, amounts, direction)
          <= placed_from(plan.placements, amounts, period)
      }

      prove if amounts[missed.amount].home == period {
        missed.quantity <= unserved_from(plan.unserved, amounts, period)
      }
    }
  }
}

// Work that may only be done early is never waiting, and no backlog is negative.
pub proof fn backlog_is_not_made_up(capacities: [Int], amounts: [Amount], direction: Direction) {
  claim if spill(capacities, amounts, direction) returns plan {
    every total in plan.backlog {
      if direction is :earlier { total == 0 } else { total >= 0 }
    }
  }

  if direction is :earlier and spill(capacities, amounts, direction) returns plan {
    // Nothing is served after its home period, and nothing can wait beyond it.
    prove every period in 0..capacities.size {
      overflow.served_after(plan.placements, period, amounts) == 0
        and overflow.alive_after(plan.unserved, period, amounts, direction) == 0
    }
  }
}

// However long the plan is, `unlimited` keeps an amount out of none of it on that side.
pub proof fn unlimited_sets_no_limit(period_count: Size, amount: Amount, direction: Direction) {
  require 0 <= amount.home < period_count
  claim if amount.max_early == overflow.unlimited and direction is not :later {
    every period in 0..=amount.home { can_reach(amount, period, direction) }
  }

  claim if amount.max_late == overflow.unlimited and direction is not :earlier {
    every period in amount.home..=period_count { can_reach(amount, period, direction) }
  }
}

// After making way, no work waits away from home while it would fit there, or on the way there.
pub proof fn work_is_not_left_past_room(
  capacities: [Int],
  amounts: [Amount],
  direction: Direction,
) {
  claim if make_way(capacities, amounts, direction) returns rescue {
    every placement in rescue.plan.placements {
      every period, room in rescue.plan.spare {
        home = amounts[placement.amount].home
        if home <= period < placement.period or placement.period < period <= home {
          room < placement.quantity
        }
      }
    }
  }
}

// A return never takes work out of its home, or further out on the same side.
pub proof fn returns_do_not_send_work_away(
  capacities: [Int],
  amounts: [Amount],
  direction: Direction,
) {
  claim if make_way(capacities, amounts, direction) returns rescue {
    every move in rescue.moves {
      if move.made_way_for == move.amount {
        home = amounts[move.amount].home
        not (home <= move.from <= move.to) and not (move.to <= move.from <= home)
      }
    }
  }
}

// Where an amount is crowded out, the work that should give way to it was already left out.
proof fn crowded_out_for_good(
  plan: Plan,
  capacities: [Int],
  amounts: [Amount],
  direction: Direction,
) {
  require every placement in plan.placements { placement.quantity > 0 }
  require plan.spare.size == capacities.size
  require every period, capacity in capacities {
    load(plan.placements, period) + plan.spare[period] == capacity
  }

  claim every index, amount in amounts {
    every period in 0..capacities.size {
      if is_crowded_out(index, period, capacities, amounts, direction, plan.placements) {
        not could_make_room(plan, amounts, index, period)
      }
    }
  } by {
    prove load_ahead(plan.placements, period, index, amounts, direction)
        + held_by_lesser(plan.placements, amounts, amount, period)
      <= load(plan.placements, period)
  }
}

// How much of a period's own work is placed, in any period.
spec fn placed_from(placements: [Placement], amounts: [Amount], period: Int) -> Int {
  placements.sum(placement => if amounts.get(placement.amount)?.home == period {
    placement.quantity
  } else {
    0
  })
}

spec fn unserved_from(unserved: [Unserved], amounts: [Amount], period: Int) -> Int {
  unserved.sum(missed => if amounts.get(missed.amount)?.home == period {
    missed.quantity
  } else {
    0
  })
}

// The parts of each amount add up, and so do those of a period's amounts among the first few.
proof fn parts_add_up_to_demand(plan: Plan, amounts: [Amount], period: Int, count: Int) {
  require 0 <= count <= amounts.size
  require every index, amount in amounts {
    placed_of(plan.placements, index) + unserved_of(plan.unserved, index) == amount.quantity
  }

  claim placed_from(plan.placements, amounts[..count], period)
      + unserved_from(plan.unserved, amounts[..count], period)
    == demand(amounts[..count], period)

  if count > 0 {
    last = count - 1
    parts_add_up_to_demand(plan, amounts, period, last)

    // The last amount adds its own placed parts, if this period is its home.
    prove placed_from(plan.placements, amounts[..count], period)
      == placed_from(plan.placements, amounts[..last], period)
        + if amounts[last].home == period { placed_of(plan.placements, last) } else { 0 }

    // It adds its unserved part in the same way.
    prove unserved_from(plan.unserved, amounts[..count], period)
      == unserved_from(plan.unserved, amounts[..last], period)
        + if amounts[last].home == period { unserved_of(plan.unserved, last) } else { 0 }
  }
}
