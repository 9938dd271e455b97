// Harms that a plan must never do. They're stated without the terms for rank and preference that
// the claims on `spill` use, so a mistake that those share with the code would show up here.
import ./overflow {
  Amount, Direction, Placement, Plan, Unserved, placed_of, unserved_of, can_reach, is_crowded_out,
  is_enough, load, load_ahead, spill,
}

// Whether a placement was spilled into its period, has a lower priority than an amount, and holds
// room that the amount could have used.
pub spec fn is_in_the_way(part: Placement, urgent: Amount, amounts: [Amount]) -> Bool {
  amounts.get(part.amount) is some(rival)
    and part.period != rival.home
    and rival.priority < urgent.priority
    and is_enough(part.quantity, urgent)
}

// Work is never unserved while less urgent work was spilled into room that it could have used.
pub proof fn urgent_work_is_not_dropped(
  capacities: [Int],
  amounts: [Amount],
  direction: Direction,
) {
  claim if spill(capacities, amounts, direction) returns plan {
    every missed in plan.unserved {
      every part in plan.placements {
        if can_reach(amounts[missed.amount], part.period, direction) {
          not is_in_the_way(part, amounts[missed.amount], amounts)
        }
      }
    }
  }

  if spill(capacities, amounts, direction) returns plan {
    none_is_in_the_way(plan.placements, capacities, amounts, direction)
  }
}

// Nor is it sent past such room, on its way from its home to where it's served.
pub proof fn urgent_work_is_not_sent_further(
  capacities: [Int],
  amounts: [Amount],
  direction: Direction,
) {
  claim if spill(capacities, amounts, direction) returns plan {
    every moved in plan.placements {
      every part in plan.placements {
        home = amounts[moved.amount].home
        if home <= part.period < moved.period or moved.period < part.period <= home {
          not is_in_the_way(part, amounts[moved.amount], amounts)
        }
      }
    }
  }

  if spill(capacities, amounts, direction) returns plan {
    none_is_in_the_way(plan.placements, capacities, amounts, direction)
  }
}

// How much work has a period as its home.
pub spec fn demand(amounts: [Amount], period: Int) -> Int {
  amounts.sum(amount => if amount.home == period { amount.quantity } else { 0 })
}

// A period that has the capacity for all of its own work serves all of it.
pub proof fn only_excess_is_spilled(
  capacities: [Int],
  amounts: [Amount],
  direction: Direction,
  period: Size,
) {
  require period < capacities.size and demand(amounts, period) <= capacities[period]
  claim if spill(capacities, amounts, direction) returns plan {
    (every part in plan.placements {
      if amounts[part.amount].home == period { part.period == period }
    }) and every part in plan.unserved { amounts[part.amount].home != period }
  }

  if spill(capacities, amounts, direction) returns plan {
    parts_add_up_to_demand(plan, amounts, period, amounts.size)
    prove every at, part in plan.placements {
      if amounts[part.amount].home == period { part.period == period }
    } by {
      rest = plan.placements.without(at)
      prove load_ahead(rest, period, part.amount, amounts, direction)
        <= placed_from(rest, amounts, period)
      prove unserved_from(plan.unserved, amounts, period) >= 0
    }

    prove every part in plan.unserved { amounts[part.amount].home != period } by {
      prove if amounts[part.amount].home == period {
        load_ahead(plan.placements, period, part.amount, amounts, direction)
          <= placed_from(plan.placements, amounts, period)
      }

      prove if amounts[part.amount].home == period {
        part.quantity <= unserved_from(plan.unserved, amounts, period)
      }
    }
  }
}

// Work that may only be done early is never waiting, and no backlog is negative.
pub proof fn backlog_is_not_made_up(capacities: [Int], amounts: [Amount], direction: Direction) {
  claim if spill(capacities, amounts, direction) returns plan {
    every total in plan.backlog {
      if direction is :earlier { total == 0 } else { total >= 0 }
    }
  }

  if direction is :earlier and spill(capacities, amounts, direction) returns plan {
    // Nothing is served after its home period, and nothing can wait beyond it.
    prove every period in 0..capacities.size {
      overflow.served_after(plan.placements, period, amounts) == 0
        and overflow.alive_after(plan.unserved, period, amounts, direction) == 0
    }
  }
}

// However long the plan is, `unlimited` keeps an amount out of none of it.
pub proof fn unlimited_sets_no_limit(period_count: Size, amount: Amount) {
  require 0 <= amount.home < period_count
  require amount.max_early == overflow.unlimited and amount.max_late == overflow.unlimited
  claim every period in 0..=period_count { can_reach(amount, period, :later_then_earlier) }
}

// Where an amount is crowded out, nothing is in its way, since taking that out would make room.
proof fn none_is_in_the_way(
  placements: [Placement],
  capacities: [Int],
  amounts: [Amount],
  direction: Direction,
) {
  require every part in placements { part.quantity > 0 }
  require every period, capacity in capacities { load(placements, period) <= capacity }
  claim every index, amount in amounts {
    every at, part in placements {
      if is_crowded_out(index, part.period, capacities, amounts, direction, placements) {
        not is_in_the_way(part, amount, amounts)
      }
    }
  } by {
    rest = placements.without(at)
    prove load_ahead(rest, part.period, index, amounts, direction) <= load(rest, part.period)
  }
}

// How much of a period's own work is placed, in any period.
spec fn placed_from(placements: [Placement], amounts: [Amount], period: Int) -> Int {
  placements.sum(part => if amounts.get(part.amount)?.home == period { part.quantity } else { 0 })
}

spec fn unserved_from(unserved: [Unserved], amounts: [Amount], period: Int) -> Int {
  unserved.sum(part => if amounts.get(part.amount)?.home == period { part.quantity } else { 0 })
}

// The parts of each amount add up, and so do those of a period's amounts among the first few.
proof fn parts_add_up_to_demand(plan: Plan, amounts: [Amount], period: Int, count: Int) {
  require 0 <= count <= amounts.size
  require every index, amount in amounts {
    placed_of(plan.placements, index) + unserved_of(plan.unserved, index) == amount.quantity
  }

  claim placed_from(plan.placements, amounts[..count], period)
      + unserved_from(plan.unserved, amounts[..count], period)
    == demand(amounts[..count], period)

  if count > 0 {
    last = count - 1
    parts_add_up_to_demand(plan, amounts, period, last)

    // The last amount adds its own placed parts, if this period is its home.
    prove placed_from(plan.placements, amounts[..count], period)
      == placed_from(plan.placements, amounts[..last], period)
        + if amounts[last].home == period { placed_of(plan.placements, last) } else { 0 }

    // It adds its unserved part in the same way.
    prove unserved_from(plan.unserved, amounts[..count], period)
      == unserved_from(plan.unserved, amounts[..last], period)
        + if amounts[last].home == period { unserved_of(plan.unserved, last) } else { 0 }
  }
}
