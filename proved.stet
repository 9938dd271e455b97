// Harms that a plan must never do. They're stated without the terms for rank and preference that
// the claims on `spill` use, so a mistake that those share with the code would show up here.
import ./overflow {
  Amount, Direction, Placement, can_reach, is_crowded_out, is_enough, load, load_ahead, spill,
}

// Whether a placement was spilled into its period, has a lower priority than an amount, and holds
// room that the amount could have used.
pub spec fn is_in_the_way(part: Placement, urgent: Amount, amounts: [Amount]) -> Bool {
  amounts.get(part.amount) is some(rival)
    and part.period != rival.home
    and rival.priority < urgent.priority
    and is_enough(part.quantity, urgent)
}

// Work is never unserved while less urgent work was spilled into room that it could have used.
pub proof fn urgent_work_is_not_dropped(
  capacities: [Int],
  amounts: [Amount],
  direction: Direction,
) {
  claim if spill(capacities, amounts, direction) returns plan {
    every missed in plan.unserved {
      every part in plan.placements {
        if can_reach(amounts[missed.amount], part.period, direction) {
          not is_in_the_way(part, amounts[missed.amount], amounts)
        }
      }
    }
  }

  if spill(capacities, amounts, direction) returns plan {
    none_is_in_the_way(plan.placements, capacities, amounts, direction)
  }
}

// Nor is it sent past such room, on its way from its home to where it's served.
pub proof fn urgent_work_is_not_sent_further(
  capacities: [Int],
  amounts: [Amount],
  direction: Direction,
) {
  claim if spill(capacities, amounts, direction) returns plan {
    every moved in plan.placements {
      every part in plan.placements {
        home = amounts[moved.amount].home
        if home <= part.period < moved.period or moved.period < part.period <= home {
          not is_in_the_way(part, amounts[moved.amount], amounts)
        }
      }
    }
  }

  if spill(capacities, amounts, direction) returns plan {
    none_is_in_the_way(plan.placements, capacities, amounts, direction)
  }
}

// Work that may only be done early is never waiting, and no backlog is negative.
pub proof fn backlog_is_not_made_up(capacities: [Int], amounts: [Amount], direction: Direction) {
  claim if spill(capacities, amounts, direction) returns plan {
    every total in plan.backlog {
      if direction is :earlier { total == 0 } else { total >= 0 }
    }
  }
}

// However long the plan is, `unlimited` keeps an amount out of none of it.
pub proof fn unlimited_sets_no_limit(period_count: Size, amount: Amount) {
  require 0 <= amount.home < period_count
  require amount.max_early == overflow.unlimited and amount.max_late == overflow.unlimited
  claim every period in 0..=period_count { can_reach(amount, period, :later_then_earlier) }
}

// Where an amount is crowded out, nothing is in its way, since taking that out would make room.
proof fn none_is_in_the_way(
  placements: [Placement],
  capacities: [Int],
  amounts: [Amount],
  direction: Direction,
) {
  require every part in placements { part.quantity > 0 }
  require every period, capacity in capacities { load(placements, period) <= capacity }
  claim every index, amount in amounts {
    every at, part in placements {
      if is_crowded_out(index, part.period, capacities, amounts, direction, placements) {
        not is_in_the_way(part, amount, amounts)
      }
    }
  } by {
    rest = placements.without(at)
    prove load_ahead(rest, part.period, index, amounts, direction) <= load(rest, part.period)
  }
}
