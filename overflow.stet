// Spills amounts that exceed each period's capacity into later or earlier periods, by priority and
// within shelf lives, and shows where every unit ended up. It can also move placed work, to make
// way for work that would be lost.
//
// A period is a position in the list of capacities, and an amount is known by its position in the
// list of amounts. Both count from 0.

pub module

part draft, report, rules, spans
part board, chains, exits, freeing, log, own_order, returns, revision, rounds, shelf
part ceilings, dead_ends, shortcuts, surveyor
part proofs/books, proofs/most, proofs/settled, proofs/shelves

must not panic

import ./agenda { Agenda, Turn }
import ./backlog { Wait }
import ./max_tree { MaxTree }

// For a `max_early` or a `max_late` that sets no limit.
pub const unlimited: Int = Int.max_value()

// Something that needs capacity, such as an order's hours of work.
pub data Amount {
  quantity: Int,

  // The period that it belongs in.
  home: Int,

  // A higher number is served first.
  priority: Int = 0,

  // How many periods before its home it may be served.
  max_early: Int = 0,

  // How many periods after its home it may be served. This is its shelf life.
  max_late: Int = 0,

  // Whether it may be spread over several periods, or served only in part.
  is_divisible: Bool = false,
}

// Where the excess goes. On each side, the period nearest to home is tried first.
pub type Direction = later | earlier | later_then_earlier | earlier_then_later

// Some or all of an amount, served in one period.
pub data Placement { amount: Size, period: Size, quantity: Int }

// The part of an amount that no period had room for.
pub data Unserved {
  amount: Size,
  quantity: Int,

  // The last period that could have served it, or none if it can wait beyond the end of the plan.
  expired_after: Size?,
}

pub data Plan {
  // In order of period. Within one, its own amounts come before spilled ones, and each by rank.
  placements: List<Placement>,

  // In the order of the amounts. One that was served in full isn't listed.
  unserved: List<Unserved>,

  // For each period, the quantity that's due by its end, and is neither served nor expired.
  backlog: List<Int>,

  // The capacity that each period has left.
  spare: List<Int>,
}

// Some or all of a placement, moved to another period so that unserved work could have room. One
// that made way for its own amount is a return, to a period that the amount would rather have.
pub data Move { amount: Size, from: Size, to: Size, quantity: Int, made_way_for: Size }

// Work that was unserved, and takes room in a period once `moves_before` of the moves are made.
pub data NewlyServed { amount: Size, period: Size, quantity: Int, moves_before: Size }

pub data Rescue {
  // Where the work finally stands.
  plan: Plan,

  // In the order that they were made, so each has room when its turn comes.
  moves: List<Move>,

  // In the order that they were placed. A later move may take one somewhere else.
  newly_served: List<NewlyServed> = [],
}

// Why the input was refused. A case holds the position of the period or the amount at fault.
pub type Problem =
  | negative_capacity(Size)
  | negative_quantity(Size)
  | negative_limit(Size)
  | no_such_home(Size)
  | total_too_large

Problem is Shown {
  fn text(self) -> Text {
    match self {
      :negative_capacity(period) => "period {period} has a negative capacity"
      :negative_quantity(amount) => "amount {amount} has a negative quantity"
      :negative_limit(amount) => "amount {amount} has a negative max_early or max_late"
      :no_such_home(amount) => "the home of amount {amount} isn't one of the periods"
      :total_too_large => "the amounts add up to more than an Int can hold"
    }
  }
}

// Fills each period with its own amounts, and then spills the excess into the room that's left.
pub fn spill(capacities: [Int], amounts: [Amount], direction: Direction) -> Plan fails Problem {
  claim terminates
  claim succeeds == is_valid_input(capacities, amounts)
  claim if fails problem { is_first_fault(problem, capacities, amounts) }

  // No unit is lost or made up.
  claim if succeeds {
    every index, amount in amounts {
      placed_of(result.placements, index) + unserved_of(result.unserved, index) == amount.quantity
    }
  }

  claim if succeeds {
    every missed in result.unserved { missed.amount < amounts.size and missed.quantity > 0 }
  }

  // An amount has at most one placement in a period, and at most one entry in `unserved`.
  claim if succeeds { has_no_repeats(result.placements) }
  claim if succeeds { is_in_amount_order(result.unserved) }

  // No period is given more than its capacity, and the rest of that is spare.
  claim if succeeds {
    result.spare.size == capacities.size and every period, capacity in capacities {
      load(result.placements, period) <= capacity
        and load(result.placements, period) + result.spare[period] == capacity
    }
  }

  // Nothing moves beyond its limits, or is split without leave.
  claim if succeeds {
    every placement in result.placements {
      is_allowed(placement, amounts, capacities.size, direction)
    }
  }

  // Nothing is turned away while there's room for it.
  claim if succeeds {
    every missed in result.unserved {
      every period, room in result.spare {
        if can_reach(amounts[missed.amount], period, direction) {
          not is_enough(room, amounts[missed.amount])
        }
      }
    }
  }

  // Nobody jumps the queue: an amount is only turned away, or moved from its home, by work that has
  // a better right to the room.
  claim if succeeds {
    every missed in result.unserved {
      every period in 0..capacities.size {
        if can_reach(amounts[missed.amount], period, direction) {
          is_crowded_out(missed.amount, period, capacities, amounts, direction, result.placements)
        }
      }
    }
  }

  claim if succeeds {
    every placement in result.placements {
      is_home_or_crowded_out(placement, capacities, amounts, direction, result.placements)
    }
  }

  // A spilled amount gets the nearest period that it isn't crowded out of, on the first side before
  // the second.
  claim if succeeds {
    every placement in result.placements {
      is_best_left(
        placement.amount, placement.period, capacities, amounts, direction, result.placements,
      )
    }
  }

  // The placements are in order of period, and then of their right to it.
  claim if succeeds { is_in_period_order(result.placements) }
  claim if succeeds {
    is_ranked_in_each_period(result.placements, amounts, direction)
  }

  // The backlog is exactly the work that's due, and is neither done nor expired.
  claim if succeeds {
    result.backlog.size == capacities.size and every period, total in result.backlog {
      total == waiting_after(period, amounts, direction, result.placements, result.unserved)
    }
  }

  claim if succeeds {
    every missed in result.unserved { has_true_expiry(missed, amounts, capacities.size, direction) }
  }

  check_input(capacities, amounts)

  order = serving_order(amounts, direction)
  var draft = Draft.new(capacities, amounts, direction)
  draft.fill_homes(order)
  draft.spill_excess(order)
  prove every index in 0..amounts.size { draft.is_done(index, :home) }
  prove every index in 0..amounts.size {
    draft.is_done(index, :earlier) and draft.is_done(index, :later)
  }

  placements = by_period(draft.placements)
  prove every index in 0..amounts.size {
    every period in 0..capacities.size {
      load_ahead(placements, period, index, amounts, direction)
        == load_ahead(draft.placements, period, index, amounts, direction)
    }
  }

  unserved = list_unserved(draft.left, amounts, direction, capacities.size)
  backlog = backlog_of(draft.placements, unserved, amounts, direction, capacities.size)
  Plan { placements, backlog, unserved, spare: draft.rooms.list() }
}

// Starts from the plan of `spill`, and moves placed work so that unserved work can have its room.
// Then work returns to periods that it would rather have, where that has left room for it.
pub fn make_way(capacities: [Int], amounts: [Amount], direction: Direction) -> Rescue
    fails Problem {
  claim terminates
  claim succeeds == is_valid_input(capacities, amounts)
  claim if fails problem { is_first_fault(problem, capacities, amounts) }

  // No unit is lost, no limit is passed, and the plan has the form that `spill` gives it.
  claim if succeeds { is_sound(result.plan, capacities, amounts, direction) }

  // Nothing is turned away while there's room for it.
  claim if succeeds {
    every missed in result.plan.unserved {
      every period, room in result.plan.spare {
        if can_reach(amounts[missed.amount], period, direction) {
          not is_enough(room, amounts[missed.amount])
        }
      }
    }
  }

  // No placement would fit whole into the spare room of a period that its amount would rather have.
  claim if succeeds {
    every placement in result.plan.placements {
      is_settled(placement, result.plan.spare, amounts, direction)
    }
  }

  // Making way costs nobody their work.
  claim if succeeds {
    before = spill(capacities, amounts, direction).placements
    every index in 0..amounts.size {
      placed_of(result.plan.placements, index) >= placed_of(before, index)
    }
  }

  // If every amount is divisible, no plan within the same capacities and reaches serves more.
  claim if succeeds and are_all_divisible(amounts) {
    every other: List<Placement> {
      if is_possible(other, capacities, amounts, direction) {
        total_of(other) <= total_of(result.plan.placements)
      }
    }
  }

  // A planner can carry out the moves and the newly served parts one at a time.
  claim if succeeds {
    before = spill(capacities, amounts, direction).placements
    can_be_carried_out(before, capacities, result.moves, result.newly_served)
  }

  claim if succeeds {
    every gain in result.newly_served { gain.amount < amounts.size }
  }

  // That leaves exactly the plan's placements.
  claim if succeeds {
    before = spill(capacities, amounts, direction).placements
    every index in 0..amounts.size {
      every period in 0..capacities.size {
        placed_at(result.plan.placements, index, period)
          == held_after(before, result.moves, result.newly_served, index, period)
      }
    }
  }

  // Each amount's newly served parts add up to what it gained.
  claim if succeeds {
    before = spill(capacities, amounts, direction).placements
    every index in 0..amounts.size {
      placed_of(result.plan.placements, index)
        == placed_of(before, index) + gain_of(result.newly_served, index)
    }
  }

  // No move is in vain: each is a return to a period that its amount would rather have, or else is
  // for another amount, which is served more than it was.
  claim if succeeds {
    before = spill(capacities, amounts, direction).placements
    every move in result.moves {
      if move.made_way_for == move.amount {
        is_return(move, amounts, direction)
      } else {
        placed_of(result.plan.placements, move.made_way_for) > placed_of(before, move.made_way_for)
      }
    }
  }

  start = spill(capacities, amounts, direction)
  var revision = Revision.new(capacities, amounts, direction, start.placements)
  var shortcuts = Shortcuts.new(revision.board)
  revision.play_rounds(edit shortcuts)
  spec played = revision.board
  revision.make_returns()
  revision.serve_leftovers()
  plan = revision.board.plan()
  prove revision.log.spilled == start.placements
  prove every index in 0..amounts.size {
    placed_of(plan.placements, index)
      == placed_of(start.placements, index) + gain_of(revision.log.newly_served, index)
  }

  prove every index in 0..amounts.size { gain_of(revision.log.newly_served, index) >= 0 }
  prove every index in 0..amounts.size {
    every period in 0..capacities.size {
      placed_at(plan.placements, index, period) == revision.log.held(index, period)
    }
  }

  prove every other: List<Placement> {
    if are_all_divisible(amounts) and is_possible(other, capacities, amounts, direction) {
      total_of(other) <= total_of(plan.placements)
    }
  } by {
    none_serves_more(played, shortcuts, played.placements(), other)
    serves_no_less(played.placements(), plan.placements, amounts.size)
  }

  Rescue { plan, moves: revision.log.moves, newly_served: revision.log.newly_served }
}

fn check_input(capacities: [Int], amounts: [Amount]) fails Problem {
  claim succeeds == is_valid_input(capacities, amounts)
  claim if fails problem { is_first_fault(problem, capacities, amounts) }

  for period, capacity in capacities {
    if capacity < 0 { fail :negative_capacity(period) }
  }

  for index, amount in amounts {
    if amount.quantity < 0 { fail :negative_quantity(index) }
    if amount.max_early < 0 or amount.max_late < 0 { fail :negative_limit(index) }
    if amount.home < 0 or amount.home >= capacities.size { fail :no_such_home(index) }
  }

  // A backlog can hold all of the amounts at once, so their total has to fit in an Int.
  var total = 0
  for amount in amounts {
    total = total.checked_add(amount.quantity) else fail :total_too_large
  }
}

fn by_period(placements: [Placement]) -> List<Placement> {
  claim is_permutation(result, placements)

  placements.sorted_by(placement => placement.period)
}
