// Spills amounts that exceed each period's capacity into later or earlier periods, by priority and
// within shelf lives, and shows where every unit ended up. It can also move placed work, to make
// way for work that would be lost.
//
// A period is a position in the list of capacities, and an amount is known by its position in the
// list of amounts. Both count from 0.

pub module

// The terms that the claims below are written in.
part rules

// How `spill` works, and what both calls share.
part draft, report, spans

// The steps of `make_way`, what they work on, and the shortcuts that speed up its rounds.
part rounds, freeing, chains, returns
part revision, board, log, own_order, shelf, exits
part shortcuts, dead_ends, ceilings, surveyor

part proofs/books, proofs/most, proofs/settled, proofs/shelves

must not panic

import ./agenda { Agenda, Turn }
import ./backlog { Wait }
import ./max_tree { MaxTree }

// For a `max_early` or a `max_late` that sets no limit.
pub const unlimited: Int = Int.max_value()

// Something that needs capacity, such as an order's hours of work.
pub data Amount {
  quantity: Int,

  // The period that it belongs in.
  home: Int,

  // A higher number is served first.
  priority: Int = 0,

  // How many periods before its home it may be served.
  max_early: Int = 0,

  // How many periods after its home it may be served. This is its shelf life.
  max_late: Int = 0,

  // Whether it may be spread over several periods, or served only in part.
  is_divisible: Bool = false,
}

// Where the excess goes. On each side, the period nearest to home is tried first.
pub type Direction = later | earlier | later_then_earlier | earlier_then_later

// Some or all of an amount, served in one period.
pub data Placement { amount: Size, period: Size, quantity: Int }

// The part of an amount that no period had room for.
pub data Unserved {
  amount: Size,
  quantity: Int,

  // The last period that could have served it, or none if it can wait beyond the end of the plan.
  expired_after: Size?,
}

pub data Plan {
  // In order of period. Within one, its own amounts come before spilled ones, and each by rank.
  placements: List<Placement>,

  // In the order of the amounts. One that was served in full isn't listed.
  unserved: List<Unserved>,

  // For each period, the quantity that's due by its end, and is neither served nor expired.
  backlog: List<Int>,

  // The capacity that each period has left.
  spare: List<Int>,
}

// Some or all of a placement, moved to another period so that unserved work could have room. One
// that made way for its own amount is a return, to a period that the amount would rather have.
pub data Move { amount: Size, from: Size, to: Size, quantity: Int, made_way_for: Size }

// Work that was unserved, and takes room in a period once `moves_before` of the moves are made.
pub data NewlyServed { amount: Size, period: Size, quantity: Int, moves_before: Size }

pub data Rescue {
  // Where the work finally stands.
  plan: Plan,

  // In the order that they were made, so each has room when its turn comes.
  moves: List<Move>,

  // In the order that they were placed. A later move may take one somewhere else.
  newly_served: List<NewlyServed> = [],
}

// Why the input was refused. A case holds the position of the period or the amount at fault.
pub type Problem =
  | negative_capacity(Size)
  | negative_quantity(Size)
  | negative_limit(Size)
  | no_such_home(Size)
  | total_too_large

Problem is Shown {
  fn text(self) -> Text {
    match self {
      :negative_capacity(period) => "period {period} has a negative capacity"
      :negative_quantity(amount) => "amount {amount} has a negative quantity"
      :negative_limit(amount) => "amount {amount} has a negative max_early or max_late"
      :no_such_home(amount) => "the home of amount {amount} isn't one of the periods"
      :total_too_large => "the amounts add up to more than an Int can hold"
    }
  }
}

// Fills each period with its own amounts, and then spills the excess into the room that's left.
pub fn spill(capacities: [Int], amounts: [Amount], direction: Direction) -> Plan fails Problem {
  claim terminates
  claim succeeds == is_valid_input(capacities, amounts)
  claim if fails problem { is_first_fault(problem, capacities, amounts) }

  // No unit is lost, no capacity or limit is passed, and the lists and the backlog are in order.
  claim if succeeds { is_sound(result, capacities, amounts, direction) }
  claim if succeeds { turns_nothing_away(result, amounts, direction) }

  // Nobody jumps the queue: an amount is only turned away, or sent past a period that it would
  // rather have, by work that has a better right to the room.
  claim if succeeds { keeps_the_queue(result, capacities, amounts, direction) }

  check_input(capacities, amounts)
  spill_in_order(capacities, amounts, direction, serving_order(amounts, direction))
}

// Starts from the plan of `spill`, and moves placed work so that unserved work can have its room.
// Then work returns to periods that it would rather have, where that has left room for it.
pub fn make_way(capacities: [Int], amounts: [Amount], direction: Direction) -> Rescue
    fails Problem {
  claim terminates
  claim succeeds == is_valid_input(capacities, amounts)
  claim if fails problem { is_first_fault(problem, capacities, amounts) }

  // As for `spill`, but work may jump the queue.
  claim if succeeds { is_sound(result.plan, capacities, amounts, direction) }
  claim if succeeds { turns_nothing_away(result.plan, amounts, direction) }

  // No placement would fit whole into the spare room of a period that its amount would rather have.
  claim if succeeds {
    every placement in result.plan.placements {
      is_settled(placement, result.plan.spare, amounts, direction)
    }
  }

  // Making way costs nobody their work.
  claim if succeeds {
    before = spill(capacities, amounts, direction).placements
    every index in 0..amounts.size {
      placed_of(result.plan.placements, index) >= placed_of(before, index)
    }
  }

  // If every amount is divisible, no plan within the same capacities and reaches serves more.
  claim if succeeds and are_all_divisible(amounts) {
    every other: List<Placement> {
      if is_possible(other, capacities, amounts, direction) {
        total_of(other) <= total_of(result.plan.placements)
      }
    }
  }

  // A planner can carry out the moves and the newly served parts one at a time.
  claim if succeeds {
    before = spill(capacities, amounts, direction).placements
    can_be_carried_out(before, capacities, result.moves, result.newly_served)
  }

  claim if succeeds {
    every gain in result.newly_served { gain.amount < amounts.size }
  }

  // That leaves exactly the plan's placements.
  claim if succeeds {
    before = spill(capacities, amounts, direction).placements
    every index in 0..amounts.size {
      every period in 0..capacities.size {
        placed_at(result.plan.placements, index, period)
          == held_after(before, result.moves, result.newly_served, index, period)
      }
    }
  }

  // Each amount's newly served parts add up to what it gained.
  claim if succeeds {
    before = spill(capacities, amounts, direction).placements
    every index in 0..amounts.size {
      placed_of(result.plan.placements, index)
        == placed_of(before, index) + gain_of(result.newly_served, index)
    }
  }

  // No move is in vain: each is a return to a period that its amount would rather have, or else is
  // for another amount, which is served more than it was.
  claim if succeeds {
    before = spill(capacities, amounts, direction).placements
    every move in result.moves {
      if move.made_way_for == move.amount {
        is_return(move, amounts, direction)
      } else {
        placed_of(result.plan.placements, move.made_way_for) > placed_of(before, move.made_way_for)
      }
    }
  }

  check_input(capacities, amounts)
  order = serving_order(amounts, direction)
  spilled = spill_in_order(capacities, amounts, direction, order).placements

  var revision = Revision.new(capacities, amounts, direction, order, spilled)
  var shortcuts = Shortcuts.new(revision.board)
  revision.play_rounds(edit shortcuts)
  revision.make_returns()
  revision.serve_leftovers()
  revision.into_rescue()
}

fn check_input(capacities: [Int], amounts: [Amount]) fails Problem {
  claim succeeds == is_valid_input(capacities, amounts)
  claim if fails problem { is_first_fault(problem, capacities, amounts) }

  for period, capacity in capacities {
    if capacity < 0 { fail :negative_capacity(period) }
  }

  for index, amount in amounts {
    if amount.quantity < 0 { fail :negative_quantity(index) }
    if amount.max_early < 0 or amount.max_late < 0 { fail :negative_limit(index) }
    if amount.home < 0 or amount.home >= capacities.size { fail :no_such_home(index) }
  }

  // A backlog can hold all of the amounts at once, so their total has to fit in an Int.
  var total = 0
  for amount in amounts {
    total = total.checked_add(amount.quantity) else fail :total_too_large
  }
}
