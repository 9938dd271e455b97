// Says whether work could move out of the periods that a search has seen.

part of overflow

// Where some work may go, and the spare room that it needs there. Divisible work needs none, since
// a chain can go on from a full period.
data Exit { reach: Span, need: Need }

type Need = Int where it >= 0

spec fn is_exit(exit: Exit, amount: Amount, reach: Span) -> Bool {
  exit.reach == reach and exit.need == if amount.is_divisible { 0 } else { amount.quantity }
}

fn Amount.exit(self, reach: Span) -> Exit {
  proved require @quantity >= 0

  Exit { reach, need: if @is_divisible { 0 } else { @quantity } }
}

fn Board.exit_of(self, index: Size) -> Exit {
  proved require index < @amounts.size

  @amounts[index].exit(@reaches[index])
}

spec fn Exit.is_shut(self, seen: Span, spare: [Int]) -> Bool {
  if @need == 0 {
    @reach.start >= seen.start and @reach.end <= seen.end
  } else {
    @reach.is_found(none, @need, seen, spare)
  }
}

fn Exit.is_open(self, seen: Span, rooms: MaxTree) -> Bool {
  proved require @reach.end <= rooms.values().size
  claim result == not @is_shut(seen, rooms.values())

  if @need == 0 {
    not seen.covers(@reach)
  } else {
    @reach.first_with(@need, seen, rooms) is not none
  }
}

// It's open whenever the other is.
fn Exit.covers(self, other: Exit) -> Bool { @need <= other.need and @reach.covers(other.reach) }

// The exit from a period, as one to each side. Of those, a few usually cover all of a period's.
fn Exit.sides(self, period: Size) -> (Exit, Exit) {
  proved require period < 1 << 56

  (
    Exit { ..self, reach: Span { ..@reach, end: period + 1 } },
    Exit { ..self, reach: Span { ..@reach, start: period } },
  )
}

spec fn is_covered(exits: [Exit], start: Int, end: Int, need: Int) -> Bool {
  any exit in exits {
    exit.need <= need and exit.reach.start <= start and end <= exit.reach.end
  }
}

spec fn are_sides_covered(exits: [Exit], exit: Exit, period: Int) -> Bool {
  is_covered(exits, exit.reach.start, period + 1, exit.need)
    and is_covered(exits, period, exit.reach.end, exit.need)
}

// One list of exits covers all that another does.
spec fn covers_all(exits: [Exit], others: [Exit]) -> Bool {
  every other in others {
    is_covered(exits, other.reach.start, other.reach.end, other.need)
  }
}

spec fn all_end_by(exits: [Exit], period_count: Int) -> Bool {
  every exit in exits { exit.reach.end <= period_count }
}

// If larger work may go further, few exits cover others, and a list of them all would cost more to
// keep than it saves.
const most_exits = 16

// Adds an exit to a list in which none covers another. A full list gives way to one wide exit.
fn admit(edit exits: List<Exit>, exit: Exit) {
  claim covers_all(exits, old exits)
  claim is_covered(exits, exit.reach.start, exit.reach.end, exit.need)
  claim every end: Int {
    if all_end_by(old exits, end) and exit.reach.end <= end { all_end_by(exits, end) }
  }

  if exits.any(each => each.covers(exit)) { return }

  exits.retain(each => not exit.covers(each))
  if exits.size < most_exits {
    exits.push(exit)
    return
  }

  var wide = exit
  for at, each in exits {
    invariant wide.covers(exit) and every done in exits[..at] { wide.covers(done) }

    wide = Exit { reach: wide.reach.joined(each.reach), need: min(wide.need, each.need) }
  }

  exits = [wide]
}

fn admit_sides(edit exits: List<Exit>, exit: Exit, period: Size) {
  proved require period < 1 << 56
  claim covers_all(exits, old exits) and are_sides_covered(exits, exit, period)
  claim every end: Int {
    if all_end_by(old exits, end) and max(exit.reach.end, period + 1) <= end {
      all_end_by(exits, end)
    }
  }

  // Nearly all are covered already, and testing for that here saves a call on each level of a
  // shelf.
  (earlier, later) = exit.sides(period)
  if not exits.any(each => each.covers(earlier)) { admit(edit exits, earlier) }
  if not exits.any(each => each.covers(later)) { admit(edit exits, later) }
}
