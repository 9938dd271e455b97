// Lets the rounds skip attempts that are bound to fail. A failed attempt is undone and isn't
// listed, so skipping one changes no plan and no move. dead_ends.stet and ceilings.stet each say
// why the attempts that they rule out would fail. That's tested, and isn't proved.

part of overflow

type Shortcuts { dead_ends: DeadEnds = DeadEnds {}, surveyor: Surveyor }

spec fn Shortcuts.fit(self, board: Board) -> Bool {
  @surveyor.ceilings.most_freed.size == board.capacities.size
}

// An amount has had its chance at a period, and nothing has changed since.
spec fn Shortcuts.has_tried(self, board: Board, index: Size, period: Size) -> Bool {
  board.rooms.values().get(period) is some(room)
    and board.amounts.get(index) is some(amount)
    and not is_enough(room, amount)
    and (not are_all_divisible(board.amounts) or @dead_ends.most_room.has(period))
}

spec fn Shortcuts.is_done(self, board: Board, index: Size) -> Bool {
  board.left.get(index) == 0
    or (board.reaches.get(index) is some(reach)
      and every period in reach.start..reach.end { @has_tried(board, index, period) })
}

fn Shortcuts.new(board: Board) -> Shortcuts {
  claim result.fit(board) and result.dead_ends.most_room.size == 0

  Shortcuts { surveyor: Surveyor.new(board) }
}

// Whether an amount's attempt at a period is already known to fail. It's inline for speed, since
// it's asked of every period in the amount's reach, in every round.
inline fn Shortcuts.rule_out(self, board: Board, index: Size, period: Size) -> Bool {
  proved require @fit(board) and index < board.amounts.size and period < board.capacities.size
  proved require board.left[index] > 0
  claim if result { @has_tried(board, index, period) }

  amount = board.amounts[index]
  needed = amount.smallest_part()
  board.rooms.at(period) < needed
    and ((not amount.is_divisible and @surveyor.ceilings.rule_out(period, needed))
      or @dead_ends.rule_out(period, needed))
}

fn Shortcuts.note_served(edit self, board: Board, index: Size, period: Size) {
  proved require @fit(board) and index < board.amounts.size and period < board.capacities.size
  claim @fit(board) and @dead_ends.most_room.size == 0

  @dead_ends.forget()
  @surveyor.note_served(board, index, period)
}

fn Shortcuts.note_failure(edit self, board: Board, index: Size, failure: Failure) {
  proved require @fit(board) and board.has_failed(index, failure)
  claim @fit(board) and @has_tried(board, index, failure.period)
  claim @dead_ends.include(old @dead_ends)
  claim if (old @dead_ends).hold_for(board, index) { @dead_ends.hold_for(board, index) }

  @dead_ends.note_failure(failure)

  // The ceilings only rule out work that can't be split, so only its failures call for a survey.
  if not board.amounts[index].is_divisible { @surveyor.note_failure(board, failure) }
}

// An amount's searches don't move its own work, as the next amount's may. That only makes no
// difference if it was served nothing, since then every period that it could move to is a dead end.
fn Shortcuts.end_turn(edit self, has_served: Bool) {
  if has_served { @dead_ends.forget() }
}
