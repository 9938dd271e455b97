// Gives each amount with unserved work its turns at having room made for it. These are steps 1 and
// 2 of making way in README.md. The shortcuts only skip attempts that would have failed.

part of overflow

type Attempt = served | failed(Failure)

// An attempt that was undone. It had freed `room` in the period, by these moves, when its last
// search for a chain went through the `searched` periods in vain.
data Failure { period: Size, room: Int, moves: List<Move>, searched: Span }

// The amounts take turns by rank, in rounds, until a round serves nothing more.
fn Revision.play_rounds(edit self, edit shortcuts: Shortcuts) {
  proved require shortcuts.fit(@board) and shortcuts.dead_ends.most_room.size == 0
  claim @follows(old self)
  claim if are_all_divisible(@board.amounts) { @board.serves_the_most() }

  loop {
    decreases @board.lacking()
    invariant shortcuts.dead_ends.hold_for(@board, none)

    spec was_lacking = @board.lacking()
    var has_served = false
    for rank in 0..@board.order.size {
      invariant @board.lacking() <= was_lacking - if has_served { 1 } else { 0 }
      invariant has_served
        or every index in @board.order[..rank] { shortcuts.is_done(@board, index) }

      if @take_turn(@board.order[rank], edit shortcuts) { has_served = true }
    }

    if not has_served { break }
  }

  proof nothing_serves_more(@board, shortcuts)
}

// An amount tries each period in its own order, for as long as it lacks anything. Returns whether
// any more of it was served.
fn Revision.take_turn(edit self, index: Size, edit shortcuts: Shortcuts) -> Bool {
  proved require index < @board.amounts.size and shortcuts.fit(@board)
  spec were_true = (old shortcuts).dead_ends.hold_for(old @board, none)
  claim @follows(old self) and shortcuts.fit(@board)
  claim if were_true { shortcuts.dead_ends.hold_for(@board, none) }
  claim if result {
    @board.lacking() < (old @board).lacking()
  } else {
    @board.is_as_before(old @board)
      and shortcuts.dead_ends.include((old shortcuts).dead_ends)
      and shortcuts.is_done(@board, index)
  }

  if @board.left[index] == 0 { return false }

  var has_served = false
  periods = @board.own_order(index).periods()
  for at, period in periods {
    invariant @follows(old self) and shortcuts.fit(@board) and @board.left[index] > 0
    invariant if were_true { shortcuts.dead_ends.hold_for(@board, index) }
    invariant if has_served {
      @board.lacking() < (old @board).lacking()
    } else {
      @board.is_as_before(old @board)
        and shortcuts.dead_ends.include((old shortcuts).dead_ends)
        and every done in periods[..at] { shortcuts.has_tried(@board, index, done) }
    }

    if shortcuts.rule_out(@board, index, period) { continue }

    match @attempt(index, period) {
      :served => {
        has_served = true
        shortcuts.note_served(@board, index, period)
      }
      :failed(failure) => shortcuts.note_failure(@board, index, failure)
    }

    if @board.left[index] == 0 { break }
  }

  shortcuts.end_turn(has_served)
  has_served
}

// Frees room in a period for all that an amount lacks, or as much as chains can. The amount is
// served if that's enough for it, and otherwise the moves are undone.
fn Revision.attempt(edit self, index: Size, period: Size) -> Attempt {
  proved require index < @board.amounts.size and @board.left[index] > 0
  proved require @board.reaches[index].start <= period < @board.reaches[index].end
  claim @follows(old self)
  claim if result is :failed(failure) {
    @board.is_as_before(old @board)
      and failure.period == period
      and @board.has_failed(index, failure)
      and (not are_all_divisible(@board.amounts) or identical(@board, old @board))
  } else {
    @board.lacking() < (old @board).lacking()
  }

  spec before = @board
  var moves = List<Move>()
  dead_end = @board.free_room(index, period, edit moves)
  room = @board.rooms.at(period)
  if room >= @board.amounts[index].smallest_part() {
    @board.serve(index, period, moves, edit @log, proof_only(before))
    return :served
  }

  @board.undo(moves, proof_only(before))
  :failed(Failure { period, room, moves, searched: dead_end else Span.of(period) })
}

// The total that isn't placed. See test/importer.sh.
spec fn Board.lacking(self) -> Int { @left.sum() }

// No more has been served, and each period has the room that it had.
spec fn Board.is_as_before(self, before: Board) -> Bool {
  @left == before.left and @rooms.values() == before.rooms.values()
}

// The period is too small for the amount. If all is divisible, then nothing could be moved at all.
spec fn Board.has_failed(self, index: Size, failure: Failure) -> Bool {
  failure.searched.start <= failure.period < failure.searched.end <= @capacities.size
    and @amounts.get(index) is some(amount)
    and not is_enough(@rooms.values()[failure.period], amount)
    and (not are_all_divisible(@amounts)
      or (failure.moves.is_empty() and @is_stuck(failure.searched, index)))
}

// These periods are full, and no divisible work but the helped amount's can leave them.
spec fn Board.is_stuck(self, span: Span, helped: Size) -> Bool {
  span.end <= @capacities.size and every period in span.start..span.end {
    @rooms.values()[period] == 0 and @keeps_within(span, period, helped)
  }
}
