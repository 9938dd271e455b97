// Gives each amount with unserved work its turns at having room made for it.

part of overflow

type Rounds {
  board: Board,
  moves: List<Move> = [],

  // For periods where an attempt has failed since the plan last changed, the most room that chains
  // can free. Many amounts try the same periods, and would each repeat the same long searches.
  most_room: Map<Size, Int> = Map(),
}

fn Rounds.play(edit self) {
  loop {
    lacking = @board.left.sum()
    for rank in 0..@board.order.size { @take_turn(@board.order[rank]) }
    if @board.left.sum() == lacking { return }
  }
}

fn Rounds.take_turn(edit self, index: Size) {
  lacking = @board.left[index]
  if lacking == 0 { return }

  for period in @board.own_order(index, Span { start: 0, end: 0 }) {
    @try_period(index, period)
    if @board.left[index] == 0 { break }
  }

  // Its searches didn't move its own work, as the next amount's may. That only makes no difference
  // if it was served nothing, since then every period that it could move to is a dead end too.
  if @board.left[index] < lacking { @most_room.clear() }
}

fn Rounds.try_period(edit self, index: Size, period: Size) {
  needed = @board.amounts[index].smallest_part()
  if @most_room.get(period) is some(most) and most < needed { return }

  var moves = List<Move>()
  dead_end = @board.free_room(index, period, edit moves)
  room = @board.spare[period]
  if room >= needed {
    @board.put(index, period, min(room, @board.left[index]))
    @moves.append(moves)
    @most_room.clear()
    return
  }

  // If no work can leave the periods that were searched, none of them can get more room than this
  // one has gathered from them all.
  if dead_end is some(span) and (room == 0 or @board.is_sealed(span)) {
    for each in span.start..span.end { @most_room[each] = room }
  }

  @most_room[period] = room
  @board.undo(moves)
}

// Whether all of the work in some periods has to stay among them.
fn Board.is_sealed(self, span: Span) -> Bool {
  @periods[span.start..span.end].all(parts => parts.all(part => span.covers(@reaches[part.amount])))
}

// Moves work out of a period until it has room for all that an amount lacks. If it runs out of
// chains first, it returns the periods that its last search saw.
fn Board.free_room(edit self, helped: Size, period: Size, edit moves: List<Move>) -> Span? {
  while @spare[period] < @left[helped] {
    match @find_chain(helped, period) {
      :chain(chain) => {
        for move in chain { @shift(move.amount, move.from, move.to, move.quantity) }
        moves.extend(chain)
      }
      :dead_end(span) => return span
    }
  }

  none
}

fn Board.undo(edit self, moves: [Move]) {
  for move in reverse moves { @shift(move.amount, move.to, move.from, move.quantity) }
}
