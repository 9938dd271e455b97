// Gives each amount with unserved work its turns at having room made for it.

part of overflow

type Rounds { board: Board, moves: List<Move> }

fn Rounds.play(edit self) {
  loop {
    lacking = @board.left.sum()
    for rank in 0..@board.order.size { @take_turn(@board.order[rank]) }
    if @board.left.sum() == lacking { return }
  }
}

fn Rounds.take_turn(edit self, index: Size) {
  if @board.left[index] == 0 { return }
  for period in @board.own_order(index, Span { start: 0, end: 0 }) {
    @try_period(index, period)
    if @board.left[index] == 0 { return }
  }
}

fn Rounds.try_period(edit self, index: Size, period: Size) {
  moves = @board.free_room(index, period)
  room = @board.spare[period]
  if room >= @board.amounts[index].smallest_part() {
    @board.put(index, period, min(room, @board.left[index]))
    @moves.append(moves)
  } else {
    @board.undo(moves)
  }
}

// Moves work out of a period until it has room for all that an amount lacks, or no chain is left.
fn Board.free_room(edit self, helped: Size, period: Size) -> List<Move> {
  var moves = List<Move>()
  while @spare[period] < @left[helped] {
    chain = @find_chain(helped, period) else break
    for move in chain { @shift(move.amount, move.from, move.to, move.quantity) }
    moves.append(chain)
  }

  moves
}

fn Board.undo(edit self, moves: [Move]) {
  for move in reverse moves { @shift(move.amount, move.to, move.from, move.quantity) }
}
