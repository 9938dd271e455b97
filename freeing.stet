// Frees room in one period by chains of moves, and takes them back if they were in vain.

part of overflow

// Moves work out of a period until it has room for all that an amount lacks. If it runs out of
// chains first, it returns the periods that its last search saw.
fn Board.free_room(edit self, helped: Size, period: Size, edit moves: List<Move>) -> Span? {
  proved require helped < @amounts.size and period < @capacities.size and moves.is_empty()
  claim @comes_from(old self, moves)
  claim every move in moves { move.amount != helped and move.made_way_for == helped }
  claim @rooms.values()[period] >= (old @rooms).values()[period]
  claim if moves.is_empty() { identical(self, old self) } else { @rooms.values()[period] > 0 }
  claim if result is some(span) {
    @is_dead_end(span, helped, period)
  } else {
    @rooms.values()[period] >= @left[helped]
  }

  while @rooms.at(period) < @left[helped] {
    decreases @left[helped] - @rooms.values()[period]

    match @find_chain(helped, period) {
      :chain(chain) => @use_chain(chain, edit moves, proof_only(old self))
      :dead_end(span) => return span
    }
  }

  none
}

fn Board.use_chain(edit self, chain: [Move], edit moves: List<Move>, start: ProofOnly<Board>) {
  proved require chain.size > 0
  spec helped = chain[0].made_way_for
  spec freed = chain[chain.size - 1].from
  proved require @is_chain(chain, helped, freed) and @comes_from(start, moves)
  claim moves == old moves + chain and @comes_from(start, moves)
  claim @rooms.values()[freed] > (old @rooms).values()[freed]

  for at, move in chain {
    // The list of moves keeps up with the board, so that they can be undone.
    invariant moves == old moves + chain[..at] and @comes_from(start, moves)
    invariant every later in at..chain.size {
      chain[later].quantity <= @held(chain[later].amount, chain[later].from)
    }

    invariant if at < chain.size { chain[at].quantity <= @rooms.values()[chain[at].to] }
    invariant @rooms.values()[freed]
      >= (old @rooms).values()[freed] + if at == chain.size { 1 } else { 0 }

    spec before = self
    @make(move)
    proof one_more_move(start, before, self, moves, move)
    moves.push(move)
  }
}

fn Board.undo(edit self, moves: [Move], start: ProofOnly<Board>) {
  proved require @comes_from(start, moves)
  claim @comes_from(start, [])
  claim if moves.is_empty() { identical(self, old self) }

  for at, move in reverse moves {
    // The board goes back through the states that the moves took it through.
    invariant @comes_from(start, moves[..at])

    spec before = self
    proof last_move_can_be_undone(start, self, moves[..at + 1])
    @make(Move { ..move, from: move.to, to: move.from })
    proof one_move_less(start, before, self, moves[..at + 1])
  }
}

// The board is what these moves make of an earlier one.
spec fn Board.comes_from(self, start: Board, moves: [Move]) -> Bool {
  @has_input_of(start)
    and @left == start.left
    and @rooms.values().size == start.rooms.values().size
    and (every period, room in @rooms.values() {
      room == start.rooms.values()[period] - load_moved_in(moves, period)
    })
    and (every index in 0..@amounts.size {
      every period in 0..@capacities.size {
        @held(index, period) == start.held(index, period) + moved_in(moves, index, period)
      }
    })
    and (every move in moves { start.allows_move(move) })
    and start.can_go_back(moves)
}

// Before each move, neither the placement that it adds to nor the room that it adds to was
// negative.
spec fn Board.can_go_back(self, moves: [Move]) -> Bool {
  move = moves.last() else return true
  earlier = moves[..moves.size - 1]
  @can_go_back(earlier)
    and @held(move.amount, move.to) + moved_in(earlier, move.amount, move.to) >= 0
    and @rooms.values().get(move.from) is some(room)
    and room >= load_moved_in(earlier, move.from)
}
