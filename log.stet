// Lists the steps that take the plan of `spill` to that of `make_way`.

part of overflow

type Log {
  spilled: ProofOnly<List<Placement>>,
  capacities: ProofOnly<List<Int>>,
  moves: List<Move> = [],
  newly_served: List<NewlyServed> = [],
}
  claim can_be_carried_out(@spilled, @capacities, @moves, @newly_served)
  claim every gain in @newly_served { gain.quantity > 0 and gain.moves_before <= @moves.size }

spec fn Log.held(self, index: Int, period: Int) -> Int {
  held_after(@spilled, @moves, @newly_served, index, period)
}

spec fn Log.spare(self, period: Int) -> Int {
  (@capacities.get(period) else 0) - load_after(@spilled, @moves, @newly_served, period)
}

spec fn Log.served(self, index: Int) -> Int {
  placed_of(@spilled, index) + gain_of(@newly_served, index)
}

// Carrying out the steps gives this board.
spec fn Log.leads_to(self, board: Board) -> Bool {
  opaque
  @capacities == board.capacities
    and (every period, room in board.rooms.values() { room == @spare(period) })
    and (every index, amount in board.amounts {
      @served(index) + board.left[index] == amount.quantity
    })
    and every index in 0..board.amounts.size {
      every period in 0..board.capacities.size { board.held(index, period) == @held(index, period) }
    }
}

// Each part is of a real amount. Each move is a return, or else is for an amount that has gained.
spec fn Log.has_no_vain_step(self, amounts: [Amount], direction: Direction) -> Bool {
  opaque
  (every gain in @newly_served { gain.amount < amounts.size }) and every move in @moves {
    if move.made_way_for == move.amount {
      is_return(move, amounts, direction)
    } else {
      move.made_way_for < amounts.size and gain_of(@newly_served, move.made_way_for) > 0
    }
  }
}

fn Log.add_moves(edit self, moves: [Move]) {
  proved require can_be_carried_out(@spilled, @capacities, @moves + moves, @newly_served)
  claim @moves == old @moves + moves and @newly_served == old @newly_served
  claim @spilled == old @spilled and @capacities == old @capacities

  @moves.extend(moves)
}

// Notes that unserved work takes room now, after the moves so far.
fn Log.add_gain(edit self, index: Size, period: Size, quantity: Int) {
  proved require period < @capacities.size and 0 < quantity <= @spare(period)
  claim every gain in @newly_served { gain.amount == index or (old @newly_served).has(gain) }
  claim @moves == old @moves and @spilled == old @spilled and @capacities == old @capacities
  claim every other: Int {
    gain_of(@newly_served, other)
      == gain_of(old @newly_served, other) + if other == index { quantity } else { 0 }
  }

  claim every place: Int {
    @spare(place) == (old self).spare(place) - if place == period { quantity } else { 0 }
  }

  claim every other: Int {
    every place: Int {
      @held(other, place)
        == (old self).held(other, place)
          + if other == index and place == period { quantity } else { 0 }
    }
  }

  @newly_served.push(NewlyServed { amount: index, period, quantity, moves_before: @moves.size })
  prove @newly_served[..@newly_served.size - 1] == old @newly_served
}
