// Gives each amount with unserved work its turns at having room made for it.

part of overflow

type Rounds {
  board: Board,
  moves: List<Move> = [],

  // For periods where an attempt has failed since the plan last changed, the most room that chains
  // can free. Many amounts try the same periods, and would each repeat the same long searches.
  most_room: Map<Size, Int> = Map(),
}

// A later state, in which the moves since account for all work that has left a period, and each was
// for an amount that has since been served more.
spec fn Rounds.follows(self, start: Board) -> Bool {
  @board.has_input_of(start)
    and @board.left.size == start.left.size
    and (every index, quantity in @board.left { quantity <= start.left[index] })
    and (every index in 0..start.amounts.size {
      every period in 0..start.capacities.size {
        @board.held(index, period) >= start.held(index, period) + moved_in(@moves, index, period)
      }
    })
    and every move in @moves {
      start.allows_move(move)
        and move.amount != move.made_way_for
        and move.made_way_for < start.left.size
        and @board.left[move.made_way_for] < start.left[move.made_way_for]
    }
}

// An amount has had its chance at a period, and nothing has changed since.
spec fn Rounds.has_tried(self, index: Size, period: Size) -> Bool {
  @board.spare.get(period) is some(room)
    and @board.amounts.get(index) is some(amount)
    and not is_enough(room, amount)
    and (not are_all_divisible(@board.amounts) or @most_room.has(period))
}

spec fn Rounds.is_done(self, index: Size) -> Bool {
  @board.left.get(index) == 0
    or (@board.reaches.get(index) is some(reach)
      and every period in reach.start..reach.end { @has_tried(index, period) })
}

// Nothing was served, and what was known to be in vain still is.
spec fn Rounds.is_idle_since(self, before: Rounds) -> Bool {
  @board.left == before.board.left
    and @board.spare == before.board.spare
    and every period in 0..@board.capacities.size {
      if before.most_room.has(period) { @most_room.has(period) }
    }
}

// If all is divisible, the periods in `most_room` are full, and only the amount whose turn it is
// could move out of them. This calls ordinary code, so a `proved require` of it would keep an
// importer from proving `must not panic`.
spec fn Rounds.knows_dead_ends(self, helped: Int) -> Bool {
  not are_all_divisible(@board.amounts) or every period in 0..@board.capacities.size {
    if @most_room.has(period) {
      @board.spare[period] == 0 and every part in @board.periods[period] {
        part.amount == helped or @is_shut_in(part.amount)
      }
    }
  }
}

spec fn Rounds.is_shut_in(self, index: Size) -> Bool {
  @board.reaches.get(index) is some(reach)
    and every period in reach.start..reach.end { @most_room.has(period) }
}

// For `knows_dead_ends`, between turns.
const nobody = -1

// With a bare `sum` after `decreases`, an importer's `must terminate` can't be proved.
spec fn Board.lacking(self) -> Int { @left.sum() }

fn Rounds.play(edit self) {
  proved require @moves.is_empty() and @most_room.size == 0
  spec start = old @board
  claim @follows(start)
  claim every index in 0..@board.amounts.size { @is_done(index) }
  claim @knows_dead_ends(nobody)

  loop {
    decreases @board.lacking()
    invariant @follows(start) and @knows_dead_ends(nobody)

    spec was_lacking = @board.lacking()
    var has_served = false
    for rank in 0..@board.order.size {
      invariant @follows(start) and @knows_dead_ends(nobody)
      invariant @board.lacking() <= was_lacking - if has_served { 1 } else { 0 }
      invariant has_served or every index in start.order[..rank] { @is_done(index) }

      if @take_turn(@board.order[rank], proof_only(start)) { has_served = true }
    }

    if not has_served { return }
  }
}

// Returns whether any more of the amount was served.
fn Rounds.take_turn(edit self, index: Size, start: ProofOnly<Board>) -> Bool {
  proved require index < @board.amounts.size and @follows(start)
  claim @follows(start)
  claim if (old self).knows_dead_ends(nobody) { @knows_dead_ends(nobody) }
  claim if result {
    @board.lacking() < (old @board).lacking()
  } else {
    @is_idle_since(old self) and @is_done(index)
  }

  if @board.left[index] == 0 { return false }

  var has_served = false
  periods = @board.own_order(index, Span { start: 0, end: 0 })
  for at, period in periods {
    invariant if (old self).knows_dead_ends(nobody) { @knows_dead_ends(index) }
    invariant @follows(start) and @board.left[index] > 0
    invariant if has_served {
      @board.lacking() < (old @board).lacking()
    } else {
      @is_idle_since(old self) and every done in periods[..at] { @has_tried(index, done) }
    }

    spec before = self
    if @try_period(index, period, start) { has_served = true }
    prove if not has_served {
      every done in periods[..at] { @has_tried(index, done) }
    } by {
      prove @is_idle_since(before)
      prove every done in periods[..at] {
        done < @board.capacities.size and before.has_tried(index, done)
      }
    }

    if @board.left[index] == 0 { break }
  }

  // Its searches didn't move its own work, as the next amount's may. That only makes no difference
  // if it was served nothing, since then every period that it could move to is a dead end too.
  if has_served { @most_room.clear() }
  has_served
}

// Returns whether any more of the amount was served.
fn Rounds.try_period(edit self, index: Size, period: Size, start: ProofOnly<Board>) -> Bool {
  proved require index < @board.amounts.size and @board.left[index] > 0 and @follows(start)
  proved require @board.reaches[index].start <= period < @board.reaches[index].end
  claim @follows(start)
  claim if (old self).knows_dead_ends(index) { @knows_dead_ends(index) }
  claim if result {
    @board.lacking() < (old @board).lacking()
  } else {
    @is_idle_since(old self) and @has_tried(index, period)
  }

  needed = @board.amounts[index].smallest_part()
  if @most_room.get(period) is some(most) and max(most, @board.spare[period]) < needed {
    return false
  }

  spec before = @board
  var moves = List<Move>()
  dead_end = @board.free_room(index, period, edit moves)
  room = @board.spare[period]
  if room >= needed {
    @board.put(index, period, min(room, @board.left[index]))
    @moves.append(moves)
    @most_room.clear()
    return true
  }

  // If no work can leave the periods that were searched, none of them can get more room than this
  // one has gathered from them all.
  if dead_end is some(span) and (room == 0 or @board.is_sealed(span)) {
    spec known = @most_room
    for each in span.start..span.end {
      invariant every other in 0..@board.capacities.size {
        @most_room.has(other) == (known.has(other) or span.start <= other < each)
      }

      @most_room[each] = room
    }
  }

  @most_room[period] = room
  @board.undo(moves, proof_only(before))
  false
}

// Whether all of the work in some periods has to stay among them.
fn Board.is_sealed(self, span: Span) -> Bool {
  proved require span.start <= span.end <= @capacities.size

  @periods[span.start..span.end].all(parts => parts.all(part => span.covers(@reaches[part.amount])))
}
