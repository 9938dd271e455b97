// Remembers where attempts have failed. Many amounts try the same periods, and would each repeat
// the same long searches.
//
// An attempt that fails has used every chain that there was, and none was cut short by what the
// amount needed. So until the plan changes, no other amount can gather more room there.
// `Shortcuts.end_turn` deals with the one difference, which is that it left its own work alone.

part of overflow

type DeadEnds {
  // For periods where an attempt has failed since the plan last changed, the most room that chains
  // can free. This isn't just for speed. proofs/most.stet rests on it, since these are the full
  // periods that show that no plan serves more, if all is divisible.
  most_room: Map<Size, Int> = Map(),
}

// What was known to be in vain still is.
spec fn DeadEnds.include(self, before: DeadEnds) -> Bool {
  every period, _ in before.most_room { @most_room.has(period) }
}

// If all is divisible, the dead ends are full, and only the amount whose turn it is could move out
// of them. Keep this out of a `proved require`. See test/importer.sh.
spec fn DeadEnds.hold_for(self, board: Board, helped: Size?) -> Bool {
  not are_all_divisible(board.amounts) or every period in 0..board.capacities.size {
    if @most_room.has(period) {
      board.rooms.values()[period] == 0 and every index in 0..board.amounts.size {
        board.held(index, period) <= 0 or helped == index or @shut_in(board, index)
      }
    }
  }
}

// Every period in an amount's reach is a dead end.
spec fn DeadEnds.shut_in(self, board: Board, index: Size) -> Bool {
  board.reaches.get(index) is some(reach)
    and every period in reach.start..reach.end { @most_room.has(period) }
}

fn DeadEnds.rule_out(self, period: Size, needed: Int) -> Bool {
  @most_room.get(period) is some(most) and most < needed
}

fn DeadEnds.note_failure(edit self, failure: Failure) {
  spec searched = failure.searched
  proved require searched.start <= failure.period < searched.end
  claim @include(old self) and @most_room.has(failure.period)
  claim if failure.moves.is_empty() {
    every period: Size {
      @most_room.has(period)
        == ((old @most_room).has(period) or searched.start <= period < searched.end)
    }
  }

  // If no work could leave the periods that were searched, none of them can get more room than this
  // one has gathered from them all.
  is_closed = failure.moves.all(move => failure.searched.has(move.to))
  span = if is_closed { failure.searched } else { Span.of(failure.period) }
  for period in span.start..span.end {
    invariant every other: Size {
      @most_room.has(other) == ((old @most_room).has(other) or span.start <= other < period)
    }

    @most_room[period] = failure.room
  }
}

fn DeadEnds.forget(edit self) { @most_room.clear() }
