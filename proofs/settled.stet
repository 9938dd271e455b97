// The terms that show that the returns come to an end, and that no work could return once they
// have.

part of overflow

// No placement would fit whole into a period that its amount would rather have.
spec fn Board.is_settled(self) -> Bool {
  every index, amount in @amounts {
    every period in 0..@capacities.size {
      every better, room in @rooms.values() {
        if @held(index, period) > 0
            and can_reach(amount, better, @direction)
            and prefers(amount, better, period, @direction) {
          room < @held(index, period)
        }
      }
    }
  }
}

// An agenda's item is of a real amount, and within its reach.
spec fn Board.can_watch(self, placement: Placement) -> Bool {
  amount = @amounts.get(placement.amount) else return false
  placement.period < @capacities.size
    and can_reach(amount, placement.period, @direction)
    and placement.quantity >= 0
}

spec fn Board.wants(self, placement: Placement, period: Int) -> Bool {
  amount = @amounts.get(placement.amount) else return false
  placement.quantity > 0
    and 0 <= period < @capacities.size
    and can_reach(amount, period, @direction)
    and prefers(amount, period, placement.period, @direction)
}

spec fn Board.has_no_room_to_return(self, placement: Placement) -> Bool {
  every period, room in @rooms.values() {
    if @wants(placement, period) { room < placement.quantity }
  }
}

spec fn Board.is_best_return(self, placement: Placement, to: Size) -> Bool {
  @wants(placement, to)
    and @rooms.values()[to] >= placement.quantity
    and @has_no_room_to_return(Placement { ..placement, period: to })
}

spec fn return_of(placement: Placement, to: Size) -> Move {
  amount = placement.amount
  Move { amount, from: placement.period, to, quantity: placement.quantity, made_way_for: amount }
}

// How bad a placement's period is for it. Each return makes this smaller.
spec fn Board.regret(self, placement: Placement) -> Int {
  amount = @amounts.get(placement.amount) else return 0
  if placement.quantity == 0 { return 0 }

  is_second_side = (@direction is :later_then_earlier and placement.period < amount.home)
    or (@direction is :earlier_then_later and placement.period > amount.home)
  (placement.period - amount.home).abs() + if is_second_side { @capacities.size } else { 0 }
}

spec fn Board.total_regret(self, watched: [Placement]) -> Int {
  claim result >= 0

  watched.sum(placement => @regret(placement))
}

// The first period that a placement wants, or else its home.
spec fn Board.first_wanted(self, placement: Placement) -> Int {
  amount = @amounts.get(placement.amount) else return 0
  if placement.quantity == 0 { return amount.home }

  if placement.period < amount.home {
    placement.period + 1
  } else if placement.period > amount.home and @direction is :earlier_then_later {
    max(amount.home - amount.max_early, 0)
  } else {
    amount.home
  }
}

// Each placement that's away from home has an item, which is no larger than it is.
spec fn Board.is_covered_by(self, watched: [Placement]) -> Bool {
  every index, amount in @amounts {
    every period in 0..@capacities.size {
      if @held(index, period) > 0 and period != amount.home {
        any item in watched {
          item.amount == index
            and item.period == period
            and 0 < item.quantity <= @held(index, period)
        }
      }
    }
  }
}

spec fn Board.starts_in_time(self, placement: Placement, start: Int) -> Bool {
  every period in 0..@capacities.size {
    if @wants(placement, period) { start <= period }
  }
}

// The agenda has a span for each item, which starts no later than the periods that it wants.
spec fn Board.fits(self, watched: [Placement], agenda: Agenda) -> Bool {
  agenda.starts.size == watched.size and every at, placement in watched {
    @can_watch(placement) and @starts_in_time(placement, agenda.starts[at])
  }
}

// An item has a turn coming, or else can't return now and will be woken before it could.
spec fn Board.is_watched(self, placement: Placement, at: Int, agenda: Agenda) -> Bool {
  agenda.is_due(at) or every period, room in @rooms.values() {
    if @wants(placement, period) { room < placement.quantity and agenda.waits_for(at, period) }
  }
}

// A later state, in which room has only been taken, and still nothing could return.
spec fn Revision.has_only_served_since(self, before: Revision) -> Bool {
  @follows(before)
    and @board.lacking() <= before.board.lacking()
    and (every index, quantity in @board.left { quantity <= before.board.left[index] })
    and (every period, room in @board.rooms.values() {
      room <= before.board.rooms.values()[period]
    })
    and @board.is_settled()
}

spec fn Board.has_no_room_for(self, index: Int) -> Bool {
  amount = @amounts.get(index) else return false
  @left[index] == 0 or every period, room in @rooms.values() {
    if can_reach(amount, period, @direction) { not is_enough(room, amount) }
  }
}

proof fn placements_cover_the_board(board: Board, placements: [Placement]) {
  require board.is_listed_by(placements)
  require every index in 0..board.amounts.size {
    every period in 0..board.capacities.size {
      placed_at(placements, index, period) == board.held(index, period)
    }
  }

  claim board.is_covered_by(placements)
}
