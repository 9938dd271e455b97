// Shows that the returns come to an end, and that no work could return once they have.

part of overflow

// How bad a part's period is for it. Each return makes this smaller.
spec fn Board.regret(self, part: Placement) -> Int {
  amount = @amounts.get(part.amount) else return 0
  if part.quantity == 0 { return 0 }

  is_second_side = (@direction is :later_then_earlier and part.period < amount.home)
    or (@direction is :earlier_then_later and part.period > amount.home)
  (part.period - amount.home).abs() + if is_second_side { @capacities.size } else { 0 }
}

spec fn Returns.regret(self) -> Int {
  claim result >= 0

  @parts.sum(part => @start.regret(part))
}

// The first period that a part wants, or else its home.
spec fn Board.first_wanted(self, part: Placement) -> Int {
  amount = @amounts.get(part.amount) else return 0
  if part.quantity == 0 { return amount.home }

  if part.period < amount.home {
    part.period + 1
  } else if part.period > amount.home and @direction is :earlier_then_later {
    max(amount.home - amount.max_early, 0)
  } else {
    amount.home
  }
}

// The order that an agenda needs.
spec fn Board.is_by_first_wanted(self, parts: [Placement]) -> Bool {
  every j in 0..parts.size {
    every i in 0..j { @first_wanted(parts[i]) <= @first_wanted(parts[j]) }
  }
}

// The agenda has a span for each part, which starts no later than the periods that it wants.
spec fn Returns.fits(self, agenda: Agenda) -> Bool {
  agenda.starts.size == @parts.size and every at, part in @parts {
    every period in 0..@start.capacities.size {
      if @start.wants(part, period) { agenda.starts[at] <= period }
    }
  }
}

// A part has a turn coming, or else can't return now and will be woken before it could.
spec fn Returns.is_watched(self, at: Int, agenda: Agenda) -> Bool {
  part = @parts.get(at) else return false
  agenda.is_due(at) or every period, room in @rooms.values() {
    if @start.wants(part, period) { room < part.quantity and agenda.waits_for(at, period) }
  }
}

// A later state, in which room has only been taken, and still nothing could return.
spec fn Returns.follows(self, before: Returns) -> Bool {
  identical(@start, before.start)
    and @log.spilled == before.log.spilled
    and (every index, quantity in @left { quantity <= before.left[index] })
    and (every period, room in @rooms.values() { room <= before.rooms.values()[period] })
    and every part in @parts { @is_settled(part) }
}

spec fn Returns.has_no_room_for(self, index: Int) -> Bool {
  amount = @start.amounts.get(index) else return false
  @left[index] == 0 or every period, room in @rooms.values() {
    if can_reach(amount, period, @start.direction) { not is_enough(room, amount) }
  }
}

// A placement is no smaller than any part that went into it, so it can't fit where they don't.
proof fn joined_parts_stay_settled(state: Returns, placements: [Placement], joined: Placement) {
  spec board = state.start

  require every part in state.parts { state.is_settled(part) }
  require has_no_repeats(placements) and placements.has(joined) and joined.quantity > 0
  require placed_at(placements, joined.amount, joined.period)
    == placed_at(state.parts, joined.amount, joined.period)

  claim is_settled(joined, state.rooms.values(), board.amounts, board.direction)

  prove placed_at(placements, joined.amount, joined.period) == joined.quantity

  // Some part went into it, and that one is settled.
  prove any part in state.parts {
    part.amount == joined.amount and part.period == joined.period and part.quantity > 0
  }
}
