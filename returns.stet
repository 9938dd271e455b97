// Brings placed work back to periods that it would rather have, where making way has left room.

part of overflow

// A finished board's work, while it returns. One move can open room for any number of returns, so
// these change a flat list, and not a board's sorted ones, and search for room as `spill` does.
type Returns {
  start: read Board,

  // One that has joined another keeps its position, with a quantity of 0.
  parts: List<Placement>,

  // Where the part for an amount and a period is in `parts`.
  positions: Map<(Size, Size), Size>,
  rooms: MaxTree,
  left: List<Int>,
  log: Log,
}
  claim @left.size == @start.amounts.size and @rooms.values().size == @start.capacities.size
  claim every part in @parts { @start.can_hold(part) }
  claim every key, at in @positions {
    @parts.get(at) is some(part) and (part.amount, part.period) == key and part.quantity > 0
  }
  claim every index, amount in @start.amounts {
    @left[index] >= 0
      and placed_of(@parts, index) + @left[index] == amount.quantity
      and (amount.is_divisible or @left[index] == 0 or @left[index] == amount.quantity)
  }
  claim every period, room in @rooms.values() {
    room >= 0 and load(@parts, period) + room == @start.capacities[period]
  }
  claim every index in 0..@start.amounts.size {
    every period in 0..@start.capacities.size {
      placed_at(@parts, index, period) == @log.held(index, period)
    }
  }
  claim @log.capacities == @start.capacities
  claim every period, room in @rooms.values() { room == @log.spare(period) }
  claim every index, amount in @start.amounts {
    @log.served(index) + @left[index] == amount.quantity
  }
  claim @log.has_no_vain_step(@start.amounts, @start.direction)

// A part is a placement that's allowed, or else was one until it joined another.
spec fn Board.can_hold(self, part: Placement) -> Bool {
  amount = @amounts.get(part.amount) else return false
  part.period < @capacities.size
    and can_reach(amount, part.period, @direction)
    and part.quantity >= 0
    and (amount.is_divisible or part.quantity == 0 or part.quantity == amount.quantity)
}

spec fn Board.wants(self, part: Placement, period: Int) -> Bool {
  amount = @amounts.get(part.amount) else return false
  part.quantity > 0
    and 0 <= period < @capacities.size
    and can_reach(amount, period, @direction)
    and prefers(amount, period, part.period, @direction)
}

// No period that a part wants has room for it.
spec fn Returns.is_settled(self, part: Placement) -> Bool {
  every period, room in @rooms.values() {
    if @start.wants(part, period) { room < part.quantity }
  }
}

fn Returns.new(start: Board, take log: Log) -> Returns {
  proved require log.leads_to(start) and log.has_no_vain_step(start.amounts, start.direction)
  claim result.log.spilled == (old log).spilled
  claim identical(result.start, start) and result.left == start.left
  claim result.rooms.values() == start.rooms.values() and start.is_by_first_wanted(result.parts)
  claim every part in result.parts { start.allows(part.amount, part.period, part.quantity) }
  claim every index in 0..start.amounts.size {
    every period in 0..start.capacities.size {
      placed_at(result.parts, index, period) == start.held(index, period)
    }
  }

  placements = start.placements()
  prove every part in placements { start.can_hold(part) }
  parts = placements.sorted_by(part => start.wanted_by(part).start)

  var positions = Map<(Size, Size), Size>()
  for at, part in parts {
    invariant every key, done in positions {
      done < parts.size and (parts[done].amount, parts[done].period) == key
    }

    positions[(part.amount, part.period)] = at
  }

  Returns { start, parts, positions, rooms: start.rooms, left: start.left, log }
}

fn Returns.play(edit self) {
  proved require @start.is_by_first_wanted(@parts)
  claim every part in @parts { @is_settled(part) }

  // A return costs nobody their work.
  claim identical(@start, old @start) and @left == old @left
  claim @log.spilled == old @log.spilled

  var agenda = Agenda.new(@parts.map(part => @start.wanted_by(part).start))
  for at, part in @parts {
    invariant @fits(agenda) and every done in 0..at { @is_watched(done, agenda) }

    if @better_period(part) is none {
      @rest(at, edit agenda)
    } else {
      agenda.call(at, @start.turn_of(part))
    }
  }

  loop {
    decreases (@regret(), agenda.due_count())
    invariant @fits(agenda) and every each in 0..@parts.size { @is_watched(each, agenda) }

    at = agenda.next() else return
    if @better_period(@parts[at]) is some(to) {
      agenda.wake(@parts[at].period)
      @bring_back(at, to)
    }

    @rest(at, edit agenda)
  }
}

// Has a part sleep until room opens in a period that it would rather have.
fn Returns.rest(self, at: Size, edit agenda: Agenda) {
  proved require at < @parts.size and @fits(agenda) and @is_settled(@parts[at])
  claim @is_watched(at, agenda)
  claim agenda.remembers(old agenda, at) and agenda.due_count() == (old agenda).due_count()

  wanted = @start.wanted_by(@parts[at])
  if wanted.start < wanted.end { agenda.sleep(at, @start.turn_of(@parts[at]), wanted.end) }
}

// By rank, and then in the amount's own order of periods.
fn Board.turn_of(self, part: Placement) -> Turn {
  proved require part.amount < @amounts.size

  (@ranks[part.amount], @own_order(part.amount).place_of(part.period))
}

// The periods that a part would rather have. There are none if it has joined another part.
fn Board.wanted_by(self, part: Placement) -> Span {
  require part.amount < @amounts.size
  claim result.start == @first_wanted(part)
  claim if @can_hold(part) {
    every period in 0..@capacities.size {
      (result.start <= period < result.end) == @wants(part, period)
    }
  }

  order = @own_order(part.amount)
  if part.period == order.home or part.quantity == 0 {
    Span { start: order.home, end: order.home }
  } else {
    order.before(part.period).span
  }
}

// The period that a part should return to, if there is one.
fn Returns.better_period(self, part: Placement) -> Size? {
  proved require @start.can_hold(part)
  claim if result is some(to) {
    @start.wants(part, to)
      and @rooms.values()[to] >= part.quantity
      and @is_settled(Placement { ..part, period: to })
  } else {
    @is_settled(part)
  }

  order = @start.own_order(part.amount)
  if part.period == order.home or part.quantity == 0 { return none }

  order.before(part.period).first_with(part.quantity, @rooms)
}

// Moves all of a part, and joins it to any that its amount already has there.
fn Returns.bring_back(edit self, at: Size, to: Size) {
  proved require at < @parts.size
  spec part = old @parts[at]
  proved require @start.wants(@parts[at], to) and @parts[at].quantity <= @rooms.values()[to]
  claim identical(@start, old @start) and @left == old @left and @parts.size == old @parts.size
  claim @regret() < (old self).regret() and @log.spilled == old @log.spilled
  claim @parts[at].quantity == 0 or @parts[at] == Placement { ..part, period: to }
  claim every other, before in old @parts {
    other == at
      or @parts[other] == before
      or (before.quantity > 0
        and @parts[other].amount == before.amount
        and @parts[other].period == before.period
        and @parts[other].quantity >= before.quantity)
  }

  claim every period, room in @rooms.values() {
    period == part.period or room <= (old @rooms).values()[period]
  }

  Placement { amount, period: from, quantity } = @parts[at]
  prove quantity <= load(@parts, from)
  prove quantity <= placed_at(@parts, amount, from)
  move = Move { amount, from, to, quantity, made_way_for: amount }
  proof move_can_be_listed(@log, [], move)
  @log.add_moves([move])
  @rooms.subtract(to, quantity)
  @rooms.set(from, @rooms.at(from) + quantity)

  _ = @positions.swap_remove((amount, from))
  if @positions.get((amount, to)) is some(other) {
    @parts[at].quantity = 0
    prove @parts[other].quantity <= placed_of(@parts, amount)
    @parts[other].quantity += quantity
  } else {
    @parts[at].period = to
    @positions[(amount, to)] = at
  }
}

// Returns can empty a period that no chain could, and nothing may be turned away while there's room
// for it. This only takes room, so it gives no other work a reason to return.
fn Returns.serve_leftovers(edit self) {
  proved require every part in @parts { @is_settled(part) }
  claim @follows(old self)
  claim every index in 0..@start.amounts.size { @has_no_room_for(index) }

  for rank in 0..@start.order.size {
    invariant @follows(old self) and every done in @start.order[..rank] { @has_no_room_for(done) }

    @serve(@start.order[rank])
  }
}

// Places as much of what's left of an amount as there's room for, in its own order of periods.
fn Returns.serve(edit self, index: Size) {
  proved require index < @start.amounts.size and every part in @parts { @is_settled(part) }
  claim @follows(old self) and @has_no_room_for(index)

  while @left[index] > 0 {
    decreases @left[index]
    invariant @follows(old self)

    needed = @start.amounts[index].smallest_part()
    period = @start.own_order(index).first_with(needed, @rooms) else return
    quantity = min(@left[index], @rooms.at(period))
    @left[index] -= quantity
    @rooms.subtract(period, quantity)
    @parts.push(Placement { amount: index, period, quantity })
    @log.add_gain(index, period, quantity)
  }
}

// Where the work now stands.
fn Returns.board(self) -> Board {
  claim result.capacities == @start.capacities
    and result.amounts == @start.amounts
    and result.direction == @start.direction
  claim result.left == @left and result.rooms.values() == @rooms.values()
  claim every index in 0..@start.amounts.size {
    every period in 0..@start.capacities.size {
      result.held(index, period) == placed_at(@parts, index, period)
    }
  }

  placements = @parts.filter(part => part.quantity > 0)
  Board.new(@start.capacities, @start.amounts, @start.direction, @start.order, placements)
}
