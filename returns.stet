// Brings placed work back to periods that it would rather have, where making way has left room.

part of overflow

// A finished board's work, while it returns. One move can open room for any number of returns, so
// these change a flat list, and not a board's sorted ones, and search for room as `spill` does.
type Returns {
  start: read Board,

  // One that has joined another keeps its position, with a quantity of 0.
  parts: List<Placement>,

  // Where the part for an amount and a period is in `parts`.
  positions: Map<(Size, Size), Size>,
  rooms: Rooms,
  left: List<Int>,
  moves: List<Move> = [],
}

fn Returns.new(start: Board) -> Returns {
  var parts = start.placements()
  parts.sort_by(part => start.wanted_by(part).start)

  var positions = Map<(Size, Size), Size>()
  for at, part in parts { positions[(part.amount, part.period)] = at }

  Returns { start, parts, positions, rooms: Rooms.new(start.spare), left: start.left }
}

fn Returns.play(edit self) {
  var agenda = Agenda.new(@parts.map(part => @start.wanted_by(part).start))
  for at, part in @parts {
    if @better_period(part) is none {
      @rest(at, edit agenda)
    } else {
      agenda.call(at, @start.turn_of(part))
    }
  }

  while agenda.next() is some(at) {
    if @better_period(@parts[at]) is some(to) {
      agenda.wake(@parts[at].period)
      @bring_back(at, to)
    }

    @rest(at, edit agenda)
  }
}

// Has a part sleep until room opens in a period that it would rather have.
fn Returns.rest(self, at: Size, edit agenda: Agenda) {
  wanted = @start.wanted_by(@parts[at])
  if wanted.start < wanted.end { agenda.sleep(at, @start.turn_of(@parts[at]), wanted.end) }
}

// By rank, and then in the amount's own order of periods.
fn Board.turn_of(self, part: Placement) -> Turn {
  (@ranks[part.amount], @amounts[part.amount].place_in_order(part.period, @direction))
}

// The periods that a part would rather have. Those are the nearer ones on its own side, its home,
// and from the second side, all of the first. There are none if it has joined another part.
fn Board.wanted_by(self, part: Placement) -> Span {
  home = @amounts[part.amount].home
  reach = @reaches[part.amount]
  if part.period == home or part.quantity == 0 {
    Span { start: home, end: home }
  } else if part.period > home {
    Span {
      start: if @direction is :earlier_then_later { reach.start } else { home },
      end: part.period,
    }
  } else {
    Span {
      start: part.period + 1,
      end: if @direction is :later_then_earlier { reach.end } else { home + 1 },
    }
  }
}

// The period that a part should return to, if there is one.
fn Returns.better_period(self, part: Placement) -> Size? {
  wanted = @start.wanted_by(part)
  if wanted.start < wanted.end { @best_period(part.amount, part.quantity, wanted) } else { none }
}

// The first period in an amount's own order that has this much room, of a span around its home.
fn Returns.best_period(self, index: Size, room: Int, span: Span) -> Size? {
  home = @start.amounts[index].home
  match @start.direction {
    :later | :later_then_earlier => {
      @rooms.first_with(room, home, span.end) else @rooms.last_with(room, span.start, home)
    }
    :earlier | :earlier_then_later => {
      @rooms.last_with(room, span.start, home + 1) else @rooms.first_with(room, home, span.end)
    }
  }
}

// Moves all of a part, and joins it to any that its amount already has there.
fn Returns.bring_back(edit self, at: Size, to: Size) {
  Placement { amount, period: from, quantity } = @parts[at]
  @moves.push(Move { amount, from, to, quantity, made_way_for: amount })
  @rooms.use(to, quantity)
  @rooms.set(from, @rooms.spare()[from] + quantity)

  _ = @positions.swap_remove((amount, from))
  if @positions.get((amount, to)) is some(other) {
    @parts[at].quantity = 0
    @parts[other].quantity += quantity
  } else {
    @parts[at].period = to
    @positions[(amount, to)] = at
  }
}

// Returns can empty a period that no chain could, and nothing may be turned away while there's room
// for it. This only takes room, so it gives no other work a reason to return.
fn Returns.serve_leftovers(edit self) {
  for index in @start.order {
    needed = @start.amounts[index].smallest_part()
    while @left[index] > 0 {
      period = @best_period(index, needed, @start.reaches[index]) else break
      quantity = min(@left[index], @rooms.spare()[period])
      @left[index] -= quantity
      @rooms.use(period, quantity)
      @parts.push(Placement { amount: index, period, quantity })
    }
  }
}

// Where the work now stands.
fn Returns.board(self) -> Board {
  placements = @parts.filter(part => part.quantity > 0)
  Board.new(@start.capacities, @start.amounts, @start.direction, @start.order, placements)
}
