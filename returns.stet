// Brings placed work back to periods that it would rather have, where making way has left room.

part of overflow

// A finished board's work, while it returns. One move can open room for any number of returns, so
// these change a flat list, and not a board's sorted ones, and search for room as `spill` does.
type Returns {
  start: read Board,

  // One that has joined another keeps its position, with a quantity of 0.
  parts: List<Placement>,

  // Where the part for an amount and a period is in `parts`.
  positions: Map<(Size, Size), Size>,
  rooms: Rooms,
  left: List<Int>,
  moves: List<Move> = [],
}

fn Returns.new(start: Board) -> Returns {
  parts = start.placements()
  var positions = Map<(Size, Size), Size>()
  for at, part in parts { positions[(part.amount, part.period)] = at }

  Returns { start, parts, positions, rooms: Rooms.new(start.spare), left: start.left }
}

fn Returns.play(edit self) {
  loop {
    move_count = @moves.size
    var turns: List<Size> = List.filled_by(@parts.size, at => at)
    turns.sort_by(at => @start.turn_of(@parts[at]))
    for at in turns {
      if @better_period(@parts[at]) is some(to) { @bring_back(at, to) }
    }

    if @moves.size == move_count { return }
  }
}

// In a pass, a lower one goes first: by rank, and then in the amount's own order of periods.
fn Board.turn_of(self, part: Placement) -> (Size, (Bool, Int)) {
  (@ranks[part.amount], @amounts[part.amount].place_in_order(part.period, @direction))
}

// The period that a part should return to, if there is one.
fn Returns.better_period(self, part: Placement) -> Size? {
  if part.quantity == 0 { return none }

  best = try @best_period(part.amount, part.quantity)
  moved = Placement { ..part, period: best }
  if @start.turn_of(moved) < @start.turn_of(part) { best } else { none }
}

// The first period in an amount's own order that has this much room.
fn Returns.best_period(self, index: Size, room: Int) -> Size? {
  home = @start.amounts[index].home
  reach = @start.reaches[index]
  match @start.direction {
    :later | :later_then_earlier => {
      @rooms.first_with(room, home, reach.end) else @rooms.last_with(room, reach.start, home)
    }
    :earlier | :earlier_then_later => {
      @rooms.last_with(room, reach.start, home + 1) else @rooms.first_with(room, home, reach.end)
    }
  }
}

// Moves all of a part, and joins it to any that its amount already has there.
fn Returns.bring_back(edit self, at: Size, to: Size) {
  Placement { amount, period: from, quantity } = @parts[at]
  @moves.push(Move { amount, from, to, quantity, made_way_for: amount })
  @rooms.use(to, quantity)
  @rooms.set(from, @rooms.spare()[from] + quantity)

  _ = @positions.swap_remove((amount, from))
  if @positions.get((amount, to)) is some(other) {
    @parts[at].quantity = 0
    @parts[other].quantity += quantity
  } else {
    @parts[at].period = to
    @positions[(amount, to)] = at
  }
}

// Returns can empty a period that no chain could, and nothing may be turned away while there's room
// for it. This only takes room, so it gives no other work a reason to return.
fn Returns.serve_leftovers(edit self) {
  for index in @start.order {
    while @left[index] > 0 {
      period = @best_period(index, @start.amounts[index].smallest_part()) else break
      quantity = min(@left[index], @rooms.spare()[period])
      @left[index] -= quantity
      @rooms.use(period, quantity)
      @parts.push(Placement { amount: index, period, quantity })
    }
  }
}

// Where the work now stands.
fn Returns.board(self) -> Board {
  placements = @parts.filter(part => part.quantity > 0)
  Board.new(@start.capacities, @start.amounts, @start.direction, placements)
}
