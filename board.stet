// A plan in which placed work can be taken out of a period and put in another.

part of overflow

// The periods in start..end.
data Span { start: Size, end: Size }

fn Span.has(self, period: Size) -> Bool { @start <= period < @end }

fn Span.covers(self, other: Span) -> Bool { @start <= other.start and other.end <= @end }

// All of the periods that it may use.
fn Amount.whole_reach(self, direction: Direction, period_count: Size) -> Span {
  first: Side = if direction is :later { :home } else { :earlier }
  last: Side = if direction is :earlier { :home } else { :later }
  Span { start: @reach(first, period_count).0, end: @reach(last, period_count).1 }
}

type Board {
  capacities: [Int],
  amounts: [Amount],
  direction: Direction,
  reaches: List<Span>,

  // The amounts in order of rank, and each amount's position in that order.
  order: List<Size>,
  ranks: List<Size>,

  // Each period's placements, in order of rank.
  periods: List<List<Placement>>,
  spare: List<Int>,

  // The part of each amount that isn't placed.
  left: List<Int>,
}

fn Board.new(
  capacities: [Int],
  amounts: [Amount],
  direction: Direction,
  placements: [Placement],
) -> Board {
  order = serving_order(amounts, direction)
  var ranks: List<Size> = List.filled(amounts.size, 0)
  for rank, index in order { ranks[index] = rank }

  // In this order each goes at the end of its period's list, so a crowded period isn't slow.
  ranked = placements.sorted_by(part => ranks[part.amount])
  var board = Board {
    capacities,
    amounts,
    direction,
    reaches: amounts.map(amount => amount.whole_reach(direction, capacities.size)),
    order,
    ranks,
    periods: List.filled(capacities.size, List<Placement>()),
    spare: copy capacities,
    left: amounts.map(amount => amount.quantity),
  }

  for part in ranked { board.put(part.amount, part.period, part.quantity) }
  board
}

// Where an amount's placement is in a period's list, or else where it would go.
fn Board.position(self, index: Size, period: Size) -> Size {
  @periods[period].partition_point(part => @ranks[part.amount] < @ranks[index])
}

// Places some of what's left of an amount.
fn Board.put(edit self, index: Size, period: Size, quantity: Int) {
  at = @position(index, period)
  if at < @periods[period].size and @periods[period][at].amount == index {
    @periods[period][at].quantity += quantity
  } else {
    @periods[period].insert(at, Placement { amount: index, period, quantity })
  }

  @spare[period] -= quantity
  @left[index] -= quantity
}

// Takes back some or all of a placement.
fn Board.lift(edit self, index: Size, period: Size, quantity: Int) {
  at = @position(index, period)
  if @periods[period][at].quantity > quantity {
    @periods[period][at].quantity -= quantity
  } else {
    @periods[period].remove(at)
  }

  @spare[period] += quantity
  @left[index] += quantity
}

fn Board.shift(edit self, index: Size, from: Size, to: Size, quantity: Int) {
  @lift(index, from, quantity)
  @put(index, to, quantity)
}

fn Board.plan(self) -> Plan {
  placements = @periods.flatten().sorted_by(part => {
    (part.period, part.period != @amounts[part.amount].home, @ranks[part.amount])
  })

  unserved = list_unserved(@left, @amounts, @direction, @capacities.size)
  backlog = backlog_of(placements, unserved, @amounts, @direction, @capacities.size)
  Plan { placements, unserved, backlog, spare: @spare }
}
