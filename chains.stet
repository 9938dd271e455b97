// Finds the chain of moves that should free room in a period next.
//
// The search is breadth first, and tries moves in the order that settles a tie, so the first chain
// that it finds is the one to use. An amount's reach has no gaps and includes where it's placed, so
// the periods that the search has seen are always one span.

part of overflow

// A full period that the search has come to, by a move out of the period of the step at `before`.
// `quantity` is the most that every move on the way there can carry.
data Step { period: Size, before: Size, amount: Size, quantity: Int }

// A chain's moves, from its last back to its first, or else the periods that were searched in vain.
type Search = chain(List<Move>) | dead_end(Span)

fn Board.find_chain(self, helped: Size, freed: Size) -> Search {
  needed = @left[helped] - @spare[freed]
  var steps: List<Step> = [Step { period: freed, before: 0, amount: helped, quantity: needed }]
  var seen = Span { start: freed, end: freed + 1 }, at = 0
  while at < steps.size {
    step = steps[at]
    for part in reverse @periods[step.period] {
      reach = @reaches[part.amount]
      if part.amount == helped or seen.covers(reach) { continue }

      is_divisible = @amounts[part.amount].is_divisible
      most = min(step.quantity, part.quantity)
      if @first_room(part.amount, seen) is some(to) {
        carried = min(most, @spare[to])
        quantity = if is_divisible { carried } else { part.quantity }
        last = Move { amount: part.amount, from: step.period, to, quantity, made_way_for: helped }
        return :chain(chain_back(last, steps, at, carried))
      }

      if is_divisible {
        for period in @own_order(part.amount, seen) {
          steps.push(Step { period, before: at, amount: part.amount, quantity: most })
        }

        seen = Span { start: min(seen.start, reach.start), end: max(seen.end, reach.end) }
      }
    }

    at += 1
  }

  :dead_end(seen)
}

// The last move, and then those that led to the step that it leaves, each carrying `quantity`.
fn chain_back(last: Move, steps: [Step], end: Size, quantity: Int) -> List<Move> {
  var chain: List<Move> = [last], at = end
  while at > 0 {
    step = steps[at]
    from = steps[step.before].period
    chain.push(Move { ..last, amount: step.amount, from, to: step.period, quantity })
    at = step.before
  }

  chain
}

// The first period in an amount's own order that has room for any of it, apart from those skipped.
fn Board.first_room(self, index: Size, skipped: Span) -> Size? {
  amount = @amounts[index]
  var best: Size? = none
  for period in @reaches[index].start..@reaches[index].end {
    if @spare[period] < amount.smallest_part() or skipped.has(period) { continue }
    if best is some(other)
        and amount.place_in_order(other, @direction) < amount.place_in_order(period, @direction) {
      continue
    }

    best = period
  }

  best
}

// The periods in an amount's reach, in the order that it tries them, apart from those skipped.
fn Board.own_order(self, index: Size, skipped: Span) -> List<Size> {
  var periods = List<Size>()
  for period in @reaches[index].start..@reaches[index].end {
    if not skipped.has(period) { periods.push(period) }
  }

  periods.sort_by(period => @amounts[index].place_in_order(period, @direction))
  periods
}

// A lower one is tried first: home, and then the nearest, on the first side before the second.
fn Amount.place_in_order(self, period: Size, direction: Direction) -> (Bool, Int) {
  is_second_side = match direction {
    :later | :later_then_earlier => period < @home
    :earlier | :earlier_then_later => period > @home
  }

  (is_second_side, (period - @home).abs())
}
