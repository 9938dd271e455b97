// Finds the chain of moves that should free room in a period next.
//
// The search is breadth first, and tries moves in the order that settles a tie, so the first chain
// that it finds is the one to use. An amount's reach has no gaps and includes where it's placed, so
// the periods that the search has seen are always one span.

part of overflow

// A full period that the search has come to, by a move out of the period of the step at `before`.
// `quantity` is the most that every move on the way there can carry.
data Step { period: Size, before: Size, amount: Size, quantity: Int }

// A chain's moves, from its last back to its first, or else the periods that were searched in vain.
type Search = chain(List<Move>) | dead_end(Span)

// Each move can be made in its turn, and the last of them leaves the period being freed.
spec fn Board.is_chain(self, moves: [Move], helped: Size, freed: Size) -> Bool {
  moves.size > 0
    and (every move in moves { @can_help(move, helped) and move.to != freed })
    and moves[0].quantity <= (@rooms.values().get(moves[0].to) else 0)
    and is_linked(moves)
    and moves[moves.size - 1].from == freed
}

spec fn Board.can_help(self, move: Move, helped: Size) -> Bool {
  @allows_move(move)
    and move.quantity <= @held(move.amount, move.from)
    and move.amount != helped
    and move.made_way_for == helped
}

// Each move goes into room that the one before it has freed, and no two leave the same period.
spec fn is_linked(moves: [Move]) -> Bool {
  (every at in 1..moves.size {
    moves[at].to == moves[at - 1].from and moves[at].quantity <= moves[at - 1].quantity
  })
    and every j in 0..moves.size {
      every i in 0..j { moves[i].from != moves[j].from }
    }
}

// The steps are a tree of different periods, with the one being freed at its root.
spec fn Board.is_tree(self, steps: [Step], helped: Size, freed: Size) -> Bool {
  steps.size > 0
    and steps[0].period == freed
    and (every step in steps { step.quantity > 0 and step.period < @capacities.size })
    and (every j in 0..steps.size {
      every i in 0..j { steps[i].period != steps[j].period }
    })
    and every at in 1..steps.size {
      steps[at].before < at and @is_branch(steps[steps[at].before], steps[at], helped)
    }
}

spec fn Board.is_branch(self, from: Step, step: Step, helped: Size) -> Bool {
  @allows(step.amount, from.period, step.quantity)
    and @allows(step.amount, step.period, step.quantity)
    and @amounts[step.amount].is_divisible
    and step.amount != helped
    and step.quantity <= min(from.quantity, @held(step.amount, from.period))
}

// All of these periods are full, but for the one being freed, and no divisible move leaves them.
spec fn Board.is_dead_end(self, span: Span, helped: Size, freed: Size) -> Bool {
  span.start <= freed < span.end <= @capacities.size and every period in span.start..span.end {
    (period == freed or @rooms.values()[period] == 0) and @keeps_within(span, period, helped)
  }
}

// None of a period's divisible work could leave a span, but for the helped amount's.
spec fn Board.keeps_within(self, span: Span, period: Int, helped: Size) -> Bool {
  every index, reach in @reaches {
    @held(index, period) <= 0
      or index == helped
      or not @amounts[index].is_divisible
      or (span.start <= reach.start and reach.end <= span.end)
  }
}

// Each period in the span has a step, and all but the one being freed are full.
spec fn Board.has_steps_for(self, span: Span, steps: [Step], freed: Size) -> Bool {
  every period in span.start..span.end {
    (period == freed or @rooms.values().get(period) == 0)
      and any step in steps { step.period == period }
  }
}

spec fn Board.has_followed(self, steps: [Step], count: Int, seen: Span, helped: Size) -> Bool {
  every at, step in steps {
    if at < count { @keeps_within(seen, step.period, helped) }
  }
}

fn Board.find_chain(self, helped: Size, freed: Size) -> Search {
  proved require helped < @amounts.size
    and freed < @capacities.size
    and @rooms.values()[freed] < @left[helped]
  claim if result is :chain(moves) { @is_chain(moves, helped, freed) }
  claim if result is :dead_end(span) { @is_dead_end(span, helped, freed) }

  needed = @left[helped] - @rooms.at(freed)
  var steps: List<Step> = [Step { period: freed, before: 0, amount: helped, quantity: needed }]
  var seen = Span { start: freed, end: freed + 1 }, at = 0
  while at < steps.size {
    decreases (@capacities.size - seen.end + seen.start, steps.size - at)
    invariant seen.start <= freed < seen.end <= @capacities.size
    invariant @is_tree(steps, helped, freed)

    // Once every step has been followed, these make the periods seen a dead end.
    invariant @has_steps_for(seen, steps, freed) and @has_followed(steps, at, seen, helped)

    step = steps[at]
    spec was_seen = seen
    spec step_count = steps.size
    while @last_to_leave(step.period, helped, seen) is some(leaving) {
      decreases @capacities.size - seen.end + seen.start
      invariant seen.start <= was_seen.start and was_seen.end <= seen.end <= @capacities.size
      invariant at < steps.size
        and steps[at] == step
        and (seen != was_seen or steps.size == step_count)
      invariant every each in steps { seen.start <= each.period < seen.end }
      invariant @is_tree(steps, helped, freed)
      invariant @has_steps_for(seen, steps, freed) and @has_followed(steps, at, seen, helped)

      most = min(step.quantity, leaving.quantity)
      unseen = @own_order(leaving.amount).outside(seen)
      if unseen.first_with(@amounts[leaving.amount].smallest_part(), @rooms) is some(to) {
        carried = min(most, @rooms.at(to))
        quantity = if @amounts[leaving.amount].is_divisible { carried } else { leaving.quantity }
        last = Move {
          amount: leaving.amount,
          from: step.period,
          to,
          quantity,
          made_way_for: helped,
        }

        return :chain(@chain_back(last, steps, at, carried))
      }

      // Work that can't be split would have found room.
      prove @amounts[leaving.amount].is_divisible
      steps.append(unseen.periods()
        .map(period => Step { period, before: at, amount: leaving.amount, quantity: most }))

      seen = seen.joined(@reaches[leaving.amount])
    }

    at += 1
  }

  :dead_end(seen)
}

// The placement that's last in rank of those that could move from a period to one not yet seen.
fn Board.last_to_leave(self, period: Size, helped: Size, seen: Span) -> Placement? {
  proved require period < @capacities.size and helped < @amounts.size
  claim if result is some(leaving) {
    @allows(leaving.amount, period, leaving.quantity)
      and leaving.quantity == @held(leaving.amount, period)
      and leaving.amount != helped
      and not @setting.exits[@ranks[leaving.amount]].is_shut(seen, @rooms.values())
  } else {
    @keeps_within(seen, period, helped)
  }

  entry = try @periods[period].last_to_leave(@ranks[helped], seen, @rooms)
  Placement { amount: @order[entry.rank], period, quantity: entry.quantity }
}

// The last move, and then those that led to the step that it leaves, each carrying `quantity`.
fn Board.chain_back(self, last: Move, steps: [Step], end: Size, quantity: Int) -> List<Move> {
  spec helped = last.made_way_for
  proved require end < steps.size and @is_tree(steps, helped, steps[0].period)
  proved require @can_help(last, helped) and last.quantity <= @rooms.values()[last.to]
  proved require last.from == steps[end].period and last.to != steps[0].period
  proved require 0 < quantity <= min(last.quantity, steps[end].quantity)
  claim @is_chain(result, helped, steps[0].period)

  var chain: List<Move> = [last], at = end
  while at > 0 {
    decreases at
    invariant at < steps.size and quantity <= steps[at].quantity
    invariant chain[chain.size - 1].from == steps[at].period
      and chain[chain.size - 1].quantity >= quantity
    invariant every move in chain {
      every earlier in 0..at { steps[earlier].period != move.from }
    }

    step = steps[at]
    from = steps[step.before].period
    chain.push(Move { ..last, amount: step.amount, from, to: step.period, quantity })
    at = step.before
  }

  chain
}
