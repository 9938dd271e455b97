// A slow model of `make_way`, which tries every chain of one move, then of two, and so on.
import overflow { Amount, Direction, Move, NewlyServed, Placement, Rescue }
import ./slow_spill { report, turns }

// `held` has how much of each amount is in each period, and `choices` each amount's own order.
type Grid {
  capacities: [Int],
  amounts: [Amount],
  by_rank: List<Size>,
  choices: List<List<Size>>,
  held: List<List<Int>>,
  moves: List<Move> = [],
  newly_served: List<NewlyServed> = [],
}

fn Grid.spare(self, period: Size) -> Int { @capacities[period] - @held.sum(row => row[period]) }

fn Grid.lacking(self, index: Size) -> Int { @amounts[index].quantity - @held[index].sum() }

// The best chain of just this many moves out of the last period on the path, last move first. Each
// has the whole placement as its quantity.
fn Grid.chain(self, helped: Size, spare: [Int], path: [Size], length: Int) -> List<Move>? {
  from = path[path.size - 1]
  for index in reverse @by_rank {
    quantity = @held[index][from]
    if index == helped or quantity == 0 { continue }

    is_divisible = @amounts[index].is_divisible
    for to in @choices[index] {
      if path.has(to) { continue }

      move = Move { amount: index, from, to, quantity, made_way_for: helped }
      if length == 1 {
        if spare[to] >= if is_divisible { 1 } else { quantity } { return [move] }
      } else if is_divisible and spare[to] == 0 {
        if @chain(helped, spare, path + [to], length - 1) is some(rest) { return rest + [move] }
      }
    }
  }

  none
}

fn Grid.use_best_chain(edit self, helped: Size, freed: Size) -> Bool {
  spare = List.filled_by(@capacities.size, period => @spare(period))
  if (spare[..freed] + spare[freed + 1..]).all(room => room == 0) { return false }

  for length in 1..spare.size {
    chain = @chain(helped, spare, [freed], length) else continue
    var least = min(@lacking(helped) - spare[freed], spare[chain[0].to])
    for move in chain { least = min(least, move.quantity) }
    for move in chain {
      quantity = if @amounts[move.amount].is_divisible { least } else { move.quantity }
      @held[move.amount][move.from] -= quantity
      @held[move.amount][move.to] += quantity
      @moves.push(Move { ..move, quantity })
    }

    return true
  }

  false
}

fn Grid.serve(edit self, index: Size, period: Size, quantity: Int) {
  if quantity == 0 { return }

  @held[index][period] += quantity
  @newly_served.push(NewlyServed { amount: index, period, quantity, moves_before: @moves.size })
}

// Returns whether anything moved.
fn Grid.pass_of_returns(edit self) -> Bool {
  move_count = @moves.size
  for index in copy @by_rank {
    choices = copy @choices[index]
    for at, from in choices {
      quantity = @held[index][from]
      if quantity == 0 { continue }

      to = choices[..at].first_where(period => @spare(period) >= quantity) else continue
      @held[index][from] = 0
      @held[index][to] += quantity
      @moves.push(Move { amount: index, from, to, quantity, made_way_for: index })
    }
  }

  @moves.size > move_count
}

// It starts from the real `spill`, since a unit at a time would be too slow for huge quantities.
pub fn make_way(capacities: [Int], amounts: [Amount], direction: Direction) -> Rescue {
  all_turns = turns(capacities.size, amounts, direction)
  by_rank = all_turns[..amounts.size].map(turn => turn.0)
  var choices = List.filled(amounts.size, List<Size>())
  for (index, period) in all_turns { choices[index].push(period) }

  var held = List.filled(amounts.size, List.filled(capacities.size, 0))
  for placement in overflow.spill(capacities, amounts, direction).placements {
    held[placement.amount][placement.period] = placement.quantity
  }

  var grid = Grid { capacities, amounts, by_rank, choices, held }, has_served = true
  while has_served {
    has_served = false
    for index in by_rank {
      for period in choices[index] {
        lacking = grid.lacking(index)
        if lacking == 0 { break }

        before = copy grid
        while grid.spare(period) < lacking and grid.use_best_chain(index, period) {}
        taken = min(lacking, grid.spare(period))
        if amounts[index].is_divisible or taken == lacking {
          grid.serve(index, period, taken)
          if taken > 0 { has_served = true }
        } else {
          grid = before
        }
      }
    }
  }

  while grid.pass_of_returns() {}

  // Nothing is turned away while there's room for it.
  for index in by_rank {
    for period in choices[index] {
      taken = min(grid.lacking(index), grid.spare(period))
      if amounts[index].is_divisible or taken == grid.lacking(index) {
        grid.serve(index, period, taken)
      }
    }
  }

  served = List.filled_by(capacities.size, period => {
    here = by_rank.filter(index => grid.held[index][period] > 0)
    own = here.filter(index => amounts[index].home == period)
    spilled = here.filter(index => amounts[index].home != period)
    (own + spilled).map(amount => Placement { amount, period, quantity: grid.held[amount][period] })
  })

  spare = List.filled_by(capacities.size, period => grid.spare(period))
  plan = report(served, spare, amounts, direction)
  Rescue { plan, moves: grid.moves, newly_served: grid.newly_served }
}
