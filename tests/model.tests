// Compares the package with slow models. That of `spill` hands out one unit or one whole amount at
// a time, and that of `make_way` tries every chain of one move, then of two, and so on.
import overflow { Amount, Direction, Move, NewlyServed, Placement, Plan, Rescue, Unserved }
import random

fn can_reach(amount: Amount, period: Int, direction: Direction) -> Bool {
  if period < amount.home {
    return direction is not :later and amount.home - period <= amount.max_early
  }

  if period > amount.home {
    return direction is not :earlier and period - amount.home <= amount.max_late
  }

  true
}

fn goes_before(a: Amount, b: Amount, direction: Direction) -> Bool {
  if a.priority != b.priority { return a.priority > b.priority }
  ends_sooner_by = (i128(b.home) + b.max_late) - (i128(a.home) + a.max_late)
  starts_later_by = (i128(a.home) - a.max_early) - (i128(b.home) - b.max_early)
  match direction {
    :later => ends_sooner_by > 0
    :earlier => starts_later_by > 0
    :later_then_earlier => (ends_sooner_by, starts_later_by) > (0, 0)
    :earlier_then_later => (starts_later_by, ends_sooner_by) > (0, 0)
  }
}

// Each turn is an amount's chance at one period.
fn turns(period_count: Size, amounts: [Amount], direction: Direction) -> List<(Size, Size)> {
  var order: List<Size> = List.filled_by(amounts.size, index => index)
  order.sort_with((a, b) => goes_before(amounts[a], amounts[b], direction))

  var all = order.map(index => (index, Size(amounts[index].home)))
  for index in order {
    amount = amounts[index]
    var periods: List<Size> = List.filled_by(period_count, period => period)
    periods.retain(period => period != amount.home and can_reach(amount, period, direction))
    periods.sort_by(period => {
      is_second_choice = (period > amount.home) == (direction is :earlier_then_later)
      (is_second_choice, (period - amount.home).abs())
    })

    for period in periods { all.push((index, period)) }
  }

  all
}

fn model(capacities: [Int], amounts: [Amount], direction: Direction) -> Plan {
  var spare = copy capacities, left = amounts.map(amount => amount.quantity)
  var served = List.filled(capacities.size, List<Placement>())
  for (index, period) in turns(capacities.size, amounts, direction) {
    piece = if amounts[index].is_divisible { 1 } else { amounts[index].quantity }
    var quantity = 0
    while left[index] > 0 and spare[period] >= piece {
      left[index] -= piece
      spare[period] -= piece
      quantity += piece
    }

    if quantity > 0 {
      served[period].push(Placement { amount: index, period, quantity })
    }
  }

  report(served, spare, amounts, direction)
}

// Walks through time, with each amount's waiting units on a shelf.
fn report(
  served: [List<Placement>],
  spare: [Int],
  amounts: [Amount],
  direction: Direction,
) -> Plan {
  var shelf = List.filled(amounts.size, 0), backlog = List<Int>()
  var unserved = List.filled_by(amounts.size, index => Unserved {
    amount: index,
    quantity: 0,
    expired_after: none,
  })

  for period in 0..served.size {
    for part in served[period] { shelf[part.amount] -= part.quantity }
    for index, amount in amounts {
      if amount.home == period { shelf[index] += amount.quantity }
      if amount.home <= period
          and shelf[index] > 0
          and not can_reach(amount, period + 1, direction) {
        unserved[index] = Unserved { amount: index, quantity: shelf[index], expired_after: period }
        shelf[index] = 0
      }
    }

    // Work that's done early leaves a shelf below zero until it's due.
    backlog.push(shelf.sum(units => max(units, 0)))
  }

  for index, units in shelf { unserved[index].quantity += units }
  unserved.retain(part => part.quantity > 0)
  Plan { placements: served.flat_map(parts => parts), unserved, backlog, spare }
}

// `held` has how much of each amount is in each period, and `choices` each amount's own order.
type Grid {
  capacities: [Int],
  amounts: [Amount],
  by_rank: List<Size>,
  choices: List<List<Size>>,
  held: List<List<Int>>,
  moves: List<Move> = [],
  newly_served: List<NewlyServed> = [],
}

fn Grid.spare(self, period: Size) -> Int { @capacities[period] - @held.sum(row => row[period]) }

fn Grid.lacking(self, index: Size) -> Int { @amounts[index].quantity - @held[index].sum() }

// The best chain of just this many moves out of the last period on the path, last move first. Each
// has the whole placement as its quantity.
fn Grid.chain(self, helped: Size, spare: [Int], path: [Size], length: Int) -> List<Move>? {
  from = path[path.size - 1]
  for index in reverse @by_rank {
    quantity = @held[index][from]
    if index == helped or quantity == 0 { continue }

    is_divisible = @amounts[index].is_divisible
    for to in @choices[index] {
      if path.has(to) { continue }

      move = Move { amount: index, from, to, quantity, made_way_for: helped }
      if length == 1 {
        if spare[to] >= if is_divisible { 1 } else { quantity } { return [move] }
      } else if is_divisible and spare[to] == 0 {
        if @chain(helped, spare, path + [to], length - 1) is some(rest) { return rest + [move] }
      }
    }
  }

  none
}

fn Grid.use_best_chain(edit self, helped: Size, freed: Size) -> Bool {
  spare = List.filled_by(@capacities.size, period => @spare(period))
  if (spare[..freed] + spare[freed + 1..]).all(room => room == 0) { return false }

  for length in 1..spare.size {
    chain = @chain(helped, spare, [freed], length) else continue
    var least = min(@lacking(helped) - spare[freed], spare[chain[0].to])
    for move in chain { least = min(least, move.quantity) }
    for move in chain {
      quantity = if @amounts[move.amount].is_divisible { least } else { move.quantity }
      @held[move.amount][move.from] -= quantity
      @held[move.amount][move.to] += quantity
      @moves.push(Move { ..move, quantity })
    }

    return true
  }

  false
}

fn Grid.serve(edit self, index: Size, period: Size, quantity: Int) {
  if quantity == 0 { return }

  @held[index][period] += quantity
  @newly_served.push(NewlyServed { amount: index, period, quantity, moves_before: @moves.size })
}

// Returns whether anything moved.
fn Grid.pass_of_returns(edit self) -> Bool {
  move_count = @moves.size
  for index in copy @by_rank {
    choices = copy @choices[index]
    for at, from in choices {
      quantity = @held[index][from]
      if quantity == 0 { continue }

      to = choices[..at].first_where(period => @spare(period) >= quantity) else continue
      @held[index][from] = 0
      @held[index][to] += quantity
      @moves.push(Move { amount: index, from, to, quantity, made_way_for: index })
    }
  }

  @moves.size > move_count
}

// It starts from the real `spill`, since a unit at a time would be too slow for huge quantities.
fn rescue_model(capacities: [Int], amounts: [Amount], direction: Direction) -> Rescue {
  all_turns = turns(capacities.size, amounts, direction)
  by_rank = all_turns[..amounts.size].map(turn => turn.0)
  var choices = List.filled(amounts.size, List<Size>())
  for (index, period) in all_turns { choices[index].push(period) }

  var held = List.filled(amounts.size, List.filled(capacities.size, 0))
  for part in overflow.spill(capacities, amounts, direction).placements {
    held[part.amount][part.period] = part.quantity
  }

  var grid = Grid { capacities, amounts, by_rank, choices, held }, has_served = true
  while has_served {
    has_served = false
    for index in by_rank {
      for period in choices[index] {
        lacking = grid.lacking(index)
        if lacking == 0 { break }

        before = copy grid
        while grid.spare(period) < lacking and grid.use_best_chain(index, period) {}
        taken = min(lacking, grid.spare(period))
        if amounts[index].is_divisible or taken == lacking {
          grid.serve(index, period, taken)
          if taken > 0 { has_served = true }
        } else {
          grid = before
        }
      }
    }
  }

  while grid.pass_of_returns() {}

  // Nothing is turned away while there's room for it.
  for index in by_rank {
    for period in choices[index] {
      taken = min(grid.lacking(index), grid.spare(period))
      if amounts[index].is_divisible or taken == grid.lacking(index) {
        grid.serve(index, period, taken)
      }
    }
  }

  served = List.filled_by(capacities.size, period => {
    here = by_rank.filter(index => grid.held[index][period] > 0)
    own = here.filter(index => amounts[index].home == period)
    spilled = here.filter(index => amounts[index].home != period)
    (own + spilled).map(amount => Placement { amount, period, quantity: grid.held[amount][period] })
  })

  spare = List.filled_by(capacities.size, period => grid.spare(period))
  plan = report(served, spare, amounts, direction)
  Rescue { plan, moves: grid.moves, newly_served: grid.newly_served }
}

type Few = Int where 0 <= it <= 6
data Sketch { quantity: Few, home: u8, priority: Few, early: Few, late: Few, is_divisible: Bool }

test "small plans match the model" (
  first: Few,
  rest: List<Few>,
  sketches: List<Sketch>,
  direction: Direction,
) {
  capacities = ([first] + rest).map(capacity => Int(capacity))
  amounts = sketches.map(sketch => Amount {
    quantity: sketch.quantity,
    home: Int(sketch.home) % capacities.size,
    priority: sketch.priority % 3,
    max_early: sketch.early,
    max_late: sketch.late,
    is_divisible: sketch.is_divisible,
  })

  expect overflow.spill(capacities, amounts, direction) == model(capacities, amounts, direction)
}

test "long plans with little room match the model" {
  direction = each(Direction.all)
  period_count = each(3, 16, 17, 100, 256, 300)
  var rng = random.new(each(1..4))
  capacities =
    List.filled_by(period_count, _ => if rng.below(8) == 0 { Int(rng.below(12)) } else { 0 })
  amounts = List.filled_by(60, _ => Amount {
    quantity: rng.below(9),
    home: rng.below(period_count),
    priority: rng.below(3),
    max_early: rng.below(period_count + 1),
    max_late: rng.below(period_count + 1),
    is_divisible: rng.below(2) == 0,
  })

  expect overflow.spill(capacities, amounts, direction) == model(capacities, amounts, direction)
}

// One of a few numbers that are far apart, or a close neighbor, so that some tie and some nearly
// do.
fn near_one_of(edit rng: random.Rng, tops: [Int]) -> Int {
  tops[rng.below(tops.size)] - rng.below(3)
}

test "plans with huge limits and priorities match the model" {
  direction = each(Direction.all)
  var rng = random.new(each(1..50))
  limits = [2, 1002, 1 << 32, 1 << 62, overflow.unlimited]
  priorities = [each(Int.min_value() + 2, 1), Int.max_value()]
  capacities = List.filled_by(5, _ => Int(rng.below(20)))
  amounts = List.filled_by(40, _ => Amount {
    quantity: rng.below(5),
    home: rng.below(capacities.size),
    priority: near_one_of(edit rng, priorities),
    max_early: near_one_of(edit rng, limits),
    max_late: near_one_of(edit rng, limits),
    is_divisible: rng.below(2) == 0,
  })

  expect overflow.spill(capacities, amounts, direction) == model(capacities, amounts, direction)
  expect overflow.make_way(capacities, amounts, direction)
    == rescue_model(capacities, amounts, direction)
}

test "any input is either planned or refused" (
  capacities: List<Int>,
  amounts: List<Amount>,
  direction: Direction,
) {
  is_valid = capacities.all(capacity => capacity >= 0)
    and amounts.all(each => min(each.quantity, min(each.max_early, each.max_late)) >= 0)
    and amounts.all(each => 0 <= each.home < capacities.size)
    and amounts.sum(each => i128(each.quantity)) <= Int.max_value()

  _ = overflow.spill(capacities, amounts, direction) catch _ {
    expect not is_valid
    return
  }

  expect is_valid
}

// Generated values seldom leave both unserved work and room that only a chain can get at.
test "rescues in nearly full plans match the model" (seed: u32, direction: Direction) {
  var rng = random.new(seed)
  for _ in 0..20 {
    period_count = 2 + rng.below(8)
    unit = [3, 8, 1 << 56][rng.below(3)]
    divisible_in_4 = rng.below(5)
    limit = 2 + rng.below(3)
    capacities = List.filled_by(period_count, _ => Int(rng.below(3 * unit)))
    amounts = List.filled_by(period_count * (2 + rng.below(3)), _ => Amount {
      quantity: rng.below(unit + 1),
      home: rng.below(period_count),
      priority: rng.below(3),
      max_early: rng.below(limit),
      max_late: if rng.below(20) == 0 { overflow.unlimited } else { rng.below(limit) },
      is_divisible: rng.below(4) < divisible_in_4,
    })

    expect overflow.make_way(capacities, amounts, direction)
      == rescue_model(capacities, amounts, direction)
  }
}

// Large, urgent amounts fill some periods and crowd the rest out. Each can then make way by going
// far off, which opens room for long runs of returns, and leaves some of it to unserved work.
test "plans with many returns match the model" (seed: u32, direction: Direction) {
  var rng = random.new(seed)
  for _ in 0..20 {
    period_count = 4 + rng.below(9)
    unit = [2, 5, 1 << 50][rng.below(3)]
    divisible_in_4 = rng.below(3)
    limit = 2 + rng.below(5)
    var capacities = List.filled_by(period_count, _ => Int(rng.below(3 * unit)))
    var amounts = List.filled_by(period_count * (1 + rng.below(2)), _ => Amount {
      quantity: 1 + rng.below(2 * unit),
      home: rng.below(period_count),
      priority: rng.below(4),
      max_early: rng.below(limit),
      max_late: rng.below(limit),
      is_divisible: rng.below(4) < divisible_in_4,
    })

    far = overflow.unlimited
    for _ in 0..3 {
      home = rng.below(period_count)
      quantity = capacities[home] + rng.below(3 * unit)
      capacities[home] = quantity
      capacities[[0, period_count - 1][rng.below(2)]] += quantity
      amounts.push(Amount { quantity, home, priority: 9, max_early: far, max_late: far })
      amounts.push(Amount { quantity: 1, home })
    }

    expect overflow.make_way(capacities, amounts, direction)
      == rescue_model(capacities, amounts, direction)
  }
}

// About one drawn plan in a million needs this.
test "a dead end is searched again once the plan has changed, even within a turn" {
  capacities = [11, 11, 8, 3]
  amounts = [
    Amount { quantity: 1, home: 2, priority: 2, max_early: 1, is_divisible: true },
    Amount { quantity: 1, home: 3, priority: 2, max_early: 2 },
    Amount { quantity: 4, home: 2, priority: 1, max_late: 2, is_divisible: true },
    Amount { quantity: 4, home: 1, priority: 2, max_early: 1, max_late: 1 },
    Amount { quantity: 5, home: 2, priority: 1, max_early: 2, max_late: 1 },
    Amount { quantity: 7, home: 1, priority: 2 },
    Amount { quantity: 4, home: 2, max_early: 1 },
    Amount { quantity: 4, home: 3, priority: 1, is_divisible: true },
    Amount { quantity: 7, home: 0, priority: 2, max_early: 1, max_late: 1 },
  ]

  expect overflow.make_way(capacities, amounts, :later_then_earlier)
    == rescue_model(capacities, amounts, :later_then_earlier)
}

// No plan can serve more than the capacity of some periods and all the work that can avoid them.
test "if all is divisible, the total served meets a bound on every plan" (
  seed: u32,
  direction: Direction,
) {
  var rng = random.new(seed)
  capacities = List.filled_by(6, _ => Int(rng.below(16)))
  amounts = List.filled_by(12, _ => Amount {
    quantity: rng.below(8),
    home: rng.below(6),
    priority: rng.below(9),
    max_early: rng.below(3),
    max_late: rng.below(3),
    is_divisible: true,
  })

  periods = [0, 1, 2, 3, 4, 5]
  bounds = List.filled_by(1 << 6, mask => {
    others = periods.filter(period => ((mask >> period) & 1) == 0)
    can_avoid = amounts.filter(amount => others.any(period => can_reach(amount, period, direction)))
    capacities.sum()
      - others.sum(period => capacities[period])
      + can_avoid.sum(amount => amount.quantity)
  })

  plan = overflow.make_way(capacities, amounts, direction).plan
  expect bounds.min() == plan.placements.sum(part => part.quantity)
}

// These hold too many placements for one row of a shelf.
test "crowded periods match the model" {
  direction = each(Direction.all)
  divisible_in_2 = each(0..=2)
  var rng = random.new(each(1..3))
  amounts = List.filled_by(300, _ => Amount {
    quantity: 1 + rng.below(12),
    home: [0, 0, 1, 1, 1, 3, 3, 3][rng.below(8)],
    priority: rng.below(3),
    max_early: rng.below(3),
    max_late: rng.below(3),
    is_divisible: rng.below(2) < divisible_in_2,
  })

  capacities = List.filled(4, 450)
  expect overflow.make_way(capacities, amounts, direction)
    == rescue_model(capacities, amounts, direction)
}
