// A slow model of `spill`, which hands out one unit or one whole amount at a time.
import overflow { Amount, Direction, Placement, Plan, Unserved }

pub fn can_reach(amount: Amount, period: Int, direction: Direction) -> Bool {
  if period < amount.home {
    return direction is not :later and amount.home - period <= amount.max_early
  }

  if period > amount.home {
    return direction is not :earlier and period - amount.home <= amount.max_late
  }

  true
}

fn goes_before(a: Amount, b: Amount, direction: Direction) -> Bool {
  if a.priority != b.priority { return a.priority > b.priority }
  ends_sooner_by = (i128(b.home) + b.max_late) - (i128(a.home) + a.max_late)
  starts_later_by = (i128(a.home) - a.max_early) - (i128(b.home) - b.max_early)
  match direction {
    :later => ends_sooner_by > 0
    :earlier => starts_later_by > 0
    :later_then_earlier => (ends_sooner_by, starts_later_by) > (0, 0)
    :earlier_then_later => (starts_later_by, ends_sooner_by) > (0, 0)
  }
}

// Each turn is an amount's chance at one period.
pub fn turns(period_count: Size, amounts: [Amount], direction: Direction) -> List<(Size, Size)> {
  var order: List<Size> = List.filled_by(amounts.size, index => index)
  order.sort_with((a, b) => goes_before(amounts[a], amounts[b], direction))

  var all = order.map(index => (index, Size(amounts[index].home)))
  for index in order {
    amount = amounts[index]
    var periods: List<Size> = List.filled_by(period_count, period => period)
    periods.retain(period => period != amount.home and can_reach(amount, period, direction))
    periods.sort_by(period => {
      is_second_choice = (period > amount.home) == (direction is :earlier_then_later)
      (is_second_choice, (period - amount.home).abs())
    })

    for period in periods { all.push((index, period)) }
  }

  all
}

pub fn spill(capacities: [Int], amounts: [Amount], direction: Direction) -> Plan {
  var spare = copy capacities, left = amounts.map(amount => amount.quantity)
  var served = List.filled(capacities.size, List<Placement>())
  for (index, period) in turns(capacities.size, amounts, direction) {
    piece = if amounts[index].is_divisible { 1 } else { amounts[index].quantity }
    var quantity = 0
    while left[index] > 0 and spare[period] >= piece {
      left[index] -= piece
      spare[period] -= piece
      quantity += piece
    }

    if quantity > 0 {
      served[period].push(Placement { amount: index, period, quantity })
    }
  }

  report(served, spare, amounts, direction)
}

// Walks through time, with each amount's waiting units on a shelf.
pub fn report(
  served: [List<Placement>],
  spare: [Int],
  amounts: [Amount],
  direction: Direction,
) -> Plan {
  var shelf = List.filled(amounts.size, 0), backlog = List<Int>()
  var unserved = List.filled_by(amounts.size, index => Unserved {
    amount: index,
    quantity: 0,
    expired_after: none,
  })

  for period in 0..served.size {
    for placement in served[period] { shelf[placement.amount] -= placement.quantity }
    for index, amount in amounts {
      if amount.home == period { shelf[index] += amount.quantity }
      if amount.home <= period
          and shelf[index] > 0
          and not can_reach(amount, period + 1, direction) {
        unserved[index] = Unserved { amount: index, quantity: shelf[index], expired_after: period }
        shelf[index] = 0
      }
    }

    // Work that's done early leaves a shelf below zero until it's due.
    backlog.push(shelf.sum(units => max(units, 0)))
  }

  for index, units in shelf { unserved[index].quantity += units }
  unserved.retain(missed => missed.quantity > 0)
  Plan { placements: served.flat_map(placements => placements), unserved, backlog, spare }
}
