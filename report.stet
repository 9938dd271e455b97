// Works out what a finished plan leaves unserved, and how long each part waits.

part of overflow

// `left` has the part of each amount that isn't placed.
fn list_unserved(
  left: [Int],
  amounts: [Amount],
  direction: Direction,
  period_count: Size,
) -> List<Unserved> {
  proved require left.size == amounts.size and every quantity in left { quantity >= 0 }
  proved require every amount in amounts { is_valid_amount(amount, period_count) }
  claim every index, quantity in left { unserved_of(result, index) == quantity }
  claim result.sum(missed => missed.quantity) == left.sum()
  claim is_in_amount_order(result)
  claim every missed in result {
    has_true_expiry(missed, amounts, period_count, direction)
      and missed.quantity == left[missed.amount]
      and missed.quantity > 0
  }

  var unserved = List<Unserved>()
  for index, quantity in left {
    invariant every other, rest in left {
      unserved_of(unserved, other) == if other < index { rest } else { 0 }
    }

    if quantity > 0 {
      expired_after = amounts[index].expiry(direction, period_count)
      unserved.push(Unserved { amount: index, quantity, expired_after })
    }
  }

  unserved
}

// The last period that may serve it, or none if that's beyond the end of the plan.
fn Amount.expiry(self, direction: Direction, period_count: Size) -> Size? {
  proved require is_valid_amount(self, period_count)

  shelf_life = if direction is :earlier { 0 } else { @max_late }
  if shelf_life < period_count - @home { @home + shelf_life } else { none }
}

// Every part of an amount waits from its home until it's served, it expires or the plan ends.
fn backlog_of(
  placements: [Placement],
  unserved: [Unserved],
  amounts: [Amount],
  direction: Direction,
  period_count: Size,
) -> List<Int> {
  proved require every amount in amounts { is_valid_amount(amount, period_count) }
  proved require every placement in placements {
    is_allowed(placement, amounts, period_count, direction)
  }

  proved require placements.sum(placement => placement.quantity)
      + unserved.sum(missed => missed.quantity)
    <= Int.max_value()
  proved require every missed in unserved {
    missed.quantity > 0 and has_true_expiry(missed, amounts, period_count, direction)
  }

  claim result.size == period_count
  claim every period, total in result {
    total == waiting_after(period, amounts, direction, placements, unserved)
  }

  var waits = List<Wait>()
  for at, placement in placements {
    // The waits hold no more than the plan does, so their total fits in an Int.
    invariant waits.sum(wait => wait.quantity) == placements[..at].sum(each => each.quantity)
    invariant every period in 0..period_count {
      backlog.total_after(waits, period) == served_after(placements[..at], period, amounts)
    }

    waits.push(Wait {
      quantity: placement.quantity,
      start: amounts[placement.amount].home,
      end: placement.period,
    })
  }

  for at, missed in unserved {
    invariant every period in 0..period_count {
      backlog.total_after(waits, period)
        == waiting_after(period, amounts, direction, placements, unserved[..at])
    }

    end = missed.expired_after else period_count
    waits.push(Wait { quantity: missed.quantity, start: amounts[missed.amount].home, end })
  }

  backlog.totals(waits, period_count)
}
