// Adds up the work that's waiting after each period.

// A quantity that's in the backlog after each period in start..end, which may be empty.
pub data Wait { quantity: Int, start: Size, end: Size }

pub spec fn total_after(waits: [Wait], period: Int) -> Int {
  waits.sum(wait => if wait.start <= period < wait.end { wait.quantity } else { 0 })
}

// Each wait is noted only where it starts and ends, so a long one costs no more than a short one.
pub fn totals(waits: [Wait], period_count: Size) -> List<Int> {
  proved require every wait in waits { wait.quantity >= 0 and wait.end <= period_count }
  proved require waits.sum(wait => wait.quantity) <= Int.max_value()
  claim result.size == period_count
  claim every period, total in result { total == total_after(waits, period) }

  var changes = List.filled(period_count + 1, 0)
  for at, wait in waits {
    invariant every period, change in changes {
      change == total_after(waits[..at], period) - total_after(waits[..at], period - 1)
    }

    invariant every change in changes { change.abs() <= waits[..at].sum(each => each.quantity) }

    prove waits[..at].sum(each => each.quantity) + wait.quantity <= waits.sum(each => each.quantity)
    if wait.start < wait.end {
      changes[wait.start] += wait.quantity
      changes[wait.end] -= wait.quantity
    }
  }

  var backlog = List<Int>(), waiting = 0
  for period in 0..period_count {
    invariant waiting == total_after(waits, period - 1)

    prove 0 <= total_after(waits, period) <= waits.sum(wait => wait.quantity)
    waiting += changes[period]
    backlog.push(waiting)
  }

  backlog
}
