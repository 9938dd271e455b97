// Adds up the work that's waiting after each period.

// A quantity that's in the backlog after each period in start..end, which may be empty.
pub data Wait { quantity: Int, start: Size, end: Size }

// Each wait is noted only where it starts and ends, so a long one costs no more than a short one.
pub fn totals(waits: [Wait], period_count: Size) -> List<Int> {
  var changes = List.filled(period_count + 1, 0)
  for wait in waits {
    if wait.start < wait.end {
      changes[wait.start] += wait.quantity
      changes[wait.end] -= wait.quantity
    }
  }

  var backlog = List<Int>(), waiting = 0
  for period in 0..period_count {
    waiting += changes[period]
    backlog.push(waiting)
  }

  backlog
}
