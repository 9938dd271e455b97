// Helpers for the scripts that time `make_way`.
import overflow { Amount, Direction, Rescue }

// The usual limit is a few seconds, with a margin for a machine that's slow or busy.
pub fn make_way(
  name: Str,
  capacities: [Int],
  amounts: [Amount],
  direction: Direction,
  time_limit: Duration = 15s,
) -> Rescue {
  started = Clock.monotonic()
  rescue = overflow.make_way(capacities, amounts, direction)
  elapsed = Clock.monotonic() - started
  Console.print("{name}, {direction.name}: {rescue.moves.size} moves in {elapsed}")
  if elapsed > time_limit { panic("making way is far slower than it should be") }
  rescue
}

// The fingerprint is a hash of all moves and placements, from before the search took shortcuts.
pub data Answer { moves: Int, short_amounts: Int, unserved: Int, fingerprint: Int }

pub fn check(rescue: Rescue, expected: Answer) {
  moved = rescue.moves.flat_map(move => {
    [Int(move.amount), Int(move.from), Int(move.to), move.quantity, Int(move.made_way_for)]
  })

  placed =
    rescue.plan.placements.flat_map(part => { [Int(part.amount), Int(part.period), part.quantity] })

  var fingerprint = 0
  for number in moved + placed { fingerprint = fingerprint *% 1_000_003 +% number }

  answer = Answer {
    moves: rescue.moves.size,
    short_amounts: rescue.plan.unserved.size,
    unserved: rescue.plan.unserved.sum(part => part.quantity),
    fingerprint,
  }

  if answer != expected { panic("expected {expected}, but got {answer}") }
}
