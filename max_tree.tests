import random

// The sizes are on each side of those at which a level is added.
test "a search finds what a scan does, as room is used up and opens again" {
  size = each(1, 16, 17, 255, 256, 257, 4096, 4097)
  var rng = random.new(size)
  var spare = List.filled(size, 0)
  for _ in 0..40 { spare[rng.below(size)] = rng.below(9) }

  var rooms = MaxTree.new(spare)
  for _ in 0..200 {
    start = rng.below(size + 1)
    end = start + rng.below(size + 1 - start)
    room = 1 + rng.below(8)
    first = spare[start..end].find_where(each => each >= room).map(at => start + at)
    last = spare[start..end].find_last_where(each => each >= room).map(at => start + at)
    expect rooms.first_at_least(room, start, end) == first
    expect rooms.last_at_least(room, start, end) == last

    if first is some(period) {
      rooms.subtract(period, room)
      spare[period] -= room
    }

    if rng.below(4) == 0 {
      period = rng.below(size)
      spare[period] += room
      rooms.set(period, spare[period])
    }
  }

  // A group's entry that was too high would give the same answers, but slowly.
  expect rooms.levels == MaxTree.new(spare).levels
}
