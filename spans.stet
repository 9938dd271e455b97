// Runs of periods, and ways to go through one that take no time for the periods that are skipped.

part of overflow

// The periods in start..end.
data Span { start: Size, end: Size }

fn Span.of(period: Size) -> Span {
  proved require period < 1 << 56

  Span { start: period, end: period + 1 }
}

fn Span.has(self, period: Size) -> Bool { @start <= period < @end }

fn Span.covers(self, other: Span) -> Bool { @start <= other.start and other.end <= @end }

// The least span that covers both.
fn Span.joined(self, other: Span) -> Span {
  Span { start: min(@start, other.start), end: max(@end, other.end) }
}

spec fn Span.keeps(self, period: Int, skipped: Span) -> Bool {
  @start <= period < @end and not (skipped.start <= period < skipped.end)
}

// The search found a period with this much room, unless there's none but those skipped.
spec fn Span.is_found(self, found: Size?, room: Int, skipped: Span, spare: [Int]) -> Bool {
  if found is some(period) {
    @keeps(period, skipped) and period < spare.size and spare[period] >= room
  } else {
    every period, each in spare {
      if @keeps(period, skipped) { each < room }
    }
  }
}

// The first of its periods that has this much room, apart from those skipped.
inline fn Span.first_with(self, room: Int, skipped: Span, rooms: MaxTree) -> Size? {
  proved require room > 0 and @end <= rooms.values().size
  claim @is_found(result, room, skipped, rooms.values())

  rooms.first_at_least(room, @start, min(@end, skipped.start))
    else rooms.first_at_least(room, max(@start, skipped.end), @end)
}

// The last of its periods that has this much room, apart from those skipped.
inline fn Span.last_with(self, room: Int, skipped: Span, rooms: MaxTree) -> Size? {
  proved require room > 0 and @end <= rooms.values().size
  claim @is_found(result, room, skipped, rooms.values())

  rooms.last_at_least(room, max(@start, skipped.end), @end)
    else rooms.last_at_least(room, @start, min(@end, skipped.start))
}

// Its periods in order, apart from those skipped.
fn Span.without(self, skipped: Span) -> List<Size> {
  proved require skipped.start <= skipped.end
  claim every period in result { @keeps(period, skipped) }
  claim every period in @start..@end { skipped.start <= period < skipped.end or result.has(period) }
  claim every j in 0..result.size {
    every i in 0..j { result[i] != result[j] }
  }

  var periods = List<Size>()
  for period in @start..min(@end, skipped.start) { periods.push(period) }

  for period in max(@start, skipped.end)..@end {
    invariant every j in 0..periods.size {
      periods[j] < period and every i in 0..j { periods[i] != periods[j] }
    }

    periods.push(period)
  }

  periods
}
