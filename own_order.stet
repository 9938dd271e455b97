// The order in which an amount tries periods when making way: its home, and then the nearest, on
// the first side before the second.

part of overflow

// The periods of a span, in the order that an amount with this home tries them.
data OwnOrder {
  span: Span,
  home: Size,
  is_later_first: Bool,

  // These are left out, which at first is none of them.
  skipped: Span = Span { start: 0, end: 0 },
}

spec fn OwnOrder.is_valid(self, period_count: Int) -> Bool {
  @span.start <= @home < @span.end <= period_count and @skipped.start <= @skipped.end
}

spec fn OwnOrder.has(self, period: Int) -> Bool { @span.keeps(period, @skipped) }

spec fn OwnOrder.is_sooner(self, period: Int, other: Int) -> Bool {
  if period < @home < other { return not @is_later_first }
  if other < @home < period { return @is_later_first }
  (period - @home).abs() < (other - @home).abs()
}

// All of an amount's reach.
fn Board.own_order(self, index: Size) -> OwnOrder {
  proved require index < @amounts.size

  is_later_first = @direction is :later | :later_then_earlier
  OwnOrder { span: @reaches[index], home: @amounts[index].home, is_later_first }
}

// Just the periods that are outside a span.
fn OwnOrder.outside(self, skipped: Span) -> OwnOrder { OwnOrder { ..self, skipped } }

// Just the periods that are tried before one that isn't the home. Those are the nearer ones on its
// own side, the home, and from the second side, all of the first.
fn OwnOrder.before(self, period: Size) -> OwnOrder {
  proved require @home < @span.end and period != @home

  span = if period > @home {
    Span { start: if @is_later_first { @home } else { @span.start }, end: period }
  } else {
    Span { start: period + 1, end: if @is_later_first { @span.end } else { @home + 1 } }
  }

  OwnOrder { ..self, span }
}

// The earlier side and the later side, with the home on the one that's tried first.
fn OwnOrder.sides(self) -> (Span, Span) {
  proved require @home < @span.end

  middle = if @is_later_first { @home } else { @home + 1 }
  (Span { ..@span, end: middle }, Span { ..@span, start: middle })
}

// The first period that has this much room. This and a span's searches are inline for speed, since
// most searches are over in a few steps.
inline fn OwnOrder.first_with(self, room: Int, rooms: MaxTree) -> Size? {
  proved require room > 0 and @is_valid(rooms.values().size)
  claim if result is some(found) { @has(found) and rooms.values()[found] >= room }
  claim every period, each in rooms.values() {
    if @has(period) and each >= room { result is some(found) and not @is_sooner(period, found) }
  }

  (earlier, later) = @sides()
  if @is_later_first {
    later.first_with(room, @skipped, rooms) else earlier.last_with(room, @skipped, rooms)
  } else {
    earlier.last_with(room, @skipped, rooms) else later.first_with(room, @skipped, rooms)
  }
}

fn OwnOrder.periods(self) -> List<Size> {
  proved require @is_valid(@span.end)
  claim every period in result { @has(period) }
  claim every period in @span.start..@span.end { not @has(period) or result.has(period) }
  claim every j in 0..result.size {
    every i in 0..j { result[i] != result[j] }
  }

  var periods = @span.without(@skipped)
  spec rising = periods
  (earlier, _) = @sides()
  earlier_count = periods.partition_point(period => period < earlier.end)

  // Each side has to lead away from the home, so in a rising list the earlier side is the wrong way
  // round. Reversing all of it puts the later side first, and then that's the one to turn round.
  if @is_later_first {
    periods.reverse()
    periods[..periods.size - earlier_count].reverse()
  } else {
    periods[..earlier_count].reverse()
  }

  prove is_permutation(periods, rising)
  periods
}

// A key that sorts periods into this order: whether one is on the second side, and how far out.
fn OwnOrder.place_of(self, period: Size) -> (Bool, Int) {
  (if @is_later_first { period < @home } else { period > @home }, (period - @home).abs())
}
