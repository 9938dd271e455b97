// Decides whose turn it is, in passes over items that each wait for room in a span of periods.
//
// A pass may move just one item, so passes that looked at them all would take quadratic time. Here
// an item sleeps until room opens in its span, and the turns that it sleeps through are skipped.

import ./rooms { Rooms }

// In a pass, a lower one goes first.
pub type Turn = (Size, (Bool, Int))

data Call { turn: Turn, item: Size }

// An item is a position in `starts`, `ends` and `turns`.
pub type Agenda {
  // Each item's span. The starts are in order, and an end is 0 unless the item is asleep. So a
  // search for enough "room" among the ends finds the sleepers whose spans go past a period.
  starts: List<Size>,
  ends: Rooms,
  turns: List<Turn>,
  this_pass: Heap<Call> = Heap(),
  next_pass: List<Call> = [],

  // The turn that this pass has come to.
  now: Turn = first_turn,
}

const first_turn: Turn = (0, (false, 0))

// At first no item is due, and none is asleep.
pub fn Agenda.new(take starts: List<Size>) -> Agenda {
  count = starts.size
  Agenda { starts, ends: Rooms.new(List.filled(count, 0)), turns: List.filled(count, first_turn) }
}

// Gives an item a turn in the next pass.
pub fn Agenda.call(edit self, item: Size, turn: Turn) { @next_pass.push(Call { turn, item }) }

// Leaves an item out until room opens between its start and this end.
pub fn Agenda.sleep(edit self, item: Size, turn: Turn, end: Size) {
  @turns[item] = turn
  @ends.set(item, end)
}

// Gives a turn to each item that waits for a period, in this pass if that's still to come.
pub fn Agenda.wake(edit self, period: Size) {
  started = @starts.partition_point(start => start <= period)
  while @ends.first_with(period + 1, 0, started) is some(item) {
    @ends.set(item, 0)
    call = Call { turn: @turns[item], item }
    if call.turn > @now { @this_pass.push(call, is_sooner) } else { @next_pass.push(call) }
  }
}

// The item whose turn it is, or none if no item is due.
pub fn Agenda.next(edit self) -> Size? {
  if @this_pass.is_empty() {
    @this_pass = Heap.of(replace(edit @next_pass, []), is_sooner)
  }

  call = try @this_pass.pop(is_sooner)
  @now = call.turn
  call.item
}

fn is_sooner(a: Call, b: Call) -> Bool { a.turn < b.turn }
