// Decides whose turn it is, in passes over items that each wait for room in a span of periods.
//
// A pass may move just one item, so passes that looked at them all would take quadratic time. Here
// an item sleeps until room opens in its span, and the turns that it sleeps through are skipped.

import ./max_tree { MaxTree }

// In a pass, a lower one goes first.
pub type Turn = (Size, (Bool, Int))

data Call { turn: Turn, item: Size }

// An item is a position in `starts`, `ends` and `turns`.
pub type Agenda {
  // Each item's span. The starts are in order, and an end is 0 unless the item is asleep. So a
  // search for large ends finds the sleepers whose spans go past a period.
  pub readonly starts: List<Size>,
  ends: MaxTree,
  turns: List<Turn>,
  this_pass: Heap<Call> = Heap(),
  next_pass: List<Call> = [],

  // The turn that this pass has come to.
  now: Turn = first_turn,
}
  claim @ends.values().size == @starts.size and @turns.size == @starts.size
  claim is_rising(@starts)
  claim every call in @this_pass.items() { call.item < @starts.size }
  claim every call in @next_pass { call.item < @starts.size }

const first_turn: Turn = (0, (false, 0))

pub spec fn is_rising(starts: [Size]) -> Bool {
  every j in 0..starts.size {
    every i in 0..j { starts[i] <= starts[j] }
  }
}

pub spec fn Agenda.is_due(self, item: Int) -> Bool {
  (any call in @this_pass.items() { call.item == item })
    or any call in @next_pass { call.item == item }
}

pub spec fn Agenda.due_count(self) -> Int { @this_pass.size + @next_pass.size }

pub spec fn Agenda.waits_for(self, item: Int, period: Int) -> Bool {
  0 <= item < @starts.size and @starts[item] <= period < @ends.values()[item]
}

// Every item, but for any that's left out, is still due if it was, and otherwise still waits for
// all that it did.
pub spec fn Agenda.remembers(self, before: Agenda, but: Size?) -> Bool {
  @starts == before.starts and every item in 0..@starts.size {
    but == item
      or @is_due(item)
      or (not before.is_due(item) and @ends.values()[item] == before.ends.values()[item])
  }
}

// At first no item is due, and none is asleep.
pub fn Agenda.new(take starts: List<Size>) -> Agenda {
  proved require is_rising(starts)
  claim result.starts == old starts

  count = starts.size
  Agenda { starts, ends: MaxTree.new(List.filled(count, 0)), turns: List.filled(count, first_turn) }
}

// Gives an item a turn in the next pass.
pub fn Agenda.call(edit self, item: Size, turn: Turn) {
  proved require item < @starts.size
  claim @is_due(item) and @remembers(old self, none)

  @next_pass.push(Call { turn, item })
}

// Leaves an item out until room opens between its start and this end.
pub fn Agenda.sleep(edit self, item: Size, turn: Turn, end: Size) {
  proved require item < @starts.size
  claim every period in @starts[item]..end { @waits_for(item, period) }
  claim @remembers(old self, item) and @due_count() == (old self).due_count()

  @turns[item] = turn
  @ends.set(item, end)
}

// Gives a turn to each item that waits for a period, in this pass if that's still to come.
pub fn Agenda.wake(edit self, period: Size) {
  claim @remembers(old self, none)
  claim every item in 0..@starts.size { not @waits_for(item, period) }

  started = @starts.partition_point(start => start <= period)
  var first: Size = 0
  while @ends.first_at_least(period + 1, first, started) is some(item) {
    decreases started - first
    invariant every done in 0..first { not @waits_for(done, period) }

    @ends.set(item, 0)
    call = Call { turn: @turns[item], item }
    if call.turn > @now { @this_pass.push(call, is_sooner) } else { @next_pass.push(call) }
    first = item + 1
  }
}

// The item whose turn it is, or none if no item is due.
pub fn Agenda.next(edit self) -> Size? {
  claim if result is some(item) {
    item < @starts.size and @remembers(old self, item) and @due_count() < (old self).due_count()
  } else {
    every item in 0..@starts.size { not (old self).is_due(item) }
  }

  if @this_pass.is_empty() {
    @this_pass = Heap.of(replace(edit @next_pass, []), is_sooner)
  }

  call = try @this_pass.pop(is_sooner)
  @now = call.turn
  call.item
}

fn is_sooner(a: Call, b: Call) -> Bool { a.turn < b.turn }
