// Puts a ceiling on the room that chains could free in each period. An amount that can't be split
// and is above it needn't try there, which saves making thousands of moves only to undo them.
//
// Some work has to stay within a span of periods, and none of those periods can get more room than
// the span has without that work. A period's ceiling is the least of that, over the spans around
// it. The rounds never take work away, so a ceiling still holds after the plan has changed.

part of overflow

type Ceilings {
  // The most room that could be freed in each period.
  most_freed: List<i128>,

  // The most that each could have spare while another is being freed. Work that can't be split is
  // stuck where it is if it exceeds all of these in the rest of its reach.
  most_spare: MaxTree,
}
  claim @most_freed.size == @most_spare.values().size

// Placed work, and the periods that it has to stay within.
data Load { span: Span, quantity: Int }

// These cost next to nothing, and hold for any plan.
fn Ceilings.of_capacities(capacities: [Int]) -> Ceilings {
  claim result.most_freed.size == capacities.size

  Ceilings {
    most_freed: capacities.map(capacity => i128(capacity)),
    most_spare: MaxTree.new(capacities),
  }
}

// These are for a board, and those that the rounds make of it, so long as they `allow` each part
// that's newly served. If all is divisible, they're exact until the board changes.
fn Board.survey(self) -> Ceilings {
  claim result.most_freed.size == @capacities.size

  var placements = @placements()
  proof totals_add_up(placements, @amounts, @left)

  // Only a whole move adds to a period's spare room, and by less than its quantity. That can let
  // smaller work move in its turn, so the largest goes first. It isn't `sort_by_int`, for the
  // sake of importers. See test/importer.sh.
  placements.sort_by(placement => -placement.quantity)
  var most_spare = copy @rooms, loads = List<Load>()
  for at, placement in placements {
    invariant most_spare.values().size == @capacities.size
    invariant every each in loads { each.fits(@capacities.size) }
    invariant loads.sum(each => each.quantity) == total_of(placements[..at])

    exit = @exit_of(placement.amount)
    here = Span.of(placement.period)
    can_move = exit.is_open(here, most_spare)
    if can_move and most_spare.at(placement.period) < exit.need - 1 {
      most_spare.set(placement.period, exit.need - 1)
    }

    loads.push(Load {
      span: if can_move { exit.reach } else { here },
      quantity: placement.quantity,
    })
  }

  // The loads are the placed work, so their total fits in an Int.
  prove total_of(placements) <= Int.max_value() by { prove @left.sum() >= 0 }
  prove loads.sum(each => each.quantity) == total_of(placements)
  loads.sort_by(each => each.span.start)
  Ceilings { most_freed: least_slack(@capacities, loads, @stretch_ends()), most_spare }
}

spec fn Load.fits(self, period_count: Int) -> Bool {
  @span.start < @span.end <= period_count and @quantity > 0
}

fn Ceilings.rule_out(self, period: Size, needed: Int) -> Bool {
  proved require period < @most_freed.size

  @most_freed[period] < needed
}

// Whether they still hold once an amount has been served in a period. They may not if it could move
// on, and leave more spare room there than was foreseen.
fn Ceilings.allow(self, exit: Exit, period: Size) -> Bool {
  proved require exit.reach.end <= @most_freed.size and period < @most_freed.size

  exit.need - 1 <= @most_spare.at(period) or not exit.is_open(Span.of(period), @most_spare)
}

// For each period, the least that a span around it has left after the loads within that span. The
// loads are in order of their starts, and `ends` has the furthest end to try for each start.
fn least_slack(capacities: [Int], loads: [Load], ends: [Size]) -> List<i128> {
  proved require ends.size == capacities.size and every end in ends { end <= capacities.size }
  proved require every capacity in capacities { capacity >= 0 }
  proved require every each in loads { each.fits(capacities.size) }
  proved require loads.sum(each => each.quantity) <= Int.max_value()
  claim result.size == capacities.size

  // `ending` has the loads that start no earlier than `start`, by the last of their periods.
  var least = capacities.map(capacity => i128(capacity))
  var ending = List.filled(capacities.size, 0), count = loads.size
  for start in reverse 0..capacities.size {
    invariant least.size == capacities.size and ending.size == capacities.size
    invariant 0 <= count <= loads.size
    invariant every total in ending { 0 <= total <= loads[count..].sum(each => each.quantity) }

    while count > 0 and loads[count - 1].span.start >= start {
      decreases count
      invariant ending.size == capacities.size and 0 <= count <= loads.size
      invariant every total in ending { 0 <= total <= loads[count..].sum(each => each.quantity) }

      count -= 1
      prove loads[count..].sum(each => each.quantity) <= loads.sum(each => each.quantity)
      ending[loads[count].span.end - 1] += loads[count].quantity
    }

    var slack = i128(0)
    for last in start..ends[start] {
      invariant slack.abs() <= (last - start) * (1 << 63)

      slack += i128(capacities[last]) - ending[last]
    }

    var lowest = slack
    for last in reverse start..ends[start] {
      invariant slack.abs() <= (capacities.size + ends[start] - last) * (1 << 63)

      lowest = min(lowest, slack)
      least[last] = min(least[last], lowest)
      slack -= i128(capacities[last]) - ending[last]
    }
  }

  least
}

// For each period, the end of the stretch that divisible work links it to. A chain only goes on
// within one, and leaving out wider spans keeps the survey of a long plan short.
fn Board.stretch_ends(self) -> List<Size> {
  claim result.size == @capacities.size and every end in result { end <= @capacities.size }

  var ends: List<Size> = List.filled_by(@capacities.size, period => period + 1)
  for index, reach in @reaches {
    if @amounts[index].is_divisible { ends[reach.start] = max(ends[reach.start], reach.end) }
  }

  for period in 1..ends.size { ends[period] = max(ends[period], ends[period - 1]) }
  for period in reverse 1..ends.size {
    if ends[period - 1] > period { ends[period - 1] = ends[period] }
  }

  ends
}
