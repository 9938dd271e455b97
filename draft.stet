// Hands out the periods' room to the amounts.

part of overflow

// A plan that's being made. `left` has the part of each amount that isn't placed yet.
type Draft {
  capacities: [Int],
  amounts: [Amount],
  direction: Direction,
  rooms: MaxTree,
  left: List<Int>,
  placements: List<Placement>,
}
  claim is_valid_input(@capacities, @amounts)
  claim @left.size == @amounts.size and @rooms.values().size == @capacities.size
  claim every placement in @placements {
    is_allowed(placement, @amounts, @capacities.size, @direction)
  }
  claim every index, amount in @amounts {
    @left[index] >= 0
      and placed_of(@placements, index) + @left[index] == amount.quantity
      and (amount.is_divisible or @left[index] == 0 or @left[index] == amount.quantity)
  }
  claim every period, room in @rooms.values() {
    room >= 0 and load(@placements, period) + room == @capacities[period]
  }
  claim every placement in @placements {
    is_best_left(placement.amount, placement.period, @capacities, @amounts, @direction, @placements)
  }
  // A placement uses up its amount or its period, so the two never meet again.
  claim every placement in @placements {
    @left[placement.amount] == 0 or @rooms.values()[placement.period] == 0
  }
  claim has_no_repeats(@placements)
  claim is_ranked_in_each_period(@placements, @amounts, @direction)
  claim @placements.sum(placement => placement.quantity) + @left.sum()
    == @amounts.sum(amount => amount.quantity)

// A later state of the same draft, in which nothing has been taken back.
spec fn Draft.follows(self, before: Draft) -> Bool {
  @capacities == before.capacities
    and @amounts == before.amounts
    and @direction == before.direction
    and @left.size == before.left.size
    and @rooms.values().size == before.rooms.values().size
    and (every index, quantity in @left { quantity <= before.left[index] })
    and (every period, room in @rooms.values() { room <= before.rooms.values()[period] })
    and every index in 0..@amounts.size {
      every period in 0..@capacities.size {
        load_ahead(@placements, period, index, @amounts, @direction)
          >= load_ahead(before.placements, period, index, @amounts, @direction)
      }
    }
}

// Nothing more of an amount could be placed on one side.
spec fn Draft.is_done(self, index: Int, side: Side) -> Bool {
  amount = @amounts.get(index) else return false
  @left.get(index) == 0 or every period, room in @rooms.values() {
    if can_reach(amount, period, @direction) and side_of(amount, period) == side {
      not is_enough(room, amount)
        and is_crowded_out(index, period, @capacities, @amounts, @direction, @placements)
    }
  }
}

// Nothing that should come after this amount has been placed yet, in this pass or a later one.
spec fn Draft.is_turn_of(self, index: Int, is_spilling: Bool) -> Bool {
  every placement in @placements {
    is_no_later =
      placement.amount == index or goes_before(placement.amount, index, @amounts, @direction)
    @amounts.get(placement.amount) is some(rival)
      and if placement.period == rival.home {
        is_spilling or is_no_later
      } else {
        is_spilling and is_no_later
      }
  }
}

spec fn is_serving_order(order: [Size], amounts: [Amount], direction: Direction) -> Bool {
  (every index in order { index < amounts.size }) and every j in 0..order.size {
    every i in 0..j { goes_before(order[i], order[j], amounts, direction) }
  }
}

spec fn side_of(amount: Amount, period: Int) -> Side {
  if period < amount.home { :earlier } else if period == amount.home { :home } else { :later }
}

// Where a period is, as seen from an amount's home.
type Side = earlier | home | later

// The plan of `spill`, for input that has been checked. `order` has the amounts by rank.
fn spill_in_order(
  capacities: [Int],
  amounts: [Amount],
  direction: Direction,
  order: [Size],
) -> Plan {
  proved require is_valid_input(capacities, amounts) and is_serving_order(order, amounts, direction)
  proved require every index in 0..amounts.size { order.has(index) }
  claim is_sound(result, capacities, amounts, direction)
  claim turns_nothing_away(result, amounts, direction)
  claim keeps_the_queue(result, capacities, amounts, direction)

  var draft = Draft.new(capacities, amounts, direction)
  draft.fill_homes(order)
  draft.spill_excess(order)
  prove every index in 0..amounts.size { draft.is_done(index, :home) }
  prove every index in 0..amounts.size {
    draft.is_done(index, :earlier) and draft.is_done(index, :later)
  }

  placements = by_period(draft.placements)
  prove every index in 0..amounts.size {
    every period in 0..capacities.size {
      load_ahead(placements, period, index, amounts, direction)
        == load_ahead(draft.placements, period, index, amounts, direction)
    }
  }

  unserved = list_unserved(draft.left, amounts, direction, capacities.size)
  backlog = backlog_of(draft.placements, unserved, amounts, direction, capacities.size)
  Plan { placements, backlog, unserved, spare: draft.rooms.list() }
}

fn by_period(placements: [Placement]) -> List<Placement> {
  claim is_permutation(result, placements)

  placements.sorted_by(placement => placement.period)
}

fn Draft.new(capacities: [Int], amounts: [Amount], direction: Direction) -> Draft {
  proved require is_valid_input(capacities, amounts)

  left = amounts.map(amount => amount.quantity)
  Draft { capacities, amounts, direction, rooms: MaxTree.new(capacities), left, placements: [] }
}

fn Draft.fill_homes(edit self, order: [Size]) {
  proved require @placements.is_empty() and is_serving_order(order, @amounts, @direction)
  claim every placement in @placements { placement.period == @amounts[placement.amount].home }
  claim @follows(old self)
  claim every index in order { @is_done(index, :home) }

  for at, index in order {
    invariant @follows(old self) and every done in order[..at] { @is_done(done, :home) }
    invariant if at < order.size { @is_turn_of(order[at], false) }

    @fill(index, :home)
  }
}

fn Draft.spill_excess(edit self, order: [Size]) {
  proved require is_serving_order(order, @amounts, @direction)
  proved require every index in order { @is_done(index, :home) }
  proved require every placement in @placements {
    placement.period == @amounts[placement.amount].home
  }

  claim @follows(old self)
  claim every index in order { @is_done(index, :earlier) and @is_done(index, :later) }

  for at, index in order {
    invariant @follows(old self)
    invariant every done in order[..at] { @is_done(done, :earlier) and @is_done(done, :later) }
    invariant if at < order.size { @is_turn_of(order[at], true) }

    @spill_one(index)
  }
}

fn Draft.spill_one(edit self, index: Size) {
  proved require @is_done(index, :home) and @is_turn_of(index, true)
  claim @is_turn_of(index, true)
  claim @follows(old self) and @is_done(index, :earlier) and @is_done(index, :later)

  match @direction {
    :later => @fill(index, :later)
    :earlier => @fill(index, :earlier)
    :later_then_earlier => {
      @fill(index, :later)
      @fill(index, :earlier)
    }
    :earlier_then_later => {
      @fill(index, :earlier)
      @fill(index, :later)
    }
  }
}

// Places as much of an amount as there's room for on one side, starting nearest to its home.
fn Draft.fill(edit self, index: Size, side: Side) {
  proved require not (side is :later and @direction is :earlier)
  proved require not (side is :earlier and @direction is :later)
  proved require index < @amounts.size and (side is :home or @is_done(index, :home))
  proved require if side is :earlier and @direction is :later_then_earlier {
    @is_done(index, :later)
  }

  proved require if side is :later and @direction is :earlier_then_later {
    @is_done(index, :earlier)
  }

  proved require @is_turn_of(index, side is not :home)
  claim @follows(old self) and @is_done(index, side)
  claim @is_turn_of(index, side is not :home)

  amount = @amounts[index]
  reach = amount.reach(side, @capacities.size)
  while @left[index] > 0 {
    decreases @left[index]
    invariant @follows(old self) and @is_turn_of(index, side is not :home)

    prove every period in reach.start..reach.end {
      load_ahead(@placements, period, index, @amounts, @direction) == load(@placements, period)
    }

    nearest = match side {
      :earlier => @rooms.last_at_least(amount.smallest_part(), reach.start, reach.end)
      :home | :later => @rooms.first_at_least(amount.smallest_part(), reach.start, reach.end)
    }

    period = nearest else return
    @place(index, period)
  }
}

// Places as much of an amount as the period has room for.
fn Draft.place(edit self, index: Size, period: Size) {
  proved require index < @amounts.size and period < @capacities.size
  proved require can_reach(@amounts[index], period, @direction)
  proved require @left[index] > 0 and is_enough(@rooms.values()[period], @amounts[index])
  proved require @is_turn_of(index, period != @amounts[index].home)
  proved require is_best_left(index, period, @capacities, @amounts, @direction, @placements)
  claim @follows(old self)
  claim @left[index] < (old @left)[index]

  quantity = min(@left[index], @rooms.at(period))
  @left[index] -= quantity
  @rooms.subtract(period, quantity)
  @placements.push(Placement { amount: index, period, quantity })
}

// The least room that's of any use to it.
fn Amount.smallest_part(self) -> Int {
  if @is_divisible { 1 } else { @quantity }
}

// The periods that it may use on one side.
fn Amount.reach(self, side: Side, period_count: Size) -> Span {
  proved require is_valid_amount(self, period_count)

  match side {
    :earlier => Span { start: @home - min(@max_early, @home), end: @home }
    :home => Span.of(@home)
    :later => Span { start: @home + 1, end: @home + 1 + min(@max_late, period_count - @home - 1) }
  }
}

// The positions of the amounts, in the order that they get to choose.
fn serving_order(amounts: [Amount], direction: Direction) -> List<Size> {
  claim every index in 0..amounts.size { result.has(index) }
  claim is_serving_order(result, amounts, direction)

  var order: List<Size> = List.filled_by(amounts.size, index => index)
  order.sort_by(index => amounts[index].rank(direction))
  order
}

// A lower rank chooses first. Among equal priorities, that's the amount whose limit is reached
// soonest, as it's likely to have fewer chances. Limits aren't cut off at the ends of the plan.
fn Amount.rank(self, direction: Direction) -> (i128, i128, i128) {
  urgency = -i128(@priority)
  latest = i128(@home) + @max_late
  earliest = i128(@home) - @max_early
  match direction {
    :later => (urgency, latest, 0)
    :earlier => (urgency, -earliest, 0)
    :later_then_earlier => (urgency, latest, -earliest)
    :earlier_then_later => (urgency, -earliest, latest)
  }
}
