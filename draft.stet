// Hands out the periods' room to the amounts.

part of overflow

// A plan that's being made. `left` has the part of each amount that isn't placed yet.
type Draft {
  capacities: [Int],
  amounts: [Amount],
  direction: Direction,
  rooms: Rooms,
  left: List<Int>,
  placements: List<Placement>,
}

// Where a period is, as seen from an amount's home.
type Side = earlier | home | later

fn Draft.new(capacities: [Int], amounts: [Amount], direction: Direction) -> Draft {
  left = amounts.map(amount => amount.quantity)
  Draft { capacities, amounts, direction, rooms: Rooms.new(capacities), left, placements: [] }
}

fn Draft.fill_homes(edit self, order: [Size]) {
  for index in order { @fill(index, :home) }
}

fn Draft.spill_excess(edit self, order: [Size]) {
  for index in order { @spill_one(index) }
}

fn Draft.spill_one(edit self, index: Size) {
  match @direction {
    :later => @fill(index, :later)
    :earlier => @fill(index, :earlier)
    :later_then_earlier => {
      @fill(index, :later)
      @fill(index, :earlier)
    }
    :earlier_then_later => {
      @fill(index, :earlier)
      @fill(index, :later)
    }
  }
}

// Places as much of an amount as there's room for on one side, starting nearest to its home.
fn Draft.fill(edit self, index: Size, side: Side) {
  amount = @amounts[index]
  (start, end) = amount.reach(side, @capacities.size)
  while @left[index] > 0 {
    nearest = match side {
      :earlier => @rooms.last_with(amount.smallest_part(), start, end)
      :home | :later => @rooms.first_with(amount.smallest_part(), start, end)
    }

    period = nearest else return
    @place(index, period)
  }
}

// Places as much of an amount as the period has room for.
fn Draft.place(edit self, index: Size, period: Size) {
  quantity = min(@left[index], @rooms.spare()[period])
  @left[index] -= quantity
  @rooms.use(period, quantity)
  @placements.push(Placement { amount: index, period, quantity })
}

// The least room that's of any use to it.
fn Amount.smallest_part(self) -> Int {
  if @is_divisible { 1 } else { @quantity }
}

// The periods that it may use on one side, as the start and the end of a range.
fn Amount.reach(self, side: Side, period_count: Size) -> (Size, Size) {
  match side {
    :earlier => (@home - min(@max_early, @home), @home)
    :home => (@home, @home + 1)
    :later => (@home + 1, @home + 1 + min(@max_late, period_count - @home - 1))
  }
}

// The positions of the amounts, in the order that they get to choose.
fn serving_order(amounts: [Amount], direction: Direction) -> List<Size> {
  var order: List<Size> = List.filled_by(amounts.size, index => index)
  order.sort_by(index => amounts[index].rank(direction))
  order
}

// A lower rank chooses first. Among equal priorities, that's the amount whose limit is reached
// soonest, so that one which can move further doesn't take another's last chance.
fn Amount.rank(self, direction: Direction) -> (i128, i128, i128) {
  urgency = -i128(@priority)
  latest = i128(@home) + @max_late
  earliest = i128(@home) - @max_early
  match direction {
    :later => (urgency, latest, 0)
    :earlier => (urgency, -earliest, 0)
    :later_then_earlier => (urgency, latest, -earliest)
    :earlier_then_later => (urgency, -earliest, latest)
  }
}
