// The room that each period has left, and the search for the nearest period that has enough.

pub type Rooms { pub readonly spare: List<Int> }

pub fn Rooms.new(capacities: [Int]) -> Rooms { Rooms { spare: copy capacities } }

pub fn Rooms.use(edit self, period: Size, quantity: Int) { @spare[period] -= quantity }

// The first period in start..end that has at least this much room.
pub fn Rooms.first_with(self, room: Int, start: Size, end: Size) -> Size? {
  for period in start..end {
    if @spare[period] >= room { return period }
  }

  none
}

// The last period in start..end that has at least this much room.
pub fn Rooms.last_with(self, room: Int, start: Size, end: Size) -> Size? {
  for period in reverse start..end {
    if @spare[period] >= room { return period }
  }

  none
}
