// The room that each period has left, and the search for the nearest period that has enough.
//
// A search that looked at each period would pass over the same full ones for every amount. So the
// periods are in groups, those are in larger groups, and so on, and a search skips any group whose
// roomiest period is too small.

const group_size = 16

// Level 0 has each period's room. Each level above has the largest of each group in the one below.
pub type Rooms { levels: List<List<Int>> }

pub fn Rooms.new(capacities: [Int]) -> Rooms {
  var levels: List<List<Int>> = [copy capacities]
  while levels[levels.size - 1].size > group_size {
    below = levels[levels.size - 1]
    levels.push(List.filled_by(below.size.ceil_div(group_size), group => largest_in(below, group)))
  }

  Rooms { levels }
}

pub fn Rooms.spare(self) -> [Int] { @levels[0] }

pub fn Rooms.use(edit self, period: Size, quantity: Int) {
  @levels[0][period] -= quantity

  var group = period
  for level in 1..@levels.size {
    group /= group_size
    largest = largest_in(@levels[level - 1], group)
    if largest == @levels[level][group] { return }
    @levels[level][group] = largest
  }
}

fn largest_in(rooms: [Int], group: Size) -> Int {
  var largest = 0
  for at in group * group_size..min((group + 1) * group_size, rooms.size) {
    largest = max(largest, rooms[at])
  }

  largest
}

// The first period in start..end that has at least this much room.
pub fn Rooms.first_with(self, room: Int, start: Size, end: Size) -> Size? {
  @first_on_level(0, room, start, end)
}

// The last period in start..end that has at least this much room.
pub fn Rooms.last_with(self, room: Int, start: Size, end: Size) -> Size? {
  @last_on_level(0, room, start, end)
}

fn Rooms.first_on_level(self, level: Size, room: Int, start: Size, end: Size) -> Size? {
  var at = start
  while at < end {
    if @levels[level][at] >= room { return at }
    at += 1
    if at % group_size == 0 and level + 1 < @levels.size {
      group = try @first_on_level(level + 1, room, at / group_size, end.ceil_div(group_size))
      at = group * group_size
    }
  }

  none
}

fn Rooms.last_on_level(self, level: Size, room: Int, start: Size, end: Size) -> Size? {
  var at = end
  while at > start {
    at -= 1
    if @levels[level][at] >= room { return at }
    if at % group_size == 0 and level + 1 < @levels.size {
      group = try @last_on_level(level + 1, room, start / group_size, at / group_size)
      at = (group + 1) * group_size
    }
  }

  none
}
