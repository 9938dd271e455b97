// The room that each period has left, and the search for the nearest period that has enough.
//
// A search that looked at each period would pass over the same full ones for every amount. So the
// periods are in groups, those are in larger groups, and so on, and a search skips any group whose
// roomiest period is too small.

const group_size = 16

// Enough for the longest list, which has 2^56 items. A search goes one call deeper for each level.
const max_levels = 14

// Level 0 has each period's room. Each level above has the largest of each group in the one below.
pub type Rooms { levels: List<List<Int>> } where levels.size <= max_levels
  claim is_stacked(@levels)
  claim @levels[@levels.size - 1].size <= group_size
  claim every level in 1..@levels.size { is_tight(@levels[level], @levels[level - 1]) }

spec fn is_stacked(levels: [List<Int>]) -> Bool {
  levels.size > 0 and every level in 1..levels.size { covers(levels[level], levels[level - 1]) }
}

// Nothing has more room than its group's entry says.
spec fn covers(above: [Int], below: [Int]) -> Bool {
  above.size == below.size.ceil_div(group_size)
    and every at in 0..below.size { below[at] <= above[at / group_size] }
}

// A group whose entry promises room has it, so a search never looks into one in vain.
spec fn is_tight(above: [Int], below: [Int]) -> Bool {
  every group, room in above { has_room(below, group, room) }
}

spec fn has_room(rooms: [Int], group: Int, room: Int) -> Bool {
  room <= 0 or not all_smaller(rooms, room, group * group_size, (group + 1) * group_size)
}

pub fn Rooms.new(capacities: [Int]) -> Rooms {
  claim result.spare() == capacities

  var levels: List<List<Int>> = [copy capacities]
  while levels[levels.size - 1].size > group_size {
    decreases levels[levels.size - 1].size

    // Each level is a group's size smaller than the last, so there are never too many.
    invariant levels[levels.size - 1].size <= group_size.pow(max_levels + 1 - levels.size)

    below = levels[levels.size - 1]
    levels.push(List.filled_by(below.size.ceil_div(group_size), group => largest_in(below, group)))
  }

  Rooms { levels }
}

pub fn Rooms.spare(self) -> [Int] { @levels[0] }

// `spare`, for the draft's claims. If a `proved require` calls ordinary code, an importer's
// `must not panic` can't be proved.
pub spec fn Rooms.unused(self) -> [Int] { @levels[0] }

pub fn Rooms.use(edit self, period: Size, quantity: Int) {
  require period < @spare().size and 0 <= quantity <= @spare()[period]
  claim @spare() == (old self).spare().with_item_at(period, (old self).spare()[period] - quantity)

  @set(period, @levels[0][period] - quantity)
}

pub fn Rooms.set(edit self, period: Size, room: Int) {
  require period < @spare().size
  claim @spare() == (old self).spare().with_item_at(period, room)

  @levels[0][period] = room

  var group = period
  for level in 1..@levels.size {
    group /= group_size
    largest = largest_in(@levels[level - 1], group)
    if largest == @levels[level][group] { return }
    @levels[level][group] = largest
  }
}

fn largest_in(rooms: [Int], group: Size) -> Int {
  claim every at, room in rooms {
    if at / group_size == group { room <= result }
  }

  claim has_room(rooms, group, result)

  var largest = 0
  for at in group * group_size..min((group + 1) * group_size, rooms.size) {
    largest = max(largest, rooms[at])
  }

  largest
}

// The first period in start..end that has at least this much room.
pub fn Rooms.first_with(self, room: Int, start: Size, end: Size) -> Size? {
  require room > 0 and end <= @spare().size
  claim is_first(@spare(), room, start, end, result)

  @first_on_level(0, room, start, end)
}

// The last period in start..end that has at least this much room.
pub fn Rooms.last_with(self, room: Int, start: Size, end: Size) -> Size? {
  require room > 0 and end <= @spare().size
  claim is_last(@spare(), room, start, end, result)

  @last_on_level(0, room, start, end)
}

fn Rooms.first_on_level(self, level: Size, room: Int, start: Size, end: Size) -> Size? {
  proved require room > 0 and level < @levels.size and end <= @levels[level].size
  claim is_first(@levels[level], room, start, end, result)
  decreases max_levels - level

  var at = start
  spec var reads = 0, skips = 0
  while at < end {
    // All that has been passed over is too small, whether it was looked at or skipped as a group.
    invariant start <= at and all_smaller(@levels[level], room, start, min(at, end))

    // However long the range is, it reads only its first group, and one that has the room.
    invariant reads < 2 * group_size and skips <= 1
    invariant if skips > 0 {
      not all_smaller(@levels[level], room, at, (at / group_size + 1) * group_size)
        and reads <= group_size + at % group_size
    } else {
      (level + 1 == @levels.size or at / group_size == start / group_size) and reads == at - start
    }

    spec reads += 1
    if @levels[level][at] >= room { return at }
    at += 1
    if at % group_size == 0 and level + 1 < @levels.size {
      group = try @first_on_level(level + 1, room, at / group_size, end.ceil_div(group_size))
      at = group * group_size
      spec skips += 1
    }
  }

  none
}

fn Rooms.last_on_level(self, level: Size, room: Int, start: Size, end: Size) -> Size? {
  proved require room > 0 and level < @levels.size and end <= @levels[level].size
  claim is_last(@levels[level], room, start, end, result)
  decreases max_levels - level

  var at = end
  spec var reads = 0, skips = 0
  while at > start {
    // However long the range is, it reads only its first group, and one that has the room.
    invariant reads < 2 * group_size and skips <= 1
    invariant if skips > 0 {
      not all_smaller(@levels[level], room, (at - 1) / group_size * group_size, at)
        and reads < 2 * group_size - (at - 1) % group_size
    } else {
      (level + 1 == @levels.size or (at - 1) / group_size == (end - 1) / group_size)
        and reads == end - at
    }

    at -= 1
    spec reads += 1
    if @levels[level][at] >= room { return at }
    if at % group_size == 0 and level + 1 < @levels.size {
      group = try @last_on_level(level + 1, room, start / group_size, at / group_size)
      at = (group + 1) * group_size
      spec skips += 1
    }
  }

  none
}

pub spec fn all_smaller(rooms: [Int], room: Int, start: Int, end: Int) -> Bool {
  every at, each in rooms {
    if start <= at < end { each < room }
  }
}

pub spec fn is_first(rooms: [Int], room: Int, start: Int, end: Int, found: Size?) -> Bool {
  at = found else return all_smaller(rooms, room, start, end)
  start <= at < min(end, rooms.size) and rooms[at] >= room and all_smaller(rooms, room, start, at)
}

pub spec fn is_last(rooms: [Int], room: Int, start: Int, end: Int, found: Size?) -> Bool {
  at = found else return all_smaller(rooms, room, start, end)
  start <= at < min(end, rooms.size) and rooms[at] >= room and all_smaller(rooms, room, at + 1, end)
}
