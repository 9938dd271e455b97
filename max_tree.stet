// A list of numbers, with a search for the nearest one that's large enough. It's mostly used to
// find a period that has room.
//
// A search that looked at each number would pass over the same small ones again and again. So the
// numbers are in groups, those are in larger groups, and so on, and a search skips any group whose
// largest is too small.

const group_size = 16

// Enough for the longest list, which has 2^56 items. A search goes one call deeper for each level.
const max_levels = 14

// Level 0 has the values. Each level above has the largest of each group in the one below.
pub type MaxTree { levels: List<List<Int>> } where levels.size <= max_levels
  claim is_stacked(@levels)
  claim @levels[@levels.size - 1].size <= group_size
  claim every level in 1..@levels.size { is_tight(@levels[level], @levels[level - 1]) }

spec fn is_stacked(levels: [List<Int>]) -> Bool {
  levels.size > 0 and every level in 1..levels.size { covers(levels[level], levels[level - 1]) }
}

// No value is larger than its group's entry.
spec fn covers(above: [Int], below: [Int]) -> Bool {
  above.size == below.size.ceil_div(group_size)
    and every at in 0..below.size { below[at] <= above[at / group_size] }
}

// A group has as large a value as its entry promises, so a search never looks into one in vain.
spec fn is_tight(above: [Int], below: [Int]) -> Bool {
  every group, value in above { has_at_least(below, group, value) }
}

spec fn has_at_least(values: [Int], group: Int, value: Int) -> Bool {
  value <= 0 or not all_smaller(values, value, group * group_size, (group + 1) * group_size)
}

pub fn MaxTree.new(values: [Int]) -> MaxTree {
  claim result.values() == values

  var levels: List<List<Int>> = [copy values]
  while levels[levels.size - 1].size > group_size {
    decreases levels[levels.size - 1].size

    // Each level is a group's size smaller than the last, so there are never too many.
    invariant levels[levels.size - 1].size <= group_size.pow(max_levels + 1 - levels.size)

    below = levels[levels.size - 1]
    levels.push(List.filled_by(below.size.ceil_div(group_size), group => largest_in(below, group)))
  }

  MaxTree { levels }
}

// Claims read the list through this, and code through the next three. See test/importer.sh.
pub spec fn MaxTree.values(self) -> [Int] { @levels[0] }

pub fn MaxTree.size(self) -> Size { @levels[0].size }

pub fn MaxTree.at(self, position: Size) -> Int {
  require position < @size()

  @levels[0][position]
}

pub fn MaxTree.list(self) -> List<Int> { @levels[0] }

pub fn MaxTree.subtract(edit self, position: Size, quantity: Int) {
  require position < @size() and 0 <= quantity <= @at(position)
  claim @values()
    == (old self).values().with_item_at(position, (old self).values()[position] - quantity)

  @set(position, @at(position) - quantity)
}

pub fn MaxTree.set(edit self, position: Size, value: Int) {
  require position < @size()
  claim @values() == (old self).values().with_item_at(position, value)

  @levels[0][position] = value

  var group = position
  for level in 1..@levels.size {
    group /= group_size
    largest = largest_in(@levels[level - 1], group)
    if largest == @levels[level][group] { return }
    @levels[level][group] = largest
  }
}

fn largest_in(values: [Int], group: Size) -> Int {
  claim every at, value in values {
    if at / group_size == group { value <= result }
  }

  claim has_at_least(values, group, result)

  var largest = 0
  for at in group * group_size..min((group + 1) * group_size, values.size) {
    largest = max(largest, values[at])
  }

  largest
}

// The first position in start..end whose value is at least this large.
pub fn MaxTree.first_at_least(self, least: Int, start: Size, end: Size) -> Size? {
  require least > 0 and end <= @size()
  claim is_first(@values(), least, start, end, result)

  @first_on_level(0, least, start, end)
}

// The last position in start..end whose value is at least this large.
pub fn MaxTree.last_at_least(self, least: Int, start: Size, end: Size) -> Size? {
  require least > 0 and end <= @size()
  claim is_last(@values(), least, start, end, result)

  @last_on_level(0, least, start, end)
}

fn MaxTree.first_on_level(self, level: Size, least: Int, start: Size, end: Size) -> Size? {
  proved require least > 0 and level < @levels.size and end <= @levels[level].size
  claim is_first(@levels[level], least, start, end, result)
  decreases max_levels - level

  var at = start
  spec var reads = 0, skips = 0
  while at < end {
    // All that has been passed over is too small, whether it was looked at or skipped as a group.
    invariant start <= at and all_smaller(@levels[level], least, start, min(at, end))

    // However long the range is, it reads only its first group, and one that has such a value.
    invariant reads < 2 * group_size and skips <= 1
    invariant if skips > 0 {
      not all_smaller(@levels[level], least, at, (at / group_size + 1) * group_size)
        and reads <= group_size + at % group_size
    } else {
      (level + 1 == @levels.size or at / group_size == start / group_size) and reads == at - start
    }

    spec reads += 1
    if @levels[level][at] >= least { return at }
    at += 1
    if at % group_size == 0 and level + 1 < @levels.size {
      group = try @first_on_level(level + 1, least, at / group_size, end.ceil_div(group_size))
      at = group * group_size
      spec skips += 1
    }
  }

  none
}

fn MaxTree.last_on_level(self, level: Size, least: Int, start: Size, end: Size) -> Size? {
  proved require least > 0 and level < @levels.size and end <= @levels[level].size
  claim is_last(@levels[level], least, start, end, result)
  decreases max_levels - level

  var at = end
  spec var reads = 0, skips = 0
  while at > start {
    // However long the range is, it reads only its first group, and one that has such a value.
    invariant reads < 2 * group_size and skips <= 1
    invariant if skips > 0 {
      not all_smaller(@levels[level], least, (at - 1) / group_size * group_size, at)
        and reads < 2 * group_size - (at - 1) % group_size
    } else {
      (level + 1 == @levels.size or (at - 1) / group_size == (end - 1) / group_size)
        and reads == end - at
    }

    at -= 1
    spec reads += 1
    if @levels[level][at] >= least { return at }
    if at % group_size == 0 and level + 1 < @levels.size {
      group = try @last_on_level(level + 1, least, start / group_size, at / group_size)
      at = (group + 1) * group_size
      spec skips += 1
    }
  }

  none
}

pub spec fn all_smaller(values: [Int], least: Int, start: Int, end: Int) -> Bool {
  every at, each in values {
    if start <= at < end { each < least }
  }
}

pub spec fn is_first(values: [Int], least: Int, start: Int, end: Int, found: Size?) -> Bool {
  at = found else return all_smaller(values, least, start, end)
  start <= at < min(end, values.size)
    and values[at] >= least
    and all_smaller(values, least, start, at)
}

pub spec fn is_last(values: [Int], least: Int, start: Int, end: Int, found: Size?) -> Bool {
  at = found else return all_smaller(values, least, start, end)
  start <= at < min(end, values.size)
    and values[at] >= least
    and all_smaller(values, least, at + 1, end)
}
