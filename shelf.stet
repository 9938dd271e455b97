// One period's placements, in order of rank, and the search for the last that could move out.
//
// A period may hold any number, so a shelf whose row grows too long is split into halves, each for
// half of its ranks. Every shelf knows the widest exits that its work has, and a search passes over
// one whose exits are all shut.

part of overflow

const longest_row = 48

// How many halvings led to a shelf. This is enough for the longest list, which has 2^56 items. The
// calls that go down through the halves pass it on, since that shows that the stack is enough.
const deepest = 56
type Depth = Int where 0 <= it <= deepest

// Some or all of the amount with this rank.
data Entry { rank: Size, quantity: Int, exit: Exit }

// The ranks in start..end.
data Ranks { start: Size, end: Size }

type Shelf {
  period: Size,

  // The ranks that it may hold.
  ranks: Ranks,
  depth: Depth = 0,

  // One of these is always empty.
  row: List<Entry> = [],
  halves: List<Shelf> = [],

  // These cover the exits of all of its entries.
  exits: List<Exit> = [],
  setting: ProofOnly<Setting>,
}
  claim @period < @setting.period_count and is_row(@row, @ranks, @setting)
  claim @halves.is_empty() or (@row.is_empty() and @halves.size == 2 and @is_halved())
  claim all_end_by(@exits, @setting.period_count)
  claim every rank, exit in @setting.exits {
    if @held(rank) > 0 { are_sides_covered(@exits, exit, @period) }
  }

// What all of a board's shelves share. `exits` has each rank's.
data Setting { period_count: Size, exits: List<Exit> }

spec fn is_row(entries: [Entry], ranks: Ranks, setting: Setting) -> Bool {
  (every entry in entries { is_entry(entry, ranks, setting) }) and every j in 0..entries.size {
    every i in 0..j { entries[i].rank < entries[j].rank }
  }
}

spec fn is_entry(entry: Entry, ranks: Ranks, setting: Setting) -> Bool {
  ranks.start <= entry.rank < min(ranks.end, setting.exits.size)
    and entry.quantity > 0
    and entry.exit == setting.exits[entry.rank]
    and entry.exit.reach.end <= setting.period_count
}

spec fn Shelf.is_halved(self) -> Bool {
  @halves.size == 2
    and @halves[0].ranks.start == @ranks.start
    and @ranks.start <= @halves[0].ranks.end <= @ranks.end
    and @halves[0].ranks.end == @halves[1].ranks.start
    and @halves[1].ranks.end == @ranks.end
    and every half in @halves {
      half.period == @period and half.setting == @setting and half.depth == @depth + 1
    }
}

spec fn held_in(entries: [Entry], rank: Int) -> Int {
  entries.sum(entry => if entry.rank == rank { entry.quantity } else { 0 })
}

spec fn total_in(entries: [Entry]) -> Int { entries.sum(entry => entry.quantity) }

spec fn Shelf.held(self, rank: Int) -> Int {
  if @halves.size == 2 {
    @halves[0].held(rank) + @halves[1].held(rank)
  } else {
    held_in(@row, rank)
  }
}

spec fn Shelf.listing(self) -> [Entry] {
  if @halves.size == 2 { @halves[0].listing() + @halves[1].listing() } else { @row }
}

spec fn Shelf.total(self) -> Int {
  if @halves.size == 2 { @halves[0].total() + @halves[1].total() } else { total_in(@row) }
}

// It has this much more of one rank than it had, and is otherwise the same.
spec fn Shelf.has_gained(self, before: Shelf, rank: Size, quantity: Int) -> Bool {
  @period == before.period
    and @ranks == before.ranks
    and @depth == before.depth
    and @setting == before.setting
    and @total() == before.total() + quantity
    and every other: Int {
      @held(other) == before.held(other) + if other == rank { quantity } else { 0 }
    }
}

// How much it holds of the amount with this rank.
fn Shelf.quantity_of(self, rank: Size, depth: Depth = 0) -> Int {
  proved require depth == @depth
  claim result == @held(rank)
  decreases deepest - depth

  if @halves.is_empty() {
    at = @row.partition_point(entry => entry.rank < rank)
    return if at < @row.size and @row[at].rank == rank { @row[at].quantity } else { 0 }
  }

  proof held_is_within_shelf(@halves[0], rank)
  proof held_is_within_shelf(@halves[1], rank)
  @halves[Int(rank >= @halves[1].ranks.start)].quantity_of(rank, depth + 1)
}

// Adds an entry, and joins it to any that has its rank.
fn Shelf.add(edit self, entry: Entry, depth: Depth = 0) {
  proved require depth == @depth
  proved require is_entry(entry, @ranks, @setting) and @total() + entry.quantity <= Int.max_value()
  claim @has_gained(old self, entry.rank, entry.quantity)
  decreases deepest - depth

  if @halves.is_empty() {
    add_to(edit @row, entry, proof_only(@ranks), @setting)
  } else {
    proof held_is_within_shelf(@halves[0], entry.rank)
    proof held_is_within_shelf(@halves[1], entry.rank)
    @halves[Int(entry.rank >= @halves[1].ranks.start)].add(entry, depth + 1)
  }

  admit_sides(edit @exits, entry.exit, @period)
  if @row.size > longest_row and depth < deepest { @halve() }
}

fn add_to(
  edit row: List<Entry>,
  entry: Entry,
  ranks: ProofOnly<Ranks>,
  setting: ProofOnly<Setting>,
) {
  proved require is_row(row, ranks, setting) and is_entry(entry, ranks, setting)
  proved require total_in(row) + entry.quantity <= Int.max_value()
  claim is_row(row, ranks, setting) and total_in(row) == total_in(old row) + entry.quantity
  claim every rank: Int {
    held_in(row, rank)
      == held_in(old row, rank) + if rank == entry.rank { entry.quantity } else { 0 }
  }

  at = row.partition_point(each => each.rank < entry.rank)
  if at < row.size and row[at].rank == entry.rank {
    row[at].quantity += entry.quantity
  } else {
    row.insert(at, entry)
  }
}

fn Shelf.halve(edit self) {
  proved require @row.size > 0 and @depth < deepest
  claim @has_gained(old self, 0, 0)

  middle = (@ranks.start + @ranks.end) / 2
  cut = @row.partition_point(entry => entry.rank < middle)
  @halves = [
    @half(Ranks { ..@ranks, end: middle }, @row[..cut]),
    @half(Ranks { ..@ranks, start: middle }, @row[cut..]),
  ]

  @row = []
}

fn Shelf.half(self, ranks: Ranks, row: [Entry]) -> Shelf {
  proved require is_row(row, ranks, @setting) and @depth < deepest
  claim result.period == @period and result.setting == @setting and result.ranks == ranks
  claim result.depth == @depth + 1 and result.row == row and result.halves.is_empty()

  var exits = List<Exit>()
  admit_row(edit exits, row, @period, proof_only(ranks), @setting)
  Shelf { period: @period, ranks, depth: @depth + 1, row, exits, setting: @setting }
}

fn admit_row(
  edit exits: List<Exit>,
  row: [Entry],
  period: Size,
  ranks: ProofOnly<Ranks>,
  setting: ProofOnly<Setting>,
) {
  proved require is_row(row, ranks, setting) and period < setting.period_count and exits.is_empty()
  claim all_end_by(exits, setting.period_count)
  claim every rank, exit in setting.exits {
    if held_in(row, rank) > 0 { are_sides_covered(exits, exit, period) }
  }

  for at, entry in row {
    invariant every done in row[..at] { are_sides_covered(exits, done.exit, period) }

    admit_sides(edit exits, entry.exit, period)
  }
}

// Takes away some or all of an entry. Returns whether that may have narrowed its exits.
fn Shelf.remove(edit self, entry: Entry, depth: Depth = 0) -> Bool {
  proved require depth == @depth and 0 < entry.quantity <= @held(entry.rank)
  claim @has_gained(old self, entry.rank, -entry.quantity)
  decreases deepest - depth

  var is_narrower = false
  if @halves.is_empty() {
    is_narrower = remove_from(edit @row, entry, proof_only(@ranks), @setting)
  } else {
    proof held_is_within_shelf(@halves[0], entry.rank)
    proof held_is_within_shelf(@halves[1], entry.rank)
    is_narrower = @halves[Int(entry.rank >= @halves[1].ranks.start)].remove(entry, depth + 1)
  }

  (earlier, later) = entry.exit.sides(@period)
  if not (is_narrower and (@has_lost(earlier) or @has_lost(later))) { return false }

  @find_exits()
  true
}

// Returns whether all of the entry is gone.
fn remove_from(
  edit row: List<Entry>,
  entry: Entry,
  ranks: ProofOnly<Ranks>,
  setting: ProofOnly<Setting>,
) -> Bool {
  proved require is_row(row, ranks, setting) and 0 < entry.quantity <= held_in(row, entry.rank)
  claim is_row(row, ranks, setting) and total_in(row) == total_in(old row) - entry.quantity
  claim every rank: Int {
    held_in(row, rank)
      == held_in(old row, rank) - if rank == entry.rank { entry.quantity } else { 0 }
  }

  at = row.partition_point(each => each.rank < entry.rank)
  prove any each in row { each.rank == entry.rank }
  if row[at].quantity > entry.quantity {
    row[at].quantity -= entry.quantity
    return false
  }

  row.remove(at)
  true
}

// Whether it lists an exit that none of its work has any more.
fn Shelf.has_lost(self, exit: Exit) -> Bool {
  @exits.has(exit)
    and not @row.any(entry => entry.exit.covers(exit))
    and not @halves.any(half => half.exits.has(exit))
}

fn Shelf.find_exits(edit self) {
  claim @has_gained(old self, 0, 0)

  @exits.clear()
  if @halves.is_empty() {
    admit_row(edit @exits, @row, @period, proof_only(@ranks), @setting)
    return
  }

  @exits.extend(@halves[0].exits)
  for at, exit in @halves[1].exits {
    invariant covers_all(@exits, @halves[0].exits) and covers_all(@exits, @halves[1].exits[..at])

    admit(edit @exits, exit)
  }
}

// The entry that's last in rank of those that could leave the periods seen, but for the helped one.
fn Shelf.last_to_leave(self, helped: Size, seen: Span, rooms: MaxTree, depth: Depth = 0) -> Entry? {
  proved require depth == @depth and rooms.values().size == @setting.period_count
  claim if result is some(entry) {
    is_entry(entry, @ranks, @setting)
      and entry.quantity == @held(entry.rank)
      and entry.rank != helped
      and not entry.exit.is_shut(seen, rooms.values())
  }

  claim every rank, exit in @setting.exits {
    if @held(rank) > 0 and rank != helped {
      exit.is_shut(seen, rooms.values()) or (result is some(entry) and rank <= entry.rank)
    }
  }

  decreases deepest - depth

  if not @exits.any(exit => exit.is_open(seen, rooms)) { return none }

  if @halves.is_empty() {
    prove every rank in 0..@setting.exits.size {
      if held_in(@row, rank) > 0 {
        any entry in @row { entry.rank == rank }
      }
    }

    at = try @row.find_last_where(entry => entry.rank != helped and entry.exit.is_open(seen, rooms))
    return @row[at]
  }

  prove every rank: Int {
    (@halves[0].held(rank) == 0 or rank < @halves[0].ranks.end)
      and (@halves[1].held(rank) == 0 or rank >= @halves[0].ranks.end)
  } by {
    held_is_within_shelf(@halves[0], rank)
    held_is_within_shelf(@halves[1], rank)
  }

  @halves[1].last_to_leave(helped, seen, rooms, depth + 1)
    else @halves[0].last_to_leave(helped, seen, rooms, depth + 1)
}

fn Shelf.entries(self) -> List<Entry> {
  claim is_row(result, @ranks, @setting) and total_in(result) == @total()
  claim every rank: Int { held_in(result, rank) == @held(rank) }

  var entries = List<Entry>()
  @list_into(edit entries, @depth)
  proof listing_is_row(self)
  entries
}

fn Shelf.list_into(self, edit entries: List<Entry>, depth: Depth) {
  proved require depth == @depth
  claim entries == old entries + @listing()
  decreases deepest - depth

  if @halves.is_empty() {
    entries.extend(@row)
  } else {
    @halves[0].list_into(edit entries, depth + 1)
    @halves[1].list_into(edit entries, depth + 1)
  }
}
