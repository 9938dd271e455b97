// Shows that once the rounds are over, no plan serves more, if every amount is divisible.
//
// The dead ends are full, and hold only amounts that are shut in among them. All other amounts are
// served in full. Another plan can't put more in those periods, or serve more of those amounts, and
// each of its placements is one or the other.

part of overflow

spec fn Board.total_served(self) -> Int { @amounts.sum(amount => amount.quantity) - @lacking() }

spec fn Board.serves_the_most(self) -> Bool {
  every other: List<Placement> {
    if is_possible(other, @capacities, @amounts, @direction) { total_of(other) <= @total_served() }
  }
}

proof fn nothing_serves_more(board: Board, shortcuts: Shortcuts) {
  require shortcuts.dead_ends.hold_for(board, none)
  require every index in 0..board.amounts.size { shortcuts.is_done(board, index) }
  claim if are_all_divisible(board.amounts) { board.serves_the_most() }

  placements = board.listing(board.capacities.size)
  listing_is_true(board, board.capacities.size)
  totals_add_up(placements, board.amounts, board.left)
  prove every other: List<Placement> {
    if are_all_divisible(board.amounts)
        and is_possible(other, board.capacities, board.amounts, board.direction) {
      total_of(other) <= total_of(placements)
    }
  } by {
    none_serves_more(board, shortcuts, placements, other)
  }
}

proof fn none_serves_more(
  board: Board,
  shortcuts: Shortcuts,
  placements: [Placement],
  other: [Placement],
) {
  spec period_count = board.capacities.size
  spec amount_count = board.amounts.size

  require are_all_divisible(board.amounts) and shortcuts.dead_ends.hold_for(board, none)
  require every index in 0..amount_count { shortcuts.is_done(board, index) }
  require every placement in placements {
    is_allowed(placement, board.amounts, period_count, board.direction)
  }

  require every index, amount in board.amounts {
    placed_of(placements, index) + board.left[index] == amount.quantity
  }

  require every period, room in board.rooms.values() {
    load(placements, period) + room == board.capacities[period]
  }

  require every placement in placements { board.held(placement.amount, placement.period) > 0 }
  require is_possible(other, board.capacities, board.amounts, board.direction)

  claim total_of(other) <= total_of(placements)

  dead_ends = range_list(0, period_count)
    .map(period => 0 <= period < period_count and shortcuts.dead_ends.most_room.has(period))
  free = range_list(0, amount_count)
    .map(index => 0 <= index < amount_count and not shortcuts.dead_ends.shut_in(board, index))

  prove every placement in placements { dead_ends[placement.period] != free[placement.amount] }

  prove every placement in other { dead_ends[placement.period] or free[placement.amount] }

  // Each of our placements counts on just one of those lists, and each of the other's on at least
  // one.
  prove total_of(placements) == load_in(placements, dead_ends) + served_of(placements, free)
  prove total_of(other) <= load_in(other, dead_ends) + served_of(other, free)
  loads_add_up(other, placements, dead_ends)
  parts_add_up(other, placements, free)
}

// How much is placed in the chosen periods.
spec fn load_in(placements: [Placement], is_chosen: [Bool]) -> Int {
  placements.sum(placement => if is_chosen.get(placement.period) == true {
    placement.quantity
  } else {
    0
  })
}

// How much is placed of the chosen amounts.
spec fn served_of(placements: [Placement], is_chosen: [Bool]) -> Int {
  placements.sum(placement => if is_chosen.get(placement.amount) == true {
    placement.quantity
  } else {
    0
  })
}

proof fn loads_add_up(less: [Placement], more: [Placement], is_chosen: [Bool]) {
  require every period, chosen in is_chosen {
    if chosen { load(less, period) <= load(more, period) }
  }

  claim load_in(less, is_chosen) <= load_in(more, is_chosen)

  if is_chosen.size > 0 {
    last = is_chosen.size - 1
    loads_add_up(less, more, is_chosen[..last])

    // The last period adds its load to both sides.
    prove load_in(more, is_chosen)
      == load_in(more, is_chosen[..last]) + if is_chosen[last] { load(more, last) } else { 0 }
  }
}

proof fn parts_add_up(less: [Placement], more: [Placement], is_chosen: [Bool]) {
  require every index, chosen in is_chosen {
    if chosen { placed_of(less, index) <= placed_of(more, index) }
  }

  claim served_of(less, is_chosen) <= served_of(more, is_chosen)

  if is_chosen.size > 0 {
    last = is_chosen.size - 1
    parts_add_up(less, more, is_chosen[..last])

    // The last amount adds its parts to both sides.
    prove served_of(more, is_chosen)
      == served_of(more, is_chosen[..last])
        + if is_chosen[last] { placed_of(more, last) } else { 0 }
  }
}
