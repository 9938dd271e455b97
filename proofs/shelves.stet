// Shows what a shelf's sums and exits say about each of its entries.

part of overflow

proof fn held_is_within_shelf(shelf: Shelf, rank: Int) {
  claim 0 <= shelf.held(rank) <= shelf.total()
  claim shelf.held(rank) == 0 or shelf.ranks.start <= rank < shelf.ranks.end
  decreases deepest - shelf.depth

  if shelf.halves.size == 2 {
    held_is_within_shelf(shelf.halves[0], rank)
    held_is_within_shelf(shelf.halves[1], rank)
  }
}

proof fn listing_is_row(shelf: Shelf) {
  claim is_row(shelf.listing(), shelf.ranks, shelf.setting)
  claim total_in(shelf.listing()) == shelf.total()
  claim every rank: Int { held_in(shelf.listing(), rank) == shelf.held(rank) }
  decreases deepest - shelf.depth

  if shelf.halves.size == 2 {
    listing_is_row(shelf.halves[0])
    listing_is_row(shelf.halves[1])
  }
}

// The placements in a board's first few periods. A proof can't use `Board.placements` for this,
// since it would have to show that the list fits in memory.
spec fn Board.listing(self, count: Int) -> [Placement] {
  decreases count

  if 0 < count <= @periods.size { @listing(count - 1) + @listing_of(count - 1) } else { [] }
}

spec fn Board.listing_of(self, period: Size) -> [Placement] {
  shelf = @periods.get(period) else return []
  shelf.listing().map(entry => {
    Placement { amount: @order.get(entry.rank) else 0, period, quantity: entry.quantity }
  })
}

spec fn Board.holds_all_of(self, placements: [Placement]) -> Bool {
  every placement in placements {
    is_allowed(placement, @amounts, @capacities.size, @direction)
      and @held(placement.amount, placement.period) > 0
  }
}

proof fn listing_is_true(board: Board, count: Size) {
  require count <= board.periods.size

  spec placements = board.listing(count)
  claim board.holds_all_of(placements)
  claim every index in 0..board.amounts.size {
    placed_of(placements, index) == held_in_all(board.periods[..count], board.ranks[index])
  }

  claim every period, shelf in board.periods {
    load(placements, period) == if period < count { shelf.total() } else { 0 }
  }

  decreases count

  if count > 0 {
    listing_is_true(board, count - 1)
    period_listing_is_true(board, count - 1)
  }
}

proof fn period_listing_is_true(board: Board, period: Size) {
  require period < board.periods.size

  spec placements = board.listing_of(period)
  claim board.holds_all_of(placements)
  claim every index in 0..board.amounts.size {
    placed_of(placements, index) == board.held(index, period)
  }

  claim every each, shelf in board.periods {
    load(placements, each) == if each == period { shelf.total() } else { 0 }
  }

  entries = board.periods[period].listing()
  listing_is_row(board.periods[period])
  prove every at, entry in entries {
    entry.quantity == board.held(board.order[entry.rank], period)
  } by {
    prove every other, each in entries { other == at or each.rank != entry.rank }
    prove held_in(entries, entry.rank) == entry.quantity
  }

  prove every index in 0..board.amounts.size {
    placed_of(placements, index) == held_in(entries, board.ranks[index])
  }
}
