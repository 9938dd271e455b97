// Shows what a shelf's sums and exits say about each of its entries.

part of overflow

proof fn held_is_within_shelf(shelf: Shelf, rank: Int) {
  claim 0 <= shelf.held(rank) <= shelf.total()
  claim shelf.held(rank) == 0 or shelf.ranks.start <= rank < shelf.ranks.end
  decreases deepest - shelf.depth

  if shelf.halves.size == 2 {
    held_is_within_shelf(shelf.halves[0], rank)
    held_is_within_shelf(shelf.halves[1], rank)
  }
}

proof fn listing_is_row(shelf: Shelf) {
  claim is_row(shelf.listing(), shelf.ranks, shelf.setting)
  claim total_in(shelf.listing()) == shelf.total()
  claim every rank: Int { held_in(shelf.listing(), rank) == shelf.held(rank) }
  decreases deepest - shelf.depth

  if shelf.halves.size == 2 {
    listing_is_row(shelf.halves[0])
    listing_is_row(shelf.halves[1])
  }
}
