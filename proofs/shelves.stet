// Shows what a shelf's sums and exits say about each of its entries.

part of overflow

proof fn held_is_within_shelf(shelf: Shelf, rank: Int) {
  claim 0 <= shelf.held(rank) <= shelf.total()
  claim shelf.held(rank) == 0 or shelf.ranks.start <= rank < shelf.ranks.end
  decreases deepest - shelf.depth

  if shelf.halves.size == 2 {
    held_is_within_shelf(shelf.halves[0], rank)
    held_is_within_shelf(shelf.halves[1], rank)
  }
}
