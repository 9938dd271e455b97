// Says whether work could move out of the periods that a search has seen.

part of overflow

// Where some work may go, and the spare room that it needs there. Divisible work needs none, since
// a chain can go on from a full period.
data Exit { reach: Span, need: Int }

fn Board.exit_of(self, index: Size) -> Exit {
  proved require index < @amounts.size

  amount = @amounts[index]
  Exit { reach: @reaches[index], need: if amount.is_divisible { 0 } else { amount.quantity } }
}

fn Exit.is_open(self, seen: Span, rooms: Rooms) -> Bool {
  proved require @need >= 0 and @reach.end <= rooms.unused().size

  if @need == 0 {
    not seen.covers(@reach)
  } else {
    @reach.first_with(@need, seen, rooms) is not none
  }
}
