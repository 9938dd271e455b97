// Brings placed work back to periods that it would rather have, where making way has left room.
// These are steps 5 and 6 of making way in README.md.

part of overflow

// The amounts take turns by rank to return, in passes, until a pass moves nothing.
fn Revision.make_returns(edit self) {
  claim @board.is_settled()

  // A return costs nobody their work.
  claim @follows(old self) and @board.left == old @board.left

  // The agenda's items, each as it was when it last had a turn. One that needs no more turns
  // keeps its position, with a quantity of 0.
  var watched = @board.away_from_home()
  var agenda = Agenda.new(watched.map(placement => @board.wanted_by(placement).start))
  for at, placement in watched {
    invariant @board.fits(watched, agenda)
    invariant every done in 0..at { @board.is_watched(watched[done], done, agenda) }

    if @board.better_period(placement) is none {
      @board.rest(placement, at, edit agenda)
    } else {
      agenda.call(at, @board.turn_of(placement))
    }
  }

  loop {
    decreases (@board.total_regret(watched), agenda.due_count())
    invariant @follows(old self) and @board.left == old @board.left
    invariant @board.is_covered_by(watched) and @board.fits(watched, agenda)
    invariant every each, placement in watched { @board.is_watched(placement, each, agenda) }

    at = agenda.next() else return
    if @board.find_return(edit watched[at]) is some(to) {
      agenda.wake(watched[at].period)
      watched[at] = @bring_back(watched[at], to)
    }

    @board.rest(watched[at], at, edit agenda)
  }
}

// The placements that could return, in the order that an agenda needs.
fn Board.away_from_home(self) -> List<Placement> {
  claim @is_covered_by(result) and every placement in result { @can_watch(placement) }
  claim every j in 0..result.size {
    every i in 0..j { @first_wanted(result[i]) <= @first_wanted(result[j]) }
  }

  var away = @placements()
  proof placements_cover_the_board(self, away)
  away.retain(placement => placement.period != @amounts[placement.amount].home)
  away.sort_by(placement => @wanted_by(placement).start)
  away
}

// Has an item sleep until room opens in a period that it would rather have.
fn Board.rest(self, placement: Placement, at: Size, edit agenda: Agenda) {
  proved require @can_watch(placement) and @has_no_room_to_return(placement)
  proved require at < agenda.starts.size and @starts_in_time(placement, agenda.starts[at])
  claim @is_watched(placement, at, agenda)
  claim agenda.remembers(old agenda, at) and agenda.due_count() == (old agenda).due_count()

  wanted = @wanted_by(placement)
  if wanted.start < wanted.end { agenda.sleep(at, @turn_of(placement), wanted.end) }
}

// By rank, and then in the amount's own order of periods.
fn Board.turn_of(self, placement: Placement) -> Turn {
  proved require placement.amount < @amounts.size

  (@ranks[placement.amount], @own_order(placement.amount).place_of(placement.period))
}

// The periods that a placement would rather have. One with a quantity of 0 wants none.
fn Board.wanted_by(self, placement: Placement) -> Span {
  require placement.amount < @amounts.size
  claim if @can_watch(placement) {
    result.start == @first_wanted(placement) and every period in 0..@capacities.size {
      (result.start <= period < result.end) == @wants(placement, period)
    }
  }

  order = @own_order(placement.amount)
  if placement.period == order.home or placement.quantity == 0 {
    Span { start: order.home, end: order.home }
  } else {
    order.before(placement.period).span
  }
}

// The first period that a placement would rather have, and that has room for all of it.
fn Board.better_period(self, placement: Placement) -> Size? {
  proved require @can_watch(placement)
  claim if result is some(to) {
    @is_best_return(placement, to)
  } else {
    @has_no_room_to_return(placement)
  }

  order = @own_order(placement.amount)
  if placement.period == order.home or placement.quantity == 0 { return none }

  order.before(placement.period).first_with(placement.quantity, @rooms)
}

// The period that an item should return to, if there is one. It may have grown since its last turn,
// as other work joined it. But most turns find no room even for what it was, and then there's no
// need to look it up on its shelf.
fn Board.find_return(self, edit placement: Placement) -> Size? {
  proved require @can_watch(placement)
  spec held = @held((old placement).amount, (old placement).period)
  claim placement == old placement
    or ((old placement).quantity > 0 and placement == Placement { ..old placement, quantity: held })
  claim if result is some(to) {
    placement.quantity == held and @is_best_return(placement, to)
  } else {
    @has_no_room_to_return(placement)
  }

  to = try @better_period(placement)
  quantity = @quantity_in(placement.amount, placement.period)
  if quantity == placement.quantity { return to }

  placement.quantity = quantity
  @better_period(placement)
}

// Moves all of a placement. Returns it as it now is, but with a quantity of 0 if it's home or has
// joined another, since then it needs no more turns of its own.
fn Revision.bring_back(edit self, placement: Placement, to: Size) -> Placement {
  proved require @board.can_watch(placement) and @board.is_best_return(placement, to)
  proved require placement.quantity == @board.held(placement.amount, placement.period)
  claim @follows(old self) and @board.is_after(old @board, return_of(placement, to))
  claim result.amount == placement.amount and result.period == to
  spec is_alone = to != (old @board).amounts[placement.amount].home
    and (old @board).held(placement.amount, to) == 0
  claim result.quantity == if is_alone { placement.quantity } else { 0 }

  Placement { amount, period: from, quantity } = placement
  is_done = to == @board.amounts[amount].home or @board.quantity_in(amount, to) > 0
  move = Move { amount, from, to, quantity, made_way_for: amount }
  proof move_can_be_listed(@log, [], move)
  @log.add_moves([move])
  @board.make(move)
  Placement { amount, period: to, quantity: if is_done { 0 } else { quantity } }
}

// Returns can empty a period that no chain could, and nothing may be turned away while there's room
// for it. This only takes room, so it gives no other work a reason to return.
fn Revision.serve_leftovers(edit self) {
  proved require @board.is_settled()
  claim @has_only_served_since(old self)
  claim every index in 0..@board.amounts.size { @board.has_no_room_for(index) }

  for rank in 0..@board.order.size {
    invariant every done in @board.order[..rank] { @board.has_no_room_for(done) }

    @serve_leftover(@board.order[rank])
  }
}

// Places as much of what's left of an amount as there's room for, in its own order of periods.
fn Revision.serve_leftover(edit self, index: Size) {
  proved require index < @board.amounts.size and @board.is_settled()
  claim @has_only_served_since(old self) and @board.has_no_room_for(index)

  while @board.left[index] > 0 {
    decreases @board.left[index]
    invariant @has_only_served_since(old self)

    needed = @board.amounts[index].smallest_part()
    period = @board.own_order(index).first_with(needed, @board.rooms) else return
    spec before = @board
    @board.serve(index, period, [], edit @log, proof_only(before))
  }
}
