// Gives each amount with unserved work its turns at having room made for it.

part of overflow

type Rounds {
  board: Board,
  log: Log,

  // For periods where an attempt has failed since the plan last changed, the most room that chains
  // can free. Many amounts try the same periods, and would each repeat the same long searches.
  most_room: Map<Size, Int> = Map(),
  ceilings: Ceilings,

  // The ceilings are surveyed again whenever failed attempts have taken as long as a survey does.
  // So plans with few failures don't pay for them.
  survey_cost: i128,
  until_survey: i128,
}
  claim @ceilings.most_freed.size == @board.capacities.size
  claim @log.leads_to(@board) and @log.has_no_vain_step(@board.amounts, @board.direction)

// A later state of the same rounds.
spec fn Rounds.follows(self, before: Rounds) -> Bool {
  @board.has_input_of(before.board) and @log.spilled == before.log.spilled
}

// An amount has had its chance at a period, and nothing has changed since.
spec fn Rounds.has_tried(self, index: Size, period: Size) -> Bool {
  @board.rooms.values().get(period) is some(room)
    and @board.amounts.get(index) is some(amount)
    and not is_enough(room, amount)
    and (not are_all_divisible(@board.amounts) or @most_room.has(period))
}

spec fn Rounds.is_done(self, index: Size) -> Bool {
  @board.left.get(index) == 0
    or (@board.reaches.get(index) is some(reach)
      and every period in reach.start..reach.end { @has_tried(index, period) })
}

// Nothing was served, and what was known to be in vain still is.
spec fn Rounds.is_idle_since(self, before: Rounds) -> Bool {
  @board.left == before.board.left
    and @board.rooms.values() == before.board.rooms.values()
    and every period, _ in before.most_room { @most_room.has(period) }
}

// If all is divisible, the periods in `most_room` are full, and only the amount whose turn it is
// could move out of them. This calls ordinary code, so a `proved require` of it would keep an
// importer from proving `must not panic`.
spec fn Rounds.knows_dead_ends(self, helped: Int) -> Bool {
  not are_all_divisible(@board.amounts) or every period in 0..@board.capacities.size {
    if @most_room.has(period) {
      @board.rooms.values()[period] == 0 and every index in 0..@board.amounts.size {
        @board.held(index, period) <= 0 or index == helped or @is_shut_in(index)
      }
    }
  }
}

spec fn Rounds.is_shut_in(self, index: Size) -> Bool {
  @board.reaches.get(index) is some(reach)
    and every period in reach.start..reach.end { @most_room.has(period) }
}

// For `knows_dead_ends`, between turns.
const nobody = -1

// With a bare `sum` after `decreases`, an importer's `must terminate` can't be proved.
spec fn Board.lacking(self) -> Int { @left.sum() }

fn Rounds.new(take board: Board, take log: Log) -> Rounds {
  proved require log.leads_to(board) and log.has_no_vain_step(board.amounts, board.direction)
  claim result.board.has_input_of(old board) and result.log.spilled == (old log).spilled
  claim result.most_room.size == 0

  ceilings = Ceilings.of_capacities(board.capacities)
  survey_cost = board.survey_cost()
  Rounds { board, log, ceilings, survey_cost, until_survey: survey_cost }
}

fn Rounds.play(edit self) {
  proved require @most_room.size == 0
  claim @follows(old self)
  claim every index in 0..@board.amounts.size { @is_done(index) }
  claim @knows_dead_ends(nobody)

  loop {
    decreases @board.lacking()
    invariant @follows(old self) and @knows_dead_ends(nobody)

    spec was_lacking = @board.lacking()
    var has_served = false
    for rank in 0..@board.order.size {
      invariant @board.lacking() <= was_lacking - if has_served { 1 } else { 0 }
      invariant has_served or every index in @board.order[..rank] { @is_done(index) }

      if @take_turn(@board.order[rank]) { has_served = true }
    }

    if not has_served { return }
  }
}

// Returns whether any more of the amount was served.
fn Rounds.take_turn(edit self, index: Size) -> Bool {
  proved require index < @board.amounts.size
  claim @follows(old self)
  claim if (old self).knows_dead_ends(nobody) { @knows_dead_ends(nobody) }
  claim if result {
    @board.lacking() < (old @board).lacking()
  } else {
    @is_idle_since(old self) and @is_done(index)
  }

  if @board.left[index] == 0 { return false }

  var has_served = false
  periods = @board.own_order(index).periods()
  for at, period in periods {
    invariant if (old self).knows_dead_ends(nobody) { @knows_dead_ends(index) }
    invariant @follows(old self) and @board.left[index] > 0
    invariant if has_served {
      @board.lacking() < (old @board).lacking()
    } else {
      @is_idle_since(old self) and every done in periods[..at] { @has_tried(index, done) }
    }

    if @is_in_vain(index, period) { continue }

    if @try_period(index, period) { has_served = true }
    if @board.left[index] == 0 { break }
  }

  // Its searches didn't move its own work, as the next amount's may. That only makes no difference
  // if it was served nothing, since then every period that it could move to is a dead end too.
  if has_served { @most_room.clear() }
  has_served
}

// Returns whether any more of the amount was served.
fn Rounds.try_period(edit self, index: Size, period: Size) -> Bool {
  proved require index < @board.amounts.size and @board.left[index] > 0
  proved require @board.reaches[index].start <= period < @board.reaches[index].end
  claim @follows(old self)
  claim if (old self).knows_dead_ends(index) { @knows_dead_ends(index) }
  claim if result {
    @board.lacking() < (old @board).lacking()
  } else {
    @is_idle_since(old self) and @has_tried(index, period)
  }

  spec before = @board
  var moves = List<Move>()
  dead_end = @board.free_room(index, period, edit moves)
  room = @board.rooms.at(period)
  if room >= @board.amounts[index].smallest_part() {
    @board.serve(index, period, moves, edit @log, proof_only(before))
    @most_room.clear()
    if not @ceilings.allow(@board.exit_of(index), period) {
      @ceilings = Ceilings.of_capacities(@board.capacities)
    }

    return true
  }

  // If no work could leave the periods that were searched, none of them can get more room than this
  // one has gathered from them all.
  searched = dead_end else Span.of(period)
  failed = if moves.all(move => searched.has(move.to)) { searched } else { Span.of(period) }
  @board.undo(moves, proof_only(before))
  if not @board.amounts[index].is_divisible { @count_waste(moves.size, searched) }
  @remember(failed, room, proof_only(index))
  false
}

// Whether an attempt is already known to fail.
fn Rounds.is_in_vain(self, index: Size, period: Size) -> Bool {
  proved require index < @board.amounts.size and period < @board.capacities.size
  proved require @board.left[index] > 0
  claim if result { @has_tried(index, period) }

  amount = @board.amounts[index]
  needed = amount.smallest_part()
  @board.rooms.at(period) < needed
    and ((not amount.is_divisible and @ceilings.most_freed[period] < needed)
      or (@most_room.get(period) is some(most) and most < needed))
}

// Notes what a failed attempt has cost, and surveys the board if that's due.
fn Rounds.count_waste(edit self, undone: Size, searched: Span) {
  proved require searched.start <= searched.end
  claim identical(@board, old @board) and identical(@most_room, old @most_room)
  claim @follows(old self)

  waste = 1 + 2 * undone + (searched.end - searched.start) / 4
  if waste < @until_survey {
    @until_survey -= waste
  } else {
    @ceilings = @board.survey()
    @until_survey = @survey_cost
  }
}

// Notes the most room that chains can free in some periods, as an amount's attempt has shown.
fn Rounds.remember(edit self, span: Span, room: Int, helped: ProofOnly<Size>) {
  proved require span.start <= span.end <= @board.capacities.size
  claim @follows(old self) and @is_idle_since(old self)
  claim every period: Size {
    if span.start <= period < span.end { @most_room.has(period) }
  }

  claim if (old self).knows_dead_ends(helped)
      and (not are_all_divisible(@board.amounts) or @board.is_stuck(span, helped)) {
    @knows_dead_ends(helped)
  }

  for period in span.start..span.end {
    invariant every other: Size {
      @most_room.has(other) == ((old @most_room).has(other) or span.start <= other < period)
    }

    @most_room[period] = room
  }
}

// These periods are full, and no divisible work but the helped amount's can leave them.
spec fn Board.is_stuck(self, span: Span, helped: Size) -> Bool {
  span.end <= @capacities.size and every period in span.start..span.end {
    @rooms.values()[period] == 0 and @keeps_within(span, period, helped)
  }
}

// Gives an amount the room that some moves have freed for it, and lists them and its new part.
fn Board.serve(
  edit self,
  index: Size,
  period: Size,
  moves: [Move],
  edit log: Log,
  start: ProofOnly<Board>,
) {
  proved require @comes_from(start, moves) and log.leads_to(start)
  proved require log.has_no_vain_step(@amounts, @direction)
  proved require every move in moves { move.amount != index and move.made_way_for == index }
  proved require index < @amounts.size and period < @capacities.size
  proved require @allows(index, period, min(@rooms.values()[period], @left[index]))
  claim @has_input_of(old self) and @lacking() < (old self).lacking()
  claim log.leads_to(self) and log.spilled == (old log).spilled
  claim log.has_no_vain_step(@amounts, @direction)

  quantity = min(@rooms.at(period), @left[index])
  proof moves_can_be_listed(log, start, moves)
  log.add_moves(moves)
  log.add_gain(index, period, quantity)
  prove gain_of(log.newly_served, index) > 0 by {
    prove gain_of((old log).newly_served, index) >= 0
  }

  @put(index, period, quantity)
}
