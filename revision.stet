// The plan that `make_way` works on, together with the steps that have led to it.

part of overflow

type Revision { board: Board, log: Log }
  claim @log.leads_to(@board) and @log.has_no_vain_step(@board.amounts, @board.direction)

// A later state of the same revision.
spec fn Revision.follows(self, before: Revision) -> Bool {
  @board.has_input_of(before.board) and @log.spilled == before.log.spilled
}

fn Revision.new(
  capacities: [Int],
  amounts: [Amount],
  direction: Direction,
  order: [Size],
  spilled: [Placement],
) -> Revision {
  from capacities, amounts
  proved require is_valid_input(capacities, amounts) and is_serving_order(order, amounts, direction)
  proved require every index in 0..amounts.size { order.has(index) }
  proved require is_possible(spilled, capacities, amounts, direction)
  claim result.board.capacities == capacities
    and result.board.amounts == amounts
    and result.board.direction == direction
  claim result.log.spilled == spilled

  board = Board.new(capacities, amounts, direction, order, spilled)
  log = Log { spilled: proof_only(spilled), capacities: proof_only(capacities) }
  Revision { board, log }
}

fn Revision.into_rescue(take self) -> Rescue {
  spec board = (old self).board
  spec log = (old self).log
  claim result.moves == log.moves and result.newly_served == log.newly_served
  claim is_sound(result.plan, board.capacities, board.amounts, board.direction)
  claim result.plan.spare == board.rooms.values() and board.is_listed_by(result.plan.placements)
  claim every missed in result.plan.unserved { board.left[missed.amount] > 0 }
  claim every index in 0..board.amounts.size {
    gain_of(log.newly_served, index) >= 0
      and placed_of(result.plan.placements, index) == log.served(index)
      and every period in 0..board.capacities.size {
        placed_at(result.plan.placements, index, period) == log.held(index, period)
      }
  }

  claim total_of(result.plan.placements) == board.total_served()

  plan = @board.plan()
  proof totals_add_up(plan.placements, @board.amounts, @board.left)
  Rescue { plan, moves: @log.moves, newly_served: @log.newly_served }
}

// Gives an amount the room that some moves have freed for it, and lists them and its new part. It
// isn't a method of a revision, since the log is behind the board until this is done.
fn Board.serve(
  edit self,
  index: Size,
  period: Size,
  moves: [Move],
  edit log: Log,
  start: ProofOnly<Board>,
) {
  proved require @comes_from(start, moves) and log.leads_to(start)
  proved require log.has_no_vain_step(@amounts, @direction)
  proved require every move in moves { move.amount != index and move.made_way_for == index }
  proved require index < @amounts.size and period < @capacities.size
  proved require @allows(index, period, min(@rooms.values()[period], @left[index]))
  claim @has_input_of(old self) and @lacking() < (old self).lacking()
  claim log.leads_to(self) and log.spilled == (old log).spilled
  claim log.has_no_vain_step(@amounts, @direction)

  quantity = min(@rooms.at(period), @left[index])
  proof moves_can_be_listed(log, start, moves)
  log.add_moves(moves)
  log.add_gain(index, period, quantity)
  prove gain_of(log.newly_served, index) > 0 by {
    prove gain_of((old log).newly_served, index) >= 0
  }

  @put(index, period, quantity)
}
