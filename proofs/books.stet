// Shows that a board's sums add up, and that its moves can be taken back.

part of overflow

proof fn held_is_within_totals(board: Board, index: Size, period: Size) {
  require index < board.amounts.size and period < board.capacities.size
  claim 0 <= board.held(index, period) <= held_in_all(board.periods, board.ranks[index])
  claim board.held(index, period) <= board.periods[period].total()

  prove every shelf in board.periods { 0 <= shelf.held(board.ranks[index]) <= shelf.total() } by {
    held_is_within_shelf(shelf, board.ranks[index])
  }
}

// The parts of each amount add up, and so do those of all of them.
proof fn totals_add_up(placements: [Placement], amounts: [Amount], left: [Int]) {
  require left.size == amounts.size
    and every placement in placements { placement.amount < amounts.size }
  require every index, amount in amounts {
    placed_of(placements, index) + left[index] == amount.quantity
  }

  claim total_of(placements) + left.sum() == amounts.sum(amount => amount.quantity)

  prove every count in 0..=amounts.size {
    placements.sum(placement => if placement.amount < count { placement.quantity } else { 0 })
        + left[..count].sum()
      == amounts[..count].sum(amount => amount.quantity)
  }
}

proof fn one_more_move(start: Board, before: Board, after: Board, moves: [Move], move: Move) {
  require before.comes_from(start, moves)
    and before.allows_move(move)
    and after.is_after(before, move)
  claim after.comes_from(start, moves + [move])
}

proof fn last_move_can_be_undone(start: Board, board: Board, moves: [Move]) {
  require moves.size > 0 and board.comes_from(start, moves)

  spec move = moves[moves.size - 1]
  claim board.allows_move(move)
  claim move.quantity <= min(board.held(move.amount, move.to), board.rooms.values()[move.from])
}

proof fn one_move_less(start: Board, before: Board, after: Board, moves: [Move]) {
  require moves.size > 0 and before.comes_from(start, moves)

  spec move = moves[moves.size - 1]

  require before.is_after(after, move)

  claim after.comes_from(start, moves[..moves.size - 1])
}

// Moves that a board has made can be carried out, after the steps that led to it.
proof fn moves_can_be_listed(log: Log, start: Board, moves: [Move]) {
  require log.leads_to(start) and start.can_go_back(moves)
  require every move in moves { start.allows_move(move) }
  require every period, room in start.rooms.values() { room >= load_moved_in(moves, period) }
  require every index in 0..start.amounts.size {
    every period in 0..start.capacities.size {
      start.held(index, period) + moved_in(moves, index, period) >= 0
    }
  }

  claim can_be_carried_out(log.spilled, log.capacities, log.moves + moves, log.newly_served)
  decreases moves.size

  if moves.last() is some(move) {
    earlier = moves[..moves.size - 1]
    moves_can_be_listed(log, start, earlier)
    move_can_be_listed(log, earlier, move)
  }
}

proof fn move_can_be_listed(log: Log, earlier: [Move], move: Move) {
  require can_be_carried_out(log.spilled, log.capacities, log.moves + earlier, log.newly_served)
  require move.from != move.to and move.to < log.capacities.size and move.quantity > 0
  require move.quantity
    <= log.held(move.amount, move.from) + moved_in(earlier, move.amount, move.from)
  require move.quantity <= log.spare(move.to) - load_moved_in(earlier, move.to)

  spec all = log.moves + earlier + [move]
  claim can_be_carried_out(log.spilled, log.capacities, all, log.newly_served)
}
