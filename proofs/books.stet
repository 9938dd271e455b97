// Shows that a board's sums add up, and that its moves can be taken back.

part of overflow

proof fn held_is_within_totals(board: Board, index: Size, period: Size) {
  require index < board.amounts.size and period < board.capacities.size
  claim 0 <= board.held(index, period) <= placed_in_all(board.periods, index)
  claim board.held(index, period) <= total_of(board.periods[period])
}

// The parts of each amount add up, and so do those of all of them.
proof fn totals_add_up(placements: [Placement], amounts: [Amount], left: [Int]) {
  require left.size == amounts.size and every part in placements { part.amount < amounts.size }
  require every index, amount in amounts {
    placed_of(placements, index) + left[index] == amount.quantity
  }

  claim total_of(placements) + left.sum() == amounts.sum(amount => amount.quantity)

  prove every count in 0..=amounts.size {
    placements.sum(part => if part.amount < count { part.quantity } else { 0 })
        + left[..count].sum()
      == amounts[..count].sum(amount => amount.quantity)
  }
}

proof fn one_more_move(start: Board, before: Board, after: Board, moves: [Move], move: Move) {
  require before.comes_from(start, moves)
    and before.allows_move(move)
    and after.is_after(before, move)
  claim after.comes_from(start, moves + [move])

  held_is_within_totals(before, move.amount, move.to)
  prove (moves + [move])[..moves.size] == moves
}

proof fn last_move_can_be_undone(start: Board, board: Board, moves: [Move]) {
  require moves.size > 0 and board.comes_from(start, moves)

  spec move = moves[moves.size - 1]
  claim board.allows_move(move)
  claim move.quantity <= min(board.held(move.amount, move.to), board.spare[move.from])
}

proof fn one_move_less(start: Board, before: Board, after: Board, moves: [Move]) {
  require moves.size > 0 and before.comes_from(start, moves)

  spec move = moves[moves.size - 1]

  require before.is_after(after, move)

  claim after.comes_from(start, moves[..moves.size - 1])
}
