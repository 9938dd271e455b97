// The rounds seldom leave a plan in which parts join and then return again, or overtake each other.
// So this starts from work that's scattered at random, and compares with plain passes over a board.
import random
import ./tests/draw { Mix }

fn Board.scatter(edit self, edit rng: random.Rng) {
  for _ in 0..4 * @amounts.size {
    index = rng.below(@amounts.size)
    reach = @reaches[index]
    period = reach.start + rng.below(reach.end - reach.start)
    most = if @amounts[index].is_divisible { 1 + rng.below(3) } else { @left[index] }
    quantity = min(most, @left[index])
    if 0 < quantity <= @rooms.at(period) { @put(index, period, quantity) }
  }
}

fn Board.plain_pass(edit self, edit moves: List<Move>) -> Bool {
  move_count = moves.size
  for index in copy @order {
    choices = @own_order(index).periods()
    for at, from in choices {
      quantity = @listed_in(from).first_where(each => each.amount == index)?.quantity else continue
      to = choices[..at].first_where(period => @rooms.at(period) >= quantity) else continue
      move = Move { amount: index, from, to, quantity, made_way_for: index }
      @make(move)
      moves.push(move)
    }
  }

  moves.size > move_count
}

fn Board.serve_plainly(edit self, moves_before: Size) -> List<NewlyServed> {
  var gains = List<NewlyServed>()
  for index in copy @order {
    for period in @own_order(index).periods() {
      if @left[index] > 0 and @rooms.at(period) >= @amounts[index].smallest_part() {
        quantity = min(@left[index], @rooms.at(period))
        @put(index, period, quantity)
        gains.push(NewlyServed { amount: index, period, quantity, moves_before })
      }
    }
  }

  gains
}

test "scattered work returns as it does in plain passes" (seed: u32, direction: Direction) {
  var rng = random.new(seed)
  for _ in 0..10 {
    period_count = 2 + rng.below(20)
    capacities = draw.capacities(period_count, 10, edit rng)
    mix = Mix { most_quantity: 9, most_limit: 1 + rng.below(period_count), divisible_in_100: 67 }
    amounts = draw.amounts(1 + rng.below(period_count), period_count, mix, edit rng)

    var start = Board.new(capacities, amounts, direction, serving_order(amounts, direction), [])
    start.scatter(edit rng)

    var plain = copy start, moves = List<Move>()
    while plain.plain_pass(edit moves) {}
    gains = plain.serve_plainly(moves.size)

    log = Log { spilled: proof_only(start.placements()), capacities: proof_only(capacities) }
    var revision = Revision { board: start, log }
    revision.make_returns()
    revision.serve_leftovers()
    expect revision.log.moves == moves and revision.log.newly_served == gains
    expect revision.board.plan() == plain.plan()
  }
}
