// A plan in which placed work can be taken out of a period and put in another.

part of overflow

// All of the periods that it may use.
fn Amount.whole_reach(self, direction: Direction, period_count: Size) -> Span {
  proved require is_valid_amount(self, period_count)
  claim is_reach(result, self, direction, period_count)

  first: Side = if direction is :later { :home } else { :earlier }
  last: Side = if direction is :earlier { :home } else { :later }
  Span { start: @reach(first, period_count).start, end: @reach(last, period_count).end }
}

spec fn is_reach(span: Span, amount: Amount, direction: Direction, period_count: Int) -> Bool {
  span.start
      == (if direction is :later { amount.home } else { max(amount.home - amount.max_early, 0) })
    and span.end
      == (if direction is :earlier {
        amount.home + 1
      } else {
        min(amount.home + amount.max_late + 1, period_count)
      })
}

type Board {
  capacities: [Int],
  amounts: [Amount],
  direction: Direction,
  reaches: List<Span>,

  // The amounts in order of rank, and each amount's position in that order.
  order: List<Size>,
  ranks: List<Size>,

  periods: List<Shelf>,
  setting: ProofOnly<Setting>,
  rooms: MaxTree,

  // The part of each amount that isn't placed.
  left: List<Int>,
}
  claim is_valid_input(@capacities, @amounts)
  claim @reaches.size == @amounts.size
    and @ranks.size == @amounts.size
    and @left.size == @amounts.size
  claim @periods.size == @capacities.size and @rooms.values().size == @capacities.size
  claim every index, amount in @amounts {
    is_reach(@reaches[index], amount, @direction, @capacities.size)
  }
  claim is_serving_order(@order, @amounts, @direction)
  claim every index, rank in @ranks { rank < @order.size and @order[rank] == index }
  claim every rank, index in @order { @ranks[index] == rank }
  claim @setting.period_count == @capacities.size and @setting.exits.size == @order.size
  claim every index, amount in @amounts {
    is_exit(@setting.exits[@ranks[index]], amount, @reaches[index])
  }
  claim every period, shelf in @periods {
    shelf.period == period
      and shelf.depth == 0
      and shelf.setting == @setting
      and shelf.ranks == Ranks { start: 0, end: @order.size }
  }
  claim every index in 0..@amounts.size {
    every period in 0..@capacities.size {
      @held(index, period) == 0 or @allows(index, period, @held(index, period))
    }
  }
  claim every period, room in @rooms.values() {
    room >= 0 and @periods[period].total() + room == @capacities[period]
  }
  claim every index, amount in @amounts {
    @left[index] >= 0 and held_in_all(@periods, @ranks[index]) + @left[index] == amount.quantity
  }
  claim every index, amount in @amounts {
    amount.is_divisible or @left[index] == 0 or @left[index] == amount.quantity
  }

spec fn held_in_all(periods: [Shelf], rank: Int) -> Int { periods.sum(shelf => shelf.held(rank)) }

// How much of an amount is in a period.
spec fn Board.held(self, index: Int, period: Int) -> Int {
  if 0 <= period < @periods.size and 0 <= index < @ranks.size {
    @periods[period].held(@ranks[index])
  } else {
    0
  }
}

// Whether this much of an amount would be a placement that's allowed, in a period.
spec fn Board.allows(self, index: Size, period: Size, quantity: Int) -> Bool {
  index < @amounts.size
    and period < @capacities.size
    and can_reach(@amounts[index], period, @direction)
    and quantity > 0
    and (@amounts[index].is_divisible or quantity == @amounts[index].quantity)
}

spec fn Board.has_input_of(self, other: Board) -> Bool {
  @capacities == other.capacities
    and @amounts == other.amounts
    and @direction == other.direction
    and @order == other.order
}

fn Board.new(
  capacities: [Int],
  amounts: [Amount],
  direction: Direction,
  order: [Size],
  placements: [Placement],
) -> Board {
  from capacities, amounts
  proved require is_valid_input(capacities, amounts) and is_serving_order(order, amounts, direction)
  proved require every index in 0..amounts.size { order.has(index) }
  proved require every placement in placements {
    is_allowed(placement, amounts, capacities.size, direction)
  }

  proved require every index, amount in amounts { placed_of(placements, index) <= amount.quantity }
  proved require every period, capacity in capacities { load(placements, period) <= capacity }
  claim result.capacities == capacities
    and result.amounts == amounts
    and result.direction == direction
  claim every index, amount in amounts {
    result.left[index] == amount.quantity - placed_of(placements, index)
  }

  claim every period, capacity in capacities {
    result.rooms.values()[period] == capacity - load(placements, period)
  }

  claim every index in 0..amounts.size {
    every period in 0..capacities.size {
      result.held(index, period) == placed_at(placements, index, period)
    }
  }

  var ranks: List<Size> = List.filled(amounts.size, 0)
  for rank, index in order {
    invariant ranks.size == amounts.size
    invariant every done in order[..rank] {
      ranks[done] < order.size and order[ranks[done]] == done
    }

    // Importers need this step. See test/importer.sh.
    prove index < amounts.size
    ranks[index] = rank
  }

  prove every rank, index in order { ranks[index] == rank }
  reaches = amounts.map(amount => amount.whole_reach(direction, capacities.size))
  setting: ProofOnly<Setting> = proof_only(
    Setting {
      period_count: capacities.size,
      exits: order.map(index => amounts[index].exit(reaches[index])),
    }
  )

  all_ranks = Ranks { start: 0, end: order.size }
  var board = Board {
    capacities,
    amounts,
    direction,
    reaches,
    order,
    ranks,
    periods: List.filled_by(capacities.size, period => Shelf { period, ranks: all_ranks, setting }),
    setting,
    rooms: MaxTree.new(capacities),
    left: amounts.map(amount => amount.quantity),
  }

  for at, placement in placements {
    invariant board.capacities == capacities
      and board.amounts == amounts
      and board.direction == direction
    invariant every index, amount in amounts {
      board.left[index] == amount.quantity - placed_of(placements[..at], index)
    }

    invariant every period, capacity in capacities {
      board.rooms.values()[period] == capacity - load(placements[..at], period)
    }

    invariant every index in 0..amounts.size {
      every period in 0..capacities.size {
        board.held(index, period) == placed_at(placements[..at], index, period)
      }
    }

    prove placed_of(placements[..at], placement.amount) + placement.quantity
      <= placed_of(placements, placement.amount)
    prove load(placements[..at], placement.period) + placement.quantity
      <= load(placements, placement.period)
    board.put(placement.amount, placement.period, placement.quantity)
  }

  board
}

fn Board.quantity_in(self, index: Size, period: Size) -> Int {
  proved require index < @amounts.size and period < @capacities.size
  claim result == @held(index, period)

  @periods[period].quantity_of(@ranks[index])
}

fn Board.entry(self, index: Size, quantity: Int) -> Entry {
  proved require index < @amounts.size

  Entry { rank: @ranks[index], quantity, exit: @exit_of(index) }
}

// Places some of what's left of an amount.
fn Board.put(edit self, index: Size, period: Size, quantity: Int) {
  proved require @allows(index, period, quantity)
    and quantity <= min(@left[index], @rooms.values()[period])
  claim @has_input_of(old self)
  claim @left == (old @left).with_item_at(index, (old @left)[index] - quantity)
  claim @rooms.values()
    == (old @rooms).values().with_item_at(period, (old @rooms).values()[period] - quantity)
  claim every other in 0..@amounts.size {
    every place in 0..@capacities.size {
      @held(other, place)
        == (old self).held(other, place)
          + if other == index and place == period { quantity } else { 0 }
    }
  }

  proof held_is_within_totals(self, index, period)
  @periods[period].add(@entry(index, quantity))
  @rooms.subtract(period, quantity)
  @left[index] -= quantity
}

// Takes back some or all of a placement.
fn Board.lift(edit self, index: Size, period: Size, quantity: Int) {
  proved require @allows(index, period, quantity) and quantity <= @held(index, period)
  claim @has_input_of(old self)
  claim @left == (old @left).with_item_at(index, (old @left)[index] + quantity)
  claim @rooms.values()
    == (old @rooms).values().with_item_at(period, (old @rooms).values()[period] + quantity)
  claim every other in 0..@amounts.size {
    every place in 0..@capacities.size {
      @held(other, place)
        == (old self).held(other, place)
          - if other == index and place == period { quantity } else { 0 }
    }
  }

  proof held_is_within_totals(self, index, period)
  _ = @periods[period].remove(@entry(index, quantity))
  @rooms.set(period, @rooms.at(period) + quantity)
  @left[index] += quantity
}

// Whether a move keeps to its amount's reach, and splits it only if that's allowed.
spec fn Board.allows_move(self, move: Move) -> Bool {
  move.from != move.to
    and @allows(move.amount, move.from, move.quantity)
    and @allows(move.amount, move.to, move.quantity)
}

spec fn Board.is_after(self, before: Board, move: Move) -> Bool {
  @has_input_of(before)
    and @left == before.left
    and @rooms.values().size == before.rooms.values().size
    and (every period, room in @rooms.values() {
      room == before.rooms.values()[period] - inflow(move, period)
    })
    and every index in 0..@amounts.size {
      every period in 0..@capacities.size {
        @held(index, period)
          == before.held(index, period)
            + if index == move.amount { inflow(move, period) } else { 0 }
      }
    }
}

fn Board.make(edit self, move: Move) {
  proved require @allows_move(move)
  proved require move.quantity <= min(@held(move.amount, move.from), @rooms.values()[move.to])
  claim @is_after(old self, move)

  @lift(move.amount, move.from, move.quantity)
  @put(move.amount, move.to, move.quantity)
}

// Each placement is all that the board has of its amount in its period.
spec fn Board.is_listed_by(self, placements: [Placement]) -> Bool {
  every placement in placements {
    placement.quantity == @held(placement.amount, placement.period)
  }
}

fn Board.placements(self) -> List<Placement> {
  claim @is_listed_by(result)
  claim every placement in result {
    is_allowed(placement, @amounts, @capacities.size, @direction)
  }

  claim has_no_repeats(result)
  claim is_in_period_order(result)
  claim is_ranked_in_each_period(result, @amounts, @direction)
  claim every index in 0..@amounts.size {
    placed_of(result, index) == held_in_all(@periods, @ranks[index])
  }

  claim every period, shelf in @periods { load(result, period) == shelf.total() }
  claim every index in 0..@amounts.size {
    every period in 0..@capacities.size { placed_at(result, index, period) == @held(index, period) }
  }

  var all = List<Placement>()
  for period in 0..@periods.size {
    invariant every placement in all {
      placement.period < period and is_allowed(placement, @amounts, @capacities.size, @direction)
    }

    invariant every index in 0..@amounts.size {
      placed_of(all, index) == held_in_all(@periods[..period], @ranks[index])
    }

    invariant every index in 0..@amounts.size {
      every each in 0..@capacities.size {
        placed_at(all, index, each) == if each < period { @held(index, each) } else { 0 }
      }
    }

    all.append(@listed_in(period))
  }

  all
}

// A period's placements, with its own amounts before the spilled ones.
fn Board.listed_in(self, period: Size) -> List<Placement> {
  proved require period < @capacities.size
  claim @is_listed_by(result)
  claim every placement in result {
    placement.period == period and is_allowed(placement, @amounts, @capacities.size, @direction)
  }

  claim has_no_repeats(result)
  claim is_ranked_in_each_period(result, @amounts, @direction)
  claim every index in 0..@amounts.size { placed_of(result, index) == @held(index, period) }
  claim every each in 0..@capacities.size {
    load(result, each) == if each == period { @periods[period].total() } else { 0 }
  }

  claim every index in 0..@amounts.size {
    every each in 0..@capacities.size {
      placed_at(result, index, each) == if each == period { @held(index, period) } else { 0 }
    }
  }

  entries = @periods[period].entries()
  prove every at, entry in entries { entry.quantity == @held(@order[entry.rank], period) } by {
    prove every other, each in entries { other == at or each.rank != entry.rank }
    prove held_in(entries, entry.rank) == entry.quantity
  }

  var placements =
    entries.map(entry => Placement { amount: @order[entry.rank], period, quantity: entry.quantity })
  prove every index in 0..@amounts.size {
    placed_of(placements, index) == held_in(entries, @ranks[index])
  } by {
    prove every entry in entries {
      (@order[entry.rank] == index) == (entry.rank == @ranks[index])
    }
  }

  placements.sort_by(placement => @amounts[placement.amount].home != period)
  placements
}

fn Board.plan(self) -> Plan {
  claim is_sound(result, @capacities, @amounts, @direction)
  claim result.spare == @rooms.values() and @is_listed_by(result.placements)
  claim every missed in result.unserved { @left[missed.amount] > 0 }
  claim every index, amount in @amounts {
    placed_of(result.placements, index) + @left[index] == amount.quantity
  }

  claim every index in 0..@amounts.size {
    every period in 0..@capacities.size {
      placed_at(result.placements, index, period) == @held(index, period)
    }
  }

  placements = @placements()
  proof totals_add_up(placements, @amounts, @left)

  unserved = list_unserved(@left, @amounts, @direction, @capacities.size)
  backlog = backlog_of(placements, unserved, @amounts, @direction, @capacities.size)
  Plan { placements, unserved, backlog, spare: @rooms.list() }
}
