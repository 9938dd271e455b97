// Small plans seldom waste enough for a survey to be due, so these make them on purpose.
import random
import ./tests/draw { Mix }

data Input { capacities: List<Int>, amounts: List<Amount> }

fn draw_input(edit rng: random.Rng, divisible_in_4: Int) -> Input {
  period_count = 2 + rng.below(10)
  unit = [4, 12, 1 << 54][rng.below(3)]
  capacities = draw.capacities(period_count, 3 * unit, edit rng)
  mix = Mix {
    most_quantity: 2 * unit - 1,
    most_limit: 1 + rng.below(3),
    divisible_in_100: 25 * divisible_in_4,
  }

  var amounts = draw.amounts(period_count * (2 + rng.below(3)), period_count, mix, edit rng)

  // Small quantities are the commoner.
  for edit amount in amounts { amount.quantity /= 1 + rng.below(2) }
  Input { capacities, amounts }
}

fn revision_of(capacities: [Int], amounts: [Amount], direction: Direction) -> Revision {
  from capacities, amounts

  spilled = spill(capacities, amounts, direction).placements
  Revision.new(capacities, amounts, direction, serving_order(amounts, direction), spilled)
}

fn Revision.played_with(self, surveyor: Surveyor) -> Revision {
  var revision = copy self, shortcuts = Shortcuts { surveyor }
  revision.play_rounds(edit shortcuts)
  revision
}

// The room that chains free in a period, for an amount that isn't placed and never has enough.
fn Board.most_freed(self, period: Size) -> Int {
  var board = copy self, moves = List<Move>()
  _ = board.free_room(@amounts.size - 1, period, edit moves)
  board.rooms.at(period)
}

const giant = Amount { quantity: 1 << 61, home: 0 }

test "no period gets more room than its ceiling, however the rounds go on" (
  seed: u32,
  direction: Direction,
) {
  var rng = random.new(seed)
  for _ in 0..10 {
    input = draw_input(edit rng, rng.below(4))
    amounts = input.amounts + [giant]
    var revision = revision_of(input.capacities, amounts, direction)
    var shortcuts = Shortcuts.new(revision.board)
    shortcuts.surveyor.ceilings = revision.board.survey()
    shortcuts.surveyor.until_survey = Int.max_value()
    for index in copy revision.board.order {
      _ = revision.take_turn(index, edit shortcuts)
      for period, ceiling in shortcuts.surveyor.ceilings.most_freed {
        expect revision.board.most_freed(period) <= ceiling
      }
    }
  }
}

test "if all is divisible, each period can get just its ceiling" (seed: u32, direction: Direction) {
  var rng = random.new(seed)
  input = draw_input(edit rng, 4)
  amounts = input.amounts + [giant]
  board = revision_of(input.capacities, amounts, direction).board
  for period, ceiling in board.survey().most_freed { expect board.most_freed(period) == ceiling }
}

test "a survey after every failure changes no step" (seed: u32, direction: Direction) {
  var rng = random.new(seed)
  for _ in 0..20 {
    input = draw_input(edit rng, rng.below(4))
    start = revision_of(input.capacities, input.amounts, direction)
    surveyor = Surveyor.new(start.board)
    always = start.played_with(Surveyor { ..surveyor, survey_cost: 0, until_survey: 0 })
    without = start.played_with(Surveyor { ..surveyor, until_survey: Int.max_value() })
    expect always.log.moves == without.log.moves
    expect always.log.newly_served == without.log.newly_served
  }
}

// Drawn plans seldom need this. The first amount is stuck until the fourth is served and moves on.
test "ceilings are dropped if newly served work could open room that they don't foresee" {
  amounts = [
    Amount { quantity: 3, home: 0, priority: 5, max_late: 1 },
    Amount { quantity: 5, home: 1, priority: 5, max_late: 2, is_divisible: true },
    Amount { quantity: 8, home: 2, priority: 5, max_late: 1 },
    Amount { quantity: 5, home: 1, priority: 4, max_late: 1 },
    Amount { quantity: 1, home: 2, priority: 3 },
    Amount { quantity: 1, home: 1, priority: 2 },
    Amount { quantity: 3, home: 0, priority: 1 },
  ]

  capacities: List<Int> = [3, 5, 8, 13]
  start = revision_of(capacities, amounts, :later)
  surveyor = Surveyor { ..Surveyor.new(start.board), ceilings: start.board.survey() }
  expect surveyor.ceilings.most_freed[0] == 0
  expect start.played_with(surveyor).board.left.all(quantity => quantity == 0)
}
