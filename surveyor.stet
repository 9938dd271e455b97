// Keeps the ceilings true, and decides when it's worth surveying the board for tighter ones.
//
// It surveys whenever failed attempts have taken about as long as a survey does. So plans with few
// failures don't pay for surveys, and no plan spends much more on them than it had wasted. Times
// are rough guesses, counted in moves. They only affect speed, since the ceilings are true at all
// times.

part of overflow

// How many periods a search for a chain gets through, in the time that a move takes.
const periods_searched_per_move = 4

// The same for the spans that `least_slack` tries, which take just a few additions each.
const spans_surveyed_per_move = 64

type Surveyor { ceilings: Ceilings, survey_cost: i128, until_survey: i128 }

fn Surveyor.new(board: Board) -> Surveyor {
  claim result.ceilings.most_freed.size == board.capacities.size

  ceilings = Ceilings.of_capacities(board.capacities)
  survey_cost = board.survey_cost()
  Surveyor { ceilings, survey_cost, until_survey: survey_cost }
}

// Goes back to the loosest ceilings, if the last survey didn't foresee this work.
fn Surveyor.note_served(edit self, board: Board, index: Size, period: Size) {
  proved require @ceilings.most_freed.size == board.capacities.size
  proved require index < board.amounts.size and period < board.capacities.size
  claim @ceilings.most_freed.size == board.capacities.size

  if not @ceilings.allow(board.exit_of(index), period) {
    @ceilings = Ceilings.of_capacities(board.capacities)
  }
}

// Counts the time that an attempt has wasted, and surveys the board if that's due.
fn Surveyor.note_failure(edit self, board: Board, failure: Failure) {
  proved require failure.searched.start <= failure.searched.end
  proved require @ceilings.most_freed.size == board.capacities.size
  claim @ceilings.most_freed.size == board.capacities.size

  // The attempt itself counts as a move, and each of its moves was made and then taken back.
  searched = failure.searched.end - failure.searched.start
  waste = 1 + 2 * failure.moves.size + searched / periods_searched_per_move
  if waste < @until_survey {
    @until_survey -= waste
  } else {
    @ceilings = board.survey()
    @until_survey = @survey_cost
  }
}

// Besides trying its spans, a survey takes about a move's time for each amount and each period.
fn Board.survey_cost(self) -> i128 {
  var spans = i128(0)
  for start, end in @stretch_ends() { spans += end - start }
  spans / spans_surveyed_per_move + @amounts.size + @capacities.size
}
