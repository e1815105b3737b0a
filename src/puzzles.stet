// A finished puzzle, whether we made it or somebody typed it, and the rules that every one keeps.
import ./board { Arrow, Side }
import ./clues { Clue, fits, is_unambiguous }
import ./explainer
import ./given_arrow
import ./place { Place }
import ./reasoning { Method, gets_stuck, is_needed, stays_hard }
import ./typed { Grid, Name }

pub table Grade | method: Method {
  easy          | :one_at_a_time
  hard          | :comparing
}

// We made a puzzle that has a seed, and somebody typed one that has a name.
pub type Origin = seed(u64) | name(Name)

pub type Puzzle {
  pub readonly side: Side,
  pub readonly grade: Grade,
  pub readonly origin: Origin,
  pub readonly printed: List<Clue>,
  pub readonly answer: List<Arrow>,
  pub readonly given: Place? = none,  // The box whose arrow is drawn as an example.
}
  // Every box has an arrow that points through a square, and every printed count is exact.
  claim fits(@side, @printed, @answer)
  claim every clue in @printed { board.is_square(@side, clue.square) }
  // No square has two numbers, and the first deduction can go by their order.
  claim clues.is_in_reading_order(@printed)
  // No other set of arrows fits.
  claim every other: List<Arrow> {
    if fits(@side, @printed, other) { other == @answer }
  }
  // One number at a time finishes an easy grid. It can't finish a hard one, but comparing does.
  claim gets_stuck(@side, @printed, :one_at_a_time) == (@grade is :hard)
  claim not gets_stuck(@side, @printed, :comparing)
  // In one that we made, no number can be spared.
  claim if @origin is :seed(_) {
    every clue in @printed { is_needed(@side, @printed, clue, @grade.method) }
  }
  // A given box is on the border, and its arrow never makes a hard grid easy.
  claim if @given is some(box) {
    box.is_on(@side)
      and if @grade is :hard { stays_hard(@side, @printed, @answer[box.position(@side)]) }
  }

pub fn Puzzle.arrow_in(self, box: Place) -> Arrow {
  proved require box.is_on(@side)
  claim @answer.has(result) and box.is_name_of(@side, result.box)

  @answer[box.position(@side)]
}

pub fn Puzzle.given_arrow(self) -> Arrow? {
  claim (result is none) == (@given is none)
  claim if @given is some(box) and result is some(arrow) {
    @answer.has(arrow) and box.is_name_of(@side, arrow.box)
  }

  @arrow_in(try @given)
}

// Returns none if that box's arrow would make a hard grid easy.
pub fn Puzzle.with_given(self, box: Place) -> Puzzle? {
  proved require box.is_on(@side)
  claim (result is none)
    == (@grade is :hard and not stays_hard(@side, @printed, @answer[box.position(@side)]))
  claim if result is some(helped) {
    helped.given == box
      and (helped.side, helped.grade, helped.origin) == (@side, @grade, @origin)
      and helped.printed == @printed
      and helped.answer == @answer
  }

  if @grade is :hard and given_arrow.is_easy_with(@side, @printed, @arrow_in(box)) { return none }
  Puzzle { ..self, given: box }
}

// Whether these are the only arrows that fit, and the grid has this grade.
pub spec fn is_puzzle(side: Side, printed: [Clue], grade: Grade, answer: [Arrow]) -> Bool {
  fits(side, printed, answer)
    and is_unambiguous(side, printed)
    and gets_stuck(side, printed, :one_at_a_time) == (grade is :hard)
    and not gets_stuck(side, printed, :comparing)
}

pub fn from_seed(
  side: Side,
  grade: Grade,
  seed: u64,
  take printed: List<Clue>,
  take answer: List<Arrow>,
) -> Puzzle {
  proved require is_puzzle(side, printed, grade, answer), clues.is_in_reading_order(printed)
  proved require every clue in printed { board.is_square(side, clue.square) }
  proved require every clue in printed { is_needed(side, printed, clue, grade.method) }
  claim result.side == side and result.grade == grade and result.origin == :seed(seed)
  claim result.printed == old printed and result.given is none

  Puzzle { side, grade, origin: :seed(seed), printed, answer }
}

pub fn from_typed(grid: Grid, name: Name, grade: Grade, answer: List<Arrow>) -> Puzzle {
  proved require is_puzzle(grid.side, grid.printed, grade, answer)
  claim result.side == grid.side and result.printed == grid.printed and result.origin == :name(name)
  claim result.given is none

  Puzzle { side: grid.side, grade, origin: :name(name), printed: grid.printed, answer }
}

// So the key always has something to highlight.
pub proof fn has_first_deduction(puzzle: Puzzle) {
  claim explainer.first_deduction(puzzle.side, puzzle.printed, puzzle.given_arrow()) is not none
}
