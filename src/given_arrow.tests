import ./board { Point }
import ./explainer
import ./maker
import ./model
import ./sketch { TinySide }

test "a given arrow can use up a 1, which shows nothing without it" {
  printed = sketch.numbers("...../...../..1..")
  given = Arrow { box: Point { row: -1, column: 2 }, direction: :south }
  expect explainer.first_deduction(5, printed) is none

  step = explainer.first_deduction(5, printed, given) else panic("stuck")
  expect step.ruled_out.size == 3 and not step.ruled_out.has(given)
  expect step.ruled_out.all(arrow => arrow.points_through(Point { row: 2, column: 2 }))
}

test "from a given arrow, the solver begins and ends as the model does" (
  side: TinySide,
  seed: u32,
  box: u8,
) {
  set_time_limit(120s)
  puzzle = maker.make(side, :hard, seed)
  given = puzzle.answer[box % (4 * side)]
  first = explainer.first_deduction(side, puzzle.printed, given) else panic("stuck")
  expect first.evidence.numbers() == model.steps(side, puzzle.printed, given)[0]
  expect is_easy_with(side, puzzle.printed, given)
    == model.finishes(:one_at_a_time, side, puzzle.printed, given)
}
