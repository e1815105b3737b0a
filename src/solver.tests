import ./board { Direction, Point }
import ./model
import ./sketch { SmallSide }

fn directions_at(choices: Choices, box: Point) -> List<Direction> {
  choices.flat_map(arrows => arrows.filter(arrow => arrow.box == box)).map(arrow => arrow.direction)
}

test "a zero turns every arrow away" {
  left = deduce(3, sketch.numbers(".../.0./..."), :one_at_a_time)
  expect directions_at(left, Point { row: -1, column: 1 }) == [:south_east, :south_west]
  expect directions_at(left, Point { row: -1, column: 0 }) == [:south_east, :south]
}

test "a number that needs every box that can reach it gets them all" {
  left = deduce(3, sketch.numbers("6../.../..."), :one_at_a_time)
  expect directions_at(left, Point { row: -1, column: 1 }) == [:south_west]
  expect directions_at(left, Point { row: 3, column: 0 }) == [:north]
}

test "one number leads to the next, until the grid is solved" {
  printed = sketch.numbers("6./.2")
  expect model.count_answers(2, printed) == 1
  expect solves(2, printed, :one_at_a_time)
}

test "the solver doesn't choose between two answers" {
  printed = sketch.numbers("33/33")
  expect model.count_answers(2, printed) > 1
  expect not solves(2, printed, each(Method.all))
}

test "trial and error counts every answer" {
  // Each of the 8 boxes has two arrows, and 6 of those boxes have one that passes a given corner.
  expect model.count_answers(2, []) == 256
  expect model.count_answers(2, sketch.numbers("3./..")) == 4 * 20
  expect model.count_answers(2, [], up_to: 2) == 2
}

test "numbers that contradict each other aren't solved" {
  printed = sketch.numbers("60/..")
  expect model.count_answers(2, printed) == 0
  expect not solves(2, printed, each(Method.all))
}

test "the solver leaves the same arrows as the model" (side: SmallSide, method: Method, seed: u32) {
  printed = sketch.exact_numbers(side, seed)
  left = deduce(side, printed, method).flat_map(arrows => arrows)
  expect model.aims(left) == model.left_by(method, side, printed)
  expect model.aims(left).size == left.size
}

test "comparing two numbers in a row shows what neither does alone" {
  // The 7 needs six more than the 1, and only six boxes can reach it from outside the row.
  printed = sketch.numbers("...../...../.7..1/...../.....")
  expect deduce(5, printed, :one_at_a_time) == all_choices(5)

  left = deduce(5, printed, :comparing)
  expect directions_at(left, Point { row: -1, column: 1 }) == [:south]
  expect directions_at(left, Point { row: -1, column: 4 }) == [:south_west]
  expect directions_at(left, Point { row: 2, column: -1 }) == [:north_east, :east, :south_east]
}

test "a grid that the solver finishes has one answer by trial and error" (seed: u32) {
  printed = sketch.exact_numbers(3, seed)
  if solves(3, printed, :comparing) { expect model.count_answers(3, printed) == 1 }
}

test "the solver stops only when no number or pair shows any more" (side: SmallSide, seed: u32) {
  printed = sketch.exact_numbers(side, seed)
  var left = deduce(side, printed, :comparing)
  for evidence in singles(printed) + pairs(printed) {
    expect not narrowing.narrow(edit left, evidence)
  }
}
