import ./board { Point }
import ./maker
import ./model
import ./sketch { SmallSide, TinySide }

test "the first deduction uses one number if it can, and the first in reading order" {
  step = first_deduction(5, sketch.numbers(".3.../...../.7..1/..0../...0.")) else panic("stuck")
  expect step.evidence.numbers() == sketch.numbers("///..0")
  expect step.ruled_out.size == 8
  expect step.ruled_out.all(arrow => arrow.points_through(Point { row: 3, column: 2 }))
}

test "the first deduction compares two numbers if no single one helps" {
  step = first_deduction(5, sketch.numbers(".3.../...../.7..1")) else panic("stuck")
  expect step.evidence.numbers() == sketch.numbers("//.7..1")
  expect step.ruled_out.has(Arrow { box: Point { row: -1, column: 4 }, direction: :south })
}

test "numbers that show nothing give no first deduction" {
  expect first_deduction(5, sketch.numbers(".3.../...../.4..3")) is none
}

test "each step uses the numbers that the model's does" (side: TinySide, seed: u32) {
  set_time_limit(120s)
  for printed in [sketch.exact_numbers(side, seed), maker.make(side, :hard, seed).printed] {
    expect steps(side, printed).map(evidence => evidence.numbers()) == model.steps(side, printed)
  }
}

test "the first step is the first deduction" (side: SmallSide, seed: u32) {
  printed = sketch.exact_numbers(side, seed)
  expect steps(side, printed).first() == first_deduction(side, printed)?.evidence
}
