import random
import ./maker
import ./model
import ./sketch { TinySide }

type MadeSide = Int where 2 <= it <= 9  // One more than is always decided.

fn expect_model_agrees(side: Side, printed: [Clue]) {
  answers = model.count_answers(side, printed, up_to: 2)
  match check(side, printed) {
    :graded(graded) => {
      method: Method = if graded.grade is :hard { :comparing } else { :one_at_a_time }
      expect answers == 1 and model.is_answer(side, printed, graded.answer)
      expect model.finishes(method, side, printed)
      expect model.finishes(:one_at_a_time, side, printed) == (graded.grade is :easy)
      expect graded.comparisons == model.steps(side, printed).count(used => used.size == 2)
      expect graded.spare == printed.filter(clue => {
        model.finishes(method, side, printed.filter(other => other != clue))
      })
    }
    :needs_guessing(answer) => {
      expect answers == 1 and model.is_answer(side, printed, answer)
      expect not model.finishes(:comparing, side, printed)
    }
    :several_answers(first, second) => {
      expect answers == 2 and first != second
      expect model.is_answer(side, printed, first) and model.is_answer(side, printed, second)
    }
    :no_answer => expect answers == 0
    :undecided => panic("a small grid was left undecided")
  }
}

test "the model agrees with the verdict on a careless grid" (side: TinySide, seed: u64) {
  set_time_limit(120s)  // The model solves the grid again for each number.
  expect_model_agrees(side, sketch.careless_numbers(side, seed))
}

test "the model agrees with the verdict on a hard puzzle, after any one square is retyped" {
  set_time_limit(120s)
  puzzle = maker.make(4, :hard, u64(each(1..=3)))
  retyped = clues.count_all(4, puzzle.answer)[each(0..16)]

  // A slip that takes the count out of range leaves the square empty.
  count = Size.of(retyped.count + each(-9, -1, 0, 1))
  printed = board.squares(4).filter_map(square => {
    if square != retyped.square {
      return puzzle.printed.first_where(clue => clue.square == square)
    }

    Clue { square, count: try count }
  })

  expect_model_agrees(4, printed)
}

test "a puzzle that we make checks as its own grade, with its key's arrows and no spare number" (
  side: MadeSide,
  grade: Grade,
  seed: u64,
) {
  set_time_limit(120s)
  puzzle = maker.make(side, grade, seed)
  :graded(graded) = check(side, puzzle.printed) else panic("not graded")
  expect graded.grade == grade and graded.answer == puzzle.answer and graded.spare.is_empty()
  expect (graded.comparisons == 0) == (grade is :easy)
}

test "a large grid has no answer if the solver finds a contradiction" {
  expect check(30, sketch.numbers(each("9", "60"))) is :no_answer
}

type RingCorner = Int where 0 <= it <= 4

// An arrow that meets a ring passes through one of its 1st, 3rd, 5th and 7th squares, and one of
// the other four. So the counts of real arrows can't be met if just one of them is changed.
test "a ring with one slip has no answer, wherever it lies and with a few more numbers" (
  top: RingCorner,
  left: RingCorner,
  seed: u64,
) {
  var rng = random.new(seed)
  ring = sketch.numbers(".00./0..0/0..0/.00.")
    .map(clue => board.Point { row: top + clue.square.row, column: left + clue.square.column })
  counts = sketch.random_counts(8, edit rng)
  var printed = counts.filter(clue => ring.has(clue.square) or rng.chance(0.04))
  expect check(8, printed) is :several_answers(first, second)
    and model.is_answer(8, printed, first)
    and model.is_answer(8, printed, second)

  slipped = ring[rng.below(ring.size)]
  for edit clue in printed {
    if clue.square == slipped { clue.count += 1 }
  }

  expect check(8, printed) is :no_answer
}
