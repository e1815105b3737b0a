import ./maker
import ./model
import ./sketch { SmallSide }

test "a box is refused just when its arrow would let single numbers finish a hard grid" (
  side: SmallSide,
  grade: Grade,
  seed: u64,
) {
  set_time_limit(120s)  // The model solves the grid again for each box.
  plain = maker.make(side, grade, seed)
  for at, box in sketch.boxes(side) {
    arrow = plain.answer[at]
    is_refused = grade is :hard and model.finishes(:one_at_a_time, side, plain.printed, arrow)
    expect (plain.with_given(box) is none) == is_refused
    if plain.with_given(box) is some(helped) {
      expect helped.given_arrow() == arrow and Puzzle { ..helped, given: none } == plain
    }
  }
}

test "two boxes would make this hard puzzle easy" {
  puzzle = maker.make(6, :hard, 3)
  expect sketch.boxes(6).filter(box => puzzle.with_given(box) is none)
    == [sketch.box("top3"), sketch.box("bottom3")]
}
