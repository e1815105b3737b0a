import ./maker { Grade }
import ./reading

type SmallSide = Int where 2 <= it <= 5

test "the page has a box at each place on the border, and each number in its square" (
  side: SmallSide,
  grade: Grade,
  seed: u64,
) {
  puzzle = maker.make(side, grade, seed)
  drawn = puzzle_page(puzzle)
  expect reading.group(drawn, "boxes").map(reading.position) == board.boxes(side)
  expect reading.numbers(drawn) == puzzle.printed
  expect drawn.contains(">{side} × {side} · {grade.name} · no. {seed}<")
}

test "a zero is printed like any other number" {
  expect reading.numbers(puzzle_page(maker.make(6, :easy, 1))).any(clue => clue.count == 0)
}
