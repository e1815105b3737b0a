import ./maker { Grade }
import ./model
import ./reading
import ./sketch

type SmallSide = Int where 2 <= it <= 7  // One more than the default.

test "the page has a box at each place on the border, and each number in its square" (
  side: SmallSide,
  grade: Grade,
  seed: u64,
) {
  puzzle = maker.make(side, grade, seed)
  drawn = puzzle_page(puzzle)
  expect reading.group(drawn, "boxes").map(reading.position) == board.boxes(side)
  expect reading.numbers(drawn) == puzzle.printed
  expect drawn.contains(">{side} × {side} · {grade.name} · no. {seed}<")
}

test "a zero is printed like any other number" {
  expect reading.numbers(puzzle_page(maker.make(6, :easy, 1))).any(clue => clue.count == 0)
}

test "the puzzle's page gives nothing away" {
  drawn = puzzle_page(maker.make(4, :hard, 1))
  expect reading.group(drawn, each("arrows", "highlights", "crosses")).is_empty()
}

test "the key's arrows, followed as they're drawn, give every printed count" (
  side: SmallSide,
  grade: Grade,
  seed: u64,
) {
  puzzle = maker.make(side, grade, seed)
  key = key_page(puzzle)
  aims = reading.arrows(key)
  expect aims.map(aim => Point { row: aim.box.0, column: aim.box.1 }) == board.boxes(side)

  trails = aims.map(aim => model.walk(side, aim.box, aim.step))
  expect trails.all(trail => not trail.is_empty())
  expect reading.numbers(key) == reading.numbers(puzzle_page(puzzle))
  for clue in reading.numbers(key) {
    expect trails.count(trail => model.passes(trail, clue)) == clue.count
  }
}

test "the highlighted numbers alone show that no crossed direction can be right" (
  side: SmallSide,
  grade: Grade,
  seed: u64,
) {
  key = key_page(maker.make(side, grade, seed))
  circled = reading.numbers(key).filter(clue => reading.highlighted(key).has(clue.square))
  expect circled.size == reading.highlighted(key).size and 1 <= circled.size <= 2

  crosses = reading.crosses(key)
  expect not crosses.is_empty()
  for cross in crosses {
    expect not model.can_take(side, cross.box, cross.step, circled)
  }

  for arrow in reading.arrows(key) { expect model.can_take(side, arrow.box, arrow.step, circled) }

  // Two numbers are highlighted only if no number shows anything alone.
  if circled.size == 2 {
    expect model.left_by(:one_at_a_time, side, reading.numbers(key))
      == model.left_by(:one_at_a_time, side, [])
  }
}

test "the key explains each kind of first deduction" {
  expect explain(:one(sketch.numbers("0")[0]))
    == ["Start with the circled 0. No arrow may point through it."]
  expect explain(:one(sketch.numbers("6")[0]))
    == ["Start with the circled 6. Only 6 boxes can point at it, so they all must."]

  pair = sketch.numbers("1../.../..5")
  expect explain(:pair(pair[0], pair[1])) == [
    "Start with the circled 1 and 5. An arrow along their diagonal counts for both,",
    "so their other lines have to make up the difference of 4.",
  ]
  expect reading.caption(key_page(maker.make(6, :easy, 1)))
    == "Start with the circled 0. No arrow may point through it. That rules out each direction marked ×."
}
