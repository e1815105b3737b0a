import ./board { Side }
import ./maker
import ./model
import ./puzzles { Grade }
import ./reading
import ./sketch { SmallSide, TinySide }

test "the page has a box at each place on the border, and each number in its square" (
  side: SmallSide,
  grade: Grade,
  seed: u64,
) {
  puzzle = maker.make(side, grade, seed)
  drawn = puzzle_page(puzzle)
  expect reading.group(drawn, "boxes").map(reading.position) == board.boxes(side)
  expect reading.numbers(drawn) == puzzle.printed
  expect drawn.contains(">{side} × {side} · {grade.name} · no. {seed}<")
}

test "the board fills the page's width, between the heading and the caption" {
  puzzle = maker.make(each(2..=9), :easy, 1)
  drawn = if each(true, false) { puzzle_page(puzzle) } else { key_page(puzzle) }
  (width, height) = (reading.attribute(drawn, "width"), reading.attribute(drawn, "height"))
  expect drawn.contains(" viewBox='0 0 {width} {height}'")

  corners = reading.box_corners(drawn)
  left = corners.map(corner => corner.x).min_by(x => x) else panic("no boxes")
  right = corners.map(corner => corner.x).max_by(x => x) else panic("no boxes")
  expect 0.0 < left < width / 10.0 and reading.is_near(left, width - right)

  // A text's y is its baseline, and the small print is 15 high.
  heading = drawn.cut_text("<g").0.lines().filter(line => line.starts_with("<text"))
  caption = reading.group(drawn, "caption").map(line => reading.attribute(line, "y"))
  expect heading.size == 2 and not caption.is_empty()
  for corner in corners {
    expect heading.all(line => reading.attribute(line, "y") + 15.0 < corner.y)
    expect caption.all(y => corner.y < y - 15.0 and y + 15.0 < height)
  }
}

test "every layer is scaled with the board, and nothing is painted over a number or an arrow" {
  puzzle = maker.make(4, :hard, 1)
  expect reading.board_layers(puzzle_page(puzzle)) == ["boxes", "grid", "numbers"]
  expect reading.board_layers(key_page(puzzle))
    == ["boxes", "grid", "highlights", "numbers", "arrows", "crosses"]
}

test "the grid's lines and its frame mark off every square" {
  side: Side = each(2..=7)
  var lines = reading.group(puzzle_page(maker.make(side, :easy, 1)), "grid")
  frame = lines.pop() else panic("no grid")
  far = F64(100 * (side + 1))
  expect ["x", "y", "width", "height"].map(name => reading.attribute(frame, name))
    == [100.0, 100.0, far - 100.0, far - 100.0]

  expect lines.size == side - 1
  for at, line in lines {
    edge = F64(100 * (at + 2))
    expect reading.corners(line).map(corner => (corner.x, corner.y))
      == [(edge, 100.0), (edge, far), (100.0, edge), (far, edge)]
  }
}

test "a zero is printed like any other number" {
  expect reading.numbers(puzzle_page(maker.make(6, :easy, 1))).any(clue => clue.count == 0)
}

test "the puzzle's page tells the reader every rule" {
  caption = reading.caption(puzzle_page(maker.make(4, :hard, 1)))
  expect caption.contains(
    each(
      "one arrow in every border box",
      "straight or diagonally into the grid",
      "how many arrows point through its square",
      "through at least one square",
    )
  )
}

test "the puzzle's page gives nothing away" {
  drawn = puzzle_page(maker.make(4, :hard, 1))
  expect reading.group(drawn, each("arrows", "highlights", "crosses")).is_empty()
}

test "the key's arrows, followed as they're drawn, give every printed count" (
  side: SmallSide,
  grade: Grade,
  seed: u64,
) {
  puzzle = maker.make(side, grade, seed)
  key = key_page(puzzle)
  aims = reading.arrows(key)
  expect aims.map(aim => Point { row: aim.box.0, column: aim.box.1 }) == board.boxes(side)

  trails = aims.map(aim => model.walk(side, aim.box, aim.step))
  expect trails.all(trail => not trail.is_empty())
  expect reading.numbers(key) == reading.numbers(puzzle_page(puzzle))
  for clue in reading.numbers(key) {
    expect trails.count(trail => model.passes(trail, clue)) == clue.count
  }
}

test "an arrow's outline points its way, and fills most of its box without leaving it" {
  direction = each(board.Direction.all)
  box = Point { row: -1, column: 1 }
  shape = arrows([Arrow { box, direction }]).xml()
  expect reading.arrows(shape)
    == [model.Aim { box: (-1, 1), step: (direction.down, direction.right) }]

  frame = box_shape(box).xml()
  (left, top) = (reading.attribute(frame, "x"), reading.attribute(frame, "y"))
  (width, height) = (reading.attribute(frame, "width"), reading.attribute(frame, "height"))
  path = reading.group(shape, "arrows")[0]
  (x, y) = reading.translation(path)
  expect (F64(x), F64(y)) == (left + width / 2.0, top + height / 2.0)

  corners = reading.outline(path)
  expect corners.all(corner => corner.x.abs() < width / 2.0 and corner.y.abs() < height / 2.0)
  expect corners.any(corner => corner.x.hypot(corner.y) > width / 3.0)
}

test "a cross is two slanting strokes that stay in its box" {
  box = Point { row: -1, column: 1 }
  drawn = crosses([Arrow { box, direction: each(board.Direction.all) }]).xml()
  path = reading.group(drawn, "crosses")[0]
  [a, b, c, d] = reading.corners(path) else panic("not two strokes")
  expect a.x == -b.x and a.y == -b.y and c.x == -d.x and c.y == -d.y
  expect a.x.abs() == a.y.abs() and a.x.abs() >= 5.0 and a.x * a.y == -c.x * c.y

  (x, y) = reading.translation(path)
  reach = reading.attribute(box_shape(box).xml(), "width") / 2.0 - a.x.abs()
  expect F64(x - 250).abs() < reach and F64(y - 50).abs() < reach
}

test "the highlighted numbers alone show that no crossed direction can be right" (
  side: SmallSide,
  grade: Grade,
  seed: u64,
) {
  key = key_page(maker.make(side, grade, seed))
  circled = reading.numbers(key).filter(clue => reading.highlighted(key).has(clue.square))
  expect circled.size == reading.highlighted(key).size and 1 <= circled.size <= 2

  crosses = reading.crosses(key)
  expect not crosses.is_empty()
  for cross in crosses {
    expect not model.can_take(side, cross.box, cross.step, circled)
  }

  for arrow in reading.arrows(key) { expect model.can_take(side, arrow.box, arrow.step, circled) }

  // Two numbers are highlighted only if no number shows anything alone.
  if circled.size == 2 {
    expect model.left_by(:one_at_a_time, side, reading.numbers(key))
      == model.left_by(:one_at_a_time, side, [])
  }
}

test "the key circles, crosses and describes the whole of the first deduction" (
  side: SmallSide,
  grade: Grade,
  seed: u64,
) {
  puzzle = maker.make(side, grade, seed)
  key = key_page(puzzle)
  first = explainer.first_deduction(side, puzzle.printed) else panic("stuck")
  circled = first.evidence.numbers()
  expect reading.highlighted(key) == circled.map(clue => clue.square)
  expect Set.of(reading.crosses(key)) == model.aims(first.ruled_out)

  counts = circled.map(clue => "{clue.count}").join(" and ")
  expect reading.caption(key).starts_with("Start with the circled {counts}.")
  if circled is [clue] and clue.count > 0 {
    expect reading.caption(key).contains("Only {model.boxes_that_reach(side, clue)} boxes can")
  }
}

test "the key explains each kind of first deduction" {
  expect explain(:one(sketch.numbers("0")[0]))
    == ["Start with the circled 0. No arrow may point through it."]
  expect explain(:one(sketch.numbers("6")[0]))
    == ["Start with the circled 6. Only 6 boxes can point at it, so they all must."]

  pair = sketch.numbers("1../.../..5")
  expect explain(:pair(pair[0], pair[1])) == [
    "Start with the circled 1 and 5. An arrow along their diagonal counts for both,",
    "so their other lines have to make up the difference of 4.",
  ]
  (in_row, in_column) = (sketch.numbers("7.1"), sketch.numbers("7/1"))
  expect explain(:pair(in_row[0], in_row[1])).join(" ").contains("their row counts")
  expect explain(:pair(in_column[0], in_column[1])).join(" ").contains("their column counts")
  expect explain(:pair(in_row[0], in_row[1]))[1].ends_with("difference of 6.")
  expect reading.caption(key_page(maker.make(6, :easy, 1)))
    == "Start with the circled 0. No arrow may point through it. That rules out each direction marked ×."
}

test "a given arrow is the only one on the page, and is the key's, in a heavy box on both" (
  side: SmallSide,
  grade: Grade,
  seed: u64,
  choice: u8,
) {
  at = choice % (4 * side)
  plain = maker.make(side, grade, seed)
  puzzle = plain.with_given(sketch.boxes(side)[at]) else return
  (drawn, key) = (puzzle_page(puzzle), key_page(puzzle))
  expect reading.arrows(key) == reading.arrows(key_page(plain))
  expect reading.arrows(drawn) == [reading.arrows(key)[at]]
  expect reading.board_layers(drawn) == ["boxes", "grid", "numbers", "arrows"]
  for shown in [drawn, key] {
    expect reading.heavy_boxes(shown) == [board.boxes(side)[at]]
    expect reading.group(shown, "boxes").map(reading.position) == board.boxes(side)
    expect reading.numbers(shown) == plain.printed
  }

  expect reading.caption(drawn)
    == reading.caption(puzzle_page(plain)) + " One arrow has been drawn for you."
  for shown in [puzzle_page(plain), key_page(plain)] {
    expect reading.heavy_boxes(shown).is_empty()
  }
}

test "the key's first deduction starts from the given arrow, and its words are true" (
  side: TinySide,
  grade: Grade,
  seed: u64,
  choice: u8,
) {
  set_time_limit(120s)
  at = choice % (4 * side)
  puzzle = maker.make(side, grade, seed).with_given(sketch.boxes(side)[at]) else return
  key = key_page(puzzle)
  circled = model.steps(side, puzzle.printed, puzzle.answer[at])[0]
  expect reading.highlighted(key) == circled.map(clue => clue.square)

  given = reading.arrows(key)[at]
  expect not reading.crosses(key).is_empty()
  expect reading.crosses(key).all(cross => cross.box != given.box)
  if circled is [clue] and clue.count > 0 {
    if clue.count == 1 and model.passes(model.walk(side, given.box, given.step), clue) {
      expect reading.caption(key).contains("The given arrow points through it")
    } else {
      reaching = model.boxes_that_reach(side, clue, puzzle.answer[at])
      expect reading.caption(key).contains("Only {reaching} boxes can")
    }
  }
}

test "the key doesn't open with a step that the given arrow has already taken" {
  plain = maker.make(6, :hard, 11)
  left3 = (2, -1)
  expect reading.crosses(key_page(plain)).all(cross => cross.box == left3)

  key = key_page(plain.with_given(sketch.box("left3")) else panic("refused"))
  expect reading.crosses(key).any(cross => cross.box != left3)
  expect reading.caption(key)
    == "Start with the circled 1. The given arrow points through it, so no other may. That rules out each direction marked ×."
}
