fn directions_from(side: Side, box: Point) -> List<Direction> {
  arrows_from(side, box).map(arrow => arrow.direction)
}

fn squares_on(side: Side, arrow: Arrow) -> List<(Int, Int)> {
  squares(side)
    .filter(square => arrow.points_through(square))
    .map(square => (Int(square.row), Int(square.column)))
}

test "a box aims straight or diagonally into the grid" {
  expect directions_from(4, Point { row: -1, column: 1 }) == [:south_east, :south, :south_west]
  expect directions_from(4, Point { row: 2, column: 4 }) == [:south_west, :west, :north_west]
}

test "a box next to a corner can't aim past the grid" {
  expect directions_from(4, Point { row: -1, column: 0 }) == [:south_east, :south]
  expect directions_from(4, Point { row: 3, column: -1 }) == [:north_east, :east]
}

test "an arrow points through every square on its line" {
  box = Point { row: -1, column: 1 }
  expect squares_on(4, Arrow { box, direction: :south }) == [(0, 1), (1, 1), (2, 1), (3, 1)]
  expect squares_on(4, Arrow { box, direction: :south_east }) == [(0, 2), (1, 3)]
  expect squares_on(4, Arrow { box, direction: :south_west }) == [(0, 0)]
  expect squares_on(4, Arrow { box, direction: :north }).is_empty()
}

test "a grid has each square once" {
  side: Side = each(2..=7)
  expect Set.of(squares(side)).size == side * side
}

test "two squares share a row, a column, a diagonal or nothing" {
  square = Point { row: 2, column: 2 }
  expect shared_line(square, Point { row: 2, column: 0 }) == :row
  expect shared_line(square, Point { row: 5, column: 2 }) == :column
  expect shared_line(square, Point { row: 0, column: 0 }) == :diagonal
  expect shared_line(square, Point { row: 3, column: 1 }) == :diagonal
  expect shared_line(square, Point { row: 3, column: 4 }) is none
}
