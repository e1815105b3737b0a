// The geometry of a board: a grid of squares, and the boxes around its edge.

pub const min_side = 2   // A grid of one square needs no numbers, so it's no puzzle.
pub const max_side = 30  // The magazine needs none that's larger.
pub type Side = Int where min_side <= it <= max_side

// Squares count from 0 at the top left, so a border box has a row or a column of -1 or `side`.
type Coordinate = Int where -1 <= it <= max_side
pub data Point { row: Coordinate, column: Coordinate }

pub table Direction | down: Int | right: Int | degrees: Int {
  north             | -1        | 0          | 0
  north_east        | -1        | 1          | 45
  east              | 0         | 1          | 90
  south_east        | 1         | 1          | 135
  south             | 1         | 0          | 180
  south_west        | 1         | -1         | 225
  west              | 0         | -1         | 270
  north_west        | -1        | -1         | 315
}

pub data Arrow { box: Point, direction: Direction }

pub spec fn is_square(side: Int, point: Point) -> Bool {
  0 <= point.row < side and 0 <= point.column < side
}

// The four corners aren't boxes.
pub spec fn is_box(side: Int, point: Point) -> Bool {
  (0 <= point.row < side and (point.column == -1 or point.column == side))
    or (0 <= point.column < side and (point.row == -1 or point.row == side))
}

spec fn lands_on(arrow: Arrow, steps: Int, point: Point) -> Bool {
  point.row == arrow.box.row + steps * arrow.direction.down
    and point.column == arrow.box.column + steps * arrow.direction.right
}

pub spec fn enters_grid(side: Int, arrow: Arrow) -> Bool {
  any point: Point { is_square(side, point) and arrow.points_through(point) }
}

pub fn Arrow.points_through(self, point: Point) -> Bool {
  claim result == any steps: Int { steps >= 1 and lands_on(self, steps, point) }

  down = point.row - @box.row
  right = point.column - @box.column
  distance = max(down.abs(), right.abs())
  prove lands_on(self, distance, point)
    == (down == distance * @direction.down and right == distance * @direction.right)
  distance > 0 and down == distance * @direction.down and right == distance * @direction.right
}

pub type Line = row | column | diagonal

pub spec fn are_on(line: Line, first: Point, second: Point) -> Bool {
  match line {
    :row => first.row == second.row
    :column => first.column == second.column
    :diagonal => first.row - first.column == second.row - second.column
      or first.row + first.column == second.row + second.column
  }
}

pub spec fn are_in_line(first: Point, second: Point) -> Bool {
  are_on(:row, first, second) or are_on(:column, first, second) or are_on(:diagonal, first, second)
}

// Returns the line that two different squares are both on, if there is one.
pub fn shared_line(first: Point, second: Point) -> Line? {
  claim (result is not none) == are_in_line(first, second)
  claim if result is some(line) { are_on(line, first, second) }

  down = second.row - first.row
  right = second.column - first.column
  if down == 0 { return :row }
  if right == 0 { return :column }
  if down.abs() == right.abs() { :diagonal } else { none }
}

pub spec fn comes_before(first: Point, second: Point) -> Bool {
  first.row < second.row or (first.row == second.row and first.column < second.column)
}

// Returns the squares in reading order.
pub fn squares(side: Side) -> List<Point> {
  claim every point in result { is_square(side, point) }
  claim result.size == side * side
  claim every i in 0..result.size {
    every j in 0..i { comes_before(result[j], result[i]) }
  }

  List.filled_by(side * side, at => Point { row: at / side, column: at % side })
}

// Returns the boxes along the top, the bottom, the left and the right, in that order.
pub fn boxes(side: Side) -> List<Point> {
  claim result.size == 4 * side and every at, box in result { box == box_at(side, at) }
  claim every point: Point { result.has(point) == is_box(side, point) }
  claim every i in 0..result.size {
    every j in 0..i { result[i] != result[j] }
  }

  border = List.filled_by(4 * side, at => box_at(side, at))
  prove every point: Point {
    if is_box(side, point) { border[box_index(side, point)] == point }
  }

  border
}

spec fn box_index(side: Int, box: Point) -> Int {
  if box.row == -1 { return box.column }
  if box.row == side { return side + box.column }
  if box.column == -1 { 2 * side + box.row } else { 3 * side + box.row }
}

pub fn box_at(side: Side, at: Int) -> Point {
  require 0 <= at < 4 * side

  if at < side {
    Point { row: -1, column: at }
  } else if at < 2 * side {
    Point { row: side, column: at - side }
  } else if at < 3 * side {
    Point { row: at - 2 * side, column: -1 }
  } else {
    Point { row: at - 3 * side, column: side }
  }
}

// Returns the arrows that a box may take: three, or two if it's next to a corner.
pub fn arrows_from(side: Side, box: Point) -> List<Arrow> {
  proved require is_box(side, box)
  claim every arrow: Arrow {
    result.has(arrow) == (arrow.box == box and enters_grid(side, arrow))
  }

  claim result.size >= 2
  claim every i in 0..result.size {
    every j in 0..i { result[i] != result[j] }
  }

  Direction.all
    .map(direction => Arrow { box, direction })
    .filter(arrow => starts_inward(side, arrow))
}

fn starts_inward(side: Side, arrow: Arrow) -> Bool {
  claim if is_box(side, arrow.box) { result == enters_grid(side, arrow) }

  row = arrow.box.row + arrow.direction.down
  column = arrow.box.column + arrow.direction.right
  if not (0 <= row < side and 0 <= column < side) { return false }
  spec first = Point { row, column }
  prove is_square(side, first) and arrow.points_through(first)
  true
}
