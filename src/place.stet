// Names a border box as a person does, such as top3.
import ./board { Arrow, Point, Side }

// In the order of `board.boxes`.
pub type Edge = top | bottom | left | right

// Returns this edge's quarter of an answer, in the order that its boxes count.
pub fn Edge.arrows_in(self, answer: [Arrow]) -> [Arrow] {
  side = answer.size / 4
  answer[Int(self) * side..][..side]
}

// Boxes count from left to right, or from top to bottom.
type Number = Int where 1 <= it <= board.max_side

pub type Place { pub readonly edge: Edge, pub readonly number: Number }

pub Place is Shown {
  fn text(self) -> Text { "{@edge.name}{@number}" }
}

pub Place is FromText {
  misfit = "must be top, bottom, left or right and then a number from 1 to the size"

  fn read(text: Str) -> Place? {
    edge = try Edge.all.first_where(edge => text.starts_with(edge.name))
    digits = try text.strip_prefix(edge.name)
    if digits.starts_with("0") { return none }
    Place { edge, number: try Number.of(try digits.parse_digits(10)) }
  }
}

pub fn Place.is_on(self, side: Side) -> Bool { @number <= side }

pub spec fn Place.is_name_of(self, side: Int, box: Point) -> Bool {
  match @edge {
    :top => box.row == -1 and box.column == @number - 1
    :bottom => box.row == side and box.column == @number - 1
    :left => box.column == -1 and box.row == @number - 1
    :right => box.column == side and box.row == @number - 1
  }
}

// Returns the box's position in `board.boxes`.
pub fn Place.position(self, side: Side) -> Size {
  proved require @is_on(side)
  claim result < 4 * side and @is_name_of(side, board.box_at(side, result))

  Int(@edge) * side + @number - 1
}
