// Reads a page back, by where things are drawn on it. A square or a box is 100 units wide.
import ./board { Point }
import ./clues { Clue }
import ./model { Aim }

// Returns the elements of a group, which are one to a line.
pub fn group(page: Str, id: Str) -> List<Text> {
  (_, some(rest)) = page.cut_text("<g id='{id}'") else return []
  rest.cut_text("</g>").0.lines()[1..].map(line => "{line}")
}

pub fn between(element: Str, opening: Str, closing: Str) -> Text {
  (_, some(rest)) = element.cut_text(opening) else panic("no {opening} in {element}")
  rest.cut_text(closing).0
}

fn number(digits: Str) -> Int { digits.to_int() else panic("{digits} isn't a number") }

fn point_at(x: Str, y: Str) -> Point {
  Point { row: number(y) / 100 - 1, column: number(x) / 100 - 1 }
}

pub fn position(element: Str) -> Point {
  point_at(between(element, " x='", "'"), between(element, " y='", "'"))
}

pub fn numbers(page: Str) -> List<Clue> {
  group(page, "numbers")
    .map(label => Clue { square: position(label), count: number(between(label, ">", "<")) })
}

pub fn highlighted(page: Str) -> List<Point> {
  group(page, "highlights")
    .map(disc => point_at(between(disc, "cx='", "'"), between(disc, "cy='", "'")))
}

fn translation(element: Str) -> (Int, Int) {
  offsets = between(element, "translate(", ")").words().map(number)
  (offsets[0], offsets[1])
}

// An arrow's outline points up, and SVG turns it clockwise.
pub fn arrows(page: Str) -> List<Aim> {
  group(page, "arrows").map(shape => {
    (x, y) = translation(shape)
    angle = F64(number(between(shape, "rotate(", ")"))).to_radians()
    step = ((-angle.cos()).round().to_int_clamped(-1, 1), angle.sin().round().to_int_clamped(-1, 1))
    Aim { box: (y / 100 - 1, x / 100 - 1), step }
  })
}

pub fn crosses(page: Str) -> List<Aim> {
  group(page, "crosses").map(shape => {
    (x, y) = translation(shape)
    Aim { box: (y / 100 - 1, x / 100 - 1), step: ((y % 100 - 50).sign(), (x % 100 - 50).sign()) }
  })
}

pub fn caption(page: Str) -> Text {
  group(page, "caption").map(line => between(line, ">", "<")).join(" ")
}
