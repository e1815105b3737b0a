// Reads a page back, by where things are drawn on it. A square or a box is 100 units wide.
import ./board { Point }
import ./clues { Clue }

// Returns the elements of a group, which are one to a line.
pub fn group(page: Str, id: Str) -> List<Text> {
  (_, some(rest)) = page.cut_text("<g id='{id}'") else return []
  rest.cut_text("</g>").0.lines()[1..].map(line => "{line}")
}

pub fn between(element: Str, opening: Str, closing: Str) -> Text {
  (_, some(rest)) = element.cut_text(opening) else panic("no {opening} in {element}")
  rest.cut_text(closing).0
}

fn number(digits: Str) -> Int { digits.to_int() else panic("{digits} isn't a number") }

fn point_at(x: Str, y: Str) -> Point {
  Point { row: number(y) / 100 - 1, column: number(x) / 100 - 1 }
}

pub fn position(element: Str) -> Point {
  point_at(between(element, " x='", "'"), between(element, " y='", "'"))
}

pub fn numbers(page: Str) -> List<Clue> {
  group(page, "numbers")
    .map(label => Clue { square: position(label), count: number(between(label, ">", "<")) })
}
