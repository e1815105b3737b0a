// Reads a page back, by where things are drawn on it. A square or a box is 100 units wide.
import ./board { Point }
import ./clues { Clue }
import ./model { Aim }

// Returns the elements of a group, which are one to a line.
pub fn group(page: Str, id: Str) -> List<Text> {
  (_, some(rest)) = page.cut_text("<g id='{id}'") else return []
  rest.cut_text("</g>").0.lines()[1..].map(line => "{line}")
}

pub fn between(element: Str, opening: Str, closing: Str) -> Text {
  (_, some(rest)) = element.cut_text(opening) else panic("no {opening} in {element}")
  rest.cut_text(closing).0
}

fn number(digits: Str) -> Int { digits.to_int() else panic("{digits} isn't a number") }

fn point_at(x: Str, y: Str) -> Point {
  Point { row: number(y) / 100 - 1, column: number(x) / 100 - 1 }
}

pub fn position(element: Str) -> Point {
  point_at(between(element, " x='", "'"), between(element, " y='", "'"))
}

pub fn numbers(page: Str) -> List<Clue> {
  group(page, "numbers")
    .map(label => Clue { square: position(label), count: number(between(label, ">", "<")) })
}

pub fn highlighted(page: Str) -> List<Point> {
  group(page, "highlights")
    .map(disc => point_at(between(disc, "cx='", "'"), between(disc, "cy='", "'")))
}

// Returns the boxes whose outline is at least twice as wide as the usual one.
pub fn heavy_boxes(page: Str) -> List<Point> {
  usual = attribute(between(page, "<g id='boxes'", ">"), "stroke-width")
  group(page, "boxes")
    .filter(box => box.contains("stroke-width") and attribute(box, "stroke-width") >= 2.0 * usual)
    .map(position)
}

pub fn translation(element: Str) -> (Int, Int) {
  offsets = between(element, "translate(", ")").words().map(number)
  (offsets[0], offsets[1])
}

pub data Spot { x: F64, y: F64 }

pub fn decimal(digits: Str) -> F64 { digits.to_float() else panic("{digits} isn't a number") }

pub fn attribute(element: Str, name: Str) -> F64 { decimal(between(element, " {name}='", "'")) }

// Returns the corners of a path, before it's moved or turned.
pub fn corners(element: Str) -> List<Spot> {
  var commands = between(element, " d='", "'"), found = List<Spot>()
  for letter in ["M", "L", "H", "V", "h", "v", "Z"] {
    commands = commands.replace(letter, ";{letter} ")
  }

  for command in commands.split(';').list()[1..] {
    pen = found.last() else Spot { x: 0.0, y: 0.0 }
    match command.words().list() {
      ["M" | "L", x, y] => found.push(Spot { x: decimal(x), y: decimal(y) })
      ["H", x] => found.push(Spot { ..pen, x: decimal(x) })
      ["V", y] => found.push(Spot { ..pen, y: decimal(y) })
      ["h", x] => found.push(Spot { ..pen, x: pen.x + decimal(x) })
      ["v", y] => found.push(Spot { ..pen, y: pen.y + decimal(y) })
      ["Z"] => {}
      else => panic("can't read {command}")
    }
  }

  found
}

// Returns an arrow's corners from the middle of its box, once SVG has turned it clockwise.
pub fn outline(shape: Str) -> List<Spot> {
  angle = decimal(between(shape, ") rotate(", ")'")).to_radians()
  corners(shape).map(corner => Spot {
    x: corner.x * angle.cos() - corner.y * angle.sin(),
    y: corner.x * angle.sin() + corner.y * angle.cos(),
  })
}

pub fn is_near(first: F64, second: F64) -> Bool { (first - second).abs() < 0.01 }

// Whether an outline looks like an arrow that points this way. It's the same on both sides, ends in
// one point at the front, and is widest in its front half.
fn points_along(shape: [Spot], step: (Int, Int)) -> Bool {
  (down, right) = (F64(step.0), F64(step.1))
  ahead = shape.map(spot => spot.x * right + spot.y * down)
  aside = shape.map(spot => spot.y * right - spot.x * down)
  tip = ahead.find_max_by(distance => distance) else return false
  barb = aside.find_max_by(distance => distance) else return false
  tail = ahead.min_by(distance => distance) else return false
  for at in 0..shape.size {
    mirrored = List.filled_by(shape.size, other => {
      is_near(ahead[other], ahead[at]) and is_near(aside[other], -aside[at])
    })

    if not mirrored.has(true) { return false }
  }

  ahead.count(distance => is_near(distance, ahead[tip])) == 1
    and aside.count(distance => is_near(distance, aside[barb])) == 1
    and ahead[tip] - ahead[barb] < ahead[barb] - tail
}

// Takes each arrow's direction from the shape that it has on the page.
pub fn arrows(page: Str) -> List<Aim> {
  steps = [(-1, -1), (-1, 0), (-1, 1), (0, -1), (0, 1), (1, -1), (1, 0), (1, 1)]
  group(page, "arrows").map(shape => {
    (x, y) = translation(shape)
    drawn = outline(shape)
    [step] = steps.filter(step => points_along(drawn, step)) else panic("{shape} isn't an arrow")
    Aim { box: (y / 100 - 1, x / 100 - 1), step }
  })
}

pub fn crosses(page: Str) -> List<Aim> {
  group(page, "crosses").map(shape => {
    (x, y) = translation(shape)
    Aim { box: (y / 100 - 1, x / 100 - 1), step: ((y % 100 - 50).sign(), (x % 100 - 50).sign()) }
  })
}

pub fn caption(page: Str) -> Text {
  group(page, "caption").map(line => between(line, ">", "<")).join(" ")
}

// Returns the names of the groups that are moved and scaled with the board, in the order that
// they're painted.
pub fn board_layers(page: Str) -> List<Text> {
  between(page, "<g transform=", "</g>\n</g>")
    .lines()[1..]
    .filter(line => line.starts_with("<g"))
    .map(line => between(line, " id='", "'"))
}

// Returns the top left and bottom right corners of each border box, in the page's own units.
pub fn box_corners(page: Str) -> List<Spot> {
  transform = between(page, "<g transform='", "'")
  (left, top) = translation(transform)
  scale = decimal(between(transform, ") scale(", ")"))
  group(page, "boxes").flat_map(box => {
    x = F64(left) + scale * attribute(box, "x")
    y = F64(top) + scale * attribute(box, "y")
    far = Spot { x: x + scale * attribute(box, "width"), y: y + scale * attribute(box, "height") }
    List.filled(1, Spot { x, y }) + [far]
  })
}
