import random
import ./sketch

test "a row has a digit or a dot for each square, with one space between them" {
  expect rows(3, sketch.numbers("2.0/.../.84")) == ["2 . 0", ". . .", ". 8 4"]
}

test "a grid of any size reads back as it was written" (side: Side, seed: u64) {
  var rng = random.new(seed)
  printed = board.squares(side)
    .map(square => Clue { square, count: rng.below(10) })
    .filter(_ => rng.chance(0.5))
  expect parse(rows(side, printed).join("\n")) == Grid { side, printed }
}

test "spaces, tabs, carriage returns, blank lines and comments are ignored" {
  input = each(
    "1.\n09",
    "1.\n09\n",
    "# from a setter\r\n1 .\r\n\r\n0 9\r\n",
    "\n \t\n\t1\r.  \n#22\n  # set in\n0\t9\n\n# the end",
  )
  expect parse(input) == Grid { side: 2, printed: sketch.numbers("1./09") }
}

test "a comment needn't be UTF-8" {
  expect parse(concat(["# Ren", [u8(0xe9)], "\n..\n.."])) == Grid { side: 2, printed: [] }
}

test "any other byte in a row is a wrong character" {
  byte = u8(each(0..=255))
  if not "0123456789. \t\r\n".bytes.has(byte) {
    expect parse(concat(["# a\n\n12\n3", [byte], "\n"])) fails :wrong_character(4)
  }
}

// Returns the grid's rows, or else the message that refuses it.
fn reading_of(input: Str) -> Text {
  grid = parse(input) catch e { return "{e}" }
  rows(grid.side, grid.printed).join("\n")
}

test "a byte-order mark at the very start changes neither a grid nor a refusal" {
  opening = each("", "# a comment\n", " # a comment\r\n", "\n", "\r\n", " ", "\t")
  input = opening + each("", "1.\n09", "1 .\r\n0 9\r\n", "x.\n09", "1.\n0x", "1.\n0", "1.")
  expect reading_of(order_mark + input) == reading_of(input)
}

test "a byte-order mark anywhere else in a row is a wrong character" {
  input = each(" 1.\n09", "{order_mark}1.\n09")
  first_row = input.size - 5
  at = each(0..=5)
  marked = concat([input[..first_row + at], order_mark, input[first_row + at..]])
  expect parse(marked) fails :wrong_character(line) and line == if at < 3 { 1 } else { 2 }
}

test "the first wrong row is named, counting every line" {
  expect parse("# from a setter\n1.32\n\n43.\n0.2.\n...2\n") fails :wrong_length(4, 3, 4)
  expect parse("12\r\n\r\n123\r\n1x\r\n") fails :wrong_length(3, 3, 2)
  expect parse("12\n1x\n123\n") fails :wrong_character(2)
  expect parse("12 # top\n12\n") fails :wrong_character(1)
  expect parse("12\n\u{feff}12\n") fails :wrong_character(2)
}

test "a wrong row is named even if the grid is also too large" {
  expect parse("{".".repeat(31)}\n..\n") fails :wrong_length(2, 2, 31)
  expect parse("..\n".repeat(40) + "x.\n") fails :wrong_character(41)
}

test "a grid has to be square, and of size 2 to 30" {
  (height, width) = (each(1, 2, 3, 29, 30, 31), each(1, 2, 3, 29, 30, 31))
  input = "{".".repeat(width)}\n".repeat(height)
  if height == width and 2 <= width <= 30 {
    expect parse(input).side == width
  } else {
    expect parse(input) fails :wrong_shape(rows, columns) and (rows, columns) == (height, width)
  }
}

test "input with no rows isn't a grid" {
  expect parse(each("", "\n", "# 6 hard 2\n")) fails :wrong_shape(0, 0)
}
