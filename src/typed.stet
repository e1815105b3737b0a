// A grid as text: one line for each row, and a digit or a dot for each square.
import ./board { Point, Side }
import ./clues { Clue }

pub type Grid { pub readonly side: Side, pub readonly printed: List<Clue> }
  claim every clue in @printed { board.is_square(@side, clue.square) }
  claim clues.is_in_reading_order(@printed)

// A name goes into the names of two files. It can't begin with a digit or end in "-key", so that it
// never replaces a page of a seeded puzzle or of another name.
pub type Name = Text
  where is_name(it),
    "must be 1 to 30 small letters, digits and hyphens, begin with a letter, and not end in -key"

fn is_name(text: Str) -> Bool {
  1 <= text.size <= 30
    and text[0] is 'a'..='z'
    and text.bytes.all(byte => byte is 'a'..='z' | '0'..='9' | '-')
    and not text.ends_with("-key")
}

// Lines count from 1, and include those that are ignored.
pub type NotAGrid =
  | wrong_character(line: Int)
  | wrong_length(line: Int, squares: Size, expected: Size)
  | wrong_shape(rows: Size, columns: Size)

NotAGrid is Shown {
  fn text(self) -> LogLine {
    match self {
      :wrong_character(line) => "line {line} has a character that isn't a digit or a dot"
      :wrong_length(line, squares, expected) =>
        "line {line} has length {squares}, but the first row has length {expected}"
      :wrong_shape(height, width) => "a grid must be square, of size {board.min_side} to {board.max_side}, but this is {height} × {width}"
    }
  }
}

const ignored = ascii_set(" \t\r")

// Some editors begin a UTF-8 file with this, and don't show it.
const order_mark = "\u{feff}"

// Takes bytes, so that a setter's comments may be in any encoding.
pub fn parse(input: [u8]) -> Grid {
  unmarked = input.strip_prefix(order_mark) else input
  var found = List<List<u8>>()
  for at, line in unmarked.split('\n').list() {
    invariant every earlier in found { earlier.size == found[0].size }

    row = line.filter(byte => not ignored.has(byte))
    if row.is_empty() or row[0] == '#' { continue }
    if not row.all(byte => byte.is_digit() or byte == '.') { fail NotAGrid.wrong_character(at + 1) }
    if found.first() is some(first) and row.size != first.size {
      fail NotAGrid.wrong_length(at + 1, row.size, first.size)
    }

    found.push(row)
  }

  width = found.first()?.size else 0
  if width != found.size or not (board.min_side <= width <= board.max_side) {
    fail NotAGrid.wrong_shape(found.size, width)
  }

  printed = board.squares(width).filter_map(square => {
    Clue { square, count: try found[square.row][square.column].to_digit(10) }
  })

  Grid { side: width, printed }
}

// Returns the rows, with one space between squares.
pub fn rows(side: Side, printed: [Clue]) -> List<Text> {
  List.filled_by(side, row => {
    List.filled_by(side, column => mark(printed, Point { row, column })).join(" ")
  })
}

fn mark(printed: [Clue], square: Point) -> Text {
  clue = printed.first_where(clue => clue.square == square) else return "."
  "{clue.count}"
}
