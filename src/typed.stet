// A grid as text: one line for each row, and a digit or a dot for each square.
import ./board { Point, Side }
import ./clues { Clue }

// Returns the rows, with one space between squares.
pub fn rows(side: Side, printed: [Clue]) -> List<Text> {
  List.filled_by(side, row => {
    List.filled_by(side, column => mark(printed, Point { row, column })).join(" ")
  })
}

fn mark(printed: [Clue], square: Point) -> Text {
  clue = printed.first_where(clue => clue.square == square) else return "."
  "{clue.count}"
}
