// Lets a test write a grid or its arrows as text.
import ./board { Arrow, Direction, Point, Side }
import ./clues { Clue }

// Reads rows such as "2.0/.../1.4", where a dot is an empty square.
pub fn numbers(rows: Str) -> List<Clue> {
  var found = List<Clue>()
  for row, line in rows.split('/').list() {
    for column, digit in line.bytes {
      if digit.to_digit(10) is some(count) {
        found.push(Clue { square: Point { row, column }, count })
      }
    }
  }

  found
}

// Reads arrows such as "↓↘ ↑↑ →→ ←↖", for the top, the bottom, the left and the right.
pub fn arrows(side: Side, text: Str) -> List<Arrow> {
  signs = text.replace(" ", "").char_list()
  var found = List<Arrow>()
  for at, box in board.boxes(side) {
    turn = "↑↗→↘↓↙←↖".char_list().find(signs[at]) else panic("not an arrow")
    found.push(Arrow { box, direction: Direction.all[turn] })
  }

  found
}
