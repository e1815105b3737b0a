// The printed numbers, and what it means for a set of arrows to fit them.
import ./board { Arrow, Point, Side }

pub data Clue { square: Point, count: Size }

// Each box has one arrow, in the order of `board.boxes`, and it points through at least one square.
pub spec fn fills_border(side: Side, arrows: [Arrow]) -> Bool {
  arrows.size == 4 * side and every at, arrow in arrows {
    arrow.box == board.box_at(side, at) and board.enters_grid(side, arrow)
  }
}

pub spec fn is_exact(clue: Clue, arrows: [Arrow]) -> Bool {
  clue.count == arrows.count(arrow => arrow.points_through(clue.square))
}

pub spec fn fits(side: Side, clues: [Clue], arrows: [Arrow]) -> Bool {
  fills_border(side, arrows) and every clue in clues { is_exact(clue, arrows) }
}

pub spec fn has_answer(side: Side, clues: [Clue]) -> Bool {
  any arrows: List<Arrow> { fits(side, clues, arrows) }
}

pub spec fn is_unambiguous(side: Side, clues: [Clue]) -> Bool {
  every first: List<Arrow> {
    every second: List<Arrow> {
      if fits(side, clues, first) and fits(side, clues, second) { first == second }
    }
  }
}

pub spec fn is_in_reading_order(clues: [Clue]) -> Bool {
  every i in 0..clues.size {
    every j in 0..i { board.comes_before(clues[j].square, clues[i].square) }
  }
}

// Returns a number for every square, in reading order.
pub fn count_all(side: Side, arrows: [Arrow]) -> List<Clue> {
  claim every clue in result {
    board.is_square(side, clue.square) and is_exact(clue, arrows)
  }

  claim result.size == side * side and is_in_reading_order(result)

  board.squares(side)
    .map(square => Clue { square, count: arrows.count(arrow => arrow.points_through(square)) })
}
