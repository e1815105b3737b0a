// Gives a test its grids and arrows, either written as text or drawn at random.
import random { Rng }
import ./board { Arrow, Direction, Point, Side }
import ./clues { Clue }
import ./place { Place }
import ./solver

pub type SmallSide = Int where 2 <= it <= 7  // One more than the default.

// The model is slow on larger grids if it has to search them, or try every pair at each step.
pub type TinySide = Int where 2 <= it <= 5

// Reads rows such as "2.0/.../1.4", where a dot is an empty square.
pub fn numbers(rows: Str) -> List<Clue> {
  var found = List<Clue>()
  for row, line in rows.split('/').list() {
    for column, digit in line.bytes {
      if digit.to_digit(10) is some(count) {
        found.push(Clue { square: Point { row, column }, count })
      }
    }
  }

  found
}

// Reads arrows such as "↓↘ ↑↑ →→ ←↖", for the top, the bottom, the left and the right.
pub fn arrows(side: Side, text: Str) -> List<Arrow> {
  signs = text.replace(" ", "").char_list()
  var found = List<Arrow>()
  for at, box in board.boxes(side) {
    turn = "↑↗→↘↓↙←↖".char_list().find(signs[at]) else panic("not an arrow")
    found.push(Arrow { box, direction: Direction.all[turn] })
  }

  found
}

pub fn box(name: Str) -> Place { Place.read(name) else panic("not a box") }

// Returns every box, in the order of `board.boxes`.
pub fn boxes(side: Side) -> List<Place> {
  ["top", "bottom", "left", "right"].flat_map(
    edge => List.filled_by(side, at => box("{edge}{at + 1}"))
  )
}

// Returns a number for every square, from random arrows.
pub fn random_counts(side: Side, edit rng: Rng) -> List<Clue> {
  clues.count_all(side, solver.all_choices(side).map(open => open[rng.below(open.size)]))
}

// Returns most of the numbers of random arrows.
pub fn exact_numbers(side: Side, seed: u64) -> List<Clue> {
  var rng = random.new(seed)
  random_counts(side, edit rng).filter(_ => rng.chance(0.8))
}

// Returns some of the numbers of random arrows. Half of the time, one of them is off by one.
pub fn careless_numbers(side: Side, seed: u64) -> List<Clue> {
  var rng = random.new(seed)
  counts = random_counts(side, edit rng)
  share = 0.3 + 0.8 * rng.float()
  var printed = counts.filter(_ => rng.chance(share))
  if not printed.is_empty() and rng.chance(0.5) {
    edit clue = printed[rng.below(printed.size)]
    clue.count = if clue.count == 0 or rng.chance(0.5) { clue.count + 1 } else { clue.count - 1 }
  }

  printed
}
