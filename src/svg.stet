// Draws a puzzle and its key as SVG pages.
import markup
import ./board { Arrow, Point }
import ./explainer
import ./narrowing { Evidence }
import ./puzzles { Puzzle }

// The page is the same for every size of grid, and the board is scaled to fit it.
const page_width = 640
const page_height = 780
const board_left = 40
const board_top = 100
const board_width = page_width - 2 * board_left

// The width of a square or a box, before the board is scaled.
const cell = 100

const ink = "#1d2433"
const box_fill = "#eef2f7"
const rule = "#8b96a8"
const arrow_ink = "#17508f"
const highlight_fill = "#ffe27a"
const highlight_ink = "#b5381f"

// The page has no room for a fourth line.
fn instructions(puzzle: Puzzle) -> List<Text> {
  ending = if puzzle.given is none { "" } else { " One arrow has been drawn for you." }
  [
    "Draw one arrow in every border box, aimed straight or diagonally into the grid.",
    "Each number tells how many arrows point through its square.",
    "Every arrow points through at least one square.{ending}",
  ]
}

pub fn puzzle_page(puzzle: Puzzle) -> Text {
  var layers: List<Html> = [boxes(puzzle), grid(puzzle), numbers(puzzle)]
  if puzzle.given_arrow() is some(arrow) { layers.push(arrows([arrow])) }
  page("Arrows Around the Edge", puzzle, layers, instructions(puzzle))
}

pub fn key_page(puzzle: Puzzle) -> Text {
  first = explainer.first_deduction(puzzle.side, puzzle.printed, puzzle.given_arrow())
    else panic("the solver finished this puzzle, so it made a first deduction")
  layers = [
    boxes(puzzle),
    grid(puzzle),
    highlights(first.evidence),
    numbers(puzzle),
    arrows(puzzle.answer),
    crosses(first.ruled_out),
  ]
  page(
    "Arrows Around the Edge: Key",
    puzzle,
    layers,
    explain(first.evidence) + ["That rules out each direction marked ×."],
  )
}

// At the start, a single number only helps if it's as low or as high as it can be. The lowest is 0,
// or 1 on a given arrow's line, and the highest is never below 3.
fn explain(evidence: Evidence) -> List<Text> {
  proved require if evidence is :pair(first, second) {
    board.are_in_line(first.square, second.square)
  }

  match evidence {
    :one(clue) if clue.count == 0 => ["Start with the circled 0. No arrow may point through it."]
    :one(clue) if clue.count == 1 => [
      "Start with the circled 1. The given arrow points through it, so no other may.",
    ]
    :one(clue) => [
      "Start with the circled {clue.count}. Only {clue.count} boxes can point at it, so they all must.",
    ]
    :pair(first, second) => {
      line = board.shared_line(first.square, second.square) else panic("a pair shares a line")
      gap = (first.count - second.count).abs()
      [
        "Start with the circled {first.count} and {second.count}. An arrow along their {line.name} counts for both,",
        "so their other lines have to make up the difference of {gap}.",
      ]
    }
  }
}

fn page(title: Str, puzzle: Puzzle, layers: [Html], caption: [Text]) -> Text {
  scale = (F64(board_width) / F64((puzzle.side + 2) * cell)).to_fixed(6)
  middle = page_width / 2
  label: Text = match puzzle.origin {
    :seed(seed) => "no. {seed}"
    :name(name) => name
  }

  var lines = List<Html>()
  for at, line in caption {
    lines.push("<text x='{middle}' y='{board_top + board_width + 42 + 22 * at}'>{line}</text>\n")
  }

  picture: Html = """
    <svg xmlns='http://www.w3.org/2000/svg' width='{page_width}' height='{page_height}' viewBox='0 0 {page_width} {page_height}' font-family='Helvetica, Arial, sans-serif' text-anchor='middle' fill='{ink}'>
    <rect width='{page_width}' height='{page_height}' fill='white'/>
    <text x='{middle}' y='50' font-size='28' font-weight='bold'>{title}</text>
    <text x='{middle}' y='77' font-size='15'>{puzzle.side} × {puzzle.side} · {puzzle.grade.name} · {label}</text>
    <g transform='translate({board_left} {board_top}) scale({scale})'>
    {Html.join(layers)}</g>
    <g id='caption' font-size='15'>
    {lines}</g>
    </svg>

    """
  picture.xml()
}

// Returns the middle of a square or a box, as x and y.
fn center(point: Point) -> (Int, Int) {
  ((point.column + 1) * cell + cell / 2, (point.row + 1) * cell + cell / 2)
}

fn boxes(puzzle: Puzzle) -> Html {
  given = puzzle.given_arrow()?.box
  shapes = board.boxes(puzzle.side).map(box => box_shape(box, is_given: given == box))
  "<g id='boxes' fill='{box_fill}' stroke='{rule}' stroke-width='2'>\n{shapes}</g>\n"
}

fn box_shape(box: Point, is_given: Bool = false) -> Html {
  (x, y) = center(box)
  if is_given {
    "<rect x='{x - 42}' y='{y - 42}' width='84' height='84' rx='12' stroke='{ink}' stroke-width='7'/>\n"
  } else {
    "<rect x='{x - 42}' y='{y - 42}' width='84' height='84' rx='12'/>\n"
  }
}

fn grid(puzzle: Puzzle) -> Html {
  width = puzzle.side * cell
  var lines = List<Html>()
  for at in 2..=puzzle.side {
    lines.push("<path d='M{at * cell} {cell}v{width}M{cell} {at * cell}h{width}'/>\n")
  }

  """
    <g id='grid' fill='none' stroke='{rule}' stroke-width='2'>
    {lines}<rect x='{cell}' y='{cell}' width='{width}' height='{width}' stroke='{ink}' stroke-width='5'/>
    </g>

    """
}

fn numbers(puzzle: Puzzle) -> Html {
  var labels = List<Html>()
  for clue in puzzle.printed {
    (x, y) = center(clue.square)
    labels.push("<text x='{x}' y='{y}' dy='19'>{clue.count}</text>\n")
  }

  "<g id='numbers' font-size='54'>\n{labels}</g>\n"
}

// The ring keeps a highlight visible in black and white.
fn highlights(evidence: Evidence) -> Html {
  var discs = List<Html>()
  for clue in evidence.numbers() {
    (x, y) = center(clue.square)
    discs.push("<circle cx='{x}' cy='{y}' r='39'/>\n")
  }

  "<g id='highlights' fill='{highlight_fill}' stroke='{highlight_ink}' stroke-width='3'>\n{discs}</g>\n"
}

fn arrows(answer: [Arrow]) -> Html {
  shapes = answer.map(arrow_shape)
  "<g id='arrows' fill='{arrow_ink}'>\n{shapes}</g>\n"
}

// The outline points north, and is then turned.
fn arrow_shape(arrow: Arrow) -> Html {
  (x, y) = center(arrow.box)
  "<path transform='translate({x} {y}) rotate({arrow.direction.degrees})' d='M0 -32L15 -6L4 -10V30H-4V-10L-15 -6Z'/>\n"
}

// Each cross is inside its box, at the side or the corner that the arrow would have left by.
fn crosses(ruled_out: [Arrow]) -> Html {
  var shapes = List<Html>()
  for arrow in ruled_out {
    (x, y) = center(arrow.box)
    shapes.push(
      "<path transform='translate({x + 30 * arrow.direction.right} {y + 30 * arrow.direction.down})' d='M-6 -6L6 6M-6 6L6 -6'/>\n"
    )
  }

  "<g id='crosses' stroke='{highlight_ink}' stroke-width='3.5' stroke-linecap='round'>\n{shapes}</g>\n"
}
