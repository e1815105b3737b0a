// Words what the command prints about a grid: its verdict, or its given arrow.
import ./board { Arrow, Direction, Side }
import ./checker { Verdict }
import ./clues { Clue }
import ./puzzles { Puzzle }

table compass(direction: Direction) -> Str {
  :north      => "N"
  :north_east => "NE"
  :east       => "E"
  :south_east => "SE"
  :south      => "S"
  :south_west => "SW"
  :west       => "W"
  :north_west => "NW"
}

// Returns a line such as "top3: SE", if the puzzle has a given arrow.
pub fn given_line(puzzle: Puzzle) -> Text? {
  box = try puzzle.given
  "{box}: {compass(puzzle.arrow_in(box).direction)}"
}

pub fn text(side: Side, verdict: Verdict) -> Text {
  lines: List<Text> = match verdict {
    :graded(graded) => [
      graded.grade.name,
      answer_text(side, graded.answer),
      "comparisons: {graded.comparisons}",
      "spare: {places(graded.spare)}",
    ]
    :needs_guessing(answer) => ["needs guessing", answer_text(side, answer)]
    :several_answers(first, second) => {
      both = [answer_text(side, first), answer_text(side, second)].sorted()
      ["several answers", both.join("\n")]
    }
    :no_answer => ["no answer"]
    :undecided => ["undecided"]
  }

  lines.join("\n")
}

fn answer_text(side: Side, answer: [Arrow]) -> Text {
  edges = [
    edge("top", answer.filter(arrow => arrow.box.row == -1)),
    edge("bottom", answer.filter(arrow => arrow.box.row == side)),
    edge("left", answer.filter(arrow => arrow.box.column == -1)),
    edge("right", answer.filter(arrow => arrow.box.column == side)),
  ]
  edges.join("\n")
}

fn edge(title: Str, arrows: [Arrow]) -> Text {
  "{title}: {arrows.map(arrow => compass(arrow.direction)).join(" ")}"
}

fn places(numbers: [Clue]) -> Text {
  if numbers.is_empty() { return "none" }
  numbers.map(clue => "r{clue.square.row + 1}c{clue.square.column + 1}").join(" ")
}
