// Words what the command prints about a grid: its verdict, or its given arrow.
import ./board { Arrow, Direction }
import ./checker { Verdict }
import ./clues { Clue }
import ./place { Edge }
import ./puzzles { Puzzle }

table compass(direction: Direction) -> Str {
  :north      => "N"
  :north_east => "NE"
  :east       => "E"
  :south_east => "SE"
  :south      => "S"
  :south_west => "SW"
  :west       => "W"
  :north_west => "NW"
}

// Returns a line such as "top3: SE", if the puzzle has a given arrow.
pub fn given_line(puzzle: Puzzle) -> Text? {
  box = try puzzle.given
  "{box}: {compass(puzzle.arrow_in(box).direction)}"
}

pub fn text(verdict: Verdict) -> Text {
  lines: List<Text> = match verdict {
    :graded(graded) => [
      graded.grade.name,
      answer_text(graded.answer),
      "comparisons: {graded.comparisons}",
      "spare: {places(graded.spare)}",
    ]
    :needs_guessing(answer) => ["needs guessing", answer_text(answer)]
    :several_answers(first, second) => {
      both = [answer_text(first), answer_text(second)].sorted()
      ["several answers", both.join("\n")]
    }
    :no_answer => ["no answer"]
    :undecided => ["undecided"]
  }

  lines.join("\n")
}

fn answer_text(answer: [Arrow]) -> Text {
  Edge.all.map(edge => "{edge.name}: {directions(edge.arrows_in(answer))}").join("\n")
}

fn directions(arrows: [Arrow]) -> Text { arrows.map(arrow => compass(arrow.direction)).join(" ") }

fn places(numbers: [Clue]) -> Text {
  if numbers.is_empty() { return "none" }
  numbers.map(clue => "r{clue.square.row + 1}c{clue.square.column + 1}").join(" ")
}
