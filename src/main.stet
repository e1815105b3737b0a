must not panic

import cli
import io
import ./board { Side }
import ./maker { Grade, Puzzle }
import ./svg
import ./typed

// Makes an arrows puzzle, saves it and its key as SVG, and prints the two files' names.
data Options {
  size: Side = 6,        // squares along each side of the grid
  grade: Grade = :hard,  // a hard grid can't be solved one number at a time
  seed: u64?,            // the puzzle's number, to make it again (random if left out)
  out: cli.File?,        // where to save (the current folder if left out)
  text: Bool,            // print the puzzle as text instead of saving it
}

Options is cli.Cli {
  size as "--size N", grade as "--grade", seed as "--seed N", out as "-o --out FOLDER"
}

// A random seed is printed on the page, so it's kept short enough to type.
const random_seeds = 1_000_000_000

fn make(options: Options) -> Puzzle {
  maker.make(options.size, options.grade, options.seed else u64(Random.below(random_seeds)))
}

fn print_text(puzzle: Puzzle) {
  Console.print("# {puzzle.side} {puzzle.grade.name} {puzzle.seed}")
  for row in typed.rows(puzzle.side, puzzle.printed) { Console.print(row) }
}

fn save(folder: Path, puzzle: Puzzle) {
  stem = "arrows-{puzzle.side}-{puzzle.grade.name}-{puzzle.seed}"

  // The key goes first, so that a run that's cut short never leaves a puzzle without its key.
  io.save("{folder}/{stem}-key.svg", svg.key_page(puzzle))
  io.save("{folder}/{stem}.svg", svg.puzzle_page(puzzle))
  Console.print("{stem}.svg\n{stem}-key.svg")
}

fn run(options: Options) {
  if options.text { return print_text(make(options)) }

  // A large puzzle is slow to make, so a wrong folder is reported first.
  folder: Path = options.out?.path() else "."
  io.make_folders(folder)
  save(folder, make(options))
}

// By itself, cli leaves out the range when a size has too many digits for an Int.
fn with_size_range(take error: cli.Error) -> cli.Error {
  if error.reason is not :invalid or error.name.unquoted() != "--size" { return error }
  cli.invalid("arrows", "--size must be {board.min_side} to {board.max_side}")
}

fn main() -> u8 {
  options = cli.read<Options>("arrows") catch e { return cli.report(with_size_range(e)) }
  run(options) catch e { return io.report(1, "arrows: {e}") }
  0
}
