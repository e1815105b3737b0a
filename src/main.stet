must not panic

import cli
import io
import ./board { Side }
import ./checker
import ./maker { Grade, Puzzle }
import ./report
import ./svg
import ./typed { Name }

// Makes an arrows puzzle, saves it and its key as SVG, and prints the two files' names.
// By default, it's a hard grid of 6.
data Options {
  size: Side?,     // squares along each side of the grid
  grade: Grade?,   // a hard grid can't be solved one number at a time
  seed: u64?,      // the puzzle's number, to make it again (random if left out)
  out: cli.File?,  // where to save (the current folder if left out)
  text: Bool,      // print the puzzle as text instead of saving it
  check: Bool,     // check a grid from standard input instead of making one
  name: Name?,     // with --check, save an easy or hard grid's pages under this name
}
  where not (check and (size is not none or grade is not none or seed is not none or text)),
    "--check can't be used with --size, --grade, --seed or --text",
    check or name is none, "--name needs --check"

Options is cli.Cli {
  size as "--size N",
  grade as "--grade",
  seed as "--seed N",
  out as "-o --out FOLDER",
  name as "--name NAME"
}

// A random seed is printed on the page, so it's kept short enough to type.
const random_seeds = 1_000_000_000

// So a page is only ever saved for a Puzzle, which has exactly one answer.
claim never uses files except [make_folder, save]

fn make_folder(options: Options) -> Path {
  folder: Path = options.out?.path() else "."
  io.make_folders(folder)
  folder
}

fn save(folder: Path, puzzle: Puzzle) {
  stem = match puzzle.origin {
    :seed(seed) => "arrows-{puzzle.side}-{puzzle.grade.name}-{seed}"
    :name(name) => "arrows-{name}"
  }

  // The key goes first, so that a run that's cut short never leaves a puzzle without its key.
  io.save("{folder}/{stem}-key.svg", svg.key_page(puzzle))
  io.save("{folder}/{stem}.svg", svg.puzzle_page(puzzle))
  Console.print("{stem}.svg\n{stem}-key.svg")
}

fn run_maker(options: Options) -> u8 {
  claim if options.text { make_folder never called and save never called }

  side = options.size else 6
  grade = options.grade else :hard
  seed = options.seed else u64(Random.below(random_seeds))
  if options.text {
    rows = typed.rows(side, maker.make(side, grade, seed).printed)
    Console.print("# {side} {grade.name} {seed}\n{rows.join("\n")}")
  } else {
    // A large puzzle is slow to make, so a wrong folder is reported first.
    folder = make_folder(options)
    save(folder, maker.make(side, grade, seed))
  }

  0
}

fn run_checker(options: Options) -> u8 {
  claim before make_folder(_) {
    options.name is not none and checker.check returned :graded(_)
  }

  claim before save(_, _) {
    options.name is not none and checker.check returned :graded(_)
  }

  grid = typed.parse(io.read_stdin()) catch e { return io.report(2, "arrows: {e}") }
  verdict = checker.check(grid.side, grid.printed)
  Console.print(report.text(grid.side, verdict))
  :graded(graded) = verdict else return 3
  if options.name is some(name) {
    save(make_folder(options), maker.from_typed(grid, name, graded.grade, graded.answer))
  }

  0
}

// By itself, cli leaves out the range when a size has too many digits for an Int.
fn with_size_range(take error: cli.Error) -> cli.Error {
  if error.reason is not :invalid or error.name.unquoted() != "--size" { return error }
  cli.invalid("arrows", "--size must be {board.min_side} to {board.max_side}")
}

fn main() -> u8 {
  options = cli.read<Options>("arrows") catch e { return cli.report(with_size_range(e)) }
  (if options.check { run_checker(options) } else { run_maker(options) }) catch e {
    io.report(1, "arrows: {e}")
  }
}
