must not panic

import cli
import io
import ./board { Side }
import ./checker
import ./maker
import ./place { Place }
import ./puzzles { Grade, Puzzle }
import ./report
import ./saving
import ./svg
import ./typed { Name }

// Makes an arrows puzzle, saves it and its key as SVG, and prints the two files' names.
// By default, it's a hard grid of 6.
data Options {
  size: Side?,     // squares along each side of the grid
  grade: Grade?,   // a hard grid can't be solved one number at a time
  seed: u64?,      // the puzzle's number, to make it again (random if left out)
  out: cli.File?,  // where to save (the current folder if left out)
  given: Place?,   // draw this box's arrow as an example, such as top3 or left1
  text: Bool,      // print the puzzle as text instead of saving it
  check: Bool,     // check a grid from standard input instead of making one
  name: Name?,     // with --check, save an easy or hard grid's pages under this name
}
  where given is none or not (text or check), "--given can't be used with --text or --check",
    if given is some(box) { box.is_on(size else default_side) } else { true },
    "--given has a number that's above the size",
    not (check and (size is not none or grade is not none or seed is not none or text)),
    "--check can't be used with --size, --grade, --seed or --text",
    check or name is none, "--name needs --check"

Options is cli.Cli {
  size as "--size N",
  grade as "--grade",
  seed as "--seed N",
  out as "-o --out FOLDER",
  given as "--given BOX",
  name as "--name NAME"
}

const default_side = 6

// A random seed is printed on the page, so it's kept short enough to type.
const random_seeds = 1_000_000_000

fn random_seed() -> u64 { u64(Random.below(random_seeds)) }

// So a page is only ever saved for a Puzzle, which has exactly one answer.
claim never uses files except [make_folder, save]

fn make_folder(options: Options) -> Path {
  folder: Path = options.out?.path() else "."
  io.make_folders(folder)
  folder
}

fn save(folder: Path, puzzle: Puzzle) {
  names = saving.file_names(puzzle)
  saving.save_pair(folder, names, svg.puzzle_page(puzzle), svg.key_page(puzzle))
  if report.given_line(puzzle) is some(line) { Console.print(line) }
  Console.print("{names.puzzle}\n{names.key}")
}

// Returns none if the box would make the chosen seed's hard puzzle easy. A random seed is drawn
// again.
fn make_puzzle(side: Side, grade: Grade, seed: u64?, given: Place?) -> Puzzle? {
  proved require if given is some(box) { box.is_on(side) }
  claim if result is some(puzzle) {
    (puzzle.side, puzzle.grade, puzzle.given) == (side, grade, given)
      and if seed is some(chosen) { puzzle.origin == :seed(chosen) }
  } else {
    given is not none and seed is not none and grade is :hard
  }

  loop {
    plain = maker.make(side, grade, seed else random_seed())
    box = given else return plain
    helped = plain.with_given(box)
    if helped is not none or seed is not none { return helped }
  }
}

fn run_maker(options: Options) -> u8 {
  claim if options.text { make_folder never called and save never called }
  claim before save(_, puzzle) { puzzle.given == options.given }
  claim if succeeds and result != 0 { save never called }

  side = options.size else default_side
  grade = options.grade else :hard
  if options.text {
    seed = options.seed else random_seed()
    rows = typed.rows(side, maker.make(side, grade, seed).printed)
    Console.print("# {side} {grade.name} {seed}\n{rows.join("\n")}")
  } else {
    // A large puzzle is slow to make, so a wrong folder is reported first.
    folder = make_folder(options)
    puzzle = make_puzzle(side, grade, options.seed, options.given) else return io.report(
      2,
      "arrows: --given would make this hard puzzle easy, so try another box",
    )
    save(folder, puzzle)
  }

  0
}

fn run_checker(options: Options) -> u8 {
  claim before make_folder(_) {
    options.name is not none and checker.check returned :graded(_)
  }

  claim before save(_, _) {
    options.name is not none and checker.check returned :graded(_)
  }

  grid = typed.parse(io.read_stdin()) catch e { return io.report(2, "arrows: {e}") }
  verdict = checker.check(grid.side, grid.printed)
  Console.print(report.text(verdict))
  :graded(graded) = verdict else return 3
  if options.name is some(name) {
    save(make_folder(options), puzzles.from_typed(grid, name, graded.grade, graded.answer))
  }

  0
}

// By itself, cli leaves out the range when a size has too many digits for an Int.
fn with_size_range(take error: cli.Error) -> cli.Error {
  if error.reason is not :invalid or error.name.unquoted() != "--size" { return error }
  cli.invalid("arrows", "--size must be {board.min_side} to {board.max_side}")
}

fn main() -> u8 {
  options = cli.read<Options>("arrows", reject_repeats: true) catch e {
    return cli.report(with_size_range(e))
  }

  (if options.check { run_checker(options) } else { run_maker(options) }) catch e {
    io.report(1, "arrows: {e}")
  }
}
