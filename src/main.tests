// These tests run the real main on a simulated machine. Those of --check are in main_check.tests,
// and those of saving are in saving.tests.
import server/scenarios { CommandResult, main_host, read_file, run_command, write_file }
import ./model
import ./reading
import ./sketch

with scenarios

// Starts with an empty disk.
pub fn with_tool(scene: fn()) { scenarios.run(main, autostart: false, scene) }

pub fn refusal(message: Str) -> CommandResult {
  CommandResult { exit_code: 2, stderr: "arrows: {message}\n" }
}

// Each page is none if it isn't on the disk.
pub data Pages { puzzle: Text? = none, key: Text? = none }

pub fn read_pages(stem: Str) -> Pages {
  Pages { puzzle: read_file("{stem}.svg"), key: read_file("{stem}-key.svg") }
}

fn pages_of(puzzle: Puzzle) -> Pages {
  Pages { puzzle: svg.puzzle_page(puzzle), key: svg.key_page(puzzle) }
}

pub const hard_6_2 =
  "# 6 hard 2\n1 3 . . . 2\n2 . 4 1 . .\n4 . . . . .\n4 . . . 3 .\n0 . . . . 4\n. 4 . 5 2 .\n"

pub const edited_grid = "# a hard grid, with one number added\r\n1.32\r\n43.4\r\n\r\n0.2.\r\n...2"
pub const edited_report = """
  easy
  top: SE S SW S
  bottom: NE N N NW
  left: SE E SE E
  right: W SW NW NW
  comparisons: 0
  spare: r1c3 r2c4

  """

// ---- Options

const wrong_size = "--size must be 2 to 30 (see --help)"

test "a wrong option exits with 2" {
  with_tool(() => {
    expect run_command("--size 1") == refusal(wrong_size)
    expect run_command("--size 31 --grade easy --seed 1") == refusal(wrong_size)
    expect run_command("--size 60 --out may") == refusal(wrong_size)
    expect run_command("--size six") == refusal("--size has to be an integer (see --help)")
    expect run_command("--grade fiendish").exit_code == 2
    expect run_command("--seed -1").exit_code == 2
    expect run_command("--seed 18446744073709551616")
      == refusal("--seed is out of range (see --help)")
  })
}

test "any whole number outside 2 to 30 is refused with that range" (size: Int) {
  with_tool(() => {
    if not (2 <= size <= 30) { expect run_command("--size {size}") == refusal(wrong_size) }

    // No integer type holds this one.
    expect run_command("--size {size}{"9".repeat(40)}") == refusal(wrong_size)
  })
}

test "the help gives the range of sizes" {
  with_tool(() => {
    expect run_command("--help").stdout.contains("each side of the grid (2 to 30)")
  })
}

test "an option that takes a value can't be given twice" {
  with_tool(() => {
    for (options, repeated) in [
      ("--seed 2 --given top3 --given left1", "--given"),
      ("--seed 2 --text --seed 2", "--seed"),
      ("--seed 2 --seed=3 --out may", "--seed"),
      ("--size 4 --size 4", "--size"),
      ("--grade easy --grade hard", "--grade"),
      ("--out may --out may", "--out"),
      ("-o may --out june", "--out"),
      ("--out may -ojune", "--out"),
      ("--check --name may --name june", "--name"),
    ] {
      before = main_host().edit_disk(disk => (disk.files.keys(), disk.folders.keys()))
      expect run_command(options, input: edited_grid)
        == refusal("{repeated} was given twice (see --help)")
      expect main_host().edit_disk(disk => (disk.files.keys(), disk.folders.keys())) == before
    }
  })
}

test "an option that takes no value may be repeated" {
  with_tool(() => {
    expect run_command("--seed 2 --text --text") == CommandResult { stdout: hard_6_2 }
    expect run_command("--check --check", input: edited_grid)
      == CommandResult { stdout: edited_report }
  })
}

test "--check refuses the options that make a puzzle, even with their default values" {
  with_tool(() => {
    for option in ["--size 6", "--grade hard", "--seed 2", "--text"] {
      expect run_command("--check {option}", input: hard_6_2)
        == refusal("--check can't be used with --size, --grade, --seed or --text (see --help)")
    }
  })
}

test "--given can't go with --text or --check" {
  with_tool(() => {
    for options in [
      "--seed 2 --given top3 --text",
      "--check --name may --given top1",
      "--check --seed 2 --given top7",
    ] {
      expect run_command(options, input: edited_grid)
        == refusal("--given can't be used with --text or --check (see --help)")
    }

    expect read_pages("arrows-may") == Pages {}
  })
}

test "a box that isn't on the border exits with 2" {
  with_tool(() => {
    for options in ["--seed 2 --given top7", "--size 4 --given right5"] {
      expect run_command(options)
        == refusal("--given has a number that's above the size (see --help)")
    }

    for box in ["left0", "middle1", "top03", "top31", ""] {
      expect run_command("--seed 2 --given={box}") == refusal(
        "--given must be top, bottom, left or right and then a number from 1 to the size (see --help)"
      )
    }
  })
}

test "a bad name, or a name without --check, exits with 2" {
  with_tool(() => {
    for name in [
      "",
      "4-easy-3",
      "-a",
      "May",
      "mAy",
      "a_b",
      "a b",
      "a.b",
      "a/b",
      "é",
      "aé",
      "may-key",
      "w".repeat(31),
    ] {
      expect run_command("--check '--name={name}'", input: edited_grid) == refusal(
        "--name: must be 1 to 30 small letters, digits and hyphens, begin with a letter, and not end in -key (see --help)"
      )
    }

    expect run_command("--name may") == refusal("--name needs --check (see --help)")
    expect run_command("--name may --text") == refusal("--name needs --check (see --help)")
  })
}

// ---- Making a puzzle

test "the options choose the puzzle and where it's saved" {
  with_tool(() => {
    expect run_command("--size 4 --grade easy --seed 9 --out may/week1")
      == CommandResult { stdout: "arrows-4-easy-9.svg\narrows-4-easy-9-key.svg\n" }
    expect read_pages("may/week1/arrows-4-easy-9") == pages_of(maker.make(4, :easy, 9))
  })
}

test "with no options, it saves a hard grid of 6 under a seed that makes it again" {
  with_tool(() => {
    name = run_command("").stdout.lines()[0]
    seed = name.trim_prefix("arrows-6-hard-").trim_suffix(".svg")
    expect run_command("--seed {seed} --out again").exit_code == 0
    expect read_file(name) is some(page) and read_file("again/{name}") == page
    expect run_command("").stdout.lines()[0] != name
  })
}

test "--text prints the puzzle instead of saving it" {
  with_tool(() => {
    expect run_command("--size 6 --grade hard --seed 2 --text")
      == CommandResult { stdout: hard_6_2 }
    expect read_pages("arrows-6-hard-2") == Pages {}

    // This folder can't be made, so nothing tried to.
    write_file("taken", "a file is in the folder's place")
    expect run_command("--seed 2 --text --out taken/may") == CommandResult { stdout: hard_6_2 }
  })
}

test "--text gives the random seed that makes its puzzle again" {
  with_tool(() => {
    printed = run_command("--text").stdout
    seed = printed.lines()[0].trim_prefix("# 6 hard ")
    expect run_command("--text --seed {seed}").stdout == printed
  })
}

// ---- Giving an arrow

test "--given prints the box's direction, and saves its pages beside the plain ones" {
  with_tool(() => {
    expect run_command("--seed 2").exit_code == 0
    expect run_command("--seed 2 --given top3") == CommandResult {
      stdout: "top3: SE\narrows-6-hard-2-top3.svg\narrows-6-hard-2-top3-key.svg\n",
    }

    plain = maker.make(6, :hard, 2)
    puzzle = plain.with_given(sketch.box("top3")) else panic("refused")
    expect read_pages("arrows-6-hard-2-top3") == pages_of(puzzle)
    expect read_pages("arrows-6-hard-2") == pages_of(plain)
  })
}

test "--given takes a box on any edge, with any size, grade and folder" {
  with_tool(() => {
    expect run_command("--size 6 --grade easy --seed 42 --given left3 --out pages")
      == CommandResult {
        stdout: "left3: NE\narrows-6-easy-42-left3.svg\narrows-6-easy-42-left3-key.svg\n",
      }

    page = read_file("pages/arrows-6-easy-42-left3.svg") else panic("no page")
    expect reading.arrows(page) == [model.Aim { box: (2, -1), step: (-1, 1) }]

    expect run_command("--given bottom2 --size 4 --grade easy --seed 7") == CommandResult {
      stdout: "bottom2: N\narrows-4-easy-7-bottom2.svg\narrows-4-easy-7-bottom2-key.svg\n",
    }

    expect run_command("--size 10 --grade hard --seed 5 --given right10") == CommandResult {
      stdout: "right10: NW\narrows-10-hard-5-right10.svg\narrows-10-hard-5-right10-key.svg\n",
    }
  })
}

test "--given counts boxes as the answers of --check do" {
  with_tool(() => {
    for line in run_command("--check", input: hard_6_2).stdout.lines()[1..5] {
      (edge, some(directions)) = line.cut(':') else panic("not an edge")
      for at, direction in directions.words().list() {
        box = "{edge}{at + 1}"
        expect run_command("--seed 2 --given {box}").stdout.starts_with("{box}: {direction}\n")
      }
    }
  })
}

test "a box that would make a hard puzzle easy exits with 2, and saves nothing" {
  with_tool(() => {
    expect run_command("--seed 3 --given top3")
      == refusal("--given would make this hard puzzle easy, so try another box")
    expect read_pages("arrows-6-hard-3-top3") == Pages {}
  })
}

// More than a quarter of these puzzles would be refused if their seeds had been chosen.
test "without a seed, --given finds a hard puzzle that can take the box" {
  with_tool(() => {
    for box in sketch.boxes(2) {
      for _ in 0..5 {
        result = run_command("--size 2 --given {box}")
        expect result.exit_code == 0
        seed = reading.between(result.stdout, "arrows-2-hard-", "-")
        expect run_command("--size 2 --given {box} --seed {seed}") == result
      }
    }
  })
}
