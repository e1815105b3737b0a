// These tests run the real main on a simulated machine. Those of saving are in saving.tests.
import server/scenarios { CommandResult, main_host, read_file, run_command, write_file }
import ./reading
import ./sketch
import ./model

// Starts with an empty disk.
pub fn with_tool(scene: fn()) { scenarios.run(main, autostart: false, scene) }

// Each page is none if it isn't on the disk.
pub data Pages { puzzle: Text? = none, key: Text? = none }

pub fn read_pages(stem: Str) -> Pages {
  Pages { puzzle: read_file("{stem}.svg"), key: read_file("{stem}-key.svg") }
}

test "the options choose the puzzle and where it's saved" with scenarios {
  with_tool(() => {
    expect run_command("--size 4 --grade easy --seed 9 --out may/week1")
      == CommandResult { stdout: "arrows-4-easy-9.svg\narrows-4-easy-9-key.svg\n" }
    puzzle = maker.make(4, :easy, 9)
    expect read_file("may/week1/arrows-4-easy-9.svg") == svg.puzzle_page(puzzle)
    expect read_file("may/week1/arrows-4-easy-9-key.svg") == svg.key_page(puzzle)
  })
}

test "with no options, it saves a hard grid of 6 under a seed that makes it again" with scenarios {
  with_tool(() => {
    name = run_command("").stdout.lines()[0]
    seed = name.trim_prefix("arrows-6-hard-").trim_suffix(".svg")
    expect run_command("--seed {seed} --out again").exit_code == 0
    expect read_file(name) is some(page) and read_file("again/{name}") == page
    expect run_command("").stdout.lines()[0] != name
  })
}

fn size_refusal() -> CommandResult {
  CommandResult { exit_code: 2, stderr: "arrows: --size must be 2 to 30 (see --help)\n" }
}

test "a wrong option exits with 2" with scenarios {
  with_tool(() => {
    expect run_command("--size 1") == size_refusal()
    expect run_command("--size 31 --grade easy --seed 1") == size_refusal()
    expect run_command("--size 60 --out may") == size_refusal()
    expect run_command("--size six").stderr == "arrows: --size has to be an integer (see --help)\n"
    expect run_command("--grade fiendish").exit_code == 2
    expect run_command("--seed -1").exit_code == 2
    expect run_command("--seed 18446744073709551616")
      == CommandResult { exit_code: 2, stderr: "arrows: --seed is out of range (see --help)\n" }
  })
}

test "any whole number outside 2 to 30 is refused with that range" (size: Int) with scenarios {
  with_tool(() => {
    if not (2 <= size <= 30) { expect run_command("--size {size}") == size_refusal() }

    // No integer type holds this one.
    expect run_command("--size {size}{"9".repeat(40)}") == size_refusal()
  })
}

test "the help gives the range of sizes" with scenarios {
  with_tool(() => {
    expect run_command("--help").stdout.contains("each side of the grid (2 to 30)")
  })
}

const hard_6_2 =
  "# 6 hard 2\n1 3 . . . 2\n2 . 4 1 . .\n4 . . . . .\n4 . . . 3 .\n0 . . . . 4\n. 4 . 5 2 .\n"

test "--text prints the puzzle instead of saving it" with scenarios {
  with_tool(() => {
    expect run_command("--size 6 --grade hard --seed 2 --text")
      == CommandResult { stdout: hard_6_2 }
    expect read_file("arrows-6-hard-2.svg") is none and read_file("arrows-6-hard-2-key.svg") is none

    // This folder can't be made, so nothing tried to.
    write_file("taken", "a file is in the folder's place")
    expect run_command("--seed 2 --text --out taken/may") == CommandResult { stdout: hard_6_2 }
  })
}

test "--text gives the random seed that makes its puzzle again" with scenarios {
  with_tool(() => {
    printed = run_command("--text").stdout
    seed = printed.lines()[0].trim_prefix("# 6 hard ")
    expect run_command("--text --seed {seed}").stdout == printed
  })
}

fn joined(lines: [Str]) -> Text { lines.join("\n") + "\n" }

test "--check reads what --text prints, and reports its grade, answer and comparisons"
    with scenarios {
  with_tool(() => {
    stdout = joined([
      "hard",
      "top: SE SW SE SW SW S",
      "bottom: NE N NE NW NW N",
      "left: SE SE SE NE SE E",
      "right: SW W SW W SW NW",
      "comparisons: 5",
      "spare: none",
    ])
    expect run_command("--check", input: hard_6_2) == CommandResult { stdout }
  })
}

pub const edited_grid = "# a hard grid, with one number added\r\n1.32\r\n43.4\r\n\r\n0.2.\r\n...2"
pub const edited_report = """
  easy
  top: SE S SW S
  bottom: NE N N NW
  left: SE E SE E
  right: W SW NW NW
  comparisons: 0
  spare: r1c3 r2c4

  """

test "--check lists the spare numbers, and makes no folder" with scenarios {
  with_tool(() => {
    write_file("taken", "a file is in the folder's place")
    expect run_command("--check --out taken/may", input: edited_grid)
      == CommandResult { stdout: edited_report }
  })
}

const ambiguous_grid = "4 . 2 6\n1 . . .\n. 2 . .\n2 2 . .\n"
const ambiguous_report = """
  several answers
  top: SE S SE S
  bottom: N NE NE N
  left: E NE E E
  right: W NW SW NW
  top: SE SW SE S
  bottom: N NE NE N
  left: E SE E E
  right: W NW W NW

  """

const guessing_grid = "3.03\n....\n2.15\n3.5.\n"
const guessing_report = """
  needs guessing
  top: SE SW SE S
  bottom: N NE NW N
  left: SE NE NE E
  right: SW SW SW W

  """

const impossible_grid = "3.03\n..2.\n2.15\n3.5.\n"

test "a grid that isn't easy or hard exits with 3" with scenarios {
  with_tool(() => {
    expect run_command("--check", input: ambiguous_grid)
      == CommandResult { exit_code: 3, stdout: ambiguous_report }
    expect run_command("--check", input: guessing_grid)
      == CommandResult { exit_code: 3, stdout: guessing_report }
    expect run_command("--check", input: impossible_grid)
      == CommandResult { exit_code: 3, stdout: "no answer\n" }
  })
}

pub fn refusal(message: Str) -> CommandResult {
  CommandResult { exit_code: 2, stderr: "arrows: {message}\n" }
}

test "input that isn't a grid exits with 2" with scenarios {
  with_tool(() => {
    expect run_command("--check", input: "# from a setter\n1.32\n\n43.\n0.2.\n...2\n")
      == refusal("line 4 has length 3, but the first row has length 4")
    expect run_command("--check", input: "1.\n.O\n")
      == refusal("line 2 has a character that isn't a digit or a dot")
    expect run_command("--check", input: "1..\n...\n")
      == refusal("a grid must be square, of size 2 to 30, but this is 2 × 3")
  })
}

test "--check refuses the options that make a puzzle, even with their default values"
    with scenarios {
  with_tool(() => {
    for option in ["--size 6", "--grade hard", "--seed 2", "--text"] {
      expect run_command("--check {option}", input: hard_6_2)
        == refusal("--check can't be used with --size, --grade, --seed or --text (see --help)")
    }
  })
}

test "--name saves pages with every typed number, the grade that was found and the name"
    with scenarios {
  with_tool(() => {
    expect run_command("--check --name may-2 --out pages", input: edited_grid)
      == CommandResult { stdout: edited_report + "arrows-may-2.svg\narrows-may-2-key.svg\n" }
    page = read_file("pages/arrows-may-2.svg") else panic("no page")
    key = read_file("pages/arrows-may-2-key.svg") else panic("no key")
    for drawn in [page, key] {
      expect reading.numbers(drawn) == sketch.numbers("1.32/43.4/0.2./...2")
      expect drawn.contains(">4 × 4 · easy · may-2<")
    }

    expect reading.arrows(page).is_empty()
    expect Set.of(reading.arrows(key)) == model.aims(sketch.arrows(4, "↘↓↙↓ ↗↑↑↖ ↘→↘→ ←↙↖↖"))
    expect reading.highlighted(key) == [board.Point { row: 2, column: 0 }]
    expect reading.caption(key).starts_with("Start with the circled 0.")
  })
}

test "one of our own puzzles, typed again, gets the same pages but for the name" (
  grade: Grade,
  seed: u64,
) with scenarios {
  with_tool(() => {
    options = "--size 5 --grade {grade.name} --seed {seed}"
    expect run_command(options).exit_code == 0
    expect run_command(
      "--check --name again",
      input: run_command("{options} --text").stdout,
    ).exit_code == 0
    for ending in [".svg", "-key.svg"] {
      own = read_file("arrows-5-{grade.name}-{seed}{ending}") else panic("not saved")
      expect read_file("arrows-again{ending}") == own.replace("no. {seed}<", "again<")
    }
  })
}

test "with any other verdict, --name saves nothing" with scenarios {
  with_tool(() => {
    write_file("taken", "a file is in the folder's place")
    expect run_command("--check --name june", input: ambiguous_grid)
      == CommandResult { exit_code: 3, stdout: ambiguous_report }
    for input in [ambiguous_grid, guessing_grid, impossible_grid] {
      expect run_command("--check --name june", input: input)
        == run_command("--check", input: input)
      expect read_file("arrows-june.svg") is none and read_file("arrows-june-key.svg") is none
      expect run_command("--check --name june --out taken/may", input: input).exit_code == 3
    }
  })
}

test "a name may have 30 small letters, digits and hyphens, after a first letter" with scenarios {
  with_tool(() => {
    for name in ["a", "z9-", "key", "monkey", "a-keys", "a-key-0", "w".repeat(30)] {
      expect run_command("--check --name {name}", input: edited_grid)
        == CommandResult { stdout: edited_report + "arrows-{name}.svg\narrows-{name}-key.svg\n" }
    }
  })
}

test "a bad name, or a name without --check, exits with 2" with scenarios {
  with_tool(() => {
    for name in [
      "",
      "4-easy-3",
      "-a",
      "May",
      "mAy",
      "a_b",
      "a b",
      "a.b",
      "a/b",
      "é",
      "aé",
      "may-key",
      "w".repeat(31),
    ] {
      expect run_command("--check '--name={name}'", input: edited_grid) == refusal(
        "--name: must be 1 to 30 small letters, digits and hyphens, begin with a letter, and not end in -key (see --help)"
      )
    }

    expect run_command("--name may") == refusal("--name needs --check (see --help)")
    expect run_command("--name may --text") == refusal("--name needs --check (see --help)")
  })
}

test "--given prints the box's direction, and saves its pages beside the plain ones"
    with scenarios {
  with_tool(() => {
    expect run_command("--seed 2").exit_code == 0
    expect run_command("--seed 2 --given top3") == CommandResult {
      stdout: "top3: SE\narrows-6-hard-2-top3.svg\narrows-6-hard-2-top3-key.svg\n",
    }

    plain = maker.make(6, :hard, 2)
    puzzle = plain.with_given(sketch.box("top3")) else panic("refused")
    expect read_file("arrows-6-hard-2-top3.svg") == svg.puzzle_page(puzzle)
    expect read_file("arrows-6-hard-2-top3-key.svg") == svg.key_page(puzzle)
    expect read_file("arrows-6-hard-2.svg") == svg.puzzle_page(plain)
    expect read_file("arrows-6-hard-2-key.svg") == svg.key_page(plain)
  })
}

test "--given takes a box on any edge, with any size, grade and folder" with scenarios {
  with_tool(() => {
    expect run_command("--size 6 --grade easy --seed 42 --given left3 --out pages")
      == CommandResult {
        stdout: "left3: NE\narrows-6-easy-42-left3.svg\narrows-6-easy-42-left3-key.svg\n",
      }

    page = read_file("pages/arrows-6-easy-42-left3.svg") else panic("no page")
    expect reading.arrows(page) == [model.Aim { box: (2, -1), step: (-1, 1) }]

    expect run_command("--given bottom2 --size 4 --grade easy --seed 7") == CommandResult {
      stdout: "bottom2: N\narrows-4-easy-7-bottom2.svg\narrows-4-easy-7-bottom2-key.svg\n",
    }

    expect run_command("--size 10 --grade hard --seed 5 --given right10") == CommandResult {
      stdout: "right10: NW\narrows-10-hard-5-right10.svg\narrows-10-hard-5-right10-key.svg\n",
    }
  })
}

test "--given counts boxes as the answers of --check do" with scenarios {
  with_tool(() => {
    for line in run_command("--check", input: hard_6_2).stdout.lines()[1..5] {
      (edge, some(directions)) = line.cut(':') else panic("not an edge")
      for at, direction in directions.words().list() {
        box = "{edge}{at + 1}"
        expect run_command("--seed 2 --given {box}").stdout.starts_with("{box}: {direction}\n")
      }
    }
  })
}

test "a box that isn't on the border exits with 2" with scenarios {
  with_tool(() => {
    for options in ["--seed 2 --given top7", "--size 4 --given right5"] {
      expect run_command(options)
        == refusal("--given has a number that's above the size (see --help)")
    }

    for box in ["left0", "middle1", "top03", "top31", ""] {
      expect run_command("--seed 2 --given={box}") == refusal(
        "--given must be top, bottom, left or right and then a number from 1 to the size (see --help)"
      )
    }
  })
}

test "--given can't go with --text or --check" with scenarios {
  with_tool(() => {
    for options in [
      "--seed 2 --given top3 --text",
      "--check --name may --given top1",
      "--check --seed 2 --given top7",
    ] {
      expect run_command(options, input: edited_grid)
        == refusal("--given can't be used with --text or --check (see --help)")
    }

    expect read_file("arrows-may.svg") is none and read_file("arrows-may-key.svg") is none
  })
}

test "a box that would make a hard puzzle easy exits with 2, and saves nothing" with scenarios {
  with_tool(() => {
    expect run_command("--seed 3 --given top3")
      == refusal("--given would make this hard puzzle easy, so try another box")
    expect read_file(each("arrows-6-hard-3-top3.svg", "arrows-6-hard-3-top3-key.svg")) is none
  })
}

// More than a quarter of these puzzles would be refused if their seeds had been chosen.
test "without a seed, --given finds a hard puzzle that can take the box" with scenarios {
  with_tool(() => {
    for box in sketch.boxes(2) {
      for _ in 0..5 {
        result = run_command("--size 2 --given {box}")
        expect result.exit_code == 0
        seed = reading.between(result.stdout, "arrows-2-hard-", "-")
        expect run_command("--size 2 --given {box} --seed {seed}") == result
      }
    }
  })
}

test "a byte-order mark is ignored at the start of the input, and wrong in a later row"
    with scenarios {
  with_tool(() => {
    expect run_command(
      "--check",
      input: "\u{feff}# from a setter\r\n1.32\r\n43.4\r\n0.2.\r\n...2\r\n",
    ) == CommandResult { stdout: edited_report }
    expect run_command("--check", input: "\u{feff}1.32\n\u{feff}43.4\n0.2.\n...2\n")
      == refusal("line 2 has a character that isn't a digit or a dot")
  })
}

test "an option that takes a value can't be given twice" with scenarios {
  with_tool(() => {
    for (options, repeated) in [
      ("--seed 2 --given top3 --given left1", "--given"),
      ("--seed 2 --text --seed 2", "--seed"),
      ("--seed 2 --seed=3 --out may", "--seed"),
      ("--size 4 --size 4", "--size"),
      ("--grade easy --grade hard", "--grade"),
      ("--out may --out may", "--out"),
      ("-o may --out june", "--out"),
      ("--out may -ojune", "--out"),
      ("--check --name may --name june", "--name"),
    ] {
      before = main_host().edit_disk(disk => (disk.files.keys(), disk.folders.keys()))
      expect run_command(options, input: edited_grid)
        == refusal("{repeated} was given twice (see --help)")
      expect main_host().edit_disk(disk => (disk.files.keys(), disk.folders.keys())) == before
    }
  })
}

test "an option that takes no value may be repeated" with scenarios {
  with_tool(() => {
    expect run_command("--seed 2 --text --text") == CommandResult { stdout: hard_6_2 }
    expect run_command("--check --check", input: edited_grid)
      == CommandResult { stdout: edited_report }
  })
}

test "a small grid with a ring of numbers and one slip has no answer" with scenarios {
  with_tool(() => {
    input = each(
      "........\n........\n...34...\n..3..4..\n..3..3..\n...43...\n........\n........\n",
      "........\n........\n...43...\n.13..4..\n..3..5..\n...34...\n........\n........\n",
    )
    expect run_command("--check", input: input)
      == CommandResult { exit_code: 3, stdout: "no answer\n" }
  })
}
