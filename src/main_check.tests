// These tests run the real main with --check, on a simulated machine.
import server/scenarios { CommandResult, read_file, run_command, write_file }
import ./board
import ./main { Pages, edited_grid, edited_report, hard_6_2, read_pages, refusal, with_tool }
import ./model
import ./puzzles { Grade }
import ./reading
import ./sketch

with scenarios

const ambiguous_grid = "4 . 2 6\n1 . . .\n. 2 . .\n2 2 . .\n"
const ambiguous_report = """
  several answers
  top: SE S SE S
  bottom: N NE NE N
  left: E NE E E
  right: W NW SW NW
  top: SE SW SE S
  bottom: N NE NE N
  left: E SE E E
  right: W NW W NW

  """

const guessing_grid = "3.03\n....\n2.15\n3.5.\n"
const guessing_report = """
  needs guessing
  top: SE SW SE S
  bottom: N NE NW N
  left: SE NE NE E
  right: SW SW SW W

  """

const impossible_grid = "3.03\n..2.\n2.15\n3.5.\n"

// ---- Reading a grid

test "input that isn't a grid exits with 2" {
  with_tool(() => {
    expect run_command("--check", input: "# from a setter\n1.32\n\n43.\n0.2.\n...2\n")
      == refusal("line 4 has length 3, but the first row has length 4")
    expect run_command("--check", input: "1.\n.O\n")
      == refusal("line 2 has a character that isn't a digit or a dot")
    expect run_command("--check", input: "1..\n...\n")
      == refusal("a grid must be square, of size 2 to 30, but this is 2 × 3")
  })
}

test "a byte-order mark is ignored at the start of the input, and wrong in a later row" {
  with_tool(() => {
    expect run_command(
      "--check",
      input: "\u{feff}# from a setter\r\n1.32\r\n43.4\r\n0.2.\r\n...2\r\n",
    ) == CommandResult { stdout: edited_report }
    expect run_command("--check", input: "\u{feff}1.32\n\u{feff}43.4\n0.2.\n...2\n")
      == refusal("line 2 has a character that isn't a digit or a dot")
  })
}

// ---- Reports

test "--check reads what --text prints, and reports its grade, answer and comparisons" {
  with_tool(() => {
    stdout = """
      hard
      top: SE SW SE SW SW S
      bottom: NE N NE NW NW N
      left: SE SE SE NE SE E
      right: SW W SW W SW NW
      comparisons: 5
      spare: none

      """
    expect run_command("--check", input: hard_6_2) == CommandResult { stdout }
  })
}

test "--check lists the spare numbers, and makes no folder" {
  with_tool(() => {
    write_file("taken", "a file is in the folder's place")
    expect run_command("--check --out taken/may", input: edited_grid)
      == CommandResult { stdout: edited_report }
  })
}

test "a grid that isn't easy or hard exits with 3" {
  with_tool(() => {
    expect run_command("--check", input: ambiguous_grid)
      == CommandResult { exit_code: 3, stdout: ambiguous_report }
    expect run_command("--check", input: guessing_grid)
      == CommandResult { exit_code: 3, stdout: guessing_report }
    expect run_command("--check", input: impossible_grid)
      == CommandResult { exit_code: 3, stdout: "no answer\n" }
  })
}

test "a small grid with a ring of numbers and one slip has no answer" {
  with_tool(() => {
    input = each(
      "........\n........\n...34...\n..3..4..\n..3..3..\n...43...\n........\n........\n",
      "........\n........\n...43...\n.13..4..\n..3..5..\n...34...\n........\n........\n",
    )
    expect run_command("--check", input: input)
      == CommandResult { exit_code: 3, stdout: "no answer\n" }
  })
}

test "a small grid that takes a long search is still decided" {
  with_tool(() => {
    input = "..4.....\n.2..4.2.\n3.3..2.3\n.3......\n....334.\n...3...2\n4..3.4..\n3..34...\n"
    stdout = """
      needs guessing
      top: S S S S SE SE SW SW
      bottom: NE NW N NE NE NW NW NW
      left: SE E E E E SE NE NE
      right: W SW SW SW W NW NW W

      """
    expect run_command("--check", input: input) == CommandResult { exit_code: 3, stdout }
  })
}

test "a number that's too high for any square has no answer" {
  with_tool(() => {
    expect run_command("--check --check", input: "  # too high for any square\n...\n.9.\n...\n")
      == CommandResult { exit_code: 3, stdout: "no answer\n" }
  })
}

// ---- Pages for a typed grid

test "--name saves pages with every typed number, the grade that was found and the name" {
  with_tool(() => {
    expect run_command("--check --name may-2 --out pages", input: edited_grid)
      == CommandResult { stdout: edited_report + "arrows-may-2.svg\narrows-may-2-key.svg\n" }
    page = read_file("pages/arrows-may-2.svg") else panic("no page")
    key = read_file("pages/arrows-may-2-key.svg") else panic("no key")
    for drawn in [page, key] {
      expect reading.numbers(drawn) == sketch.numbers("1.32/43.4/0.2./...2")
      expect drawn.contains(">4 × 4 · easy · may-2<")
    }

    expect reading.arrows(page).is_empty()
    expect Set.of(reading.arrows(key)) == model.aims(sketch.arrows(4, "↘↓↙↓ ↗↑↑↖ ↘→↘→ ←↙↖↖"))
    expect reading.highlighted(key) == [board.Point { row: 2, column: 0 }]
    expect reading.caption(key).starts_with("Start with the circled 0.")
  })
}

test "a hard grid's pages keep its spare numbers" {
  with_tool(() => {
    stdout = """
      hard
      top: S S S S SW
      bottom: N N NW NW NW
      left: SE SE E SE E
      right: W SW W SW W
      comparisons: 3
      spare: r1c1 r1c4 r3c4
      arrows-july.svg
      arrows-july-key.svg

      """
    expect run_command("--check --name july", input: "3.23.\n.2..0\n..33.\n4..2.\n..6..\n")
      == CommandResult { stdout }
    drawn = read_file(each("arrows-july.svg", "arrows-july-key.svg")) else panic("not saved")
    expect reading.numbers(drawn) == sketch.numbers("3.23./.2..0/..33./4..2./..6..")
  })
}

test "one of our own puzzles, typed again, gets the same pages but for the name" (
  grade: Grade,
  seed: u64,
) {
  with_tool(() => {
    options = "--size 5 --grade {grade.name} --seed {seed}"
    expect run_command(options).exit_code == 0
    expect run_command(
      "--check --name again",
      input: run_command("{options} --text").stdout,
    ).exit_code == 0
    for ending in [".svg", "-key.svg"] {
      own = read_file("arrows-5-{grade.name}-{seed}{ending}") else panic("not saved")
      expect read_file("arrows-again{ending}") == own.replace("no. {seed}<", "again<")
    }
  })
}

test "with any other verdict, --name saves nothing" {
  with_tool(() => {
    write_file("taken", "a file is in the folder's place")
    expect run_command("--check --name june", input: ambiguous_grid)
      == CommandResult { exit_code: 3, stdout: ambiguous_report }
    for input in [ambiguous_grid, guessing_grid, impossible_grid] {
      expect run_command("--check --name june", input: input)
        == run_command("--check", input: input)
      expect read_pages("arrows-june") == Pages {}
      expect run_command("--check --name june --out taken/may", input: input).exit_code == 3
    }
  })
}

test "a name may have 30 small letters, digits and hyphens, after a first letter" {
  with_tool(() => {
    for name in ["a", "z9-", "key", "monkey", "a-keys", "a-key-0", "w".repeat(30)] {
      expect run_command("--check --name {name}", input: edited_grid)
        == CommandResult { stdout: edited_report + "arrows-{name}.svg\narrows-{name}-key.svg\n" }
    }
  })
}
