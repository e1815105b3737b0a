// These tests run the real main on a simulated machine.
import server/scenarios { CommandResult, read_file, run_command, write_file }

fn with_tool(scene: fn()) {
  scenarios.run(
    main,
    autostart: false,
    files: [("taken", ""), ("arrows-3-hard-1-key.svg/inside", "")],
    scene,
  )
}

test "the options choose the puzzle and where it's saved" with scenarios {
  with_tool(() => {
    expect run_command("--size 4 --grade easy --seed 9 --out may/week1")
      == CommandResult { stdout: "arrows-4-easy-9.svg\narrows-4-easy-9-key.svg\n" }
    puzzle = maker.make(4, :easy, 9)
    expect read_file("may/week1/arrows-4-easy-9.svg") == svg.puzzle_page(puzzle)
    expect read_file("may/week1/arrows-4-easy-9-key.svg") == svg.key_page(puzzle)
  })
}

test "with no options, it saves a hard grid of 6 under a seed that makes it again" with scenarios {
  with_tool(() => {
    name = run_command("").stdout.lines()[0]
    seed = name.trim_prefix("arrows-6-hard-").trim_suffix(".svg")
    expect run_command("--seed {seed} --out again").exit_code == 0
    expect read_file(name) is some(page) and read_file("again/{name}") == page
    expect run_command("").stdout.lines()[0] != name
  })
}

test "saving replaces files of the same name" with scenarios {
  with_tool(() => {
    write_file("arrows-3-easy-2.svg", "stale")
    write_file("arrows-3-easy-2-key.svg", "stale")
    expect run_command("--size 3 --grade easy --seed 2").exit_code == 0
    puzzle = maker.make(3, :easy, 2)
    expect read_file("arrows-3-easy-2.svg") == svg.puzzle_page(puzzle)
    expect read_file("arrows-3-easy-2-key.svg") == svg.key_page(puzzle)
  })
}

fn size_refusal() -> CommandResult {
  CommandResult { exit_code: 2, stderr: "arrows: --size must be 2 to 30 (see --help)\n" }
}

test "a wrong option exits with 2" with scenarios {
  with_tool(() => {
    expect run_command("--size 1") == size_refusal()
    expect run_command("--size 31 --grade easy --seed 1") == size_refusal()
    expect run_command("--size 60 --out may") == size_refusal()
    expect run_command("--size six").stderr == "arrows: --size has to be an integer (see --help)\n"
    expect run_command("--grade fiendish").exit_code == 2
    expect run_command("--seed -1").exit_code == 2
    expect run_command("--seed 18446744073709551616")
      == CommandResult { exit_code: 2, stderr: "arrows: --seed is out of range (see --help)\n" }
  })
}

test "any whole number outside 2 to 30 is refused with that range" (size: Int) with scenarios {
  with_tool(() => {
    if not (2 <= size <= 30) { expect run_command("--size {size}") == size_refusal() }

    // No integer type holds this one.
    expect run_command("--size {size}{"9".repeat(40)}") == size_refusal()
  })
}

test "the help gives the range of sizes" with scenarios {
  with_tool(() => {
    expect run_command("--help").stdout.contains("each side of the grid (2 to 30)")
  })
}

test "a folder that can't be made exits with 1" with scenarios {
  with_tool(() => {
    expect run_command("--out taken/may")
      == CommandResult { exit_code: 1, stderr: "arrows: \"taken/may\": it isn't a folder\n" }
  })
}

test "a puzzle isn't saved if its key can't be" with scenarios {
  with_tool(() => {
    result = run_command("--size 3 --seed 1")
    expect result.exit_code == 1 and result.stdout == ""
    expect read_file("arrows-3-hard-1.svg") is none
  })
}

const hard_6_2 =
  "# 6 hard 2\n1 3 . . . 2\n2 . 4 1 . .\n4 . . . . .\n4 . . . 3 .\n0 . . . . 4\n. 4 . 5 2 .\n"

test "--text prints the puzzle instead of saving it" with scenarios {
  with_tool(() => {
    expect run_command("--size 6 --grade hard --seed 2 --text")
      == CommandResult { stdout: hard_6_2 }
    expect read_file("arrows-6-hard-2.svg") is none and read_file("arrows-6-hard-2-key.svg") is none

    // This folder can't be made, so nothing tried to.
    expect run_command("--seed 2 --text --out taken/may") == CommandResult { stdout: hard_6_2 }
  })
}

test "--text gives the random seed that makes its puzzle again" with scenarios {
  with_tool(() => {
    printed = run_command("--text").stdout
    seed = printed.lines()[0].trim_prefix("# 6 hard ")
    expect run_command("--text --seed {seed}").stdout == printed
  })
}
