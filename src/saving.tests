// Saves pages with the real main, on a simulated disk that may be blocked, failing or shared.
import file_details
import tasks
import server/scenarios {
  CommandResult, check_concurrent, main_host, read_file, run_command, write_file,
}
import ./main { Pages, edited_grid, edited_report, read_pages, with_tool }

with scenarios

const save_may = "--check --name may"

// A grid as it's typed, and the pages that it gets under the name may.
data Sample { grid: Text, pages: Pages }

// Finds out what the pages should be by saving them in a folder of their own.
fn sample(seed: u64) -> Sample {
  grid = run_command("--size 3 --grade easy --seed {seed} --text").stdout
  expect run_command("{save_may} --out sample{seed}", input: grid).exit_code == 0
  Sample { grid, pages: read_pages("sample{seed}/arrows-may") }
}

fn Sample.save(self) -> CommandResult { run_command(save_may, input: @grid) }

fn may_pages() -> Pages { read_pages("arrows-may") }

fn expect_save_works(saved: Sample) {
  expect saved.save().exit_code == 0
  expect may_pages() == saved.pages
}

fn expect_own_key(samples: [Sample]) {
  found = may_pages()
  expect found.puzzle is none or samples.any(saved => saved.pages == found)
}

// ---- Saving over earlier pages

test "a seed or a name that's used again replaces both pages" {
  with_tool(() => {
    folder = each(".", "pages")
    for (options, stem, report) in [
      ("--size 3 --grade easy --seed 2", "arrows-3-easy-2", ""),
      (save_may, "arrows-may", edited_report),
    ] {
      expect run_command("{options} --out fresh", input: edited_grid).exit_code == 0
      fresh = read_pages("fresh/{stem}")
      expect fresh.puzzle is not none and fresh.key is not none

      write_file("{folder}/{stem}.svg", "an earlier puzzle\n")
      write_file("{folder}/{stem}-key.svg", "an earlier key\n")
      command: Text = if folder == "." { options } else { "{options} --out {folder}" }
      expect run_command(command, input: edited_grid)
        == CommandResult { stdout: "{report}{stem}.svg\n{stem}-key.svg\n" }
      expect read_pages("{folder}/{stem}") == fresh
    }
  })
}

// ---- When something is in the way

test "a folder that can't be made exits with 1, and a typed grid is still reported" {
  with_tool(() => {
    write_file("taken", "a file is in the folder's place")
    stderr = "arrows: \"taken/may\": it isn't a folder\n"
    expect run_command("--out taken/may") == CommandResult { exit_code: 1, stderr }
    expect run_command("{save_may} --out taken/may", input: edited_grid)
      == CommandResult { exit_code: 1, stdout: edited_report, stderr }
  })
}

test "a puzzle isn't saved if its key can't be" {
  with_tool(() => {
    write_file("arrows-3-hard-1-key.svg/note.txt", "a folder is in the key's place\n")
    result = run_command("--size 3 --seed 1")
    expect result.exit_code == 1 and result.stdout == ""
    expect read_file("arrows-3-hard-1.svg") is none
  })
}

test "a folder in the puzzle's place is named, and the key is left as it was" {
  with_tool(() => {
    write_file("arrows-may.svg/note.txt", "a folder is in the page's place\n")
    write_file("arrows-may-key.svg", "an earlier key\n")
    result = run_command(save_may, input: edited_grid)
    expect result.exit_code == 1 and result.stdout == edited_report
    expect result.stderr.contains("arrows-may.svg")
    expect read_file("arrows-may-key.svg") == "an earlier key\n"
  })
}

test "a folder in the key's place is named, and the puzzle is left as it was" {
  with_tool(() => {
    write_file("arrows-6-hard-2-top3.svg", "an earlier puzzle\n")
    write_file("arrows-6-hard-2-top3-key.svg/note.txt", "a folder is in the key's place\n")
    result = run_command("--seed 2 --given top3")
    expect result.exit_code == 1 and result.stdout == ""
    expect result.stderr.contains("arrows-6-hard-2-top3-key.svg")
    expect read_file("arrows-6-hard-2-top3.svg") == "an earlier puzzle\n"
  })
}

test "no direction is printed for pages that can't be saved" {
  with_tool(() => {
    write_file("arrows-6-hard-2-top3.svg/note.txt", "a folder is in the page's place\n")
    result = run_command("--seed 2 --given top3")
    expect result.exit_code == 1 and result.stdout == ""
  })
}

test "a read-only page is named, and both are left as they were" {
  with_tool(() => {
    (earlier, later) = (sample(0), sample(1))
    expect_save_works(earlier)
    name = each("arrows-may.svg", "arrows-may-key.svg")
    main_host().run_function(() => file_details.chmod("./{name}", 0o444))
    result = later.save()
    expect result.exit_code == 1 and result.stderr.contains(name)
    expect may_pages() == earlier.pages
  })
}

// ---- Faults and races

test "however a save fails or is killed, a puzzle that's left has its own key" {
  with_tool(() => {
    (earlier, troubled, next) = (sample(0), sample(1), sample(2))
    if each(true, false) { expect_save_works(earlier) }
    result = simulate(() => troubled.save())
    expect_own_key([earlier, troubled])
    if result.exit_code == 0 { expect may_pages() == troubled.pages }
    expect_save_works(next)
  })
}

test "two saves under one name end as if one came after the other" {
  with_tool(() => {
    (earlier, first, second) = (sample(0), sample(1), sample(2))
    if each(true, false) { expect_save_works(earlier) }
    check_concurrent(save_may, save_may, first_input: first.grid, second_input: second.grid)
  })
}

test "three saves at once all succeed, and leave one grid's pages" {
  with_tool(() => {
    rivals = [sample(0), sample(1), sample(2)]
    results = simulate(only: [], () => tasks.map(rivals, rival => rival.save()))
    expect results.all(result => result.exit_code == 0) and may_pages().puzzle is not none
    expect_own_key(rivals)
  })
}

test "if saves meet and also fail or are killed, a puzzle that's left has its own key" {
  with_tool(() => {
    (earlier, first, second) = (sample(0), sample(1), sample(2))
    expect_save_works(earlier)
    _ = simulate(() => tasks.map([first, second], rival => rival.save()))
    expect_own_key([earlier, first, second])
    expect_save_works(earlier)
  })
}
