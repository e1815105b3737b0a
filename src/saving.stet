// Saves a puzzle's page and its key, so that the page is never there with another grid's key.
import io
import ./puzzles { Puzzle }

pub data FileNames { puzzle: Text, key: Text, lock: Text }

// The limits in package.stet have to allow each of these.
pub fn file_names(puzzle: Puzzle) -> FileNames {
  var stem: Text = match puzzle.origin {
    :seed(seed) => "arrows-{puzzle.side}-{puzzle.grade.name}-{seed}"
    :name(name) => "arrows-{name}"
  }

  if puzzle.given is some(box) { stem.add("-{box}") }
  FileNames { puzzle: "{stem}.svg", key: "{stem}-key.svg", lock: ".{stem}.lock" }
}

// If this fails or is killed, it may leave a key alone.
pub fn save_pair(folder: Path, names: FileNames, puzzle_page: Str, key_page: Str) {
  // The folder itself can't be locked, since package.stet doesn't list all of the current one.
  lock_path: Path = "{folder}/{names.lock}"
  _lock = take_turn(lock_path)
  replace_pair("{folder}/{names.puzzle}", puzzle_page, "{folder}/{names.key}", key_page) catch e {
    io.remove(lock_path, durable: false)
    fail e
  }

  io.remove(lock_path, durable: false)
}

// Waits for other saves of the same name. Each removes the lock file before it lets go, so a lock
// only counts if its file is still there. One that a killed save left behind is just used again.
fn take_turn(lock_path: Path) -> io.File {
  loop {
    file = io.open_to_write(lock_path, durable: false)
    file.lock()
    if io.stat(lock_path) is some(current) and current.is_same_file(file.stat()) { return file }
  }
}

// The old puzzle goes first, then the new key arrives, and then the new puzzle. Both saves begin
// before any of that, so each page keeps its permissions, and a read-only one changes nothing.
fn replace_pair(puzzle_path: Path, puzzle_page: Str, key_path: Path, key_page: Str) {
  refuse_unless_file(puzzle_path)
  refuse_unless_file(key_path)
  io.save_with(puzzle_path, add_to_puzzle => {
    add_to_puzzle(puzzle_page)
    io.save_with(key_path, add_to_key => {
      add_to_key(key_page)
      io.remove(puzzle_path)
    })
  })
}

fn refuse_unless_file(path: Path) {
  found = io.stat_no_follow(path) else return
  match found.kind {
    :file => {}
    :link => fail io.error(path, :link)
    :folder => fail io.error(path, :is_folder)
    else => fail io.error(path, :not_file)
  }
}
