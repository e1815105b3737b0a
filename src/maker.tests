import ./explainer
import ./model
import ./sketch { SmallSide }

test "trial and error finds just one answer" (side: SmallSide, grade: Grade, seed: u64) {
  set_time_limit(120s)  // Trial and error is slow on some of the larger grids.
  expect model.count_answers(side, make(side, grade, seed).printed) == 1
}

test "single numbers settle every box of an easy grid, and never of a hard one" (
  side: SmallSide,
  grade: Grade,
  seed: u64,
) {
  printed = make(side, grade, seed).printed
  match grade {
    :easy => expect model.finishes(:one_at_a_time, side, printed)
    :hard => expect model.gets_stuck(:one_at_a_time, side, printed)
  }
}

test "the solver finishes the puzzle, and can spare none of its numbers" (
  side: SmallSide,
  grade: Grade,
  seed: u64,
) {
  puzzle = make(side, grade, seed)
  expect solver.deduce(side, puzzle.printed, grade.method).flat_map(arrows => arrows)
    == puzzle.answer
  for erased in puzzle.printed {
    expect not solver.solves(side, puzzle.printed.filter(clue => clue != erased), grade.method)
  }
}

test "the model finishes the puzzle too, and can spare none of its numbers" (
  side: SmallSide,
  grade: Grade,
  seed: u64,
) {
  set_time_limit(120s)  // The model solves the grid again for each number.
  puzzle = make(side, grade, seed)
  method: Method = if grade is :hard { :comparing } else { :one_at_a_time }
  expect model.left_by(method, side, puzzle.printed) == model.aims(puzzle.answer)
  for erased in puzzle.printed {
    expect model.gets_stuck(method, side, puzzle.printed.filter(clue => clue != erased))
  }
}

test "the model agrees with a default grid's answer and its grade" {
  puzzle = make(6, :hard, u64(each(1..=10)))
  expect model.count_answers(6, puzzle.printed) == 1
  expect model.left_by(:comparing, 6, puzzle.printed) == model.aims(puzzle.answer)
  expect model.gets_stuck(:one_at_a_time, 6, puzzle.printed)
}

test "a seed repeats its puzzle, and other seeds give others" {
  expect make(5, :hard, 7) == make(5, :hard, 7)
  expect Set.of([1, 2, 3, 4, 5].map(seed => make(5, :hard, u64(seed)).answer)).size == 5
}

fn answers(side: Side, grade: Grade, first_seed: u64, count: Size) -> List<List<Arrow>> {
  List.filled_by(count, at => make(side, grade, first_seed +% u64(at)).answer)
}

// Compares the first answer of each list, then the second, and so on.
fn mean_boxes_alike(easy: [List<Arrow>], hard: [List<Arrow>]) -> F64 {
  var alike = 0
  for at, answer in easy { alike += answer.count(arrow => hard[at].has(arrow)) }
  F64(alike) / F64(easy.size)
}

// Unrelated answers of this size agree in about 9 boxes of 24.
test "an easy puzzle's key doesn't give away a hard one" {
  easy = answers(6, :easy, 1, 200)
  hard = answers(6, :hard, 1, 200)
  expect easy.count(answer => hard.has(answer)) == 0
  expect mean_boxes_alike(easy, hard) < 11.0
}

// By chance, the mean of so few pairs strays from 9 by about half a box.
test "the grades' answers are unrelated, whether their seeds are equal, adjacent or far apart" (
  seed: u64,
  other: u64,
) {
  set_time_limit(120s)  // Each case makes 80 puzzles.
  hard = answers(6, :hard, seed, 16)
  for easy_seed in [seed, seed +% 1, seed -% 1, other] {
    expect mean_boxes_alike(answers(6, :easy, easy_seed, 16), hard) < 13.0
  }
}

// Returns the only seed from which `random.new` could have made this generator, by running
// SplitMix64 backward from its first word.
fn seed_behind(rng: Rng) -> u64 {
  var word = rng.stand_in().0
  word = (word ^ (word >> 31) ^ (word >> 62)) *% 0x319642b2d24d8ec3
  word = (word ^ (word >> 27) ^ (word >> 54)) *% 0x96de1b173f119089
  (word ^ (word >> 30) ^ (word >> 60)) -% 0x9e3779b97f4a7c15
}

// Generated seeds would never hit on the one distant seed that matched, so this works it out.
test "no hard puzzle, of any seed, starts from an easy one's random numbers" (seed: u64) {
  expect seed_behind(starting_rng(:hard, seed)) == seed
  easy = starting_rng(:easy, seed)
  expect starting_rng(:hard, seed_behind(easy)).stand_in() != easy.stand_in()
}

// A magazine prints the seed, and may want that puzzle's key again long after.
test "a seed still gives the puzzle that it used to" {
  expect make(6, :hard, 3).printed == sketch.numbers("..1..2/2..224/....../..5.../..5.../.24..3")

  easy = make(6, :easy, 2)
  expect easy.printed == sketch.numbers("3..4.2/.1..3./.1.14./..1..2/4..3../..2..0")
  expect easy.answer == sketch.arrows(6, "↓↘↘↘↓↙ ↗↗↖↗↖↖ →↘↗↗↘↗ ←↙↖↖↖↖")
}

test "hard puzzles open in different ways" {
  var zeros = 0, comparisons = 0
  for seed in 0..20 {
    first = explainer.first_deduction(5, make(5, :hard, u64(seed)).printed) else panic("stuck")
    match first.evidence {
      :one(clue) => zeros += Int(clue.count == 0)
      :pair(_, _) => comparisons += 1
    }
  }

  expect zeros >= 5 and comparisons >= 5
}
