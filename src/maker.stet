// Makes a puzzle: chooses the arrows, computes the counts and erases those that can be spared.
import random { Rng }
import ./board { Arrow, Side }
import ./clues { Clue, fits, is_unambiguous }
import ./puzzles { Grade, Puzzle }
import ./reasoning { Choices, Method, allows, gets_stuck, is_needed }
import ./solver

pub fn make(side: Side, grade: Grade, seed: u64) -> Puzzle {
  claim result.side == side and result.grade == grade and result.origin == :seed(seed)
  claim result.given is none

  var rng = starting_rng(grade, seed)
  loop {
    answer = choose_arrows(side, grade.method, edit rng)
    printed = erase_spare(side, clues.count_all(side, answer), grade.method, edit rng)

    // Erasing numbers has lost neither the answer nor the way to it.
    prove fits(side, printed, answer) and not gets_stuck(side, printed, grade.method)
    prove clues.has_answer(side, printed)
    if grade is :easy or not solver.solves(side, printed, :one_at_a_time) {
      return puzzles.from_seed(side, grade, seed, printed, answer)
    }
  }
}

// Seeds are in print, so neither grade's random numbers may ever change.
//
// Hard puzzles use up all 2^64 seeds, so any seed that was worked out for an easy one, even by
// `random.stream`, would be some hard puzzle's. An easy one draws a whole 256-bit state instead.
fn starting_rng(grade: Grade, seed: u64) -> Rng {
  var rng = random.new(seed)
  if grade is :hard { return rng }
  loop {
    state = (rng.next(), rng.next(), rng.next(), rng.next())
    if Rng.from_stand_in(state) is some(fresh) { return fresh }  // Only all zeros is refused.
  }
}

// Returns arrows that the solver can find again from their counts. Random ones seldom do, so each
// round draws again from what the solver had left. The next round can then repeat nearly all of its
// deductions, and may get further.
fn choose_arrows(side: Side, method: Method, edit rng: Rng) -> List<Arrow> {
  claim clues.fills_border(side, result)
  claim is_unambiguous(side, clues.count_all(side, result))
  claim not gets_stuck(side, clues.count_all(side, result), method)

  var choices = solver.all_choices(side)
  loop {
    invariant every arrows: List<Arrow> {
      if allows(choices, arrows) { clues.fills_border(side, arrows) }
    }

    drawn = draw(choices, edit rng)
    choices = solver.deduce(side, clues.count_all(side, drawn), method)
    if solver.is_settled(choices) { return drawn }
  }
}

fn draw(choices: Choices, edit rng: Rng) -> List<Arrow> {
  proved require reasoning.has_no_empty_box(choices)
  claim allows(choices, result)

  choices.map(arrows => arrows[rng.below(arrows.size)])
}

// Tries to erase each number once. One pass is enough, because a number that's needed now is still
// needed when there are fewer.
fn erase_spare(side: Side, all: [Clue], method: Method, edit rng: Rng) -> List<Clue> {
  claim every clue in result { all.has(clue) }
  claim if is_unambiguous(side, all) { is_unambiguous(side, result) }
  claim if not gets_stuck(side, all, method) { not gets_stuck(side, result, method) }
  claim if clues.has_answer(side, all) {
    every clue in result { is_needed(side, result, clue, method) }
  }

  claim if clues.is_in_reading_order(all) { clues.is_in_reading_order(result) }

  var order = copy all, kept = copy all
  rng.shuffle(edit order)

  // Zeros are so useful that nearly every puzzle would open with one, unless they're tried first.
  order.sort_by(clue => clue.count != 0)
  for at, candidate in order {
    invariant every clue in kept { all.has(clue) }
    invariant if clues.has_answer(side, all) {
      every tried in order[..at] {
        if kept.has(tried) { is_needed(side, kept, tried, method) }
      }
    }

    fewer = kept.filter(clue => clue != candidate)
    prove if clues.has_answer(side, all) { clues.has_answer(side, fewer) }
    proof reasoning.still_needed_among_fewer(side, fewer, kept, method)
    if solver.solves(side, fewer, method) { kept = fewer }
  }

  kept
}
