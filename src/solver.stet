// A solver that never guesses. It keeps the arrows that each box may still take, and rules one out
// only when some evidence shows that no answer has it.
import ./board { Arrow, Side }
import ./clues { Clue, fits, is_exact }
import ./narrowing { Evidence, exhaust, has_no_repeats, pairs, singles }
import ./reasoning { Choices, Method, allows, completes, has_no_empty_box, is_stuck, is_within }

part proofs/solver

pub fn all_choices(side: Side) -> Choices {
  claim reasoning.is_border(side, result) and has_no_repeats(result)
  claim reasoning.is_undecided(result)
  claim every other: Choices {
    if reasoning.is_border(side, other) { is_within(other, result) }
  }

  claim every answer: List<Arrow> { allows(result, answer) == clues.fills_border(side, answer) }

  board.boxes(side).map(box => board.arrows_from(side, box))
}

// Returns the arrows that are left when the solver can go no further.
pub fn deduce(side: Side, printed: [Clue], method: Method) -> Choices {
  // No arrow of any answer is ever ruled out.
  claim every answer: List<Arrow> {
    if fits(side, printed, answer) { allows(result, answer) }
  }

  claim result.size == 4 * side and has_no_repeats(result)

  // A box is only left empty if the numbers contradict each other.
  claim if has_no_empty_box(result) { reasoning.is_border(side, result) }

  // It doesn't give up while the method can rule out anything more.
  claim if has_no_empty_box(result) { is_stuck(result, printed, method) }

  // It uses nothing but the method, so it can't get past any border on which that's stuck.
  claim every other: Choices {
    if reasoning.is_border(side, other) and is_stuck(other, printed, method) {
      is_within(other, result)
    }
  }

  var choices = all_choices(side)
  spec start = choices

  prove every other: Choices {
    every evidence: Evidence {
      if is_stuck(other, printed, method) and evidence.is_from(printed, method) {
        evidence.is_spent(other)
      }
    }
  }

  exhaust(edit choices, singles(printed))
  spec alone = choices
  prove if has_no_empty_box(alone) { is_stuck(alone, printed, :one_at_a_time) }
  if method is :comparing and not is_settled(choices) {
    // Comparing with a finished number shows no more than the other number does alone.
    unfinished = printed.filter(clue => not narrowing.is_finished(choices, clue))
    exhaust(edit choices, singles(unfinished) + pairs(unfinished))
    prove if has_no_empty_box(choices) { is_stuck(choices, printed, :comparing) } by {
      within_has_no_empty_box(choices, alone)
      narrowing.spent_is_stuck(choices, unfinished, singles(unfinished) + pairs(unfinished))
      finished_numbers_show_nothing(alone, choices, printed, unfinished)
    }
  } else if method is :comparing {
    proof finished_numbers_show_nothing(alone, alone, printed, [])
  }

  proof still_a_border(side, start, alone, choices)
  choices
}

pub fn is_settled(choices: [List<Arrow>]) -> Bool { choices.all(arrows => arrows.size == 1) }

// Returns the one arrow that's left in each box.
pub fn settled_arrows(choices: Choices) -> List<Arrow> {
  proved require is_settled(choices)
  claim every arrows: List<Arrow> { allows(choices, arrows) == (arrows == result) }

  choices.map(open => open[0])
}

pub fn solves(side: Side, printed: [Clue], method: Method) -> Bool {
  claim if result { clues.is_unambiguous(side, printed) }

  // It succeeds just when the method can finish the grid.
  claim if result { not reasoning.gets_stuck(side, printed, method) }
  claim if not result and clues.has_answer(side, printed) {
    reasoning.gets_stuck(side, printed, method)
  }

  is_settled(deduce(side, printed, method))
}
