// A solver that never guesses. It keeps the arrows that each box may still take, and rules one out
// only when some evidence shows that no answer has it.
import ./board { Arrow, Side }
import ./clues { Clue, fits, is_exact }
import ./narrowing { Evidence, exhaust, has_no_repeats, narrow, pairs, singles }
import ./reasoning { Choices, Method, allows, completes, has_no_empty_box, is_stuck, is_within }

part proofs/solver

pub fn all_choices(side: Side) -> Choices {
  claim reasoning.is_border(side, result) and has_no_repeats(result)
  claim reasoning.is_undecided(result)
  claim every other: Choices {
    if reasoning.is_border(side, other) { is_within(other, result) }
  }

  claim every answer: List<Arrow> { allows(result, answer) == clues.fills_border(side, answer) }

  board.boxes(side).map(box => board.arrows_from(side, box))
}

// Returns the border as a reader finds it: empty, but for the given arrow.
pub fn opening(side: Side, given: Arrow?) -> Choices {
  proved require if given is some(arrow) { can_be_drawn(side, arrow) }
  claim if given is none { result == all_choices(side) }
  claim reasoning.is_border(side, result) and has_no_repeats(result)
  claim reasoning.keeps_to(result, given) and reasoning.is_undecided(result)
  claim every other: Choices {
    if reasoning.is_border(side, other) and reasoning.keeps_to(other, given) {
      is_within(other, result)
    }
  }

  claim every answer: List<Arrow> {
    if clues.fills_border(side, answer) and has_given(answer, given) { allows(result, answer) }
  }

  drawn = given else return all_choices(side)
  var choices = all_choices(side)
  at = board.boxes(side).find(drawn.box) else panic("the given arrow is in a box")
  choices[at] = [drawn]

  // Any other box is still undecided.
  spec other = if at == 0 { 1 } else { 0 }
  prove choices[other][1] != choices[other][0]
  choices
}

pub spec fn can_be_drawn(side: Side, arrow: Arrow) -> Bool {
  board.is_box(side, arrow.box) and board.enters_grid(side, arrow)
}

pub spec fn has_given(answer: [Arrow], given: Arrow?) -> Bool {
  if given is some(arrow) { answer.has(arrow) } else { true }
}

// Returns the arrows that are left when the solver can go no further.
pub fn deduce(side: Side, printed: [Clue], method: Method) -> Choices {
  // No arrow of any answer is ever ruled out.
  claim every answer: List<Arrow> {
    if fits(side, printed, answer) { allows(result, answer) }
  }

  claim result.size == 4 * side and has_no_repeats(result)

  // A box is only left empty if the numbers contradict each other.
  claim if has_no_empty_box(result) { reasoning.is_border(side, result) }

  // It doesn't give up while the method can rule out anything more.
  claim if has_no_empty_box(result) { is_stuck(result, printed, method) }

  // It uses nothing but the method, so it can't get past any border on which that's stuck.
  claim every other: Choices {
    if reasoning.is_border(side, other) and is_stuck(other, printed, method) {
      is_within(other, result)
    }
  }

  var choices = all_choices(side)
  spec start = choices

  prove every other: Choices {
    every evidence: Evidence {
      if is_stuck(other, printed, method) and evidence.is_from(printed, method) {
        evidence.is_spent(other)
      }
    }
  }

  exhaust(edit choices, singles(printed))
  spec alone = choices
  prove if has_no_empty_box(alone) { is_stuck(alone, printed, :one_at_a_time) }
  if method is :comparing and not is_settled(choices) {
    // Comparing with a finished number shows no more than the other number does alone.
    unfinished = printed.filter(clue => not narrowing.is_finished(choices, clue))
    exhaust(edit choices, singles(unfinished) + pairs(unfinished))
    prove if has_no_empty_box(choices) { is_stuck(choices, printed, :comparing) } by {
      within_has_no_empty_box(choices, alone)
      narrowing.spent_is_stuck(choices, unfinished, singles(unfinished) + pairs(unfinished))
      finished_numbers_show_nothing(alone, choices, printed, unfinished)
    }
  } else if method is :comparing {
    proof finished_numbers_show_nothing(alone, alone, printed, [])
  }

  proof still_a_border(side, start, alone, choices)
  choices
}

pub fn is_settled(choices: [List<Arrow>]) -> Bool { choices.all(arrows => arrows.size == 1) }

// Returns the one arrow that's left in each box.
pub fn settled_arrows(choices: Choices) -> List<Arrow> {
  proved require is_settled(choices)
  claim every arrows: List<Arrow> { allows(choices, arrows) == (arrows == result) }

  choices.map(open => open[0])
}

pub fn solves(side: Side, printed: [Clue], method: Method) -> Bool {
  claim if result { clues.is_unambiguous(side, printed) }

  // It succeeds just when the method can finish the grid.
  claim if result { not reasoning.gets_stuck(side, printed, method) }
  claim if not result and clues.has_answer(side, printed) {
    reasoning.gets_stuck(side, printed, method)
  }

  is_settled(deduce(side, printed, method))
}

// Whether one number at a time finishes the grid, with this arrow to start from.
pub fn is_easy_with(side: Side, printed: [Clue], given: Arrow) -> Bool {
  proved require can_be_drawn(side, given)
  claim if result { not reasoning.stays_hard(side, printed, given) }
  claim every answer: List<Arrow> {
    if not result and fits(side, printed, answer) and answer.has(given) {
      reasoning.stays_hard(side, printed, given)
    }
  }

  var choices = opening(side, given)
  exhaust(edit choices, singles(printed))

  // If it isn't settled, this is the border that `stays_hard` asks for.
  prove reasoning.keeps_to(choices, given)
  prove if has_no_empty_box(choices) { reasoning.is_border(side, choices) }
  prove if has_no_empty_box(choices) { is_stuck(choices, printed, :one_at_a_time) }
  prove if has_no_empty_box(choices) and not is_settled(choices) { reasoning.is_undecided(choices) }
  is_settled(choices)
}

pub data Deduction { evidence: Evidence, ruled_out: List<Arrow> }

// Returns the solver's first step on a border that's empty but for the given arrow, or none if it
// can't begin.
pub fn first_deduction(side: Side, printed: [Clue], given: Arrow? = none) -> Deduction? {
  proved require if given is some(arrow) { can_be_drawn(side, arrow) }

  // It rules something out, by one printed number or by two on a line.
  claim if result is some(step) {
    step.ruled_out.size > 0 and step.evidence.is_from(printed, :comparing)
  }

  // The step is right, whatever the other numbers are: no answer has an arrow that it rules out.
  claim if result is some(step) {
    every answer: List<Arrow> {
      if fits(side, step.evidence.numbers(), answer) and has_given(answer, given) {
        every arrow in step.ruled_out { not answer.has(arrow) }
      }
    }
  }

  // It lists all that they rule out, and nothing else.
  claim if result is some(step) {
    every arrow: Arrow {
      step.ruled_out.has(arrow) == step.evidence.rules_out(opening(side, given), arrow)
    }
  }

  // It comes from the first number that shows anything, and from a pair only if there's none.
  claim match result?.evidence {
    some(:one(clue)) => any at, own in printed {
      own == clue and is_stuck(opening(side, given), printed[..at], :one_at_a_time)
    }
    some(:pair(_, _)) => is_stuck(opening(side, given), printed, :one_at_a_time)
    none => is_stuck(opening(side, given), printed, :comparing)
  }

  start = opening(side, given)
  all_evidence = singles(printed) + pairs(printed)
  var left = copy start
  if take_step(edit left, all_evidence) is some(at) {
    evidence = all_evidence[at]
    ruled_out = missing_from(left, start)
    proof missing_are_ruled_out(side, evidence, start, left, ruled_out)
    proof spent_singles_are_stuck(start, printed[..min(at, printed.size)])
    return Deduction { evidence, ruled_out }
  }

  proof narrowing.spent_is_stuck(start, printed, all_evidence)
  none
}

// Uses the first evidence that rules anything out, and returns its position.
fn take_step(edit choices: Choices, all_evidence: [Evidence]) -> Size? {
  claim (result is none) == (choices == old choices)
  claim if result is some(at) {
    at < all_evidence.size
      and choices.size == (old choices).size
      and every box, open in old choices {
        choices[box] == open.filter(arrow => all_evidence[at].is_in_reach(old choices, box, arrow))
      }
  }

  claim if has_no_empty_box(old choices) {
    every earlier in all_evidence[..(result else all_evidence.size)] {
      earlier.is_spent(old choices)
    }
  }

  for at, evidence in all_evidence {
    if narrow(edit choices, evidence) { return at }
  }

  none
}

// Returns the evidence for each step, when they're all chosen as the first deduction is.
pub fn steps(side: Side, printed: [Clue]) -> List<Evidence> {
  all_evidence = singles(printed) + pairs(printed)
  var choices = all_choices(side), taken = List<Evidence>()
  while not is_settled(choices) and take_step(edit choices, all_evidence) is some(at) {
    taken.push(all_evidence[at])
  }

  taken
}

fn missing_from(left: Choices, start: Choices) -> List<Arrow> {
  claim every arrow: Arrow {
    result.has(arrow) == (is_open(start, arrow) and not is_open(left, arrow))
  }

  start.flat_map(arrows => arrows).filter(arrow => not left.any(kept => kept.has(arrow)))
}
