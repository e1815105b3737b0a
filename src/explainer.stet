// Takes the solver's deductions one at a time, in the order that a reader is shown them.
import ./board { Arrow, Side }
import ./clues { Clue, fits }
import ./given_arrow { can_be_drawn, has_given, opening }
import ./narrowing { Evidence, pairs, singles }
import ./reasoning { Choices, has_no_empty_box, is_stuck }
import ./solver

part proofs/explainer

pub data Deduction { evidence: Evidence, ruled_out: List<Arrow> }

// Returns the solver's first step on a border that's empty but for the given arrow, or none if it
// can't begin.
pub fn first_deduction(side: Side, printed: [Clue], given: Arrow? = none) -> Deduction? {
  proved require if given is some(arrow) { can_be_drawn(side, arrow) }

  // It rules something out, by one printed number or by two on a line.
  claim if result is some(step) {
    step.ruled_out.size > 0 and step.evidence.is_from(printed, :comparing)
  }

  // The step is right, whatever the other numbers are: no answer has an arrow that it rules out.
  claim if result is some(step) {
    every answer: List<Arrow> {
      if fits(side, step.evidence.numbers(), answer) and has_given(answer, given) {
        every arrow in step.ruled_out { not answer.has(arrow) }
      }
    }
  }

  // It lists all that they rule out, and nothing else.
  claim if result is some(step) {
    every arrow: Arrow {
      step.ruled_out.has(arrow) == step.evidence.rules_out(opening(side, given), arrow)
    }
  }

  // It comes from the first number that shows anything, and from a pair only if there's none.
  claim match result?.evidence {
    some(:one(clue)) => any at, own in printed {
      own == clue and is_stuck(opening(side, given), printed[..at], :one_at_a_time)
    }
    some(:pair(_, _)) => is_stuck(opening(side, given), printed, :one_at_a_time)
    none => is_stuck(opening(side, given), printed, :comparing)
  }

  start = opening(side, given)
  all_evidence = singles(printed) + pairs(printed)
  var left = copy start
  if take_step(edit left, all_evidence) is some(at) {
    evidence = all_evidence[at]
    ruled_out = missing_from(left, start)
    proof missing_are_ruled_out(side, evidence, start, left, ruled_out)
    proof spent_singles_are_stuck(start, printed[..min(at, printed.size)])
    return Deduction { evidence, ruled_out }
  }

  proof narrowing.spent_is_stuck(start, printed, all_evidence)
  none
}

fn missing_from(left: Choices, start: Choices) -> List<Arrow> {
  claim every arrow: Arrow {
    result.has(arrow) == (is_open(start, arrow) and not is_open(left, arrow))
  }

  start.flat_map(arrows => arrows).filter(arrow => not left.any(kept => kept.has(arrow)))
}

// Returns the evidence for each step, when they're all chosen as the first deduction is.
pub fn steps(side: Side, printed: [Clue]) -> List<Evidence> {
  all_evidence = singles(printed) + pairs(printed)
  var choices = solver.all_choices(side), taken = List<Evidence>()
  while not solver.is_settled(choices) and take_step(edit choices, all_evidence) is some(at) {
    taken.push(all_evidence[at])
  }

  taken
}

// Uses the first evidence that rules anything out, and returns its position.
fn take_step(edit choices: Choices, all_evidence: [Evidence]) -> Size? {
  claim (result is none) == (choices == old choices)
  claim if result is some(at) {
    at < all_evidence.size
      and choices.size == (old choices).size
      and every box, open in old choices {
        choices[box] == open.filter(arrow => all_evidence[at].is_in_reach(old choices, box, arrow))
      }
  }

  claim if has_no_empty_box(old choices) {
    every earlier in all_evidence[..(result else all_evidence.size)] {
      earlier.is_spent(old choices)
    }
  }

  for at, evidence in all_evidence {
    if narrowing.narrow(edit choices, evidence) { return at }
  }

  none
}
