// Starts the solver from a border on which one arrow has been drawn as an example.
import ./board { Arrow, Side }
import ./clues { Clue, fits }
import ./narrowing { exhaust, has_no_repeats, singles }
import ./reasoning { Choices, allows, has_no_empty_box, is_stuck, is_within }
import ./solver { all_choices, is_settled }

pub spec fn can_be_drawn(side: Side, arrow: Arrow) -> Bool {
  board.is_box(side, arrow.box) and board.enters_grid(side, arrow)
}

pub spec fn has_given(answer: [Arrow], given: Arrow?) -> Bool {
  if given is some(arrow) { answer.has(arrow) } else { true }
}

// Returns the border as a reader finds it: empty, but for the given arrow.
pub fn opening(side: Side, given: Arrow?) -> Choices {
  proved require if given is some(arrow) { can_be_drawn(side, arrow) }
  claim if given is none { result == all_choices(side) }
  claim reasoning.is_border(side, result) and has_no_repeats(result)
  claim reasoning.keeps_to(result, given) and reasoning.is_undecided(result)
  claim every other: Choices {
    if reasoning.is_border(side, other) and reasoning.keeps_to(other, given) {
      is_within(other, result)
    }
  }

  claim every answer: List<Arrow> {
    if clues.fills_border(side, answer) and has_given(answer, given) { allows(result, answer) }
  }

  drawn = given else return all_choices(side)
  var choices = all_choices(side)
  at = board.boxes(side).find(drawn.box) else panic("the given arrow is in a box")
  choices[at] = [drawn]

  // Any other box is still undecided.
  spec other = if at == 0 { 1 } else { 0 }
  prove choices[other][1] != choices[other][0]
  choices
}

// Whether one number at a time finishes the grid, with this arrow to start from.
pub fn is_easy_with(side: Side, printed: [Clue], given: Arrow) -> Bool {
  proved require can_be_drawn(side, given)
  claim if result { not reasoning.stays_hard(side, printed, given) }
  claim every answer: List<Arrow> {
    if not result and fits(side, printed, answer) and answer.has(given) {
      reasoning.stays_hard(side, printed, given)
    }
  }

  var choices = opening(side, given)
  exhaust(edit choices, singles(printed))

  // If it isn't settled, this is the border that `stays_hard` asks for.
  prove reasoning.keeps_to(choices, given)
  prove if has_no_empty_box(choices) { reasoning.is_border(side, choices) }
  prove if has_no_empty_box(choices) { is_stuck(choices, printed, :one_at_a_time) }
  prove if has_no_empty_box(choices) and not is_settled(choices) { reasoning.is_undecided(choices) }
  is_settled(choices)
}
