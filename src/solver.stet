// A solver that never guesses. It keeps the arrows that each box may still take, and rules one out
// only when some evidence shows that no answer has it.
import ./board { Arrow, Side }
import ./clues { Clue, fits, is_exact }

// For each box, in the order of `board.boxes`, the arrows that haven't been ruled out.
pub type Choices = List<List<Arrow>>

// The numbers that one deduction looks at. Evidence gives each arrow a weight, and the weights of
// an answer's arrows have to add up to its target. Two numbers are compared by subtracting them, so
// an arrow that points through both weighs nothing.
pub type Evidence = one(Clue) | pair(Clue, Clue)

// `comparing` adds pairs of numbers that share a line, once single numbers are no more help.
pub type Method = one_at_a_time | comparing

type Weight = Int where -1 <= it <= 1

fn Evidence.weight(self, arrow: Arrow) -> Weight {
  match self {
    :one(clue) => Int(arrow.points_through(clue.square))
    :pair(first, second) =>
      Int(arrow.points_through(first.square)) - Int(arrow.points_through(second.square))
  }
}

fn Evidence.target(self) -> Int {
  match self {
    :one(clue) => clue.count
    :pair(first, second) => first.count - second.count
  }
}

spec fn Evidence.holds(self, answer: [Arrow]) -> Bool {
  answer.sum(arrow => @weight(arrow)) == @target()
}

pub spec fn allows(choices: [List<Arrow>], answer: [Arrow]) -> Bool {
  answer.size == choices.size and every at, arrow in answer { choices[at].has(arrow) }
}

pub fn all_choices(side: Side) -> Choices {
  claim every answer: List<Arrow> { allows(result, answer) == clues.fills_border(side, answer) }

  board.boxes(side).map(box => board.arrows_from(side, box))
}

// The least and the most that a box can add to the total weight.
data Span { least: Weight, most: Weight }

fn Evidence.span(self, arrows: [Arrow]) -> Span {
  claim every arrow in arrows { result.least <= @weight(arrow) <= result.most }

  var least: Weight = 1, most: Weight = -1
  for arrow in arrows {
    weight = @weight(arrow)
    least = min(least, weight)
    most = max(most, weight)
  }

  Span { least, most }
}

// Rules out each arrow that would put the target beyond the reach of the other boxes. Returns true
// if there was one.
fn narrow(edit choices: Choices, evidence: Evidence) -> Bool {
  claim every answer: List<Arrow> {
    if allows(choices, answer) { allows(old choices, answer) }
  }

  claim every answer: List<Arrow> {
    if allows(old choices, answer) and evidence.holds(answer) { allows(choices, answer) }
  }

  spans = choices.map(arrows => evidence.span(arrows))
  room_above = evidence.target() - spans.sum(span => span.least)
  room_below = spans.sum(span => span.most) - evidence.target()

  var progressed = false
  for at, span in spans {
    if span.most - span.least <= min(room_above, room_below) { continue }
    had = choices[at].size
    choices[at].retain(arrow => {
      weight = evidence.weight(arrow)
      weight - span.least <= room_above and span.most - weight <= room_below
    })

    if choices[at].size < had { progressed = true }
  }

  progressed
}

// Goes through the evidence until none of it rules out anything more.
fn exhaust(edit choices: Choices, all_evidence: [Evidence]) {
  claim every answer: List<Arrow> {
    if allows(choices, answer) { allows(old choices, answer) }
  }

  claim every answer: List<Arrow> {
    if allows(old choices, answer) and every evidence in all_evidence { evidence.holds(answer) } {
      allows(choices, answer)
    }
  }

  var progressed = true
  while progressed {
    progressed = false
    for evidence in all_evidence {
      if narrow(edit choices, evidence) { progressed = true }
    }
  }
}

fn singles(printed: [Clue]) -> List<Evidence> {
  claim every answer: List<Arrow> {
    if every clue in printed { is_exact(clue, answer) } {
      every evidence in result { evidence.holds(answer) }
    }
  }

  printed.map(clue => Evidence.one(clue))
}

fn pairs(printed: [Clue]) -> List<Evidence> {
  claim every answer: List<Arrow> {
    if every clue in printed { is_exact(clue, answer) } {
      every evidence in result { evidence.holds(answer) }
    }
  }

  var found = List<Evidence>()
  for at, first in printed {
    for second in printed[at + 1..] {
      if board.shared_line(first.square, second.square) is not none {
        found.push(:pair(first, second))
      }
    }
  }

  found
}

// Whether it's known of every box if its arrow points through this number.
fn is_finished(choices: Choices, clue: Clue) -> Bool {
  choices.all(arrows => {
    span = Evidence.one(clue).span(arrows)
    span.least == span.most
  })
}

// Returns the arrows that are left when the solver can go no further.
pub fn deduce(side: Side, printed: [Clue], method: Method) -> Choices {
  // No arrow of any answer is ever ruled out.
  claim every answer: List<Arrow> {
    if fits(side, printed, answer) { allows(result, answer) }
  }

  var choices = all_choices(side)
  exhaust(edit choices, singles(printed))
  if method is :comparing and not is_settled(choices) {
    // Comparing with a finished number shows no more than the other number does alone.
    unfinished = printed.filter(clue => not is_finished(choices, clue))
    exhaust(edit choices, singles(unfinished) + pairs(unfinished))
  }

  choices
}

pub fn is_settled(choices: [List<Arrow>]) -> Bool { choices.all(arrows => arrows.size == 1) }

pub fn solves(side: Side, printed: [Clue], method: Method) -> Bool {
  claim if result { clues.is_unambiguous(side, printed) }

  is_settled(deduce(side, printed, method))
}

pub data Deduction { evidence: Evidence, ruled_out: List<Arrow> }

pub fn Evidence.numbers(self) -> List<Clue> {
  match self {
    :one(clue) => [clue]
    :pair(first, second) => [first, second]
  }
}

// Returns the solver's first step on an empty border, or none if it can't begin.
pub fn first_deduction(side: Side, printed: [Clue]) -> Deduction? {
  // The step is right: no answer has an arrow that it rules out.
  claim if result is some(step) {
    every answer: List<Arrow> {
      if fits(side, printed, answer) {
        every arrow in step.ruled_out { not answer.has(arrow) }
      }
    }
  }

  start = all_choices(side)
  for evidence in singles(printed) + pairs(printed) {
    var left = copy start
    if narrow(edit left, evidence) {
      return Deduction { evidence, ruled_out: missing_from(left, start) }
    }
  }

  none
}

fn missing_from(left: Choices, start: Choices) -> List<Arrow> {
  claim every answer: List<Arrow> {
    if allows(left, answer) {
      every arrow in result { not answer.has(arrow) }
    }
  }

  start.flat_map(arrows => arrows).filter(arrow => not left.any(kept => kept.has(arrow)))
}
