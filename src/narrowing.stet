// Narrows a border: rules out the arrows that one number, or two on a line, leave no room for.
import ./board { Arrow }
import ./clues { Clue, is_exact }
import ./reasoning { Choices, Method, allows, completes, has_no_empty_box, is_stuck, is_within }

part proofs/narrowing

// The numbers that one deduction looks at. Evidence gives each arrow a weight, and the weights of
// an answer's arrows have to add up to its target. Two numbers are compared by subtracting them, so
// an arrow that points through both weighs nothing.
pub type Evidence = one(Clue) | pair(Clue, Clue)

pub fn Evidence.numbers(self) -> List<Clue> {
  match self {
    :one(clue) => [clue]
    :pair(first, second) => [first, second]
  }
}

type Weight = Int where -1 <= it <= 1

fn Evidence.weight(self, arrow: Arrow) -> Weight {
  match self {
    :one(clue) => Int(arrow.points_through(clue.square))
    :pair(first, second) =>
      Int(arrow.points_through(first.square)) - Int(arrow.points_through(second.square))
  }
}

fn Evidence.target(self) -> Int {
  match self {
    :one(clue) => clue.count
    :pair(first, second) => first.count - second.count
  }
}

spec fn Evidence.holds(self, answer: [Arrow]) -> Bool {
  answer.sum(arrow => @weight(arrow)) == @target()
}

// Whether this evidence alone leaves room for the arrow.
pub spec fn Evidence.permits(self, choices: [List<Arrow>], at: Int, arrow: Arrow) -> Bool {
  match self {
    :one(clue) => reasoning.can_meet(choices, at, arrow, clue)
    :pair(first, second) => reasoning.can_lead(choices, at, arrow, first, second)
      and reasoning.can_lead(choices, at, arrow, second, first)
  }
}

pub spec fn Evidence.rules_out(self, choices: [List<Arrow>], arrow: Arrow) -> Bool {
  any at, open in choices { open.has(arrow) and not @permits(choices, at, arrow) }
}

// Whether this evidence has nothing left to rule out.
pub spec fn Evidence.is_spent(self, choices: [List<Arrow>]) -> Bool {
  every at, open in choices {
    every arrow in open { @permits(choices, at, arrow) }
  }
}

// Whether the method may look at this evidence.
pub spec fn Evidence.is_from(self, printed: [Clue], method: Method) -> Bool {
  match self {
    :one(clue) => printed.has(clue)
    :pair(first, second) => method is :comparing
      and printed.has(first)
      and printed.has(second)
      and board.are_in_line(first.square, second.square)
  }
}

// `solver.is_settled` goes by the size of a box's list, so no arrow may be in it twice.
pub spec fn has_no_repeats(choices: [List<Arrow>]) -> Bool {
  every open in choices {
    every i in 0..open.size {
      every j in 0..i { open[i] != open[j] }
    }
  }
}

// The least and the most that a box can add to the total weight.
data Span { least: Weight, most: Weight }

fn Evidence.span(self, arrows: [Arrow]) -> Span {
  claim every arrow in arrows { result.least <= @weight(arrow) <= result.most }
  claim result.least == @least(arrows) and result.most == @most(arrows)

  var least: Weight = 1, most: Weight = -1
  for arrow in arrows {
    weight = @weight(arrow)
    least = min(least, weight)
    most = max(most, weight)
  }

  Span { least, most }
}

// Rules out each arrow that would put the target beyond the reach of the other boxes. Returns true
// if there was one.
pub fn narrow(edit choices: Choices, evidence: Evidence) -> Bool {
  claim every answer: List<Arrow> {
    if allows(old choices, answer) and evidence.holds(answer) { allows(choices, answer) }
  }

  claim result == (choices != old choices)
  claim choices.size == (old choices).size and every at, open in old choices {
    choices[at] == open.filter(arrow => evidence.is_in_reach(old choices, at, arrow))
  }

  claim is_within(choices, old choices)
  claim if has_no_repeats(old choices) { has_no_repeats(choices) }

  // It misses nothing that the evidence shows, and uses nothing else.
  claim if not result and has_no_empty_box(choices) { evidence.is_spent(choices) }
  claim every other: Choices {
    if is_within(other, old choices) and evidence.is_spent(other) { is_within(other, choices) }
  }

  spec start = choices
  spans = choices.map(arrows => evidence.span(arrows))
  room_above = evidence.target() - spans.sum(span => span.least)
  room_below = spans.sum(span => span.most) - evidence.target()

  prove room_above == evidence.target() - evidence.least_total(start)
  prove room_below == evidence.most_total(start) - evidence.target()

  var progressed = false
  for at, span in spans {
    invariant choices.size == start.size
    invariant every box in at..start.size { choices[box] == start[box] }
    invariant every box in 0..at {
      choices[box] == start[box].filter(arrow => evidence.is_in_reach(start, box, arrow))
    }

    invariant progressed == any box in 0..at { choices[box].size < start[box].size }
    invariant progressed or choices == start

    if span.most - span.least <= min(room_above, room_below) { continue }
    had = choices[at].size
    choices[at].retain(arrow => {
      weight = evidence.weight(arrow)
      weight - span.least <= room_above and span.most - weight <= room_below
    })

    if choices[at].size < had { progressed = true }
  }

  proof kept_are_permitted(evidence, start, choices)
  prove every other: Choices {
    if is_within(other, start) and evidence.is_spent(other) { is_within(other, choices) }
  } by {
    spent_border_is_kept(evidence, start, choices, other)
  }

  progressed
}

// Goes through the evidence until none of it rules out anything more.
pub fn exhaust(edit choices: Choices, all_evidence: [Evidence]) {
  claim is_within(choices, old choices)
  claim if has_no_repeats(old choices) { has_no_repeats(choices) }
  claim if has_no_empty_box(choices) {
    every evidence in all_evidence { evidence.is_spent(choices) }
  }

  claim every answer: List<Arrow> {
    if allows(old choices, answer) and every evidence in all_evidence { evidence.holds(answer) } {
      allows(choices, answer)
    }
  }

  claim every other: Choices {
    if is_within(other, old choices)
        and every evidence in all_evidence { evidence.is_spent(other) } {
      is_within(other, choices)
    }
  }

  var progressed = true
  while progressed {
    progressed = false
    for at, evidence in all_evidence {
      invariant if not progressed and has_no_empty_box(choices) {
        every earlier in all_evidence[..at] { earlier.is_spent(choices) }
      }

      if narrow(edit choices, evidence) { progressed = true }
    }
  }
}

pub fn singles(printed: [Clue]) -> List<Evidence> {
  claim result.size == printed.size and every at, clue in printed { result[at] == :one(clue) }
  claim every answer: List<Arrow> {
    if every clue in printed { is_exact(clue, answer) } {
      every evidence in result { evidence.holds(answer) }
    }
  }

  printed.map(clue => Evidence.one(clue))
}

pub fn pairs(printed: [Clue]) -> List<Evidence> {
  claim every answer: List<Arrow> {
    if every clue in printed { is_exact(clue, answer) } {
      every evidence in result { evidence.holds(answer) }
    }
  }

  claim every evidence in result {
    evidence is :pair(_, _) and evidence.is_from(printed, :comparing)
  }

  claim every i, first in printed {
    every j in i + 1..printed.size {
      if board.are_in_line(first.square, printed[j].square) { result.has(:pair(first, printed[j])) }
    }
  }

  var found = List<Evidence>()
  for at, first in printed {
    for second in printed[at + 1..] {
      if board.shared_line(first.square, second.square) is not none {
        found.push(:pair(first, second))
      }
    }
  }

  found
}

// Whether it's still unknown if a box, with these arrows left, points through this number.
pub fn is_in_doubt(open: [Arrow], clue: Clue) -> Bool {
  span = Evidence.one(clue).span(open)
  span.least != span.most
}

// Whether it's known of every box if its arrow points through this number.
pub fn is_finished(choices: Choices, clue: Clue) -> Bool {
  claim result == Evidence.one(clue).is_fixed(choices)

  choices.all(arrows => not is_in_doubt(arrows, clue))
}
