// A solver that never guesses. It keeps the arrows that each box may still take, and rules one out
// only when some evidence shows that no answer has it.
import ./board { Arrow, Side }
import ./clues { Clue, fits, is_exact }
import ./reasoning { Choices, Method, allows, completes, has_no_empty_box, is_stuck, is_within }

part proofs/solver

// The numbers that one deduction looks at. Evidence gives each arrow a weight, and the weights of
// an answer's arrows have to add up to its target. Two numbers are compared by subtracting them, so
// an arrow that points through both weighs nothing.
pub type Evidence = one(Clue) | pair(Clue, Clue)

type Weight = Int where -1 <= it <= 1

fn Evidence.weight(self, arrow: Arrow) -> Weight {
  match self {
    :one(clue) => Int(arrow.points_through(clue.square))
    :pair(first, second) =>
      Int(arrow.points_through(first.square)) - Int(arrow.points_through(second.square))
  }
}

fn Evidence.target(self) -> Int {
  match self {
    :one(clue) => clue.count
    :pair(first, second) => first.count - second.count
  }
}

spec fn Evidence.holds(self, answer: [Arrow]) -> Bool {
  answer.sum(arrow => @weight(arrow)) == @target()
}

// Whether this evidence alone leaves room for the arrow.
pub spec fn Evidence.permits(self, choices: [List<Arrow>], at: Int, arrow: Arrow) -> Bool {
  match self {
    :one(clue) => reasoning.can_meet(choices, at, arrow, clue)
    :pair(first, second) => reasoning.can_lead(choices, at, arrow, first, second)
      and reasoning.can_lead(choices, at, arrow, second, first)
  }
}

// Whether this evidence has nothing left to rule out.
spec fn Evidence.is_spent(self, choices: [List<Arrow>]) -> Bool {
  every at, open in choices {
    every arrow in open { @permits(choices, at, arrow) }
  }
}

// Whether the method may look at this evidence.
pub spec fn Evidence.is_from(self, printed: [Clue], method: Method) -> Bool {
  match self {
    :one(clue) => printed.has(clue)
    :pair(first, second) => method is :comparing
      and printed.has(first)
      and printed.has(second)
      and board.are_in_line(first.square, second.square)
  }
}

// `is_settled` goes by the size of a box's list, so no arrow may be in it twice.
pub spec fn has_no_repeats(choices: [List<Arrow>]) -> Bool {
  every open in choices {
    every i in 0..open.size {
      every j in 0..i { open[i] != open[j] }
    }
  }
}

pub fn all_choices(side: Side) -> Choices {
  claim reasoning.is_border(side, result) and has_no_repeats(result)
  claim reasoning.is_undecided(result)
  claim every other: Choices {
    if reasoning.is_border(side, other) { is_within(other, result) }
  }

  claim every answer: List<Arrow> { allows(result, answer) == clues.fills_border(side, answer) }

  board.boxes(side).map(box => board.arrows_from(side, box))
}

// Returns the border as a reader finds it: empty, but for the given arrow.
pub fn opening(side: Side, given: Arrow?) -> Choices {
  proved require if given is some(arrow) { can_be_drawn(side, arrow) }
  claim if given is none { result == all_choices(side) }
  claim reasoning.is_border(side, result) and has_no_repeats(result)
  claim reasoning.keeps_to(result, given) and reasoning.is_undecided(result)
  claim every other: Choices {
    if reasoning.is_border(side, other) and reasoning.keeps_to(other, given) {
      is_within(other, result)
    }
  }

  claim every answer: List<Arrow> {
    if clues.fills_border(side, answer) and has_given(answer, given) { allows(result, answer) }
  }

  drawn = given else return all_choices(side)
  var choices = all_choices(side)
  at = board.boxes(side).find(drawn.box) else panic("the given arrow is in a box")
  choices[at] = [drawn]

  // Any other box is still undecided.
  spec other = if at == 0 { 1 } else { 0 }
  prove choices[other][1] != choices[other][0]
  choices
}

pub spec fn can_be_drawn(side: Side, arrow: Arrow) -> Bool {
  board.is_box(side, arrow.box) and board.enters_grid(side, arrow)
}

pub spec fn has_given(answer: [Arrow], given: Arrow?) -> Bool {
  if given is some(arrow) { answer.has(arrow) } else { true }
}

// The least and the most that a box can add to the total weight.
data Span { least: Weight, most: Weight }

fn Evidence.span(self, arrows: [Arrow]) -> Span {
  claim every arrow in arrows { result.least <= @weight(arrow) <= result.most }
  claim result.least == @least(arrows) and result.most == @most(arrows)

  var least: Weight = 1, most: Weight = -1
  for arrow in arrows {
    weight = @weight(arrow)
    least = min(least, weight)
    most = max(most, weight)
  }

  Span { least, most }
}

// Rules out each arrow that would put the target beyond the reach of the other boxes. Returns true
// if there was one.
pub fn narrow(edit choices: Choices, evidence: Evidence) -> Bool {
  claim every answer: List<Arrow> {
    if allows(old choices, answer) and evidence.holds(answer) { allows(choices, answer) }
  }

  claim result == (choices != old choices)
  claim choices.size == (old choices).size and every at, open in old choices {
    choices[at] == open.filter(arrow => evidence.is_in_reach(old choices, at, arrow))
  }

  claim is_within(choices, old choices)
  claim if has_no_repeats(old choices) { has_no_repeats(choices) }

  // It misses nothing that the evidence shows, and uses nothing else.
  claim if not result and has_no_empty_box(choices) { evidence.is_spent(choices) }
  claim every other: Choices {
    if is_within(other, old choices) and evidence.is_spent(other) { is_within(other, choices) }
  }

  spec start = choices
  spans = choices.map(arrows => evidence.span(arrows))
  room_above = evidence.target() - spans.sum(span => span.least)
  room_below = spans.sum(span => span.most) - evidence.target()

  prove room_above == evidence.target() - evidence.least_total(start)
  prove room_below == evidence.most_total(start) - evidence.target()

  var progressed = false
  for at, span in spans {
    invariant choices.size == start.size
    invariant every box in at..start.size { choices[box] == start[box] }
    invariant every box in 0..at {
      choices[box] == start[box].filter(arrow => evidence.is_in_reach(start, box, arrow))
    }

    invariant progressed == any box in 0..at { choices[box].size < start[box].size }
    invariant progressed or choices == start

    if span.most - span.least <= min(room_above, room_below) { continue }
    had = choices[at].size
    choices[at].retain(arrow => {
      weight = evidence.weight(arrow)
      weight - span.least <= room_above and span.most - weight <= room_below
    })

    if choices[at].size < had { progressed = true }
  }

  proof kept_are_permitted(evidence, start, choices)
  prove every other: Choices {
    if is_within(other, start) and evidence.is_spent(other) { is_within(other, choices) }
  } by {
    spent_border_is_kept(evidence, start, choices, other)
  }

  progressed
}

// Goes through the evidence until none of it rules out anything more.
fn exhaust(edit choices: Choices, all_evidence: [Evidence]) {
  claim is_within(choices, old choices)
  claim if has_no_repeats(old choices) { has_no_repeats(choices) }
  claim if has_no_empty_box(choices) {
    every evidence in all_evidence { evidence.is_spent(choices) }
  }

  claim every answer: List<Arrow> {
    if allows(old choices, answer) and every evidence in all_evidence { evidence.holds(answer) } {
      allows(choices, answer)
    }
  }

  claim every other: Choices {
    if is_within(other, old choices)
        and every evidence in all_evidence { evidence.is_spent(other) } {
      is_within(other, choices)
    }
  }

  var progressed = true
  while progressed {
    progressed = false
    for at, evidence in all_evidence {
      invariant if not progressed and has_no_empty_box(choices) {
        every earlier in all_evidence[..at] { earlier.is_spent(choices) }
      }

      if narrow(edit choices, evidence) { progressed = true }
    }
  }
}

fn singles(printed: [Clue]) -> List<Evidence> {
  claim result.size == printed.size and every at, clue in printed { result[at] == :one(clue) }
  claim every answer: List<Arrow> {
    if every clue in printed { is_exact(clue, answer) } {
      every evidence in result { evidence.holds(answer) }
    }
  }

  printed.map(clue => Evidence.one(clue))
}

fn pairs(printed: [Clue]) -> List<Evidence> {
  claim every answer: List<Arrow> {
    if every clue in printed { is_exact(clue, answer) } {
      every evidence in result { evidence.holds(answer) }
    }
  }

  claim every evidence in result {
    evidence is :pair(_, _) and evidence.is_from(printed, :comparing)
  }

  claim every i, first in printed {
    every j in i + 1..printed.size {
      if board.are_in_line(first.square, printed[j].square) { result.has(:pair(first, printed[j])) }
    }
  }

  var found = List<Evidence>()
  for at, first in printed {
    for second in printed[at + 1..] {
      if board.shared_line(first.square, second.square) is not none {
        found.push(:pair(first, second))
      }
    }
  }

  found
}

// Whether it's still unknown if a box, with these arrows left, points through this number.
pub fn is_in_doubt(open: [Arrow], clue: Clue) -> Bool {
  span = Evidence.one(clue).span(open)
  span.least != span.most
}

// Whether it's known of every box if its arrow points through this number.
fn is_finished(choices: Choices, clue: Clue) -> Bool {
  claim result == Evidence.one(clue).is_fixed(choices)

  choices.all(arrows => not is_in_doubt(arrows, clue))
}

// Returns the arrows that are left when the solver can go no further.
pub fn deduce(side: Side, printed: [Clue], method: Method) -> Choices {
  // No arrow of any answer is ever ruled out.
  claim every answer: List<Arrow> {
    if fits(side, printed, answer) { allows(result, answer) }
  }

  claim result.size == 4 * side and has_no_repeats(result)

  // A box is only left empty if the numbers contradict each other.
  claim if has_no_empty_box(result) { reasoning.is_border(side, result) }

  // It doesn't give up while the method can rule out anything more.
  claim if has_no_empty_box(result) { is_stuck(result, printed, method) }

  // It uses nothing but the method, so it can't get past any border on which that's stuck.
  claim every other: Choices {
    if reasoning.is_border(side, other) and is_stuck(other, printed, method) {
      is_within(other, result)
    }
  }

  var choices = all_choices(side)
  spec start = choices

  prove every other: Choices {
    every evidence: Evidence {
      if is_stuck(other, printed, method) and evidence.is_from(printed, method) {
        evidence.is_spent(other)
      }
    }
  }

  exhaust(edit choices, singles(printed))
  spec alone = choices
  prove if has_no_empty_box(alone) { is_stuck(alone, printed, :one_at_a_time) }
  if method is :comparing and not is_settled(choices) {
    // Comparing with a finished number shows no more than the other number does alone.
    unfinished = printed.filter(clue => not is_finished(choices, clue))
    exhaust(edit choices, singles(unfinished) + pairs(unfinished))
    prove if has_no_empty_box(choices) { is_stuck(choices, printed, :comparing) } by {
      within_has_no_empty_box(choices, alone)
      spent_is_stuck(choices, unfinished, singles(unfinished) + pairs(unfinished))
      finished_numbers_show_nothing(alone, choices, printed, unfinished)
    }
  } else if method is :comparing {
    proof finished_numbers_show_nothing(alone, alone, printed, [])
  }

  proof still_a_border(side, start, alone, choices)
  choices
}

pub fn is_settled(choices: [List<Arrow>]) -> Bool { choices.all(arrows => arrows.size == 1) }

// Returns the one arrow that's left in each box.
pub fn settled_arrows(choices: Choices) -> List<Arrow> {
  proved require is_settled(choices)
  claim every arrows: List<Arrow> { allows(choices, arrows) == (arrows == result) }

  choices.map(open => open[0])
}

pub fn solves(side: Side, printed: [Clue], method: Method) -> Bool {
  claim if result { clues.is_unambiguous(side, printed) }

  // It succeeds just when the method can finish the grid.
  claim if result { not reasoning.gets_stuck(side, printed, method) }
  claim if not result and clues.has_answer(side, printed) {
    reasoning.gets_stuck(side, printed, method)
  }

  is_settled(deduce(side, printed, method))
}

// Whether one number at a time finishes the grid, with this arrow to start from.
pub fn is_easy_with(side: Side, printed: [Clue], given: Arrow) -> Bool {
  proved require can_be_drawn(side, given)
  claim if result { not reasoning.stays_hard(side, printed, given) }
  claim every answer: List<Arrow> {
    if not result and fits(side, printed, answer) and answer.has(given) {
      reasoning.stays_hard(side, printed, given)
    }
  }

  var choices = opening(side, given)
  exhaust(edit choices, singles(printed))

  // If it isn't settled, this is the border that `stays_hard` asks for.
  prove reasoning.keeps_to(choices, given)
  prove if has_no_empty_box(choices) { reasoning.is_border(side, choices) }
  prove if has_no_empty_box(choices) { is_stuck(choices, printed, :one_at_a_time) }
  prove if has_no_empty_box(choices) and not is_settled(choices) { reasoning.is_undecided(choices) }
  is_settled(choices)
}

pub data Deduction { evidence: Evidence, ruled_out: List<Arrow> }

pub fn Evidence.numbers(self) -> List<Clue> {
  match self {
    :one(clue) => [clue]
    :pair(first, second) => [first, second]
  }
}

pub spec fn Evidence.rules_out(self, choices: [List<Arrow>], arrow: Arrow) -> Bool {
  any at, open in choices { open.has(arrow) and not @permits(choices, at, arrow) }
}

// Returns the solver's first step on a border that's empty but for the given arrow, or none if it
// can't begin.
pub fn first_deduction(side: Side, printed: [Clue], given: Arrow? = none) -> Deduction? {
  proved require if given is some(arrow) { can_be_drawn(side, arrow) }

  // It rules something out, by one printed number or by two on a line.
  claim if result is some(step) {
    step.ruled_out.size > 0 and step.evidence.is_from(printed, :comparing)
  }

  // The step is right, whatever the other numbers are: no answer has an arrow that it rules out.
  claim if result is some(step) {
    every answer: List<Arrow> {
      if fits(side, step.evidence.numbers(), answer) and has_given(answer, given) {
        every arrow in step.ruled_out { not answer.has(arrow) }
      }
    }
  }

  // It lists all that they rule out, and nothing else.
  claim if result is some(step) {
    every arrow: Arrow {
      step.ruled_out.has(arrow) == step.evidence.rules_out(opening(side, given), arrow)
    }
  }

  // It comes from the first number that shows anything, and from a pair only if there's none.
  claim match result?.evidence {
    some(:one(clue)) => any at, own in printed {
      own == clue and is_stuck(opening(side, given), printed[..at], :one_at_a_time)
    }
    some(:pair(_, _)) => is_stuck(opening(side, given), printed, :one_at_a_time)
    none => is_stuck(opening(side, given), printed, :comparing)
  }

  start = opening(side, given)
  all_evidence = singles(printed) + pairs(printed)
  var left = copy start
  if take_step(edit left, all_evidence) is some(at) {
    evidence = all_evidence[at]
    ruled_out = missing_from(left, start)
    proof missing_are_ruled_out(side, evidence, start, left, ruled_out)
    proof spent_singles_are_stuck(start, printed[..min(at, printed.size)])
    return Deduction { evidence, ruled_out }
  }

  proof spent_is_stuck(start, printed, all_evidence)
  none
}

// Uses the first evidence that rules anything out, and returns its position.
fn take_step(edit choices: Choices, all_evidence: [Evidence]) -> Size? {
  claim (result is none) == (choices == old choices)
  claim if result is some(at) {
    at < all_evidence.size
      and choices.size == (old choices).size
      and every box, open in old choices {
        choices[box] == open.filter(arrow => all_evidence[at].is_in_reach(old choices, box, arrow))
      }
  }

  claim if has_no_empty_box(old choices) {
    every earlier in all_evidence[..(result else all_evidence.size)] {
      earlier.is_spent(old choices)
    }
  }

  for at, evidence in all_evidence {
    if narrow(edit choices, evidence) { return at }
  }

  none
}

// Returns the evidence for each step, when they're all chosen as the first deduction is.
pub fn steps(side: Side, printed: [Clue]) -> List<Evidence> {
  all_evidence = singles(printed) + pairs(printed)
  var choices = all_choices(side), taken = List<Evidence>()
  while not is_settled(choices) and take_step(edit choices, all_evidence) is some(at) {
    taken.push(all_evidence[at])
  }

  taken
}

fn missing_from(left: Choices, start: Choices) -> List<Arrow> {
  claim every arrow: Arrow {
    result.has(arrow) == (is_open(start, arrow) and not is_open(left, arrow))
  }

  start.flat_map(arrows => arrows).filter(arrow => not left.any(kept => kept.has(arrow)))
}
