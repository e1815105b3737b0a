// Why the sums in `narrow` rule out just the arrows that `reasoning` says can be ruled out.
part of narrowing

spec fn Evidence.least(self, arrows: [Arrow]) -> Int {
  if any arrow in arrows { @weight(arrow) == -1 } { return -1 }
  if any arrow in arrows { @weight(arrow) == 0 } { 0 } else { 1 }
}

spec fn Evidence.most(self, arrows: [Arrow]) -> Int {
  if any arrow in arrows { @weight(arrow) == 1 } { return 1 }
  if any arrow in arrows { @weight(arrow) == 0 } { 0 } else { -1 }
}

spec fn Evidence.total(self, arrows: [Arrow]) -> Int { arrows.sum(arrow => @weight(arrow)) }

spec fn Evidence.least_total(self, choices: [List<Arrow>]) -> Int {
  choices.sum(open => @least(open))
}

spec fn Evidence.most_total(self, choices: [List<Arrow>]) -> Int {
  choices.sum(open => @most(open))
}

// The test that `narrow` makes of each arrow.
pub spec fn Evidence.is_in_reach(self, choices: [List<Arrow>], at: Int, arrow: Arrow) -> Bool {
  0 <= at < choices.size
    and @weight(arrow) - @least(choices[at]) <= @target() - @least_total(choices)
    and @most(choices[at]) - @weight(arrow) <= @most_total(choices) - @target()
}

spec fn Evidence.with_weight(self, open: [Arrow], weight: Int) -> Arrow {
  require any arrow in open { @weight(arrow) == weight }
  claim open.has(result) and @weight(result) == weight

  open[open.find_where(arrow => @weight(arrow) == weight) else 0]
}

// Takes an arrow from each box, to make the weights add up to the goal. One number's weights are 0
// and 1, so it can meet every goal in its range. A pair may only be able to meet the two ends.
spec fn Evidence.fill(self, choices: [List<Arrow>], goal: Int) -> [Arrow] {
  require has_no_empty_box(choices)
  claim allows(choices, result)
  claim @least_total(choices) <= @most_total(choices)
  claim if goal == @least_total(choices) or goal == @most_total(choices) { @total(result) == goal }
  claim if self is :one(_) and @least_total(choices) <= goal <= @most_total(choices) {
    @total(result) == goal
  }

  last = choices.last() else return []
  rest = choices[..choices.size - 1]
  weight = if goal - @least(last) > @most_total(rest) { @most(last) } else { @least(last) }
  @fill(rest, goal - weight) + [@with_weight(last, weight)]
}

proof fn total_is_count(evidence: Evidence, arrows: [Arrow]) {
  claim match evidence {
    :one(clue) => evidence.total(arrows) == arrows.count(arrow => arrow.points_through(clue.square))
    :pair(first, second) => evidence.total(arrows) == reasoning.lead(first, second, arrows)
  }
}

proof fn total_is_bounded(evidence: Evidence, choices: [List<Arrow>], arrows: [Arrow]) {
  require allows(choices, arrows)
  claim evidence.least_total(choices) <= evidence.total(arrows) <= evidence.most_total(choices)

  if choices.size > 0 {
    total_is_bounded(evidence, choices[..choices.size - 1], arrows[..arrows.size - 1])
  }
}

// Gives one box just one arrow.
spec fn Evidence.placed(self, choices: [List<Arrow>], at: Int, arrow: Arrow) -> [List<Arrow>] {
  require 0 <= at < choices.size
  claim result == choices.with_item_at(at, [arrow])
  claim @least_total(result) == @least_total(choices) - @least(choices[at]) + @weight(arrow)
  claim @most_total(result) == @most_total(choices) - @most(choices[at]) + @weight(arrow)

  choices.with_item_at(at, [arrow])
}

// This lemma and `in_reach_is_permitted` show that the test in `narrow` is exactly `permits`.
pub proof fn permitted_is_in_reach(
  evidence: Evidence,
  choices: [List<Arrow>],
  at: Int,
  arrow: Arrow,
) {
  require evidence.permits(choices, at, arrow)
  claim evidence.is_in_reach(choices, at, arrow)

  placed = evidence.placed(choices, at, arrow)
  prove every arrows: List<Arrow> {
    if completes(choices, at, arrow, arrows) {
      evidence.least_total(placed) <= evidence.total(arrows) <= evidence.most_total(placed)
    }
  } by {
    total_is_bounded(evidence, placed, arrows)
  }

  match evidence {
    :one(clue) => {
      prove every arrows: List<Arrow> {
        if is_exact(clue, arrows) { evidence.total(arrows) == clue.count }
      } by {
        total_is_count(evidence, arrows)
      }
    }
    :pair(first, second) => {
      prove every arrows: List<Arrow> {
        evidence.total(arrows) == reasoning.lead(first, second, arrows)
          and evidence.total(arrows) == -reasoning.lead(second, first, arrows)
      }
    }
  }
}

// No List is longer than this, though a proof's own lists may be. `permits` asks for a List with an
// arrow for each box, and the prover is slow to see that one fits unless it's told the limit.
const max_list_size = 1 << 48

pub proof fn in_reach_is_permitted(evidence: Evidence, choices: Choices, at: Int, arrow: Arrow) {
  require has_no_empty_box(choices), choices.size <= max_list_size
  require evidence.is_in_reach(choices, at, arrow), choices[at].has(arrow)
  claim evidence.permits(choices, at, arrow)

  placed = evidence.placed(choices, at, arrow)
  prove has_no_empty_box(placed)
  match evidence {
    :one(clue) => {
      exact = evidence.fill(placed, clue.count)
      total_is_count(evidence, exact)
      prove completes(choices, at, arrow, exact) and is_exact(clue, exact)
    }
    :pair(first, second) => {
      highest = evidence.fill(placed, evidence.most_total(placed))
      total_is_count(evidence, highest)
      prove completes(choices, at, arrow, highest)
      prove reasoning.can_lead(choices, at, arrow, first, second)

      lowest = evidence.fill(placed, evidence.least_total(placed))
      total_is_count(evidence, lowest)
      prove completes(choices, at, arrow, lowest)
      prove reasoning.lead(second, first, lowest) >= second.count - first.count
    }
  }
}

proof fn kept_are_permitted(evidence: Evidence, before: Choices, after: [List<Arrow>]) {
  require before.size <= max_list_size, after.size == before.size
  require every at, open in before {
    after[at] == open.filter(arrow => evidence.is_in_reach(before, at, arrow))
  }

  claim if has_no_empty_box(before) {
    every at, open in after {
      every arrow in open { evidence.permits(before, at, arrow) }
    }
  }

  if has_no_empty_box(before) {
    prove every at, open in after {
      every arrow in open { evidence.permits(before, at, arrow) }
    } by {
      in_reach_is_permitted(evidence, before, at, arrow)
    }
  }
}

// An arrow that's safe on one border is safe on any that has more arrows open.
proof fn permitted_with_more(
  evidence: Evidence,
  fewer: [List<Arrow>],
  more: [List<Arrow>],
  at: Int,
  arrow: Arrow,
) {
  require is_within(fewer, more), evidence.permits(fewer, at, arrow)
  claim evidence.permits(more, at, arrow)

  prove every arrows: List<Arrow> {
    if completes(fewer, at, arrow, arrows) { completes(more, at, arrow, arrows) }
  }
}

proof fn spent_border_is_kept(
  evidence: Evidence,
  before: [List<Arrow>],
  after: [List<Arrow>],
  other: [List<Arrow>],
) {
  require after.size == before.size
  require every at, open in before {
    after[at] == open.filter(arrow => evidence.is_in_reach(before, at, arrow))
  }

  require is_within(other, before), evidence.is_spent(other)
  claim is_within(other, after)

  prove every at, open in other {
    every arrow in open { after[at].has(arrow) }
  } by {
    permitted_with_more(evidence, other, before, at, arrow)
    permitted_is_in_reach(evidence, before, at, arrow)
  }
}

// A pair is only listed one way round, and a number needs no comparing with itself.
pub proof fn spent_is_stuck(choices: [List<Arrow>], printed: [Clue], all_evidence: [Evidence]) {
  require every evidence in all_evidence { evidence.is_spent(choices) }
  require every clue in printed { all_evidence.has(:one(clue)) }
  require every i, first in printed {
    every j in i + 1..printed.size {
      if board.are_in_line(first.square, printed[j].square) {
        all_evidence.has(:pair(first, printed[j]))
      }
    }
  }

  claim is_stuck(choices, printed, :comparing)

  prove every at, open in choices {
    every arrow in open { reasoning.is_safe(choices, at, arrow, printed, :comparing) }
  }
}

pub spec fn Evidence.is_fixed(self, choices: [List<Arrow>]) -> Bool {
  every open in choices { @least(open) == @most(open) }
}

// A finished number has its count whichever of the open arrows are taken.
pub proof fn finished_is_exact(choices: Choices, clue: Clue, at: Int, arrow: Arrow) {
  require Evidence.one(clue).is_fixed(choices), reasoning.can_meet(choices, at, arrow, clue)
  claim every arrows: List<Arrow> {
    if allows(choices, arrows) { is_exact(clue, arrows) }
  }

  evidence = Evidence.one(clue)
  prove every arrows: List<Arrow> {
    if allows(choices, arrows) {
      arrows.count(each => each.points_through(clue.square)) == evidence.least_total(choices)
    }
  } by {
    total_is_bounded(evidence, choices, arrows)
  }
}
