// Why the first deduction lists just what its numbers rule out, and is the first.
part of explainer

spec fn is_open(choices: [List<Arrow>], arrow: Arrow) -> Bool {
  any open in choices { open.has(arrow) }
}

// An arrow belongs to just one box, so one that its box has lost is in no other.
proof fn missing_are_ruled_out(
  side: Side,
  evidence: Evidence,
  start: Choices,
  left: [List<Arrow>],
  missing: [Arrow],
) {
  require reasoning.is_border(side, start), left != start, left.size == start.size
  require every at, open in start {
    left[at] == open.filter(arrow => evidence.is_in_reach(start, at, arrow))
  }

  require every arrow: Arrow {
    missing.has(arrow) == (is_open(start, arrow) and not is_open(left, arrow))
  }

  claim every arrow: Arrow { missing.has(arrow) == evidence.rules_out(start, arrow) }
  claim missing.size > 0

  prove every at, open in start {
    every arrow in open { missing.has(arrow) == not evidence.permits(start, at, arrow) }
  } by {
    prove every other, kept in left {
      if kept.has(arrow) { other == at }
    } by {
      prove start[other].has(arrow)
    }

    prove is_open(left, arrow) == evidence.is_in_reach(start, at, arrow)
    if evidence.is_in_reach(start, at, arrow) {
      narrowing.in_reach_is_permitted(evidence, start, at, arrow)
    }

    if evidence.permits(start, at, arrow) {
      narrowing.permitted_is_in_reach(evidence, start, at, arrow)
    }
  }

  prove if missing.size == 0 {
    every at, open in start { left[at] == open }
  }
}

proof fn spent_singles_are_stuck(choices: [List<Arrow>], printed: [Clue]) {
  require every clue in printed { Evidence.one(clue).is_spent(choices) }
  claim is_stuck(choices, printed, :one_at_a_time)
}
