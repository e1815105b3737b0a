// What the numbers can show about a border that's partly worked out. The claims judge the solver by
// these terms, so they speak of whole sets of arrows, and use none of its code.
import ./board { Arrow, Side }
import ./clues { Clue, is_exact }

// For each box, in the order of `board.boxes`, the arrows that haven't been ruled out.
pub type Choices = List<List<Arrow>>

// `comparing` adds pairs of numbers that share a line, once single numbers are no more help.
pub type Method = one_at_a_time | comparing

pub spec fn allows(choices: [List<Arrow>], answer: [Arrow]) -> Bool {
  answer.size == choices.size and every at, arrow in answer { choices[at].has(arrow) }
}

pub spec fn has_no_empty_box(choices: [List<Arrow>]) -> Bool {
  every open in choices { open.size > 0 }
}

// Whether each box has some arrows open, and they're all ones that it may take.
pub spec fn is_border(side: Side, choices: [List<Arrow>]) -> Bool {
  choices.size == 4 * side and has_no_empty_box(choices) and every at, open in choices {
    every arrow in open {
      arrow.box == board.box_at(side, at) and board.enters_grid(side, arrow)
    }
  }
}

pub spec fn is_within(fewer: [List<Arrow>], more: [List<Arrow>]) -> Bool {
  fewer.size == more.size and every at, open in fewer {
    every arrow in open { more[at].has(arrow) }
  }
}

pub spec fn is_undecided(choices: [List<Arrow>]) -> Bool {
  any open in choices {
    any arrow in open { arrow != open[0] }
  }
}

// Whether `arrows` takes this arrow in the box at `at`, and an open one in every box.
pub spec fn completes(choices: [List<Arrow>], at: Int, arrow: Arrow, arrows: [Arrow]) -> Bool {
  allows(choices, arrows) and 0 <= at < arrows.size and arrows[at] == arrow
}

// Whether this arrow lets the number have its count, if all other numbers are ignored. If so, no
// reasoning from that number alone can rule the arrow out.
pub spec fn can_meet(choices: [List<Arrow>], at: Int, arrow: Arrow, clue: Clue) -> Bool {
  any arrows: List<Arrow> {
    completes(choices, at, arrow, arrows) and is_exact(clue, arrows)
  }
}

// How many more arrows point through the first number than through the second.
pub spec fn lead(ahead: Clue, behind: Clue, arrows: [Arrow]) -> Int {
  arrows.count(arrow => arrow.points_through(ahead.square))
    - arrows.count(arrow => arrow.points_through(behind.square))
}

// Whether this arrow lets the first number get as far ahead of the second as it's printed.
// Comparing two numbers rules an arrow out if that's false either way round.
pub spec fn can_lead(
  choices: [List<Arrow>],
  at: Int,
  arrow: Arrow,
  ahead: Clue,
  behind: Clue,
) -> Bool {
  any arrows: List<Arrow> {
    completes(choices, at, arrow, arrows)
      and lead(ahead, behind, arrows) >= ahead.count - behind.count
  }
}

// Whether everything that the method looks at leaves room for this arrow.
pub spec fn is_safe(
  choices: [List<Arrow>],
  at: Int,
  arrow: Arrow,
  printed: [Clue],
  method: Method,
) -> Bool {
  (every clue in printed { can_meet(choices, at, arrow, clue) })
    and if method is :comparing {
      every ahead in printed {
        every behind in printed {
          if board.are_in_line(ahead.square, behind.square) {
            can_lead(choices, at, arrow, ahead, behind)
          }
        }
      }
    }
}

// Whether the method can't rule out any arrow that's open.
pub spec fn is_stuck(choices: [List<Arrow>], printed: [Clue], method: Method) -> Bool {
  every at, open in choices {
    every arrow in open { is_safe(choices, at, arrow, printed, method) }
  }
}

// Whether there's a border, with a box still undecided, on which the method shows nothing more. No
// solver gets past it, in whatever order it works, since an arrow that's safe there is also safe
// while more are open.
pub spec fn gets_stuck(side: Side, printed: [Clue], method: Method) -> Bool {
  any choices: Choices {
    is_border(side, choices) and is_undecided(choices) and is_stuck(choices, printed, method)
  }
}

// Whether the given arrow, if there is one, is the only one open in its box.
pub spec fn keeps_to(choices: [List<Arrow>], given: Arrow?) -> Bool {
  every open in choices {
    every arrow in open { agrees_with(arrow, given) }
  }
}

pub spec fn agrees_with(arrow: Arrow, given: Arrow?) -> Bool {
  if given is some(drawn) and arrow.box == drawn.box { arrow == drawn } else { true }
}

// Whether one number at a time gets stuck, even for a reader who starts with this arrow.
pub spec fn stays_hard(side: Side, printed: [Clue], given: Arrow) -> Bool {
  any choices: Choices {
    is_border(side, choices)
      and keeps_to(choices, given)
      and is_undecided(choices)
      and is_stuck(choices, printed, :one_at_a_time)
  }
}

// Whether the method gets stuck without this number.
pub spec fn is_needed(side: Side, printed: [Clue], clue: Clue, method: Method) -> Bool {
  gets_stuck(side, printed.filter(other => other != clue), method)
}

pub proof fn still_stuck_with_fewer(side: Side, fewer: [Clue], more: [Clue], method: Method) {
  require every clue in fewer { more.has(clue) }
  claim if gets_stuck(side, more, method) { gets_stuck(side, fewer, method) }
}

pub proof fn still_needed_among_fewer(side: Side, fewer: [Clue], more: [Clue], method: Method) {
  require every clue in fewer { more.has(clue) }
  claim every clue: Clue {
    if is_needed(side, more, clue, method) { is_needed(side, fewer, clue, method) }
  } by {
    still_stuck_with_fewer(
      side,
      fewer.filter(other => other != clue),
      more.filter(other => other != clue),
      method,
    )
  }
}

// If one set of arrows is left, and no number rules any of them out, then it gives every count.
pub proof fn last_arrows_are_exact(choices: [List<Arrow>], printed: [Clue], last: [Arrow]) {
  require choices.size > 0, is_stuck(choices, printed, :one_at_a_time), allows(choices, last)
  require every arrows: List<Arrow> {
    if allows(choices, arrows) { arrows == last }
  }

  claim every clue in printed { is_exact(clue, last) }
}
