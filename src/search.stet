// Finds a grid's answers by trial and error, from where the solver got stuck.
import ./balance
import ./board { Arrow, Side }
import ./clues { Clue, is_exact }
import ./narrowing
import ./reasoning { Choices, allows, has_no_empty_box, is_within }
import ./solver

// Up to this size, the search always runs to its end.
const max_decided_side = 8

// README.md gives this limit. It has to be used up well within a minute on a grid of 30.
const max_looks = 10_000_000

// Nearly every small grid is decided well within this, and sooner than by the balanced search.
const quick_looks = 500_000

pub type Outcome = no_answer | one(List<Arrow>) | several(List<Arrow>, List<Arrow>) | gave_up

// Whether these arrows are all still open, and give every number its count.
pub spec fn is_answer(choices: [List<Arrow>], printed: [Clue], arrows: [Arrow]) -> Bool {
  allows(choices, arrows) and every clue in printed { is_exact(clue, arrows) }
}

// Whether this is right about the answers that are still open.
pub spec fn Outcome.is_right(self, start: [List<Arrow>], printed: [Clue]) -> Bool {
  match self {
    :no_answer => every arrows: List<Arrow> { not is_answer(start, printed, arrows) }
    :one(answer) => every arrows: List<Arrow> {
      is_answer(start, printed, arrows) == (arrows == answer)
    }
    :several(first, second) =>
      first != second and is_answer(start, printed, first) and is_answer(start, printed, second)
    :gave_up => true
  }
}

// A large grid gets one limited search. A small one gets a short one, and then a balanced one.
pub fn find_answers(side: Side, printed: [Clue], start: Choices) -> Outcome {
  proved require start.size > 0 and has_no_empty_box(start)
  claim result.is_right(start, printed)
  claim if result is :gave_up { side > max_decided_side }

  if side > max_decided_side { return run(printed, start, :limited(max_looks)) }
  quick = run(printed, start, :limited(quick_looks))
  if quick is :gave_up { run(printed, start, :balanced) } else { quick }
}

type Strategy =
  // Gives up once it has looked at a number this many times, which doesn't depend on the machine as
  // a time limit would.
  | limited(looks: Size)
  // Tests all the numbers at once before each guess. That spares it the long dead ends, so it needs
  // no limit, but only a small grid can afford it.
  | balanced

fn Strategy.look_limit(self) -> Size? {
  match self {
    :limited(looks) => looks
    :balanced => none
  }
}

fn Strategy.is_worth_guessing(self, choices: Choices, printed: [Clue]) -> Bool {
  match self {
    :limited(_) => true
    :balanced => balance.is_possible(choices, printed)
  }
}

// Stops at the second answer.
fn run(printed: [Clue], start: Choices, strategy: Strategy) -> Outcome {
  proved require start.size > 0 and has_no_empty_box(start)
  claim result.is_right(start, printed)
  claim if result is :gave_up { strategy is :limited(_) }

  var pending: List<Choices> = [start], found: List<Arrow>? = none
  var looks_left = strategy.look_limit()
  var blame = List.filled(printed.size, 1.0)
  loop {
    invariant blame.size == printed.size and (looks_left is none) == (strategy is :balanced)
    invariant every branch in pending { is_within(branch, start) and has_no_empty_box(branch) }
    invariant if found is some(answer) { is_answer(start, printed, answer) }

    // No answer is lost.
    invariant every arrows: List<Arrow> {
      if is_answer(start, printed, arrows) {
        found == arrows or any branch in pending { allows(branch, arrows) }
      }
    }

    var choices = pending.pop() else break
    match follow(edit choices, printed, edit looks_left) {
      :out_of_looks => return :gave_up
      :contradiction(at) => blame[at] += 1.0
      :stuck => if box_to_guess(choices, printed, blame) is some(at) {
        if strategy.is_worth_guessing(choices, printed) { pending.append(guesses(choices, at)) }
      } else {
        answer = solver.settled_arrows(choices)
        proof reasoning.last_arrows_are_exact(choices, printed, answer)
        if found is some(first) and first != answer { return :several(first, answer) }
        found = answer
      }
    }
  }

  if found is some(answer) { :one(answer) } else { :no_answer }
}

// Returns a border for each arrow that this box may take.
fn guesses(choices: Choices, at: Size) -> List<Choices> {
  proved require at < choices.size and has_no_empty_box(choices)
  claim every branch in result { is_within(branch, choices) and has_no_empty_box(branch) }
  claim every arrows: List<Arrow> {
    if allows(choices, arrows) {
      any branch in result { allows(branch, arrows) }
    }
  }

  choices[at].map(arrow => {
    var guessed = copy choices
    guessed[at] = [arrow]
    guessed
  })
}

// A contradiction holds the position of a number that can't be met.
type Ending = stuck | contradiction(Size) | out_of_looks

// Rules out all that the numbers show, one at a time.
fn follow(edit choices: Choices, printed: [Clue], edit looks_left: Size?) -> Ending {
  proved require has_no_empty_box(choices)
  claim is_within(choices, old choices)
  claim every arrows: List<Arrow> {
    if is_answer(old choices, printed, arrows) { allows(choices, arrows) }
  }

  claim (looks_left is none) == (old looks_left is none)
  claim match result {
    :stuck => has_no_empty_box(choices) and reasoning.is_stuck(choices, printed, :one_at_a_time)
    :contradiction(at) => at < printed.size and not has_no_empty_box(choices)
    :out_of_looks => looks_left is not none
  }

  var progressed = true
  while progressed {
    progressed = false
    for at, clue in printed {
      if looks_left is some(left) {
        if left == 0 { return :out_of_looks }
        looks_left = left - 1
      }

      if narrowing.narrow(edit choices, :one(clue)) {
        if choices.any(open => open.is_empty()) { return :contradiction(at) }
        progressed = true
      }
    }
  }

  :stuck
}

// Returns none if every box is settled. A number's blame grows with each contradiction that it
// causes, and the boxes that matter to such numbers go first. Otherwise one bad corner of a grid
// would be found again under every guess about the rest.
fn box_to_guess(choices: Choices, printed: [Clue], blame: [F64]) -> Size? {
  require blame.size == printed.size
  claim if result is some(at) { at < choices.size } else { solver.is_settled(choices) }

  var best: Size? = none, best_score = 0.0
  for at, open in choices {
    if open.size == 1 { continue }
    var total = 0.0
    for number, clue in printed {
      if narrowing.is_in_doubt(open, clue) { total += blame[number] }
    }

    score = total / F64(open.size)
    if best is none or score > best_score {
      best = at
      best_score = score
    }
  }

  best
}
