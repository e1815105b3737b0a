// Finds a grid's answers by trial and error, from where the solver got stuck.
import ./board { Arrow }
import ./clues { Clue, fits }
import ./reasoning { Choices, allows }
import ./solver

pub type Outcome = no_answer | one(List<Arrow>) | several(List<Arrow>, List<Arrow>) | gave_up

// Stops at the second answer. It gives up once it has looked at a number `max_looks` times, which
// doesn't depend on the machine as a time limit would.
pub fn run(printed: [Clue], take start: Choices, max_looks: Size?) -> Outcome {
  var pending: List<Choices> = [start], found: List<Arrow>? = none, looks_left = max_looks
  var blame = List.filled(printed.size, 1.0)
  loop {
    var choices = pending.pop() else break
    match follow(edit choices, printed, edit looks_left) {
      :out_of_looks => return :gave_up
      :contradiction(at) => blame[at] += 1.0
      :stuck => if box_to_guess(choices, printed, blame) is some(at) {
        for arrow in choices[at] { pending.push(with_guess(choices, at, arrow)) }
      } else {
        answer = solver.settled_arrows(choices)
        if found is some(first) and first != answer { return :several(first, answer) }
        found = answer
      }
    }
  }

  if found is some(answer) { :one(answer) } else { :no_answer }
}

fn with_guess(choices: Choices, at: Size, arrow: Arrow) -> Choices {
  var guessed = copy choices
  guessed[at] = [arrow]
  guessed
}

// A contradiction holds the position of a number that can't be met.
type Ending = stuck | contradiction(Size) | out_of_looks

// Rules out all that the numbers show, one at a time.
fn follow(edit choices: Choices, printed: [Clue], edit looks_left: Size?) -> Ending {
  var progressed = true
  while progressed {
    progressed = false
    for at, clue in printed {
      if looks_left is some(left) {
        if left == 0 { return :out_of_looks }
        looks_left = left - 1
      }

      if solver.narrow(edit choices, :one(clue)) {
        if choices.any(open => open.is_empty()) { return :contradiction(at) }
        progressed = true
      }
    }
  }

  :stuck
}

// Returns none if every box is settled. A number's blame grows with each contradiction that it
// causes, and the boxes that matter to such numbers go first. Otherwise one bad corner of a grid
// would be found again under every guess about the rest.
fn box_to_guess(choices: Choices, printed: [Clue], blame: [F64]) -> Size? {
  var best: Size? = none, best_score = 0.0
  for at, open in choices {
    if open.size == 1 { continue }
    var total = 0.0
    for number, clue in printed {
      if solver.is_in_doubt(open, clue) { total += blame[number] }
    }

    score = total / F64(open.size)
    if best is none or score > best_score {
      best = at
      best_score = score
    }
  }

  best
}
