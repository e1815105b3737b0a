// Judges a typed grid: how many answers it has, and how hard it is.
import ./board { Arrow, Side }
import ./clues { Clue, fits }
import ./maker { Grade }
import ./reasoning { Method, gets_stuck, is_needed }
import ./search
import ./solver

// Up to this size, the search always runs to its end.
const max_decided_side = 8

// README.md gives this limit. It has to be used up well within a minute on a grid of 30.
const max_looks = 10_000_000

pub data Graded { grade: Grade, answer: List<Arrow>, comparisons: Size, spare: List<Clue> }

pub type Verdict =
  | graded(Graded)
  | needs_guessing(List<Arrow>)
  | several_answers(List<Arrow>, List<Arrow>)
  | no_answer
  | undecided

pub fn check(side: Side, printed: [Clue]) -> Verdict {
  alone = solver.deduce(side, printed, :one_at_a_time)
  if solver.is_settled(alone) {
    return :graded(assess(side, printed, :easy, solver.settled_arrows(alone)))
  }

  compared = solver.deduce(side, printed, :comparing)
  if solver.is_settled(compared) {
    return :graded(assess(side, printed, :hard, solver.settled_arrows(compared)))
  }

  limit: Size? = if side > max_decided_side { max_looks } else { none }
  match search.run(printed, compared, limit) {
    :one(answer) => :needs_guessing(answer)
    :several(first, second) => :several_answers(first, second)
    :no_answer => :no_answer
    :gave_up => :undecided
  }
}

fn assess(side: Side, printed: [Clue], grade: Grade, take answer: List<Arrow>) -> Graded {
  steps = solver.steps(side, printed)
  comparisons = steps.count(evidence => evidence is :pair(_, _))
  used = printed.filter(clue => steps.any(evidence => evidence.numbers().has(clue)))

  // A crowded grid is slow to solve, but the few numbers that the steps used can spare most others.
  spare = printed.filter(clue => {
    solves_without(side, used, clue, grade.method)
      or solves_without(side, printed, clue, grade.method)
  })

  Graded { grade, answer, comparisons, spare }
}

fn solves_without(side: Side, printed: [Clue], clue: Clue, method: Method) -> Bool {
  solver.solves(side, printed.filter(other => other != clue), method)
}
