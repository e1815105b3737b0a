// Judges a typed grid: how many answers it has, and how hard it is.
import ./board { Arrow, Side }
import ./clues { Clue, fits }
import ./explainer
import ./puzzles { Grade, Puzzle }
import ./reasoning { Method, gets_stuck, is_needed }
import ./search
import ./solver

pub data Graded { grade: Grade, answer: List<Arrow>, comparisons: Size, spare: List<Clue> }

pub type Verdict =
  | graded(Graded)
  | needs_guessing(List<Arrow>)
  | several_answers(List<Arrow>, List<Arrow>)
  | no_answer
  | undecided

// Whether these are just the numbers that the method can do without, in reading order.
spec fn lists_spare(side: Side, printed: [Clue], method: Method, spare: [Clue]) -> Bool {
  (every clue: Clue {
    spare.has(clue) == (printed.has(clue) and not is_needed(side, printed, clue, method))
  }) and if clues.is_in_reading_order(printed) { clues.is_in_reading_order(spare) }
}

pub fn check(side: Side, printed: [Clue]) -> Verdict {
  claim if result is :graded(graded) {
    puzzles.is_puzzle(side, printed, graded.grade, graded.answer)
      and lists_spare(side, printed, graded.grade.method, graded.spare)
  }

  claim if result is :needs_guessing(answer) {
    fits(side, printed, answer)
      and clues.is_unambiguous(side, printed)
      and gets_stuck(side, printed, :comparing)
  }

  claim if result is :several_answers(first, second) {
    first != second and fits(side, printed, first) and fits(side, printed, second)
  }

  claim if result is :no_answer { not clues.has_answer(side, printed) }
  claim if result is :undecided { side > 8 and gets_stuck(side, printed, :comparing) }

  compared = solver.deduce(side, printed, :comparing)
  if solver.is_settled(compared) {
    answer = solver.settled_arrows(compared)
    proof reasoning.last_arrows_are_exact(compared, printed, answer)
    prove fits(side, printed, answer) and solver.solves(side, printed, :comparing)
    grade: Grade = if solver.solves(side, printed, :one_at_a_time) { :easy } else { :hard }
    return :graded(assess(side, printed, grade, answer))
  }

  if compared.any(open => open.is_empty()) { return :no_answer }

  match search.find_answers(side, printed, compared) {
    :one(answer) => :needs_guessing(answer)
    :several(first, second) => :several_answers(first, second)
    :no_answer => :no_answer
    :gave_up => :undecided
  }
}

fn assess(side: Side, printed: [Clue], grade: Grade, take answer: List<Arrow>) -> Graded {
  proved require clues.has_answer(side, printed)
  claim result.grade == grade and result.answer == old answer
  claim lists_spare(side, printed, grade.method, result.spare)

  steps = explainer.steps(side, printed)
  comparisons = steps.count(evidence => evidence is :pair(_, _))
  used = printed.filter(clue => steps.any(evidence => evidence.numbers().has(clue)))
  spare = printed.filter(clue => is_spare(side, printed, used, clue, grade.method))
  Graded { grade, answer, comparisons, spare }
}

// A crowded grid is slow to solve, so this first tries just the few numbers that its steps used.
fn is_spare(side: Side, printed: [Clue], used: [Clue], clue: Clue, method: Method) -> Bool {
  proved require clues.has_answer(side, printed), every own in used { printed.has(own) }
  claim result == not is_needed(side, printed, clue, method)

  few = used.filter(other => other != clue)
  rest = printed.filter(other => other != clue)
  proof reasoning.still_stuck_with_fewer(side, few, rest, method)
  solver.solves(side, few, method) or solver.solves(side, rest, method)
}

// A puzzle that we make checks as its own grade, with its key's arrows and no spare number.
pub proof fn own_puzzles_pass(puzzle: Puzzle) {
  require puzzle.origin is :seed(_)
  claim check(puzzle.side, puzzle.printed) is :graded(graded)
    and graded.grade == puzzle.grade
    and graded.answer == puzzle.answer
    and graded.spare.is_empty()

  verdict = check(puzzle.side, puzzle.printed)
  if verdict is :graded(found) {
    prove if found.spare.size > 0 { found.spare.has(found.spare[0]) }
  }
}
