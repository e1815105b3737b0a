import ./model
import ./sketch { TinySide }
import ./solver

// The search is only quick if a grid with no answer is found out, which the claim doesn't say.
test "numbers are possible just when the model finds an answer" (side: TinySide, seed: u64) {
  printed = sketch.careless_numbers(side, seed)
  expect is_possible(solver.all_choices(side), printed)
    == (model.count_answers(side, printed, up_to: 2) > 0)
}

test "only the open arrows count" {
  printed = sketch.numbers("1.32/43.4/0.2./...2")
  answer = sketch.arrows(4, "↘↓↙↓ ↗↑↑↖ ↘→↘→ ←↙↖↖")
  var choices = solver.all_choices(4)
  expect is_possible(choices, printed)
  at = each(0..16)
  choices[at].retain(arrow => arrow != answer[at])
  expect not is_possible(choices, printed)
}

test "each sum is listed once and in order, even if it wraps around" {
  top = u64.max_value()
  expect sums([0, 1, top], [1, 2, top]) == [0, 1, 2, 3, top - 1, top]
}
