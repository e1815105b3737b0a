import ./model
import ./sketch { TinySide }

fn from_empty_border(side: Side, printed: [Clue], strategy: Strategy = :balanced) -> Outcome {
  run(printed, solver.all_choices(side), strategy)
}

test "the search finds no answer, one or several, as the model does" (side: TinySide, seed: u64) {
  printed = sketch.careless_numbers(side, seed)
  expected = model.count_answers(side, printed, up_to: 2)
  match from_empty_border(side, printed, each(Strategy.limited(max_looks), Strategy.balanced)) {
    :no_answer => expect expected == 0
    :one(answer) => expect expected == 1 and model.is_answer(side, printed, answer)
    :several(first, second) => {
      expect expected == 2 and first != second
      expect model.is_answer(side, printed, first) and model.is_answer(side, printed, second)
    }
    :gave_up => panic("a small grid needs far fewer looks")
  }
}

test "a grid with no numbers has several answers" {
  expect from_empty_border(each(2, 8, 30), []) is :several(_, _)
}

test "a number that's too high for its square has no answer" {
  expect from_empty_border(3, sketch.numbers(each("7", "/.9"))) is :no_answer
}

test "a limit makes the search give up, and never changes what it finds" {
  printed = sketch.numbers(each("3.03/..../2.15/3.5.", "3.03/..2./2.15/3.5.", "4.26/1/.2/22"))
  full = from_empty_border(4, printed)
  var limit: Size = 0
  while from_empty_border(4, printed, :limited(limit)) is :gave_up { limit += 1 }
  expect limit > 0 and from_empty_border(4, printed, :limited(limit)) == full
}
