// Why an answer's arrows weigh as much as the counts do. These weights don't wrap around.
part of balance

spec fn arrow_weight(arrow: Arrow, numbers: [Weighted]) -> Int {
  numbers.sum(number => if arrow.points_through(number.clue.square) {
    Int(number.weight)
  } else {
    0
  })
}

spec fn total_weight(arrows: [Arrow], numbers: [Weighted]) -> Int {
  arrows.sum(arrow => arrow_weight(arrow, numbers))
}

spec fn counts_weight(numbers: [Weighted]) -> Int {
  numbers.sum(number => number.weight * number.clue.count)
}

spec fn is_ordered(weights: [u64]) -> Bool {
  every i in 0..weights.size {
    every j in 0..i { weights[j] < weights[i] }
  }
}

proof fn answer_balances(arrows: [Arrow], numbers: [Weighted]) {
  require every number in numbers { is_exact(number.clue, arrows) }
  claim total_weight(arrows, numbers) == counts_weight(numbers)

  if numbers.last() is some(last) {
    rest = numbers[..numbers.size - 1]
    answer_balances(arrows, rest)
    one_more_number(arrows, rest, last)
  }
}

proof fn one_more_number(arrows: [Arrow], numbers: [Weighted], last: Weighted) {
  claim total_weight(arrows, numbers + [last])
    == total_weight(arrows, numbers)
      + last.weight * arrows.count(arrow => arrow.points_through(last.clue.square))

  if arrows.size > 0 { one_more_number(arrows[..arrows.size - 1], numbers, last) }
}
