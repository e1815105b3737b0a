// Why an answer's arrows have the same total hash as the counts. These sums don't wrap around.
part of balance

spec fn arrow_hash(arrow: Arrow, numbers: [Hashed]) -> Int {
  numbers.sum(number => if arrow.points_through(number.clue.square) { Int(number.hash) } else { 0 })
}

spec fn total_hash(arrows: [Arrow], numbers: [Hashed]) -> Int {
  arrows.sum(arrow => arrow_hash(arrow, numbers))
}

spec fn counts_hash(numbers: [Hashed]) -> Int {
  numbers.sum(number => number.hash * number.clue.count)
}

spec fn is_ordered(totals: [u64]) -> Bool {
  every i in 0..totals.size {
    every j in 0..i { totals[j] < totals[i] }
  }
}

proof fn answer_balances(arrows: [Arrow], numbers: [Hashed]) {
  require every number in numbers { is_exact(number.clue, arrows) }
  claim total_hash(arrows, numbers) == counts_hash(numbers)

  if numbers.last() is some(last) {
    rest = numbers[..numbers.size - 1]
    answer_balances(arrows, rest)
    one_more_number(arrows, rest, last)
  }
}

proof fn one_more_number(arrows: [Arrow], numbers: [Hashed], last: Hashed) {
  claim total_hash(arrows, numbers + [last])
    == total_hash(arrows, numbers)
      + last.hash * arrows.count(arrow => arrow.points_through(last.clue.square))

  if arrows.size > 0 { one_more_number(arrows[..arrows.size - 1], numbers, last) }
}
