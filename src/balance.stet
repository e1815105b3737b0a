// Tests all of a grid's numbers at once, to find slips that no one or two of them show.
//
// Each number gets a random weight, and an arrow weighs as much as the numbers that it points
// through. An answer's arrows then weigh as much as all the counts do, and other arrows almost
// never do. Weights wrap around, as a hash does.
import random
import ./board { Arrow }
import ./clues { Clue, is_exact }
import ./reasoning { Choices, allows }

part proofs/balance

data Weighted { clue: Clue, weight: u64 }

// Returns false only if no open arrows give every number its count. It works inward from both ends
// of the border, and lists the weights that each half can have. On a grid of 8, that's some
// millions at most, whatever the numbers are. Each further size could make it nine times as many.
pub fn is_possible(choices: Choices, printed: [Clue]) -> Bool {
  claim every arrows: List<Arrow> {
    if allows(choices, arrows) and every clue in printed { is_exact(clue, arrows) } { result }
  }

  var rng = random.new(0), numbers = List<Weighted>()
  for clue in printed { numbers.push(Weighted { clue, weight: rng.next() }) }

  // What the boxes before `low` can weigh, and what those from `high` on can leave for the others.
  var reached: List<u64> = [0], needed: List<u64> = [weight_of_counts(numbers)]
  var low = 0, high = choices.size
  while low < high {
    invariant is_ordered(reached) and is_ordered(needed)
    invariant every arrows: List<Arrow> {
      if allows(choices, arrows) {
        reached.has(u64.wrap(total_weight(arrows[..low], numbers)))
          and needed.has(u64.wrap(counts_weight(numbers) - total_weight(arrows[high..], numbers)))
      }
    }

    if reached.size <= needed.size {
      reached = sums(reached, choices[low].map(arrow => weight_of(arrow, numbers)))
      low += 1
    } else {
      high -= 1
      needed = sums(needed, choices[high].map(arrow => 0 -% weight_of(arrow, numbers)))
    }
  }

  prove every arrows: List<Arrow> {
    if every clue in printed { is_exact(clue, arrows) } {
      total_weight(arrows, numbers) == counts_weight(numbers)
    }
  } by {
    answer_balances(arrows, numbers)
  }

  overlap(reached, needed)
}

fn weight_of(arrow: Arrow, numbers: [Weighted]) -> u64 {
  claim result == u64.wrap(arrow_weight(arrow, numbers))

  var total: u64 = 0
  for number in numbers {
    if arrow.points_through(number.clue.square) { total = total +% number.weight }
  }

  total
}

fn weight_of_counts(numbers: [Weighted]) -> u64 {
  claim result == u64.wrap(counts_weight(numbers))

  var total: u64 = 0
  for number in numbers { total = total +% number.weight *% u64(number.clue.count) }
  total
}

// Returns each sum of a total and a step. Merging is several times as fast as sorting them.
fn sums(totals: [u64], steps: [u64]) -> List<u64> {
  proved require is_ordered(totals)
  claim is_ordered(result)
  claim every total in totals {
    every step in steps { result.has(total +% step) }
  }

  var found = List<u64>()
  for step in steps { found = merged(found, shifted(totals, step)) }
  found
}

// Adds the step to each total. Those that wrap around go first, to keep the order.
fn shifted(totals: [u64], step: u64) -> List<u64> {
  proved require is_ordered(totals)
  claim is_ordered(result) and every total in totals { result.has(total +% step) }

  wrapping = totals.partition_point(total => total <= u64.max_value() - step)
  var moved = totals[wrapping..] + totals[..wrapping]
  for edit total in moved { total = total +% step }
  moved
}

// A weight that's in both is kept once.
fn merged(first: [u64], second: [u64]) -> List<u64> {
  proved require is_ordered(first), is_ordered(second)
  claim is_ordered(result)
  claim every weight: u64 {
    result.has(weight) == (first.has(weight) or second.has(weight))
  }

  var both = List<u64>(), i = 0, j = 0
  both.reserve(first.size + second.size)
  while i < first.size and j < second.size {
    least = min(first[i], second[j])
    both.push(least)
    i += Int(first[i] == least)
    j += Int(second[j] == least)
  }

  both.extend(first[i..])
  both.extend(second[j..])
  both
}

fn overlap(first: [u64], second: [u64]) -> Bool {
  proved require is_ordered(first), is_ordered(second)
  claim result == any weight in first { second.has(weight) }

  var i = 0, j = 0
  while i < first.size and j < second.size {
    if first[i] == second[j] { return true }
    if first[i] < second[j] { i += 1 } else { j += 1 }
  }

  false
}
