// Tests all of a grid's numbers at once, to find slips that no one or two of them show.
//
// Each number gets a random hash, and an arrow's hash is the sum of those that it points through.
// An answer's arrows then add up to the sum of each number's hash times its count, and other arrows
// almost never do. These sums wrap around.
import random
import ./board { Arrow }
import ./clues { Clue, is_exact }
import ./reasoning { Choices, allows }

part proofs/balance

data Hashed { clue: Clue, hash: u64 }

// Returns false only if no open arrows give every number its count. It works inward from both ends
// of the border, and lists the totals that each half can have. On a grid of 8, that's some
// millions at most, whatever the numbers are. Each further size could make it nine times as many.
pub fn is_possible(choices: Choices, printed: [Clue]) -> Bool {
  claim every arrows: List<Arrow> {
    if allows(choices, arrows) and every clue in printed { is_exact(clue, arrows) } { result }
  }

  var rng = random.new(0), numbers = List<Hashed>()
  for clue in printed { numbers.push(Hashed { clue, hash: rng.next() }) }

  // What the boxes before `low` can add up to, and what those from `high` on can leave for the
  // others.
  var reached: List<u64> = [0], needed: List<u64> = [hash_of_counts(numbers)]
  var low = 0, high = choices.size
  while low < high {
    invariant is_ordered(reached) and is_ordered(needed)
    invariant every arrows: List<Arrow> {
      if allows(choices, arrows) {
        reached.has(u64.wrap(total_hash(arrows[..low], numbers)))
          and needed.has(u64.wrap(counts_hash(numbers) - total_hash(arrows[high..], numbers)))
      }
    }

    if reached.size <= needed.size {
      reached = sums(reached, choices[low].map(arrow => hash_of(arrow, numbers)))
      low += 1
    } else {
      high -= 1
      needed = sums(needed, choices[high].map(arrow => 0 -% hash_of(arrow, numbers)))
    }
  }

  prove every arrows: List<Arrow> {
    if every clue in printed { is_exact(clue, arrows) } {
      total_hash(arrows, numbers) == counts_hash(numbers)
    }
  } by {
    answer_balances(arrows, numbers)
  }

  overlap(reached, needed)
}

fn hash_of(arrow: Arrow, numbers: [Hashed]) -> u64 {
  claim result == u64.wrap(arrow_hash(arrow, numbers))

  var total: u64 = 0
  for number in numbers {
    if arrow.points_through(number.clue.square) { total = total +% number.hash }
  }

  total
}

fn hash_of_counts(numbers: [Hashed]) -> u64 {
  claim result == u64.wrap(counts_hash(numbers))

  var total: u64 = 0
  for number in numbers { total = total +% number.hash *% u64(number.clue.count) }
  total
}

// Returns each sum of a total and a step. Merging is several times as fast as sorting them.
fn sums(totals: [u64], steps: [u64]) -> List<u64> {
  proved require is_ordered(totals)
  claim is_ordered(result)
  claim every total in totals {
    every step in steps { result.has(total +% step) }
  }

  var found = List<u64>()
  for step in steps { found = merged(found, shifted(totals, step)) }
  found
}

// Adds the step to each total. Those that wrap around go first, to keep the order.
fn shifted(totals: [u64], step: u64) -> List<u64> {
  proved require is_ordered(totals)
  claim is_ordered(result) and every total in totals { result.has(total +% step) }

  wrapping = totals.partition_point(total => total <= u64.max_value() - step)
  var moved = totals[wrapping..] + totals[..wrapping]
  for edit total in moved { total = total +% step }
  moved
}

// A total that's in both is kept once.
fn merged(first: [u64], second: [u64]) -> List<u64> {
  proved require is_ordered(first), is_ordered(second)
  claim is_ordered(result)
  claim every total: u64 { result.has(total) == (first.has(total) or second.has(total)) }

  var both = List<u64>(), i = 0, j = 0
  both.reserve(first.size + second.size)
  while i < first.size and j < second.size {
    least = min(first[i], second[j])
    both.push(least)
    i += Int(first[i] == least)
    j += Int(second[j] == least)
  }

  both.extend(first[i..])
  both.extend(second[j..])
  both
}

fn overlap(first: [u64], second: [u64]) -> Bool {
  proved require is_ordered(first), is_ordered(second)
  claim result == any total in first { second.has(total) }

  var i = 0, j = 0
  while i < first.size and j < second.size {
    if first[i] == second[j] { return true }
    if first[i] < second[j] { i += 1 } else { j += 1 }
  }

  false
}
