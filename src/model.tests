// A slow, plain reading of the spec for the tests to compare with. It walks along each arrow, and
// calls none of the program's functions.
import ./board { Arrow }
import ./clues { Clue }
import ./reasoning { Method }

// A box, and the step to the next square in some direction, each as a row and a column.
pub data Aim { box: (Int, Int), step: (Int, Int) }

// The squares that an arrow passes, each as a row and a column.
pub type Trail = List<(Int, Int)>

pub fn walk(side: Int, box: (Int, Int), step: (Int, Int)) -> Trail {
  var trail = Trail(), row = box.0 + step.0, column = box.1 + step.1
  while 0 <= row < side and 0 <= column < side {
    trail.push((row, column))
    row += step.0
    column += step.1
  }

  trail
}

fn border(side: Int) -> List<(Int, Int)> {
  var found = List<(Int, Int)>()
  for along in 0..side {
    found.extend([(-1, along), (along, side), (side, along), (along, -1)])
  }

  found
}

// For each box, the trail of each arrow that passes a square.
fn trails(side: Int) -> List<List<Trail>> {
  border(side).map(box => {
    var own = List<Trail>()
    for down in -1..=1 {
      for right in -1..=1 { own.push(walk(side, box, (down, right))) }
    }

    own.filter(trail => not trail.is_empty())
  })
}

// Like `trails`, but a given arrow's box has just its trail.
fn trails_with(side: Int, given: Arrow?) -> List<List<Trail>> {
  arrow = given else return trails(side)
  aim = aims([arrow]).keys()[0]
  at = border(side).find(aim.box) else panic("not a box")
  with_only(trails(side), at, walk(side, aim.box, aim.step))
}

pub fn passes(trail: Trail, clue: Clue) -> Bool {
  trail.has((Int(clue.square.row), Int(clue.square.column)))
}

pub fn boxes_that_reach(side: Int, clue: Clue, given: Arrow? = none) -> Int {
  trails_with(side, given).count(own => own.any(trail => passes(trail, clue)))
}

// Whether the boxes can give this one number its count, if the others are ignored.
fn can_meet(boxes: [List<Trail>], clue: Clue) -> Bool {
  must = boxes.count(own => own.all(trail => passes(trail, clue)))
  may = boxes.count(own => own.any(trail => passes(trail, clue)))
  must <= clue.count <= may
}

fn with_only(boxes: [List<Trail>], at: Int, trail: Trail) -> List<List<Trail>> {
  var tried = copy boxes
  tried[at] = [trail]
  tried
}

// The pairs of numbers that some arrow passes both of.
fn overlapping(side: Int, printed: [Clue]) -> List<(Clue, Clue)> {
  var found = Set<(Clue, Clue)>()
  for trail in trails(side).flat_map(own => own) {
    passed = printed.filter(clue => passes(trail, clue))
    for at, first in passed {
      for second in passed[..at] { found.add((first, second)) }
    }
  }

  found.keys()
}

// Whether the boxes can put the first number as far ahead of the second as it's printed, and the
// other way round. A box gains one by passing only the leader, and loses one if it has to pass only
// the other.
fn can_differ(boxes: [List<Trail>], pair: (Clue, Clue)) -> Bool {
  [pair, (pair.1, pair.0)].all(((ahead, behind)) => {
    gains = boxes.count(own => own.any(trail => passes(trail, ahead) and not passes(trail, behind)))
    losses =
      boxes.count(own => own.all(trail => passes(trail, behind) and not passes(trail, ahead)))
    gains - losses >= ahead.count - behind.count
  })
}

// Tries each arrow against each number and each pair, and drops it if one then can't be met.
fn prune(
  take boxes: List<List<Trail>>,
  printed: [Clue],
  compared: [(Clue, Clue)],
) -> List<List<Trail>> {
  var left = boxes
  loop {
    var dropped = false
    for at in 0..left.size {
      if left[at].size < 2 { continue }
      kept = left[at].filter(trail => {
        tried = with_only(left, at, trail)
        printed.all(clue => can_meet(tried, clue)) and compared.all(pair => can_differ(tried, pair))
      })

      if kept.size < left[at].size { dropped = true }
      left[at] = kept
    }

    if not dropped { return left }
  }
}

// Returns the arrows that are still possible after all that the method can show.
pub fn left_by(method: Method, side: Int, printed: [Clue], given: Arrow? = none) -> Set<Aim> {
  var left = prune(trails_with(side, given), printed, [])
  if method is :comparing { left = prune(left, printed, overlapping(side, printed)) }

  var aims = Set<Aim>()
  for at, box in border(side) {
    for trail in left[at] {
      aims.add(Aim { box, step: (trail[0].0 - box.0, trail[0].1 - box.1) })
    }
  }

  aims
}

// Whether the method leaves as many arrows as there are boxes.
pub fn finishes(method: Method, side: Int, printed: [Clue], given: Arrow? = none) -> Bool {
  left_by(method, side, printed, given).size == border(side).size
}

// Whether it leaves more. A contradiction can leave fewer, so this says more than `not finishes`.
pub fn gets_stuck(method: Method, side: Int, printed: [Clue]) -> Bool {
  left_by(method, side, printed).size > border(side).size
}

// Keeps the arrows with which the boxes still pass the test.
fn passing(boxes: [List<Trail>], is_possible: fn([List<Trail>]) -> Bool) -> List<List<Trail>> {
  List.filled_by(boxes.size, at => {
    boxes[at].filter(trail => is_possible(with_only(boxes, at, trail)))
  })
}

// Solves a step at a time, and returns the numbers that each step used. That's the first number
// that rules anything out, or else the first pair, by its earlier number and then its later one.
pub fn steps(side: Int, printed: [Clue], given: Arrow? = none) -> List<List<Clue>> {
  compared = overlapping(side, printed)
    .map(pair => [pair.0, pair.1].sorted_by(clue => (clue.square.row, clue.square.column)))
    .sorted_by(pair => pair.map(clue => (clue.square.row, clue.square.column)))
  candidates = printed.map(clue => List.filled(1, clue)) + compared
  var left = trails_with(side, given), taken = List<List<Clue>>()
  loop {
    used = candidates.first_where(numbers => left_after(left, numbers) != left) else return taken
    left = left_after(left, used)
    taken.push(used)
  }
}

fn left_after(boxes: [List<Trail>], numbers: [Clue]) -> List<List<Trail>> {
  passing(boxes, tried => match numbers {
    [first, second] => can_differ(tried, (first, second))
    else => can_meet(tried, numbers[0])
  })
}

pub fn aims(arrows: [Arrow]) -> Set<Aim> {
  Set.of(arrows.map(arrow => Aim {
    box: (arrow.box.row, arrow.box.column),
    step: (arrow.direction.down, arrow.direction.right),
  }))
}

// Counts the sets of arrows that fit, by trial and error, and stops if it reaches `up_to`. Dropping
// the arrows that a number forbids after each guess keeps that quick.
pub fn count_answers(side: Int, printed: [Clue], up_to: Int = Int.max_value()) -> Int {
  search(trails(side), printed, up_to)
}

fn search(boxes: [List<Trail>], printed: [Clue], up_to: Int) -> Int {
  left = prune(boxes, printed, [])
  if left.any(own => own.is_empty()) or not printed.all(clue => can_meet(left, clue)) { return 0 }
  at = left.find_where(own => own.size > 1) else return 1
  var found = 0
  for trail in left[at] {
    if found < up_to {
      found += search(with_only(left, at, trail), printed, up_to - found)
    }
  }

  found
}

// Whether each box has one arrow that passes a square, and each number counts those that pass it.
pub fn is_answer(side: Int, printed: [Clue], arrows: [Arrow]) -> Bool {
  drawn = aims(arrows).keys()
  passed = drawn.map(aim => walk(side, aim.box, aim.step))
  drawn.map(aim => aim.box).sorted() == border(side).sorted()
    and passed.all(trail => not trail.is_empty())
    and printed.all(clue => passed.count(trail => passes(trail, clue)) == clue.count)
}

// Whether some set of arrows has this one and fits these few numbers. It works out every list of
// counts that the boxes can give them.
pub fn can_take(side: Int, box: (Int, Int), step: (Int, Int), printed: [Clue]) -> Bool {
  at = border(side).find(box) else panic("not a box")
  var reached = Set.of([List.filled(printed.size, 0)])
  for own in with_only(trails(side), at, walk(side, box, step)) {
    var next = Set<List<Int>>()
    for counts in reached {
      for trail in own {
        next.add(List.filled_by(printed.size, i => counts[i] + Int(passes(trail, printed[i]))))
      }
    }

    reached = next
  }

  reached.has(printed.map(clue => Int(clue.count)))
}
