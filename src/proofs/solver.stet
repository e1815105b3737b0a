// Why `deduce` stops just where `reasoning` says that its method is stuck.
part of solver

// Why `deduce` may leave the finished numbers out once it starts to compare.
proof fn finished_numbers_show_nothing(
  before: Choices,
  after: Choices,
  printed: [Clue],
  unfinished: [Clue],
) {
  require is_within(after, before), has_no_empty_box(after)
  require is_stuck(before, printed, :one_at_a_time), is_stuck(after, unfinished, :comparing)
  require every clue in printed { unfinished.has(clue) or Evidence.one(clue).is_fixed(before) }
  claim is_stuck(after, printed, :comparing)

  prove every at, open in after {
    every arrow in open { reasoning.is_safe(after, at, arrow, printed, :comparing) }
  } by {
    prove every clue in printed {
      if not unfinished.has(clue) {
        every arrows: List<Arrow> {
          if allows(after, arrows) { is_exact(clue, arrows) }
        }
      }
    } by {
      narrowing.finished_is_exact(before, clue, at, arrow)
    }

    some_way = after.map(each => each[0]).with_item_at(at, arrow)
    prove completes(after, at, arrow, some_way)
  }
}

proof fn within_has_no_empty_box(fewer: [List<Arrow>], more: [List<Arrow>]) {
  require is_within(fewer, more), has_no_empty_box(fewer)
  claim has_no_empty_box(more)
}

proof fn still_a_border(
  side: Side,
  start: [List<Arrow>],
  later: [List<Arrow>],
  last: [List<Arrow>],
) {
  require reasoning.is_border(side, start), is_within(later, start), is_within(last, later)
  claim if has_no_empty_box(last) { reasoning.is_border(side, last) }
}
