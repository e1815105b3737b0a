fn box_named(side: Side, name: Str) -> Point? {
  place = try Place.read(name)
  if place.is_on(side) { board.boxes(side)[place.position(side)] } else { none }
}

test "boxes count from left to right, or from top to bottom" {
  expect box_named(6, "top3") == Point { row: -1, column: 2 }
  expect box_named(6, "bottom1") == Point { row: 6, column: 0 }
  expect box_named(6, "left2") == Point { row: 1, column: -1 }
  expect box_named(30, "right30") == Point { row: 29, column: 30 }
  expect box_named(6, "top7") is none
}

test "an edge's arrows are those of its own boxes, in the order that they count" (side: Side) {
  answer = board.boxes(side).map(box => Arrow { box, direction: :north })
  for edge in Edge.all {
    expect edge.arrows_in(answer).map(arrow => arrow.box)
      == List.filled_by(side, at => box_named(side, "{edge.name}{at + 1}") else panic("not a box"))
  }
}

test "a name reads back as it was written" (place: Place) { expect Place.read("{place}") == place }

test "a box has just one name" {
  name = each(
    "",
    "top",
    "3",
    "middle1",
    "left0",
    "top03",
    "top+3",
    "top-3",
    "top 3",
    " top3",
    "top3 ",
    "Top3",
    "top3a",
    "top1_0",
    "top3.0",
    "top٣",
    "topleft3",
    "top31",
    "top18446744073709551619",
  )
  expect Place.read(name) is none
}
