import ./sketch

test "of several answers, the one whose text sorts earlier comes first" {
  // The two first differ at the end of a line, where S sorts before SW.
  earlier = sketch.arrows(2, "↓↓ ↗↖ ↘↗ ↙↖")
  later = sketch.arrows(2, "↓↙ ↑↑ →→ ←←")
  verdict = each(Verdict.several_answers(earlier, later), Verdict.several_answers(later, earlier))
  expect text(verdict).lines() == [
    "several answers",
    "top: S S", "bottom: NE NW", "left: SE NE", "right: SW NW",
    "top: S SW", "bottom: N N", "left: E E", "right: W W",
  ]
}

test "nothing follows an undecided verdict" { expect text(:undecided) == "undecided" }
