import ./sketch

test "straight arrows count four times in every square" {
  expect count_all(3, sketch.arrows(3, "↓↓↓ ↑↑↑ →→→ ←←←")) == sketch.numbers("444/444/444")
}

test "a square that every arrow misses counts zero" {
  expect count_all(3, sketch.arrows(3, "↘↘↓ ↑↖↑ ↘↗→ ↙↖←")) == sketch.numbers("214/204/444")
}
