import ./sketch

test "a row has a digit or a dot for each square, with one space between them" {
  expect rows(3, sketch.numbers("2.0/.../.84")) == ["2 . 0", ". . .", ". 8 4"]
}
