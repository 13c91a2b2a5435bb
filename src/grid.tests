test "the rows keep the picture's proportions, and there's at least one" {
  expect row_count(40, 30, 80) == 30
  expect row_count(10, 10, 5) == 3
  expect row_count(500, 1, 80) == 1
  expect row_count(1, 500, 2) == 500
}

test "a picture that's stored on its side has the rows of the upright one" {
  expect Grid.new(30, 40, Turn { is_transposed: true }, 80).rows == 30
}
