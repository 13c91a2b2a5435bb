test "the rows keep the picture's proportions, and there's at least one" {
  expect row_count(40, 30, 80) == 30
  expect row_count(10, 10, 5) == 3
  expect row_count(500, 1, 80) == 1
  expect row_count(1, 500, 2) == 500
}

test "a picture that's stored on its side has the rows of the upright one" {
  expect Grid.new(30, 40, Turn { is_transposed: true }, 80).rows == 30
}

test "bands that have lost a row or a cell make no mosaic" {
  grid = Grid.new(4, 8, Turn { is_transposed: each(false, true) }, 3)
  cell = Patch.of([[0; dot_count]; 3])
  whole = List.filled(grid.band_count(), List.filled(grid.band_size(), cell))
  expect grid.checked_mosaic(whole)?.rows.size == grid.rows
  expect grid.checked_mosaic(copy whole[1..]) is none
  expect grid.checked_mosaic(whole[1..] + [copy whole[0][1..]]) is none
}
