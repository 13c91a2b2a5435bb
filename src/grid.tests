test "the rows keep the picture's proportions, and there's at least one" {
  expect row_count(40, 30, 80) == 30
  expect row_count(10, 10, 5) == 3
  expect row_count(500, 1, 80) == 1
  expect row_count(1, 500, 2) == 500
}

test "a picture that's stored on its side has the rows of the upright one" {
  expect Grid.new(30, 40, Turn { is_transposed: true }, 80).rows == 30
}

test "a picture that's too tall is narrowed, and one that fits is left alone" {
  map = Grid.new(600, 900, Turn {}, 80)
  expect map.width_within(24) == 32
  expect map.width_within(59) == 79
  expect map.width_within(each(60, 61, 65535)) == 80
  expect Grid.new(900, 600, Turn { is_transposed: true }, 80).width_within(24) == 32
}

test "half a row over the height is too tall, since it's rounded up" {
  expect Grid.new(1, 1, Turn {}, 80).width_within(2) == 4
  expect Grid.new(100, 299, Turn {}, 80).width_within(1) == 1
  expect Grid.new(100, 300, Turn {}, 80).width_within(1) fails TooTall { least: 2, height: 1 }
}

test "the longest pictures are narrowed or refused without overflow" {
  longest = (1 << 31) - 1
  expect Grid.new(longest, longest, Turn {}, 65535).width_within(32767) == 65534
  expect Grid.new(longest, 1, Turn {}, 65535).width_within(1) == 65535
  expect Grid.new(1, longest, Turn {}, 65535).width_within(65535) fails TooTall {
    least: 1_073_741_824,
    height: 65535,
  }
}

type Small = Int where 1 <= it <= 100

test "the width is the one that's found by taking off a column at a time" (
  across: Small,
  down: Small,
  width: Small,
  height: Small,
) {
  grid = Grid.new(across, down, Turn {}, width)
  for columns in reverse 1..=width {
    if row_count(across, down, columns) <= height {
      expect grid.width_within(height) == columns
      return
    }
  }

  expect grid.width_within(height) fails TooTall { .. }
}

test "bands that have lost a row or a cell make no mosaic" {
  grid = Grid.new(4, 8, Turn { is_transposed: each(false, true) }, 3)
  cell = Patch.of([[0; dot_count]; 3])
  whole = List.filled(grid.band_count(), List.filled(grid.band_size(), cell))
  expect grid.checked_mosaic(whole)?.rows.size == grid.rows
  expect grid.checked_mosaic(copy whole[1..]) is none
  expect grid.checked_mosaic(whole[1..] + [copy whole[0][1..]]) is none
}
