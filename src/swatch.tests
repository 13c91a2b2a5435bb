fn expect_round_trip(color: Color) {
  expect color_of(of(color)) == color and rgb_of(of(color)) == color.rgb()
  expect ink_size(of(color)) == row.control_overhead + row.code_size(:ink, color)
  expect paper_size(of(color)) == row.control_overhead + row.code_size(:paper, color)
}

test "a swatch keeps any color, and the sizes of its controls" (any_color: Color) {
  expect_round_trip(any_color)
}

test "a numbered color isn't mistaken for the exact one that looks the same" {
  for index in 0..256 {
    expect_round_trip(color.numbered(u8(index)))
    expect_round_trip(:exact(color.numbered(u8(index)).rgb()))
  }
}

fn expect_nearest(rgb: Rgb) {
  expect nearest_basic([[rgb[0]], [rgb[1]], [rgb[2]]]) == [of(Palette.basic.nearest(rgb))]
  expect nearest_fixed(rgb) == of(Palette.fixed.nearest(rgb))
  expect nearest_full(rgb, nearest_fixed(rgb)) == of(Palette.full.nearest(rgb))
}

test "the nearest swatch is the palette's nearest color" (rgb: Rgb) { expect_nearest(rgb) }

test "that's so at every level, and for every numbered color" {
  for level in 0..256 {
    expect_nearest([u8(level); 3])
    expect_nearest([u8(level), u8(255 - level), u8(level / 2)])
    expect_nearest(color.numbered(u8(level)).rgb())
  }
}
