fn expect_round_trip(color: Color) {
  expect color_of(of(color)) == color and rgb_of(of(color)) == color.rgb()
  expect ink_size(of(color)) == row.control_overhead + row.code_size(:ink, color)
  expect paper_size(of(color)) == row.control_overhead + row.code_size(:paper, color)
}

test "a swatch keeps any color, and the sizes of its controls" (any_color: Color) {
  expect_round_trip(any_color)
}

test "a numbered color isn't mistaken for the exact one that looks the same" {
  for index in 0..256 {
    expect_round_trip(color.numbered(u8(index)))
    expect_round_trip(:exact(color.numbered(u8(index)).rgb()))
  }
}
