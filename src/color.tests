test "the numbered colors are xterm's" {
  expect numbered(1).rgb() == [205, 0, 0]
  expect numbered(16).rgb() == [0, 0, 0]
  expect numbered(67).rgb() == [95, 135, 175]
  expect numbered(231).rgb() == [255, 255, 255]
  expect numbered(232).rgb() == [8, 8, 8]
  expect numbered(255).rgb() == [238, 238, 238]
}

fn expect_nearest_fixed(rgb: Rgb) {
  least = distance(Palette.fixed.nearest(rgb).rgb(), rgb)
  for index in 16..256 { expect least <= distance(numbered(u8(index)).rgb(), rgb) }
}

test "no fixed color is nearer than the one that's found" (rgb: Rgb) { expect_nearest_fixed(rgb) }

test "the nearest fixed color is found at every level of gray and of red" {
  for level in 0..256 {
    expect_nearest_fixed([u8(level); 3])
    expect_nearest_fixed([u8(level), 255, 0])
  }
}

test "of the fixed colors that are equally near, the one that's found has the shortest code" {
  levels: [u8; 6] = [0, 95, 115, 155, 195, 235]
  rgb: Rgb = [levels[each(0..6)], levels[each(0..6)], levels[each(0..6)]]
  found = Palette.fixed.nearest(rgb)
  short = Palette.fixed.nearest_cheap(rgb)
  expect distance(found.rgb(), rgb) < distance(short.rgb(), rgb) or (found is :fixed(0..=99))
}

test "a numbered color is its own nearest, even where exact colors are allowed" {
  wider = each(Palette.fixed, Palette.full)
  for index in 0..256 {
    color = numbered(u8(index))
    palette: Palette = if index < 16 { :basic } else { wider }
    expect palette.nearest(color.rgb()) == color
  }
}

test "the full palette has every color" (rgb: Rgb) { expect Palette.full.nearest(rgb).rgb() == rgb }

test "a cheap color is the nearest of those with short codes" {
  expect Palette.basic.nearest_cheap([255, 255, 255]) == :basic(7)
  expect Palette.full.nearest_cheap([90, 130, 170]) == :fixed(67)
}
