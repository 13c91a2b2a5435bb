test "each coefficient gives the standard's wave" {
  // The zigzag goes along the diagonals, up the even ones and down the odd ones.
  order = List
    .filled_by(64, at => (at % 8, at / 8))
    .sorted_by(((u, v)) => (u + v, if (u + v) % 2 == 0 { u } else { v }))

  for index, (u, v) in order {
    var block = [i16(0); 64]
    block[index] = -100
    for at, level in plane_of([block], 1, 1, [3; 64]) {
      expect (F64(level) - (128.0 - 300.0 * wave(u, at % 8) * wave(v, at / 8))).abs() <= 0.501
    }
  }
}

fn wave(frequency: Int, at: Int) -> F64 {
  scale = if frequency == 0 { 0.5.sqrt() } else { 1.0 }
  scale / 2.0 * (F64(2 * at + 1) * F64(frequency) * pi / 16.0).cos()
}

test "a color component with half the samples covers twice the pixels" {
  var frame = Frame.read([8, 0, 17, 0, 18, 3, 1, 0x22, 0, 2, 0x11, 0, 3, 0x11, 0], 100)
  expect frame.blocks_used(frame.components[0]) == (3, 3)
  expect frame.blocks_used(frame.components[1]) == (2, 2)
  frame.make_blocks()
  for edit component in frame.components { component.steps = [8; 64] }
  frame.components[0].blocks[1][0] = 20
  frame.components[2].blocks[3][0] = 50

  painted = frame.picture(false)
  expect painted.pixel(7, 0) == [128, 128, 128] and painted.pixel(8, 0) == [148, 148, 148]
  expect painted.pixel(15, 16) == [128, 128, 128] and painted.pixel(17, 16) == [198, 92, 128]
  expect frame.picture(true).pixel(17, 16) == [128, 128, 178]
}

test "a frame that can't be drawn is refused" {
  expect Frame.read([12, 0, 8, 0, 8, 1, 1, 0x11, 0], 100) fails :unsupported(_)
  expect Frame.read([8, 0, 8, 0, 8, 4], 100) fails :unsupported("CMYK colors")
  expect Frame.read([8, 0, 0, 0, 8, 1, 1, 0x11, 0], 100) fails :unsupported(_)
  expect Frame.read([8, 0, 8, 0, 8, 1, 1, 0x01, 0], 100) fails :damaged("sampling")
  expect Frame.read([8, 255, 255, 255, 255, 1, 1, 0x11, 0], 100) fails :truncated
}

fn header_with(count: Int, described: Int) -> List<u8> {
  var header: List<u8> = [8, 0, 8, 0, 8, u8(count)]
  for id in 0..described { header.extend([u8(id), 0x11, 0]) }
  header
}

// The standard allows from 1 to 255.
test "no number of components is damage, if the header describes just that many" {
  for count in 1..=255 {
    if count is 1 | 3 {
      expect Frame.read(header_with(count, count), 100).components.size == count
    } else {
      expect Frame.read(header_with(count, count), 100) fails :unsupported(_)
    }
  }

  for (count, described) in [(0, 0), (2, 1), (2, 3), (5, 1), (7, 3)] {
    expect Frame.read(header_with(count, described), 100) fails :damaged("frame")
  }
}
