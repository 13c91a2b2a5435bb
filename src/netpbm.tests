test "text and binary forms give the same picture" {
  expected = Picture { width: 2, height: 1, samples: [10, 32, 35, 97, 98, 99] }
  expect decode("P3 # a comment\n2 1\n255\n10 32 35  97 98 99") == expected
  expect decode("P6\n2 1\n255\n\n #abc") == expected
}

test "grays and other depths are scaled to bytes" {
  expect decode("P2 1 3 2 0 1 2").samples == [0, 0, 0, 128, 128, 128, 255, 255, 255]
  expect decode("P5 1 1 97 a").samples == [255, 255, 255]
  expect decode(concat(["P5 1 1 65535\n", [u8(0x40), 0xFF]])).samples == [65, 65, 65]
}

test "a file that's cut short anywhere is refused" {
  file = "P6 2 1 255 abcdef".bytes
  for size in 2..file.size { expect decode(file[..size]) fails :truncated }
}

test "a red picture whose header's lines end in CR LF isn't drawn green" {
  expect decode(concat(["P6\r\n1 1\r\n255\r\n", [u8(255), 0, 0]])) fails :damaged("length")
}

test "a picture whose height is damaged isn't drawn as its top half" {
  expect decode("P5 2 1 255 abcd") fails :damaged("length")
}

test "impossible numbers are refused" {
  expect decode("P2 0 1 255 ") fails :damaged("width")
  expect decode("P2 1 2147483648 255 ") fails :damaged("height")
  expect decode("P2 1 1 0 0") fails :damaged("maximum sample")
  expect decode("P2 1 1 9 10") fails :damaged("sample")
  expect decode("P2 1 1 9 -1") fails :damaged("number")
  expect decode("P2 99999999999999999999 1 9 1") fails :damaged("number")
  expect decode("P6 2147483647 2147483647 255 abc") fails :truncated
}

test "no text after the signature makes it panic" (rest: List<u8>) {
  file = concat([each("P2", "P3 1 ", "P5 1 1 ", "P6 2 1 300"), rest])
  _ = decode(file) catch _ { return }
}
