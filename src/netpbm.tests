test "text and binary forms give the same picture" {
  expected = Picture { width: 2, height: 1, samples: [10, 32, 35, 97, 98, 99] }
  expect decode("P3 # a comment\n2 1\n255\n10 32 35  97 98 99") == expected
  expect decode("P6\n2 1\n255\n\n #abc") == expected
}

test "grays and other depths are scaled to bytes" {
  expect decode("P2 1 3 2 0 1 2").samples == [0, 0, 0, 128, 128, 128, 255, 255, 255]
  expect decode("P5 1 1 97 a").samples == [255, 255, 255]
  expect decode(concat(["P5 1 1 65535\n", [u8(0x40), 0xFF]])).samples == [65, 65, 65]
}

test "a file that's cut short anywhere is refused" {
  file = "P6 2 1 255 abcdef".bytes
  for size in 2..file.size { expect decode(file[..size]) fails :truncated }
}

test "a red picture whose header's lines end in CR LF isn't drawn green" {
  expect decode(concat(["P6\r\n1 1\r\n255\r\n", [u8(255), 0, 0]])) fails :damaged("length")
}

test "a picture whose height is damaged isn't drawn as its top half" {
  expect decode("P5 2 1 255 abcd") fails :damaged("length")
}

test "impossible numbers are refused" {
  expect decode("P2 0 1 255 ") fails :damaged("width")
  expect decode("P2 1 2147483648 255 ") fails :damaged("height")
  expect decode("P2 1 1 0 0") fails :damaged("maximum sample")
  expect decode("P2 1 1 9 10") fails :damaged("sample")
  expect decode("P2 1 1 9 -1") fails :damaged("number")
  expect decode("P2 99999999999999999999 1 9 1") fails :damaged("number")
  expect decode("P6 2147483647 2147483647 255 abc") fails :truncated
}

test "no text after the signature makes it panic" (rest: List<u8>) {
  file = concat([each("P2", "P3 1 ", "P5 1 1 ", "P6 2 1 300"), rest])
  _ = decode(file) catch _ { return }
}

// Returns a file with this header's size, and these samples.
fn file_of(form: Str, width: Int, height: Int, samples: [u8], line_end: Str = "\n") -> List<u8> {
  header = "{form}{line_end}{width} {height}{line_end}255{line_end}"
  if form is "P5" | "P6" { return concat([header, samples]) }
  concat([header, samples.map(sample => "{sample}").join(" ")])
}

type Small = Int where 1 <= it <= 3
type Extra = Int where 0 <= it <= 4

test "a file is read if its header counts its samples, and refused if it has more" (
  width: Small,
  height: Small,
  extra: Extra,
  sample: u8,
) {
  (form, channels) = each(("P2", 1), ("P3", 3), ("P5", 1), ("P6", 3))

  // The last sample isn't a space, which may follow any picture.
  samples = List.filled(channels * width * height + extra - 1, sample) + [u8(200)]
  file = concat([file_of(form, width, height, samples), each("", "\n", "\r\n", "\nP5 1 1 255 a")])
  if extra == 0 {
    expect decode(file).samples.last() == 200
  } else {
    expect decode(file) fails :damaged("length")
  }
}

test "no binary picture is read with the LF of a CR LF as its first sample" (samples: [u8; 3]) {
  (form, width) = each(("P5", 3), ("P6", 1))
  expect decode(file_of(form, width, 1, samples, "\r\n")) fails :damaged("length")
  expect decode(file_of("P3", 1, 1, samples, "\r\n")).samples == samples[..]
}

test "a text picture may end in a comment, but not in the middle of a number" {
  expect decode("P2 1 1 255 7 # The end\n# of it").samples == [7, 7, 7]
  expect decode("P2 1 1 255 2x5") fails :damaged("length")
}

table Comment | text: Str {
  empty       | "#\n"
  words       | "# made by 9 #\n"
  classic_mac | "#c\r"
}

test "comments may follow any number of a binary header, and are never read as samples" (
  comments: [List<Comment>; 3],
  last: u8,
) {
  (form, width, full) = each(("P5", 6, 255), ("P6", 2, 255), ("P6", 1, 65535))
  [first, second, third] = comments.map(some_of => some_of.map(comment => comment.text).join(""))
    else panic("there are three")

  // The samples look like more of the header.
  samples = concat([each("#a\nb ", "\t #\r\n"), [last]])
  header = "{form} {width}{first} 1{second} {full}{third}{each(" ", "\t", "\r", "\n")}"
  expect decode(concat([header, samples, each("", "\n")]))
    == decode(concat(["{form} {width} 1 {full} ", samples]))
}

test "a comment's line end isn't the blank before the samples" {
  expect decode("P5 1 1 255#c\nab") fails :damaged("header")
  expect decode("P5 1 1 255#c\r\na").samples == [97, 97, 97]
  expect decode("P5 1 1 255#c\n\r\na") fails :damaged("length")
  expect decode("P5 1 1 255 #c\n\na") fails :damaged("length")
}

test "a file that's cut short in or after those comments is refused" {
  file = "P5 1 1 255#c\n#d\n\na".bytes
  for size in 2..file.size { expect decode(file[..size]) fails :truncated }
}
