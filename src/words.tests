// Returns the words with a space between them, and ¶ before each paragraph.
fn marked(text: Str) -> Text {
  words_of(text)
    .map(word => "{if word.starts_paragraph { "¶" } else { "" }}{Text.from_chars(word.chars)}")
    .join(" ")
}

test "only spaces, U+3000, tabs, carriage returns, form feeds and newlines separate words" {
  expect marked("a b\tc\rd\ne\r\nf \t g\u{3000}h\u{c}i") == "¶a b c d e f g h i"
  for other in ["\u{a0}", "\u{2003}", "\u{200b}", "\u{2028}", "\u{2029}", "-"] {
    expect marked("a{other}b") == "¶a{other}b"
  }
}

test "a paragraph starts after a line with no words, or at an indented line" {
  expect marked("a\n{each("\n", "\r\n", " \t\r\n", "\n\n\n", " ", "\t", "\n  ")}b\nc") == "¶a ¶b c"
  expect marked("a\n{each("\u{3000}", "\u{3000}\n", "\u{c}\n", "\u{c}\r\n")}b\nc") == "¶a ¶b c"
}

test "a carriage return or a form feed doesn't end a line or indent one" {
  expect marked("a{each("\r\r", "\r ", "\n\r", "\n\r ", "\r\r\n")}b") == "¶a b"
  expect marked("a{each("\u{c}\u{c}", "\u{c} ", "\n\u{c}", "\n\u{c}\u{3000}", "\u{c}\n")}b")
    == "¶a b"
}

test "a text may have no words" {
  expect marked(each("", "\n", " \t\r\n\n", "\u{feff}", "\u{feff} \n")) == ""
}

test "every other control character is replaced, and its neighbors aren't" {
  for code in 0..=0xA1 {
    if code is 9 | 10 | 12 | 13 | 32 { continue }
    char = Char(u8(code))
    expect marked("{char}") == if code < 32 or 127 <= code < 160 { "¶\u{fffd}" } else { "¶{char}" }
  }

  // A vertical tab is a word, so its line isn't an empty one.
  expect marked("a\n\u{b}\nb") == "¶a \u{fffd} b"
}

test "only a byte order mark at the very start is dropped" {
  expect marked("\u{feff}a\n\u{feff}b") == "¶a \u{feff}b"
  expect marked("\u{feff}\u{feff}a") == "¶\u{feff}a"
  expect marked(" \u{feff}a") == "¶\u{feff}a"
}
