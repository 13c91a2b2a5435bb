import ./model/layout as model

// Sets the text with `beside` columns for each of `rows` lines, and then with 3 more.
fn set(text: Str, beside: Int, rows: RowCount) -> List<Text> {
  lines_of(words.words_of(text), TextArea { page_width: beside + 3, picture_width: 1, rows })
}

test "a line takes as many words as fit, and has the whole page below the picture" {
  expect set("ab cd ef  g\nhi j kl mn opq", 5, 2) == ["ab cd", "ef g", "hi j kl", "mn opq"]
}

test "one empty line separates paragraphs, wherever it falls" {
  expect set("\n\n a\n\n\n\nb\n c\n\n", 5, each(1..=6)) == ["a", "", "b", "", "c"]
  expect set(" \n", 5, 1) == []
}

test "a word that's too wide starts a line before it's cut, and its rest goes on as a word" {
  expect set("a bcdefghijk l", 4, 9) == ["a", "bcde", "fghi", "jk l"]
  expect set("abcdefgh i", 4, 9) == ["abcd", "efgh", "i"]
}

test "a word is only cut for the line that it starts" {
  expect set("a bcdefg", 4, 1) == ["a", "bcdefg"]
  expect set("a bcdefg", 4, 2) == ["a", "bcde", "fg"]
}

test "a wide character that doesn't fit goes on the next line" {
  expect set("地図地図地", 3, 2) == ["地", "図", "地図地"]
  expect set("a地b", 2, 9) == ["a", "地", "b"]
}

test "an accent stays with its letter" {
  expect set("abe\u{301}\u{323}f", 3, 9) == ["abe\u{301}\u{323}", "f"]
  expect set("abce\u{301}", 3, 9) == ["abc", "e\u{301}"]
}

test "a word of no width still needs room for its space" {
  expect set("ab \u{301}", 3, 9) == ["ab \u{301}"]
  expect set("abc \u{301} d", 3, 9) == ["abc", "\u{301} d"]
}

test "columns are counted as a terminal counts them" {
  for (chars, columns) in [
    ("“”’—–…é\u{fffd}\u{a0}\u{ad}ｱ❤", 1),
    ("\u{600}\u{601}\u{602}\u{603}\u{604}\u{605}\u{6dd}\u{70f}\u{890}\u{891}\u{8e2}", 1),
    ("\u{110bd}\u{110cd}", 1),
    ("地図あ한Ａ。\u{20000}😀", 2),
    ("\u{301}\u{20dd}\u{3099}\u{200b}\u{200d}\u{fe0f}\u{feff}", 0),
  ] {
    for char in chars.chars {
      expect set("x{char}xxxx", 4, 1)[0] == "x{char}{"x".repeat(3 - columns)}"
    }
  }
}

fn chars_with(property: Str) -> List<Char> {
  ranges = unicode.property_ranges(property) else panic("no such property")
  ranges.chunks(2).list().flat_map(ends => {
    List.filled_by(ends[1] + 1 - ends[0], at => Char.of(u32(ends[0] + at)) else panic("not a Char"))
  })
}

test "a format character takes a column just if it's visible" {
  visible = chars_with("Prepended_Concatenation_Mark") + ['\u{ad}']
  for char in chars_with("Format") {
    expect set("x{char}xxx", 4, 1).size == if visible.has(char) { 2 } else { 1 }
  }
}

table Piece | text: Str {
  letter    | "a"
  syllable  | "bcd"
  wide      | "地"
  accent    | "\u{301}"
  escape    | "\u{1b}"
  mark      | "\u{feff}"
  space     | " "
  word      | " ef"
  tab       | "\t"
  indent    | "\u{3000}"
  carriage  | "\r"
  form_feed | "\u{c}"
  newline   | "\n"
}

type Beside = Int where 2 <= it <= 9
type FewRows = Int where 1 <= it <= 6

test "the lines are the plain version's" (pieces: List<Piece>, beside: Beside, rows: FewRows) {
  text = pieces.map(piece => piece.text).join("")
  expect set(text, beside, rows) == model.lines_of(text, beside, rows, beside + 3)
}
