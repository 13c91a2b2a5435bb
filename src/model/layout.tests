// The plain version of ../words.stet and ../layout.stet, whose rules are in README.md. It measures
// each line afresh, and only knows the widths of the characters that the tests use.
pub fn lines_of(text: Str, beside: Int, rows: Int, below: Int) -> List<Text> {
  var lines = List<Text>()
  for paragraph in paragraphs_of(text) {
    if not lines.is_empty() { lines.push("") }
    var left = copy paragraph
    while not left.is_empty() {
      lines.push(take_line(edit left, if lines.size < rows { beside } else { below }))
    }
  }

  lines
}

fn paragraphs_of(text: Str) -> List<List<Text>> {
  var paragraphs: List<List<Text>> = [[]]
  plain = text.replace("\u{3000}", " ").replace("\u{c}", "\r")
  for line in plain.trim_prefix("\u{feff}").split('\n') {
    words = line.split_in(ascii_set(" \t\r")).filter(word => not word.is_empty())
    if words.is_empty() or line.starts_with(" ") or line.starts_with("\t") { paragraphs.push([]) }
    for word in words {
      paragraphs[paragraphs.size - 1].push(word.replace("\u{1b}", "\u{fffd}"))
    }
  }

  paragraphs.filter(words => not words.is_empty())
}

fn take_line(edit words: List<Text>, room: Int) -> Text {
  if columns(words[0]) > room {
    chars = words[0].char_list()
    var cut = chars.size - 1
    while columns(Text.from_chars(chars[..cut])) > room or chars[cut] == '\u{301}' { cut -= 1 }
    words[0] = Text.from_chars(chars[cut..])
    return Text.from_chars(chars[..cut])
  }

  var line = words.remove(0)
  while not words.is_empty() and columns("{line} {words[0]}") <= room {
    line.add(" {words.remove(0)}")
  }

  line
}

fn columns(text: Str) -> Int {
  text.char_count() + text.count("地") - text.count("\u{301}") - text.count("\u{feff}")
}
