// Splits a manuscript into words that are safe to show, and finds where its paragraphs start.

pub data Word { chars: List<Char>, starts_paragraph: Bool }

pub fn words_of(text: Str) -> List<Word> {
  var words = List<Word>(), starts_paragraph = true
  for line in text.trim_prefix("\u{feff}").char_list().split_where(char => char == '\n') {
    if line.all(is_separator) or line[0] is ' ' | '\t' { starts_paragraph = true }
    for part in line.split_where(is_separator) {
      if part.is_empty() { continue }
      words.push(Word { chars: part.map(harmless), starts_paragraph })
      starts_paragraph = false
    }
  }

  words
}

fn is_separator(char: Char) -> Bool { char is ' ' | '\t' | '\r' | '\n' }

fn harmless(char: Char) -> Char {
  if char is '\u{0}'..='\u{1f}' | '\u{7f}'..='\u{9f}' { '\u{fffd}' } else { char }
}
