// Splits a manuscript into words that are safe to show, and finds where its paragraphs start.

pub type Word { pub readonly chars: List<Char>, pub readonly starts_paragraph: Bool }
  claim every char in @chars { char != ' ' and not is_control(char) }

pub spec fn is_control(char: Char) -> Bool { Int(char) < 0x20 or 0x7F <= Int(char) <= 0x9F }

// The characters of a text's words, as they're to be shown.
pub spec fn letters_of(text: Str) -> [Char] {
  chars = text.chars.remaining()
  shown(if chars.first() == '\u{feff}' { chars[1..] } else { chars })
}

pub spec fn shown(chars: [Char]) -> [Char] {
  chars
    .filter(char => Int(char) is not 9 | 10 | 12 | 13 | 32 | 0x3000)
    .map(char => if is_control(char) { '\u{fffd}' } else { char })
}

pub spec fn letters_in(words: [Word]) -> [Char] { words.flat_map(word => word.chars) }

pub fn words_of(text: Str) -> List<Word> {
  claim letters_in(result) == letters_of(text)

  chars = text.char_list()
  start = if chars.first() == '\u{feff}' { 1 } else { 0 }
  var words = List<Word>(), starts_paragraph = true
  lines = chars[start..].split_where(char => char == '\n')
  proof splitting_loses_nothing(chars[start..], char => char == '\n')
  for at, line in lines {
    invariant letters_in(words) == lines[..at].flat_map(done => shown(done))

    if line.all(is_separator) or line[0] is ' ' | '\u{3000}' | '\t' { starts_paragraph = true }
    parts = line.split_where(is_separator)
    spec earlier = letters_in(words)
    proof splitting_loses_nothing(line, is_separator)
    for index, part in parts {
      invariant letters_in(words) == earlier + parts[..index].flat_map(done => shown(done))

      proof is_shown_whole(part)
      if part.is_empty() { continue }
      words.push(Word { chars: part.map(harmless), starts_paragraph })
      starts_paragraph = false
    }
  }

  words
}

fn is_separator(char: Char) -> Bool { char is ' ' | '\u{3000}' | '\t' | '\r' | '\u{c}' | '\n' }

fn harmless(char: Char) -> Char {
  if char is '\u{0}'..='\u{1f}' | '\u{7f}'..='\u{9f}' { '\u{fffd}' } else { char }
}

proof fn splitting_loses_nothing(chars: [Char], is_gap: fn(Char) -> Bool) {
  require every char in chars {
    if is_gap(char) { Int(char) is 9 | 10 | 12 | 13 | 32 | 0x3000 }
  }

  decreases chars.size
  claim chars.split_where(is_gap).flat_map(part => shown(part)) == shown(chars)

  if chars.find_where(is_gap) is some(end) {
    splitting_loses_nothing(chars[end + 1..], is_gap)
    prove chars == chars[..end] + [chars[end]] + chars[end + 1..]
    prove shown([chars[end]]) == []
    shown_in_two_parts(chars[..end], [chars[end]])
    shown_in_two_parts(chars[..end] + [chars[end]], chars[end + 1..])
  }
}

proof fn shown_in_two_parts(first: [Char], second: [Char]) {
  claim shown(first + second) == shown(first) + shown(second)
}

proof fn is_shown_whole(part: [Char]) {
  require not part.any(is_separator)
  claim shown(part) == part.map(harmless)
}
