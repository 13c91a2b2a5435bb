// Puts the picture's rows and the text's lines together, and says what the text adds. Each row is
// followed by `fill` plain spaces, which make a narrowed picture up to the width that was asked
// for.
import ./layout { gutter }
import ./row { Row }

// A row and the spaces after its reset, without its newline.
pub spec fn filled(drawn: Row, fill: Size) -> [u8] {
  drawn.text[..drawn.text.size - 1] + range_list(0, fill).map(_ => u8(' '))
}

// The page's line at `at`: a row, a row with text after it, or text below the picture.
pub spec fn line_at(rows: [Row], fill: Size, lines: [Text], at: Int) -> [u8] {
  text: [u8] = if lines.get(at) is some(line) { line.bytes } else { [] }
  beside = rows.get(at) else return text + ['\n']
  if text.is_empty() {
    filled(beside, fill) + ['\n']
  } else {
    filled(beside, fill) + [' ', ' '] + text + ['\n']
  }
}

pub spec fn page_of(rows: [Row], fill: Size, lines: [Text]) -> [u8] {
  range_list(0, max(rows.size, lines.size)).flat_map(at => line_at(rows, fill, lines, at))
}

// `joined` is proved to add just this many bytes to the filled rows'.
pub spec fn cost_of(lines: [Text], rows: Int) -> Int {
  claim result >= 0

  last = lines.last() else return 0
  cost_of(lines[..lines.size - 1], rows)
    + last.size
    + if lines.size > rows { 1 } else if last.is_empty() { 0 } else { 2 }
}

// Returns the bytes that the lines add to a picture of `rows` rows, whichever rows those are.
pub fn text_cost(lines: [Text], rows: Size) -> Int {
  claim result == cost_of(lines, rows)

  var cost = 0
  for at, line in lines {
    cost += line.size + if at >= rows { 1 } else if line.is_empty() { 0 } else { gutter.size }
  }

  cost
}

pub fn joined(rows: [Row], fill: Size, lines: [Text]) -> List<u8> {
  claim result == page_of(rows, fill, lines)
  claim result.size
    == rows.sum(each_row => each_row.text.size) + rows.size * fill + cost_of(lines, rows.size)
  claim if fill == 0 and lines.is_empty() { result == rows.flat_map(each_row => each_row.text) }

  var page = List<u8>()
  for at in 0..max(rows.size, lines.size) {
    invariant page == range_list(0, at).flat_map(done => line_at(rows, fill, lines, done))
    invariant page.size
      == rows[..min(at, rows.size)].sum(each_row => each_row.text.size)
        + min(at, rows.size) * fill
        + cost_of(lines[..min(at, lines.size)], rows.size)
    invariant if fill == 0 and lines.is_empty() {
      page == rows[..at].flat_map(each_row => each_row.text)
    }

    line: Str = if at < lines.size { lines[at] } else { "" }
    if rows.get(at) is some(beside) {
      page.extend(beside.text[..beside.text.size - 1])  // Its newline goes after the line.
      page.grow_by(fill, ' ')
      if not line.is_empty() { page.extend(gutter) }
    }

    page.extend(line)
    page.push('\n')
  }

  page
}
