// Puts the picture's rows and the text's lines together, and says what the text adds.
import ./layout { gutter }
import ./row { Row }

// The page's line at `at`: a row, a row with text after its reset, or text below the picture.
pub spec fn line_at(rows: [Row], lines: [Text], at: Int) -> [u8] {
  text: [u8] = if lines.get(at) is some(line) { line.bytes } else { [] }
  beside = rows.get(at) else return text + ['\n']
  if text.is_empty() {
    beside.text
  } else {
    beside.text[..beside.text.size - 1] + [' ', ' '] + text + ['\n']
  }
}

pub spec fn page_of(rows: [Row], lines: [Text]) -> [u8] {
  range_list(0, max(rows.size, lines.size)).flat_map(at => line_at(rows, lines, at))
}

// `joined` is proved to add just this many bytes to the rows'.
pub spec fn cost_of(lines: [Text], rows: Int) -> Int {
  claim result >= 0

  last = lines.last() else return 0
  cost_of(lines[..lines.size - 1], rows)
    + last.size
    + if lines.size > rows { 1 } else if last.is_empty() { 0 } else { 2 }
}

// Returns the bytes that the lines add to a picture of `rows` rows, whichever rows those are.
pub fn text_cost(lines: [Text], rows: Size) -> Int {
  claim result == cost_of(lines, rows)

  var cost = 0
  for at, line in lines {
    cost += line.size + if at >= rows { 1 } else if line.is_empty() { 0 } else { gutter.size }
  }

  cost
}

pub fn joined(rows: [Row], lines: [Text]) -> List<u8> {
  claim result == page_of(rows, lines)
  claim result.size == rows.sum(each_row => each_row.text.size) + cost_of(lines, rows.size)
  claim if lines.is_empty() { result == rows.flat_map(each_row => each_row.text) }

  var page = List<u8>()
  for at, line in lines {
    invariant page == range_list(0, at).flat_map(done => line_at(rows, lines, done))
    invariant page.size
      == rows[..min(at, rows.size)].sum(each_row => each_row.text.size)
        + cost_of(lines[..at], rows.size)

    if rows.get(at) is some(beside) {
      page.extend(beside.text[..beside.text.size - 1])  // Its newline goes after the line.
      if not line.is_empty() { page.extend(gutter) }
    }

    page.extend(line)
    page.push('\n')
  }

  if lines.size < rows.size {
    proof ends_with_bare_rows(rows, lines, rows.size)
    page.append(row.joined(rows[lines.size..]))
  }

  page
}

proof fn ends_with_bare_rows(rows: [Row], lines: [Text], end: Int) {
  require lines.size <= end <= rows.size
  decreases end
  claim range_list(0, end).flat_map(at => line_at(rows, lines, at))
    == range_list(0, lines.size).flat_map(at => line_at(rows, lines, at))
      + rows[lines.size..end].flat_map(each_row => each_row.text)

  if end > lines.size { ends_with_bare_rows(rows, lines, end - 1) }
}
