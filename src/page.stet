// Puts the picture's rows and the text's lines together, and says what the text adds.
import ./layout { gutter }
import ./row { Row }

// Returns the bytes that the lines add to a picture of `rows` rows, whichever rows those are.
pub fn text_cost(lines: [Text], rows: Size) -> Int {
  var cost = 0
  for at, line in lines {
    cost += line.size + if at >= rows { 1 } else if line.is_empty() { 0 } else { gutter.size }
  }

  cost
}

pub fn joined(rows: [Row], lines: [Text]) -> List<u8> {
  var page = List<u8>()
  for at, line in lines {
    if rows.get(at) is some(beside) {
      page.extend(beside.text[..beside.text.size - 1])  // Its newline goes after the line.
      if not line.is_empty() { page.extend(gutter) }
    }

    page.extend(line)
    page.push('\n')
  }

  if lines.size < rows.size { page.append(row.joined(rows[lines.size..])) }
  page
}
