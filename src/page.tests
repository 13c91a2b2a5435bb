import ./color { Color }

// Rows of one space, each in its own color.
fn stripes(count: Int) -> List<Row> {
  List.filled_by(count, at => Row.blank(Color.basic(u8(at)), 1))
}

fn shown(rows: Int, lines: [Text], fill: Size = 0) -> Text {
  joined(stripes(rows), fill, lines).utf8_lossy().replace("\u{1b}", "^")
}

test "a line comes after its row's reset and two spaces, or by itself below the picture" {
  expect shown(2, ["a", "b", "c", "", "d"]) == "^[40m ^[m  a\n^[41m ^[m  b\nc\n\nd\n"
}

test "a row with an empty line or no text beside it ends at its reset" {
  expect shown(4, ["a", "", "b"]) == "^[40m ^[m  a\n^[41m ^[m\n^[42m ^[m  b\n^[43m ^[m\n"
  expect shown(2, []) == "^[40m ^[m\n^[41m ^[m\n"
}

test "every row is filled after its reset, and no line below the picture is" {
  expect shown(3, ["a", ""], 1) == "^[40m ^[m   a\n^[41m ^[m \n^[42m ^[m \n"
  expect shown(1, ["a", "", "b"], 3) == "^[40m ^[m     a\n\nb\n"
}

type FewRows = Int where 1 <= it <= 8

test "the text's cost is every byte that it adds" (lines: List<Text>, count: FewRows) {
  (rows, fill) = (stripes(count), each(0, 3))
  expect text_cost(lines, count) + count * fill
    == joined(rows, fill, lines).size - rows.sum(stripe => stripe.text.size)
}
