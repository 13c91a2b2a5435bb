import ./terminal

const red = Color.basic(1)
const white = Color.basic(15)

fn written(cells: [Cell]) -> Text {
  (Row.of(cells).text.utf8() else panic("not UTF-8")).replace("\u{1b}", "^")
}

test "each kind of color has its code" {
  expect written([:block(:upper_half, red, white)]) == "^[31;107m▀^[m\n"
  expect written([:block(:left_3, white, red)]) == "^[97;41m▍^[m\n"
  expect written([:space(:fixed(16))]) == "^[48;5;16m ^[m\n"
  expect written([:solid(:exact([0, 10, 255]))]) == "^[38;2;0;10;255m█^[m\n"
}

test "a color stays set across cells that don't show it" {
  expect written([:solid(red), :space(white), :solid(red), :block(:rising, red, white)])
    == "^[31m█^[107m █▞^[m\n"
}

// With so few colors, cells often repeat one.
table Sample | color: Color {
  dim        | :basic(1)
  bright     | :basic(12)
  short      | :fixed(17)
  long       | :fixed(250)
  exact      | :exact([1, 20, 200])
}

type SampleCell = space(Sample) | solid(Sample) | block(Block, Sample, Sample)

test "a terminal shows the cells, and finds no redundant change" (
  first: SampleCell,
  rest: List<SampleCell>,
) {
  var cells = List<Cell>(), expected = List<terminal.Shown>()
  for sample in [first] + rest {
    (cell, character) = match sample {
      :space(paper) => (Cell.space(paper.color), ' ')
      :solid(ink) => (Cell.solid(ink.color), '█')
      :block(shape, ink, paper) =>
        (Cell.block(shape, ink.color, paper.color), shape.text.char_list()[0])
    }

    cells.push(cell)
    expected.push(terminal.Shown { character, ink: cell.colors().ink, paper: cell.colors().paper })
  }

  expect terminal.display(Row.of(cells).text) == [expected]
}

test "a terminal reads back any color" (ink: Color, paper: Color) {
  expect terminal.display(Row.of([:block(:falling, ink, paper)]).text)
    == [[terminal.Shown { character: '▚', ink, paper }]]
}

test "a blank row is a row of spaces" (paper: Color, more: u8) {
  width = Int(more) + 1
  expect Row.blank(paper, width).text == Row.of(List.filled(width, Cell.space(paper))).text
}
