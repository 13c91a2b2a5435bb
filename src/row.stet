// Turns a row of cells into the bytes that a terminal is sent. Only this module can make a Row, so
// every row that's printed keeps its claims.
//
// "Ink" is the foreground color, and "paper" is the background.
part proofs/row

import ./blocks { Block }
import ./color { Color }
import ./screen { Awaited, Screen, Setting, Shade }

pub type Cell =
  | space(paper: Color)
  | solid(ink: Color)
  | block(shape: Block, ink: Color, paper: Color)

// A pair of colors, either of which may be absent: those that a cell shows, that a control changes,
// or that have been set so far.
pub data Colors { ink: Color? = none, paper: Color? = none }

pub fn Cell.colors(self) -> Colors {
  match self {
    :space(paper) => Colors { paper }
    :solid(ink) => Colors { ink }
    :block(_, ink, paper) => Colors { ink, paper }
  }
}

// Returns what has to change before the cell is drawn, if these colors are set.
fn Colors.change_for(self, cell: Cell) -> Colors {
  shown = cell.colors()
  Colors {
    ink: if shown.ink == @ink { none } else { shown.ink },
    paper: if shown.paper == @paper { none } else { shown.paper },
  }
}

// Returns the colors that are set once the cell has been drawn.
pub fn Colors.after(self, cell: Cell) -> Colors {
  Colors { ink: cell.colors().ink else @ink, paper: cell.colors().paper else @paper }
}

// Returns the bytes that it takes to draw the cell, if these colors are set.
pub fn Colors.bytes_for(self, cell: Cell) -> Int {
  claim result == control(@change_for(cell)).size + cell.character().size

  control_size(@change_for(cell)) + if cell is :space(_) { space_size } else { block_size }
}

const escape: u8 = 0x1B
const row_end: [u8; 4] = [escape, '[', 'm', '\n']

pub const space_size = 1
pub const block_size = 3
pub const row_end_size = row_end.size

pub type Row { pub readonly width: Size, pub readonly text: List<u8> }
  // It has just `width` characters that take up a column.
  claim column_count(@text) == @width

  // It's one line, and the last thing on that line resets the colors.
  claim @text.count(byte => byte == '\n') == 1
  claim @text.ends_with([0x1B, '[', 'm', '\n'])

  // A terminal that reads the bytes agrees, and finds no redundant color change in them.
  claim screen.is_faultless(@text, @width)

// In UTF-8, every block character begins with 0xE2.
pub spec fn column_count(text: [u8]) -> Int { text.count(byte => byte == ' ' or byte == 0xE2) }

pub fn Row.of(cells: [Cell]) -> Row {
  claim result.width == cells.size

  changes = changes_for(cells)
  var text = List<u8>()
  text.reserve((block_size + longest_control) * cells.size + row_end_size)
  for at, cell in cells {
    invariant column_count(text) == at and text.count(byte => byte == '\n') == 0
    invariant screen.blank().after(text) == screen_with(colors_after(changes[..at]), Colors {}, at)

    proof reads_cell(text, colors_after(changes[..at]), changes[at], at, cell, cell.character())
    text.extend(control(changes[at]))
    text.extend(cell.character())
  }

  proof reads_end(text, colors_after(changes), cells.size)
  text.extend(row_end)
  text.shrink_to_fit()
  Row { width: cells.size, text }
}

// Returns a row of spaces in one color.
pub fn Row.blank(paper: Color, width: Size) -> Row {
  require width > 0
  claim result.width == width
  claim result.text.size == control_overhead + code_size(:paper, paper) + width + row_end_size

  var text = control(Colors { paper })
  text.grow_by(width, ' ')
  proof reads_spaces(paper, width)
  proof reads_end(text, Colors { paper }, width)
  text.extend(row_end)
  Row { width, text }
}

// Returns the colors to change before each cell.
fn changes_for(cells: [Cell]) -> List<Colors> {
  claim result.size == cells.size
  claim every at in 0..cells.size {
    is_just_enough(result[at], colors_after(result[..at]), cells[at].colors())
  }

  var changes = List<Colors>(), current = Colors {}
  for at, cell in cells {
    invariant changes.size == at and current == colors_after(changes)

    changes.push(current.change_for(cell))
    current = current.after(cell)
  }

  changes
}

// The colors that a terminal has after these changes, if it began with none set.
spec fn colors_after(changes: [Colors]) -> Colors {
  last = changes.last() else return Colors {}
  before = colors_after(changes[..changes.size - 1])
  Colors { ink: last.ink else before.ink, paper: last.paper else before.paper }
}

spec fn is_just_enough(change: Colors, before: Colors, shown: Colors) -> Bool {
  is_needed(change.ink, before.ink, shown.ink)
    and is_needed(change.paper, before.paper, shown.paper)
}

// A color that's set is new, and is shown at once. One that's left alone is right, or isn't shown.
spec fn is_needed(change: Color?, before: Color?, shown: Color?) -> Bool {
  if change is none {
    shown is none or shown == before
  } else {
    change != before and change == shown
  }
}

fn Cell.character(self) -> [u8] {
  claim column_count(result) == 1 and result.count(byte => byte == '\n') == 0
  claim is_character_of(result, self)

  match self {
    :space(_) => " ".bytes
    :solid(_) => "█".bytes
    :block(shape, _, _) => shape.text.bytes
  }
}

// The numbers that a color's code is built on.
pub table Layer | dim: u8 | bright: u8 | extended: u8 {
  ink           | 30      | 90         | 38
  paper         | 40      | 100        | 48
}

// A control is ESC, `[`, one or two codes with `;` between them, and `m`.
pub const control_overhead = 3
pub const separator_size = 1
const longest_control = control_overhead + 2 * "38;2;255;255;255".size + separator_size

// Returns the one control that makes the change, or no bytes if nothing changes.
fn control(change: Colors) -> List<u8> {
  claim every byte in result { is_control_byte(byte) }
  claim result.size == control_size(change)
  claim result == control_of(change)

  if change.ink is none and change.paper is none { return [] }
  var text = List<u8>()
  text.reserve(longest_control)
  text.extend([escape, '['])
  if change.ink is some(ink) { put_code(edit text, :ink, ink) }
  if change.ink is not none and change.paper is not none { text.push(';') }
  if change.paper is some(paper) { put_code(edit text, :paper, paper) }
  text.push('m')
  text
}

spec fn is_control_byte(byte: u8) -> Bool { byte is 0x1B | '[' | '0'..='9' | ';' | 'm' }

fn control_size(change: Colors) -> Size {
  match (change.ink, change.paper) {
    (none, none) => 0
    (some(ink), none) => control_overhead + code_size(:ink, ink)
    (none, some(paper)) => control_overhead + code_size(:paper, paper)
    (some(ink), some(paper)) =>
      control_overhead + code_size(:ink, ink) + separator_size + code_size(:paper, paper)
  }
}

pub fn code_size(layer: Layer, color: Color) -> Size {
  match color {
    :basic(index) => if index < 8 { 2 } else { digit_count(layer.bright) }
    :fixed(index) => "38;5;".size + digit_count(index)
    :exact([red, green, blue]) =>
      "38;2;;;".size + digit_count(red) + digit_count(green) + digit_count(blue)
  }
}

fn put_code(edit text: List<u8>, layer: Layer, color: Color) {
  claim text.size == old text.size + code_size(layer, color)
  claim text == old text + code_of(layer, color)
  claim if every byte in old text { is_control_byte(byte) } {
    every byte in text { is_control_byte(byte) }
  }

  match color {
    :basic(index) if index < 8 => put_number(edit text, layer.dim + index)
    :basic(index) => put_number(edit text, layer.bright + (index - 8))
    :fixed(index) => {
      put_number(edit text, layer.extended)
      text.extend(";5;")
      put_number(edit text, index)
    }
    :exact(rgb) => {
      put_number(edit text, layer.extended)
      text.extend(";2")
      for value in rgb {
        text.push(';')
        put_number(edit text, value)
      }
    }
  }
}

fn digit_count(number: u8) -> Size {
  if number >= 100 { 3 } else if number >= 10 { 2 } else { 1 }
}

fn put_number(edit text: List<u8>, number: u8) {
  claim text.size == old text.size + digit_count(number)
  claim text == old text + digits_of(number)
  claim if every byte in old text { is_control_byte(byte) } {
    every byte in text { is_control_byte(byte) }
  }

  if number >= 100 { text.push('0' + number / 100) }
  if number >= 10 { text.push('0' + number / 10 % 10) }
  text.push('0' + number % 10)
}
