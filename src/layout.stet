// Sets words in lines, first beside the picture and then below it.
import unicode
import ./grid { RowCount, Width }
import ./words { Word }

// This goes between a row of the picture and the line beside it.
pub const gutter = "  "

// The gutter, and room for one wide character.
pub const least_margin = 4

// The columns of the page, and the cells at its top left that the picture takes.
pub data Frame { page_width: Width, picture_width: Width, rows: RowCount }
  where picture_width + least_margin <= page_width

// Returns the columns that the line at `at` may take.
fn Frame.room(self, at: Size) -> Int {
  if at < @rows { @page_width - @picture_width - gutter.size } else { @page_width }
}

// Returns the lines without their newlines.
pub fn lines_of(words: [Word], frame: Frame) -> List<Text> {
  var setter = Setter { frame }
  for word in words {
    if not setter.line.is_empty() { setter.add_gap_before(word) }
    for char in word.chars { setter.add(char) }
  }

  if not setter.line.is_empty() { setter.end_line() }
  setter.lines
}

// The lines that are finished, and the one that's being filled.
type Setter { frame: Frame, lines: List<Text> = [], line: List<Char> = [], columns: Int = 0 }

fn Setter.add_gap_before(edit self, word: Word) {
  if word.starts_paragraph {
    @end_line()
    @end_line()
  } else if @has_room(1 + word.chars.sum(unicode.char_width)) {
    @add(' ')
  } else {
    @end_line()
  }
}

// This is where a word is cut. An accent takes no columns, so it always stays with its letter.
fn Setter.add(edit self, char: Char) {
  columns = unicode.char_width(char)
  if not @has_room(columns) { @end_line() }
  @line.push(char)
  @columns += columns
}

fn Setter.has_room(self, columns: Int) -> Bool { @columns + columns <= @frame.room(@lines.size) }

fn Setter.end_line(edit self) {
  @lines.push(Text.from_chars(@line))
  @line.clear()
  @columns = 0
}
