// Sets words in lines, first beside the picture and then below it. Each character is measured by
// itself, even in an emoji that some terminals would join into one.
import unicode
import ./grid { RowCount, Width }
import ./words { Word, is_control, letters_in }

// This goes between a row of the picture and the line beside it.
pub const gutter = "  "

// The gutter, and room for one wide character.
pub const least_margin = 4

// The columns of the page, and the cells at its top left that the picture takes.
pub data TextArea { page_width: Width, picture_width: Width, rows: RowCount }
  where picture_width + least_margin <= page_width

// Returns the columns that the line at `at` may take.
fn TextArea.room(self, at: Size) -> Int {
  if at < @rows { @page_width - @picture_width - gutter.size } else { @page_width }
}

// The library gives no column to a format character. But those that Unicode calls prepended
// concatenation marks are visible, and a terminal gives them one.
fn columns_of(char: Char) -> Int {
  claim 0 <= result <= 2

  columns = unicode.char_width(char)
  if columns > 0 { return columns }
  Int(Int(char) is 0x600..=0x605 | 0x6DD | 0x70F | 0x890 | 0x891 | 0x8E2 | 0x110BD | 0x110CD)
}

// Whether every line ends within the page, counting any row and two spaces before it.
pub spec fn fits(lines: [Text], page_width: Int, picture_width: Int, rows: Int) -> Bool {
  every at, line in lines {
    (if at < rows { picture_width + 2 } else { 0 }) + columns_in(line.chars.remaining())
      <= page_width
  }
}

pub spec fn columns_in(chars: [Char]) -> Int { chars.sum(char => columns_of(char)) }

// All that the lines show, apart from spaces.
pub spec fn letters_on(lines: [Text]) -> [Char] {
  lines.flat_map(line => without_spaces(line.chars.remaining()))
}

pub spec fn without_spaces(chars: [Char]) -> [Char] { chars.filter(char => char != ' ') }

// Returns the lines without their newlines.
pub fn lines_of(words: [Word], area: TextArea) -> List<Text> {
  claim letters_on(result) == letters_in(words)
  claim fits(result, area.page_width, area.picture_width, area.rows)
  claim every line in result { not line.has_controls() }
  claim if words.is_empty() { result.is_empty() }

  var setter = Setter { area }
  for at, word in words {
    // All of the earlier words have been set, and nothing else.
    invariant setter.area == area and setter.letters() == letters_in(words[..at])

    if not setter.line.is_empty() { setter.add_gap_before(word) }
    for index, char in word.chars {
      invariant setter.area == area
        and setter.letters() == letters_in(words[..at]) + word.chars[..index]

      setter.add(char)
    }
  }

  if not setter.line.is_empty() { setter.end_line() }
  setter.lines
}

// The lines that are finished, and the one that's being filled.
type Setter { area: TextArea, lines: List<Text> = [], line: List<Char> = [], columns: Int = 0 }
  claim fits(@lines, @area.page_width, @area.picture_width, @area.rows)
  claim @columns == columns_in(@line) and @columns <= @area.room(@lines.size)
  claim every line in @lines { not line.has_controls() }
  claim every char in @line { not is_control(char) }

spec fn Setter.letters(self) -> [Char] { letters_on(@lines) + without_spaces(@line) }

fn Setter.add_gap_before(edit self, word: Word) {
  claim @area == old @area and @letters() == (old self).letters()

  if word.starts_paragraph {
    @end_line()
    @end_line()
  } else if @has_room(1 + word.chars.sum(columns_of)) {
    @add(' ')
  } else {
    @end_line()
  }
}

// This is where a word is cut. An accent takes no columns, so it always stays with its letter.
fn Setter.add(edit self, char: Char) {
  proved require not is_control(char)
  claim @area == old @area and @letters() == (old self).letters() + without_spaces([char])

  columns = columns_of(char)
  if not @has_room(columns) { @end_line() }
  @line.push(char)
  @columns += columns
}

fn Setter.has_room(self, columns: Int) -> Bool { @columns + columns <= @area.room(@lines.size) }

fn Setter.end_line(edit self) {
  claim @area == old @area and @letters() == (old self).letters() and @line.is_empty()

  text = Text.from_chars(@line)
  proof same_codes_are_same_chars(text.chars.remaining(), @line)
  @lines.push(text)
  @line.clear()
  @columns = 0
}

proof fn same_codes_are_same_chars(first: [Char], second: [Char]) {
  require first.map(char => Int(u32(char))) == second.map(char => Int(u32(char)))
  claim first == second
}
