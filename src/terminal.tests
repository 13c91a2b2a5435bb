// A strict terminal for tests, written from the standards and not from row.stet. It fails the test
// on any output that breaks a rule about colors, or that has anything else in it.
import ./color { Color, Rgb }

// A character on the screen, with those of the colors that it shows.
pub data Shown { character: Char, ink: Color?, paper: Color? }

// Whether a character has its foreground at a dot of its 8 x 8 cell, going by its Unicode name.
pub fn is_inked(character: Char, x: Int, y: Int) -> Bool {
  (left, upper) = (x < 4, y < 4)
  match character {
    ' ' => false
    '▀' => upper
    '▁'..='█' => 8 - y <= Int(character) - 0x2580
    '▉'..='▏' => x < 0x2590 - Int(character)
    '▐' => not left
    '▔' => y == 0
    '▕' => x == 7
    '▖' => left and not upper
    '▗' => not left and not upper
    '▘' => left and upper
    '▙' => left or not upper
    '▚' => left == upper
    '▛' => left or upper
    '▜' => not left or upper
    '▝' => not left and upper
    '▞' => left != upper
    '▟' => not left or not upper
    else => panic("not a block character")
  }
}

pub fn Shown.dot(self, x: Int, y: Int) -> Rgb {
  color = if is_inked(@character, x, y) { @ink } else { @paper }
  (color else panic("a dot is in the terminal's own color")).rgb()
}

// Returns the rows that the output draws.
pub fn display(output: [u8]) -> List<List<Shown>> {
  text = output.utf8() else panic("the output isn't UTF-8")
  lines = text.strip_suffix("\n") else panic("the last line isn't finished")
  lines.split('\n').map(line => display_line(line))
}

fn display_line(line: Str) -> List<Shown> {
  body = line.strip_suffix("\u{1b}[m") else panic("the colors aren't reset")
  pieces = body.split_text("\u{1b}[").list()
  expect pieces[0] == ""

  var screen = List<Shown>(), ink: Color? = none, paper: Color? = none
  for piece in pieces[1..] {
    (codes, some(characters)) = piece.cut('m') else panic("a control isn't finished")
    expect not characters.is_empty()
    (new_ink, new_paper) = read_codes(codes)
    if new_ink is some(color) {
      expect ink?.rgb() != color.rgb() and not characters.starts_with(" ")
      ink = color
    }

    if new_paper is some(color) {
      expect paper?.rgb() != color.rgb() and not characters.starts_with("█")
      paper = color
    }

    for character in characters.chars {
      screen.push(Shown {
        character,
        ink: if character == ' ' { none } else { ink else panic("no foreground is set") },
        paper: if character == '█' { none } else { paper else panic("no background is set") },
      })
    }
  }

  screen
}

// Returns the foreground and the background that a control sets.
fn read_codes(codes: Str) -> (Color?, Color?) {
  numbers = codes.split(';').map(digits => u8(digits.parse_digits(10) else panic("not a number")))
  var set: [Color?; 2] = [none, none], at = 0
  while at < numbers.size {
    (color, size) = match numbers[at..] {
      [38 | 48, 5, index, ..] => (Color.fixed(index), 3)
      [38 | 48, 2, red, green, blue, ..] => (Color.exact([red, green, blue]), 5)
      [30..=37 | 40..=47, ..] => (Color.basic(numbers[at] % 10), 1)
      [90..=97 | 100..=107, ..] => (Color.basic(numbers[at] % 10 + 8), 1)
      else => panic("not a color's code")
    }

    layer = if numbers[at] is 30..=38 | 90..=97 { 0 } else { 1 }
    expect set[layer] is none
    set[layer] = color
    at += size
  }

  (set[0], set[1])
}
