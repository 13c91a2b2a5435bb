// What a terminal makes of a row's bytes, for claims to use. It's written from ECMA-48 and not from
// row.stet, and it finds fault with anything that's wasted or isn't a color, a space or a block.

// Whether the bytes are one line of `width` columns that ends by resetting the colors, in which
// each code sets a color that isn't set already, and that the next character shows.
pub spec fn is_faultless(text: [u8], width: Int) -> Bool {
  screen = blank().after(text)
  screen.mode is :finished and screen.columns == width
}

pub spec type Shade = numbered(Int) | exact(Int, Int, Int)

// The foreground or the background. It's `unshown` from a change until the next character.
pub spec data Setting { shade: Shade?, is_unshown: Bool }

// Which number of a code comes next. The Bool says whether the code is for the foreground.
pub spec type Awaited =
  | start
  | form(Bool)
  | index(Bool)
  | red(Bool)
  | green(Bool, Int)
  | blue(Bool, Int, Int)

pub spec type Mode =
  | text
  | escaped               // After ESC.
  | opened                // After ESC[.
  | separated(Awaited)    // After a semicolon.
  | number(Awaited, Int)  // After a digit.
  | second_byte           // Of a block character.
  | third_byte
  | reset     // After ESC[m.
  | finished  // After that and a newline.
  | faulty

pub spec data Screen { mode: Mode, ink: Setting, paper: Setting, columns: Int }

pub spec fn blank() -> Screen {
  unset = Setting { shade: none, is_unshown: false }
  Screen { mode: :text, ink: unset, paper: unset, columns: 0 }
}

pub spec fn Screen.after(self, bytes: [u8]) -> Screen {
  last = bytes.last() else return self
  @after(bytes[..bytes.size - 1]).step(last)
}

pub spec fn Screen.step(self, byte: u8) -> Screen {
  match (@mode, byte) {
    (:text, ' ') => @showing(false, true)

    // The block characters are U+2580 to U+259F. Of those, U+2588 is all foreground.
    (:text, 0xE2) => @in_mode(:second_byte)
    (:second_byte, 0x96) => @in_mode(:third_byte)
    (:third_byte, 0x80..=0x9F) => @showing(true, byte != 0x88)

    (:text, 0x1B) => @in_mode(:escaped)
    (:escaped, '[') => @in_mode(:opened)
    (:opened, '0'..='9') => @in_mode(:number(:start, Int(byte) - 48))
    (:separated(awaited), '0'..='9') => @in_mode(:number(awaited, Int(byte) - 48))
    (:number(awaited, value), '0'..='9') if value > 0 =>
      @in_mode(:number(awaited, 10 * value + Int(byte) - 48))
    (:number(awaited, value), ';') => @after_number(awaited, value)
    (:number(awaited, value), 'm') => {
      next = @after_number(awaited, value)
      next.in_mode(if next.mode is :separated(:start) { :text } else { :faulty })
    }

    (:opened, 'm') if not (@ink.is_unshown or @paper.is_unshown) => @in_mode(:reset)
    (:reset, '\n') => @in_mode(:finished)
    else => @in_mode(:faulty)
  }
}

pub spec fn Screen.in_mode(self, mode: Mode) -> Screen { Screen { ..self, mode } }

spec fn Screen.after_number(self, awaited: Awaited, value: Int) -> Screen {
  match (awaited, value) {
    (:start, 30..=37) => @setting(true, :numbered(value - 30))
    (:start, 40..=47) => @setting(false, :numbered(value - 40))
    (:start, 90..=97) => @setting(true, :numbered(value - 90 + 8))
    (:start, 100..=107) => @setting(false, :numbered(value - 100 + 8))
    (:start, 38 | 48) => @in_mode(:separated(:form(value == 38)))
    (:form(is_ink), 5) => @in_mode(:separated(:index(is_ink)))
    (:form(is_ink), 2) => @in_mode(:separated(:red(is_ink)))
    (:index(is_ink), 0..=255) => @setting(is_ink, :numbered(value))
    (:red(is_ink), 0..=255) => @in_mode(:separated(:green(is_ink, value)))
    (:green(is_ink, red), 0..=255) => @in_mode(:separated(:blue(is_ink, red, value)))
    (:blue(is_ink, red, green), 0..=255) => @setting(is_ink, :exact(red, green, value))
    else => @in_mode(:faulty)
  }
}

// It's a fault to set the color that's set already, or to replace one that hasn't been shown.
pub spec fn Screen.setting(self, is_ink: Bool, shade: Shade) -> Screen {
  before = if is_ink { @ink } else { @paper }
  if before.is_unshown or before.shade == shade { return @in_mode(:faulty) }
  changed = Setting { shade, is_unshown: true }
  next = @in_mode(:separated(:start))
  if is_ink { Screen { ..next, ink: changed } } else { Screen { ..next, paper: changed } }
}

// A character has to show any color that has just been set, and none that has never been.
pub spec fn Screen.showing(self, shows_ink: Bool, shows_paper: Bool) -> Screen {
  if not (@ink.suits(shows_ink) and @paper.suits(shows_paper)) { return @in_mode(:faulty) }
  Screen {
    mode: :text,
    ink: Setting { ..@ink, is_unshown: false },
    paper: Setting { ..@paper, is_unshown: false },
    columns: @columns + 1,
  }
}

spec fn Setting.suits(self, is_shown: Bool) -> Bool {
  if is_shown { @shade is not none } else { not @is_unshown }
}

pub proof fn in_two_parts(screen: Screen, first: [u8], second: [u8]) {
  claim screen.after(first + second) == screen.after(first).after(second)
}

// A terminal that found no fault with anything would make the claims on a Row empty.
pub proof fn finds_faults() {
  claim is_faultless("\u{1b}[41m \u{1b}[42m \u{1b}[m\n", 2)
  claim not is_faultless("\u{1b}[41m \u{1b}[41m \u{1b}[m\n", 2)  // It's set already.
  claim not is_faultless("\u{1b}[42;41m \u{1b}[m\n", 1)          // It's replaced at once.
  claim not is_faultless("\u{1b}[32;41m \u{1b}[m\n", 1)          // A space has no foreground.
  claim not is_faultless("\u{1b}[32;41m█\u{1b}[m\n", 1)          // This has no background.
  claim not is_faultless("\u{1b}[41m \u{1b}[42m\u{1b}[m\n", 1)   // Nothing follows it.
  claim not is_faultless("\u{1b}[41m▀\u{1b}[m\n", 1)             // No foreground is set.
  claim not is_faultless("\u{1b}[41m \n", 1)                     // There's no reset.
  claim not is_faultless("\u{1b}[41m \u{1b}[m\n", 2)             // It's too narrow.
}
