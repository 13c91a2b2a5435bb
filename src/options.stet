// The command line, its defaults, and the rules about which options go together.
import cli
import settings
import ./color { Palette }
import ./grid { Height, Width }
import ./layout { least_margin }

// Draws a picture in colored block characters, within a budget of bytes.
pub data Options {
  file: cli.FileOrDash?,  // the picture; standard input if it's left out
  budget: Text,           // the most bytes to print, such as 6000 or 8k
  width: Width?,          // the picture's columns: 80 by default, or half the page with --text
  height: Height?,        // the picture's most rows: a taller one is drawn in fewer columns
  colors: Text = "256",   // 16, 256 or true
  text: cli.FileOrDash?,  // a UTF-8 text to set beside the picture
  page: Width?,           // the page's columns with --text: 80 by default
}

pub Options is cli.Cli {
  file as "FILE",
  budget as "-b --budget BYTES",
  width as "-w --width",
  colors as "-c --colors COLORS",
  text as "-t --text FILE"
}

// What the options ask of the picture, once they've been checked and given their defaults.
pub data Request {
  asked_width: Width,
  is_width_given: Bool,
  most_rows: Height?,
  budget: Int,
  palette: Palette,
}

const default_columns = 80

table palette_named(name: Str) -> Palette? {
  "16"   => :basic
  "256"  => :fixed
  "true" => :full
  else   => none
}

pub fn Options.request(self) -> Request fails cli.Error {
  if @text is some(text) and text.path() is none and @file?.path() is none {
    fail cli.invalid("blockpic", "--text and the picture can't both be on standard input")
  }

  budget = settings.SizeBase.decimal.parse_size(@budget)
    else fail cli.invalid("blockpic", "--budget must be a number of bytes, such as 6000 or 8k")
  palette =
    palette_named(@colors) else fail cli.invalid("blockpic", "--colors must be 16, 256 or true")
  Request {
    asked_width: @asked_width(),
    is_width_given: @width is not none,
    most_rows: @height,
    budget,
    palette,
  }
}

pub fn Options.page_width(self) -> Width { @page else default_columns }

fn Options.asked_width(self) -> Width fails cli.Error {
  if @text is none {
    if @page is not none { fail cli.invalid("blockpic", "--page needs --text") }
    return @width else default_columns
  }

  width = @width else @page_width() / 2
  if @page_width() < width + least_margin {
    fail cli.invalid(
      "blockpic",
      "--page must be at least 4 columns wider than the picture's --width",
    )
  }

  width
}
