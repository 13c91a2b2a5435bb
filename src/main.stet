// The command: reads a picture, and prints it as colored block characters, with any text beside it.
import cli
import io
import settings
import system
import ./coder { ImpossibleBudget, Request, least_budget }
import ./color { Palette }
import ./formats { Source }
import ./grid { Height, RowCount, TooLarge, TooTall, Width, is_too_large, max_cells }
import ./layout { Frame, least_margin }
import ./page
import ./picture { Unreadable }
import ./row { column_count }
import ./words { Word }

// Draws a picture in colored block characters, within a budget of bytes.
data Options {
  file: cli.FileOrDash?,  // the picture; standard input if it's left out
  budget: Text,           // the most bytes to print, such as 6000 or 8k
  width: Width?,          // the picture's columns: 80 by default, or half the page with --text
  height: Height?,        // the picture's most rows: a taller one is drawn in fewer columns
  colors: Text = "256",   // 16, 256 or true
  text: cli.FileOrDash?,  // a UTF-8 text to set beside the picture
  page: Width?,           // the page's columns with --text: 80 by default
}

Options is cli.Cli {
  file as "FILE",
  budget as "-b --budget BYTES",
  width as "-w --width",
  colors as "-c --colors COLORS",
  text as "-t --text FILE"
}

const default_columns = 80

table palette_named(name: Str) -> Palette? {
  "16"   => :basic
  "256"  => :fixed
  "true" => :full
  else   => none
}

fn Options.request(self) -> Request fails cli.Error {
  if @text is some(text) and text.path() is none and @file?.path() is none {
    fail cli.invalid("blockpic", "--text and the picture can't both be on standard input")
  }

  budget = settings.SizeBase.decimal.parse_size(@budget)
    else fail cli.invalid("blockpic", "--budget must be a number of bytes, such as 6000 or 8k")
  palette =
    palette_named(@colors) else fail cli.invalid("blockpic", "--colors must be 16, 256 or true")
  Request { width: @picture_width(), budget, palette }
}

fn Options.page_width(self) -> Width { @page else default_columns }

fn Options.picture_width(self) -> Width fails cli.Error {
  if @text is none {
    if @page is not none { fail cli.invalid("blockpic", "--page needs --text") }
    return @width else default_columns
  }

  width = @width else @page_width() / 2
  if @page_width() < width + least_margin {
    fail cli.invalid(
      "blockpic",
      "--page must be at least 4 columns wider than the picture's --width",
    )
  }

  width
}

// Returns the columns that the picture itself is drawn in.
fn narrowed(asked: Width, source: Source, height: Height?) -> Width fails TooTall {
  claim fails == (height is some(most) and source.grid(1).rows > most)
  claim if fails TooTall(e) { e.least == source.grid(1).rows and e.height == height }
  claim if succeeds {
    if height is some(most) and source.grid(asked).rows > most {
      result < asked and source.grid(result).rows <= most and every wider: Width {
        if wider > result { source.grid(wider).rows > most }
      }
    } else {
      result == asked
    }
  }

  most_rows = height else return asked
  source.grid(asked).width_within(most_rows)
}

type Manuscript { words: List<Word>, page_width: Width }

// Apart from --help, only print_page writes to standard output.
claim never uses Stdout except [print_page, cli.read, cli.report]

// The picture is drawn in `drawn_width` columns, and spaces fill its rows to the request's width.
// The limit on cells, the least budget and the text's room all go by those whole rows.
fn print_page(take source: Source, request: Request, drawn_width: Width, manuscript: Manuscript?) {
  proved require drawn_width <= request.width
  spec row_count = (old source).grid(drawn_width).rows
  spec spaces = request.width - drawn_width
  spec lines = lines_around(row_count, request.width, manuscript)
  spec cost = page.cost_of(lines, row_count)
  claim never uses Stdout except [io.write_stdout]
  claim io.write_stdout.calls.size <= 1
  claim before io.write_stdout(text) {
    text.size <= request.budget and any coder.draw(drawn, asked) returned rows {
      asked == Request {
        ..request,
        width: drawn_width,
        budget: request.budget - row_count * spaces - cost,
      }
        and Source.mosaic(old source, asked) returned drawn
        and text == page.page_of(rows, spaces, lines)
        and (manuscript is not none
          or spaces > 0
          or text == rows.flat_map(each_row => each_row.text))
        and rows.size == row_count
        and every each_row in rows {
          each_row.width == drawn_width
            and column_count(page.filled(each_row, spaces)) == request.width
        }
    }
  }

  claim if succeeds { io.write_stdout returned _ }
  claim if is_too_large(row_count, request.width) {
    fails TooLarge(e)
      and e.cells == row_count * request.width
      and Source.mosaic never called
      and io.write_stdout never called
  } else if request.budget < least_budget(row_count, request) + cost {
    fails ImpossibleBudget(e)
      and e.least == least_budget(row_count, request) + cost
      and io.write_stdout never called
  } else if fails Unreadable(_) {
    io.write_stdout never called
  } else {
    io.write_stdout called and not fails ImpossibleBudget(_) and not fails TooLarge(_)
  }

  (height, fill) = (source.grid(drawn_width).rows, request.width - drawn_width)
  grid.check_size(height, request.width)
  text_lines = lines_around(height, request.width, manuscript)
  added = height * fill + page.text_cost(text_lines, height)
  alone = Request { ..request, width: drawn_width, budget: request.budget - added }
  rows = coder.draw(source.mosaic(alone), alone) catch ImpossibleBudget(e) {
    fail ImpossibleBudget { least: e.least + added }
  }

  io.write_stdout(page.joined(rows, fill, text_lines))
}

fn lines_around(rows: RowCount, picture_width: Width, manuscript: Manuscript?) -> List<Text> {
  claim if manuscript is some(given) {
    layout.letters_on(result) == words.letters_in(given.words)
      and layout.fits(result, given.page_width, picture_width, rows)
      and every line in result { not line.has_controls() }
  } else {
    result.is_empty()
  }

  given = manuscript else return []
  layout.lines_of(given.words, Frame { page_width: given.page_width, picture_width, rows })
}

fn Options.manuscript(self) -> Manuscript? {
  claim if succeeds { (result is none) == (@text is none) }
  claim if succeeds and result is some(given) {
    given.page_width == (@page else 80) and any read_whole(_) returned bytes {
      bytes.utf8() is some(text) and words.letters_in(given.words) == words.letters_of(text)
    }
  }

  source = try @text
  path = source.path()
  bytes = read_whole(path)
  text = bytes.utf8() else fail io.Error {
    path: if path is none { "standard input" } else { source.text() },
    reason: :not_utf8,
  }

  Manuscript { words: words.words_of(text), page_width: @page_width() }
}

// `io.read` is quicker than a Reader, since it makes room for the file just once.
fn read_whole(path: Path?) -> List<u8> {
  if path is some(named) { io.read(named) } else { io.stdin().read_all() }
}

fn report(exit_code: u8, message: Str) -> u8 {
  io.report(exit_code, "blockpic: {system.unquoted_line(message)}")
}

fn main() -> u8 {
  claim print_page.calls.size <= 1
  claim before print_page(source, request, drawn_width, manuscript) {
    formats.open returned source
      and any Options.request returned asked {
        request == Request { ..asked, width: request.width }
      }
      and narrowed returned drawn_width
      and Options.manuscript returned manuscript
  }

  claim before narrowed(width, source, height) {
    formats.open returned source
      and any Options.request returned asked { width == asked.width }
      and any cli.read<Options> returned options { height == options.height }
  }

  // However the width is chosen, the picture never runs past the pane.
  claim before print_page(source, _, drawn_width, _) {
    every cli.read<Options> returned options {
      if options.height is some(most) { source.grid(drawn_width).rows <= most }
    }
  }

  // However the picture is drawn, its rows have the width that was given. If none was, they aren't
  // filled.
  claim before print_page(_, request, drawn_width, _) {
    every cli.read<Options> returned options {
      if options.width is some(given) {
        request.width == given
      } else {
        request.width == drawn_width
      }
    }
  }

  claim (result == 1) == (print_page failed ImpossibleBudget(_))
  claim if print_page failed TooLarge(_) { result == 2 }
  claim if Options.manuscript failed _ { result == 2 and formats.open never called }
  claim if narrowed failed _ { result == 2 and print_page never called }
  claim if result is 1 | 2 { io.write_stdout never called }

  // A refusal gets a message, which has the very figure that was worked out.
  claim not (narrowed failed _ or print_page failed _) or report called
  claim before report(_, message) {
    every print_page(_, request, _, _) failed failure {
      match failure {
        TooLarge(e) => message
          == "the drawing is too large: at width {request.width} it has {e.cells} cells, and the most is 1000000"
        ImpossibleBudget(e) => message
          == "the budget is impossible: at width {request.width}, this picture needs at least {e.least} bytes"
        else => true
      }
    }
  }

  claim before report(_, message) {
    every narrowed failed e {
      message
        == "the picture is too tall: even at width 1 it has {e.least} rows, and --height is {e.height}"
    }
  }

  // It only blames an option, the text or the picture if one couldn't be read, or for too many rows
  // or cells.
  claim if result == 2 {
    cli.read failed _
      or Options.request failed _
      or Options.manuscript failed _
      or read_whole failed _
      or formats.open failed _
      or narrowed failed _
      or print_page failed Unreadable(_)
      or print_page failed TooLarge(_)
  }

  claim not formats.open returned _ or narrowed failed _ or print_page called

  // Unless it only gave help, success means that the whole page was printed.
  claim if result == 0 { cli.read failed _ or print_page returned _ }

  options = cli.read<Options>("blockpic") catch e { return cli.report(e) }
  asked = options.request() catch e { return cli.report(e) }
  manuscript = options.manuscript() catch e { return report(2, "{e}") }
  file = read_whole(options.file?.path()) catch e { return report(2, "{e}") }
  source = formats.open(file) catch e { return report(2, e.message()) }
  drawn_width = narrowed(asked.width, source, options.height) catch e {
    return report(
      2,
      "the picture is too tall: even at width 1 it has {e.least} rows, and --height is {e.height}",
    )
  }

  request = Request { ..asked, width: options.width else drawn_width }
  prove "{max_cells}" == "1000000"  // The claim on its message has the figure written out.
  print_page(source, request, drawn_width, manuscript) catch failure {
    return match failure {
      Unreadable(e) => report(2, e.message())
      TooLarge(e) => report(
        2,
        "the drawing is too large: at width {request.width} it has {e.cells} cells, and the most is {max_cells}",
      )
      ImpossibleBudget(e) => report(
        1,
        "the budget is impossible: at width {request.width}, this picture needs at least {e.least} bytes",
      )
      io.Error(e) => report(3, "the output is incomplete: {e.text()}")
    }
  }

  0
}
