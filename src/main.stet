// The command: reads a picture, and prints it as colored block characters.
import cli
import io
import settings
import system
import ./coder { ImpossibleBudget, Request, is_impossible, least_budget }
import ./color { Palette }
import ./formats { Source }
import ./grid { TooLarge, Width, is_too_large, max_cells }
import ./picture { Unreadable }
import ./row

// Draws a picture in colored block characters, within a budget of bytes.
data Options {
  file: cli.FileOrDash?,  // the picture; standard input if it's left out
  budget: Text,           // the most bytes to print, such as 6000 or 8k
  width: Width = 80,      // the columns in every row
  colors: Text = "256",   // 16, 256 or true
}

Options is cli.Cli {
  file as "FILE",
  budget as "-b --budget BYTES",
  width as "-w --width",
  colors as "-c --colors COLORS"
}

table palette_named(name: Str) -> Palette? {
  "16"   => :basic
  "256"  => :fixed
  "true" => :full
  else   => none
}

fn Options.request(self) -> Request fails cli.Error {
  budget = settings.SizeBase.decimal.parse_size(@budget)
    else fail cli.invalid("blockpic", "--budget must be a number of bytes, such as 6000 or 8k")
  palette =
    palette_named(@colors) else fail cli.invalid("blockpic", "--colors must be 16, 256 or true")
  Request { width: @width, budget, palette }
}

// Apart from --help, only print_picture writes to standard output.
claim never uses Stdout except [print_picture, cli.read, cli.report]

fn print_picture(take source: Source, request: Request) {
  spec row_count = (old source).grid(request.width).rows
  claim never uses Stdout except [io.write_stdout]
  claim io.write_stdout.calls.size <= 1
  claim before io.write_stdout(text) {
    text.size <= request.budget and any coder.draw(drawn, asked) returned rows {
      asked == request
        and Source.mosaic(old source, request) returned drawn
        and text == rows.flat_map(each_row => each_row.text)
        and rows.size == row_count
        and every each_row in rows { each_row.width == request.width }
    }
  }

  claim if succeeds { io.write_stdout returned _ }
  claim if is_too_large(row_count, request.width) {
    fails TooLarge(e) and e.cells == row_count * request.width and io.write_stdout never called
  } else if is_impossible(row_count, request) {
    fails ImpossibleBudget(e)
      and e.least == least_budget(row_count, request)
      and io.write_stdout never called
  } else if fails Unreadable(_) {
    io.write_stdout never called
  } else {
    io.write_stdout called and not fails ImpossibleBudget(_) and not fails TooLarge(_)
  }

  rows = coder.draw(source.mosaic(request), request)
  io.write_stdout(row.joined(rows))
}

// `io.read` is quicker than a Reader, since it makes room for the file just once.
fn read_whole(path: Path?) -> List<u8> {
  if path is some(named) { io.read(named) } else { io.stdin().read_all() }
}

fn report(exit_code: u8, message: Str) -> u8 {
  io.report(exit_code, "blockpic: {system.unquoted_line(message)}")
}

fn main() -> u8 {
  claim print_picture.calls.size <= 1
  claim before print_picture(source, request) {
    formats.open returned source and Options.request returned request
  }

  claim (result == 1) == (print_picture failed ImpossibleBudget(_))
  claim if print_picture failed TooLarge(_) { result == 2 }
  claim if result is 1 | 2 { io.write_stdout never called }

  // A refusal gets a message, which has the very figure that was worked out.
  claim not print_picture failed _ or report called
  claim before report(_, message) {
    every print_picture(_, request) failed failure {
      match failure {
        TooLarge(e) => message
          == "the drawing is too large: at width {request.width} it has {e.cells} cells, and the most is 1000000"
        ImpossibleBudget(e) => message
          == "the budget is impossible: at width {request.width}, this picture needs at least {e.least} bytes"
        else => true
      }
    }
  }

  // It only blames an option or the picture if one couldn't be read, or they make too many cells.
  claim if result == 2 {
    cli.read failed _
      or Options.request failed _
      or read_whole failed _
      or formats.open failed _
      or print_picture failed Unreadable(_)
      or print_picture failed TooLarge(_)
  }

  claim not formats.open returned _ or print_picture called

  // Unless it only gave help, success means that the whole picture was printed.
  claim if result == 0 { cli.read failed _ or print_picture returned _ }

  options = cli.read<Options>("blockpic") catch e { return cli.report(e) }
  request = options.request() catch e { return cli.report(e) }
  file = read_whole(options.file?.path()) catch e { return report(2, "{e}") }
  print_picture(formats.open(file), request) catch failure {
    return match failure {
      Unreadable(e) => report(2, e.message())
      TooLarge(e) => report(
        2,
        "the drawing is too large: at width {request.width} it has {e.cells} cells, and the most is {max_cells}",
      )
      ImpossibleBudget(e) => report(
        1,
        "the budget is impossible: at width {request.width}, this picture needs at least {e.least} bytes",
      )
      io.Error(e) => report(3, "the output is incomplete: {e.text()}")
    }
  }

  0
}
