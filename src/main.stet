// The command: reads a picture, and prints it as colored block characters, with any text beside it.
import cli
import io
import system
import ./formats { Source }
import ./grid { Height, TooLarge, TooTall, Width, max_cells }
import ./options { Options, Request }
import ./picture { Unreadable }
import ./printing { ImpossibleBudget, Manuscript, print_page }
import ./words

// Returns the columns that the picture itself is drawn in.
fn narrowed(asked: Width, source: Source, height: Height?) -> Width fails TooTall {
  claim fails == (height is some(most) and source.grid(1).rows > most)
  claim if fails TooTall(e) { e.least == source.grid(1).rows and e.height == height }
  claim if succeeds {
    if height is some(most) and source.grid(asked).rows > most {
      result < asked and source.grid(result).rows <= most and every wider: Width {
        if wider > result { source.grid(wider).rows > most }
      }
    } else {
      result == asked
    }
  }

  most_rows = height else return asked
  source.grid(asked).width_within(most_rows)
}

// Apart from --help, only print_page writes to standard output.
claim never uses Stdout except [print_page, cli.read, cli.report]

fn read_manuscript(options: Options) -> Manuscript? {
  claim if succeeds { (result is none) == (options.text is none) }
  claim if succeeds and result is some(given) {
    given.page_width == (options.page else 80) and any read_whole(_) returned bytes {
      bytes.utf8() is some(text) and words.letters_in(given.words) == words.letters_of(text)
    }
  }

  source = try options.text
  path = source.path()
  bytes = read_whole(path)
  text = bytes.utf8() else fail io.Error {
    path: if path is none { "standard input" } else { source.text() },
    reason: :not_utf8,
  }

  Manuscript { words: words.words_of(text), page_width: options.page_width() }
}

// `io.read` is quicker than a Reader, since it makes room for the file just once.
fn read_whole(path: Path?) -> List<u8> {
  if path is some(named) { io.read(named) } else { io.stdin().read_all() }
}

fn report(exit_code: u8, message: Str) -> u8 {
  io.report(exit_code, "blockpic: {system.unquoted_line(message)}")
}

fn main() -> u8 {
  claim print_page.calls.size <= 1
  claim before print_page(source, request, drawn_width, manuscript) {
    formats.open returned source
      and any Options.request returned asked {
        request == Request { ..asked, width: request.width }
      }
      and narrowed returned drawn_width
      and read_manuscript returned manuscript
  }

  claim before narrowed(width, source, height) {
    formats.open returned source
      and any Options.request returned asked { width == asked.width }
      and any cli.read<Options> returned options { height == options.height }
  }

  // However the width is chosen, the picture never runs past the pane.
  claim before print_page(source, _, drawn_width, _) {
    every cli.read<Options> returned options {
      if options.height is some(most) { source.grid(drawn_width).rows <= most }
    }
  }

  // However the picture is drawn, its rows have the width that was given. If none was, they aren't
  // filled.
  claim before print_page(_, request, drawn_width, _) {
    every cli.read<Options> returned options {
      if options.width is some(given) {
        request.width == given
      } else {
        request.width == drawn_width
      }
    }
  }

  claim (result == 1) == (print_page failed ImpossibleBudget(_))
  claim if print_page failed TooLarge(_) { result == 2 }
  claim if read_manuscript failed _ { result == 2 and formats.open never called }
  claim if narrowed failed _ { result == 2 and print_page never called }
  claim if result is 1 | 2 { io.write_stdout never called }

  // A refusal gets a message, which has the very figure that was worked out.
  claim not (narrowed failed _ or print_page failed _) or report called
  claim before report(_, message) {
    every print_page(_, request, _, _) failed failure {
      match failure {
        TooLarge(e) => message
          == "the drawing is too large: at width {request.width} it has {e.cells} cells, and the most is 1000000"
        ImpossibleBudget(e) => message
          == "the budget is impossible: at width {request.width}, this picture needs at least {e.least} bytes"
        else => true
      }
    }
  }

  claim before report(_, message) {
    every narrowed failed e {
      message
        == "the picture is too tall: even at width 1 it has {e.least} rows, and --height is {e.height}"
    }
  }

  // It only blames an option, the text or the picture if one couldn't be read, or for too many rows
  // or cells.
  claim if result == 2 {
    cli.read failed _
      or Options.request failed _
      or read_manuscript failed _
      or read_whole failed _
      or formats.open failed _
      or narrowed failed _
      or print_page failed Unreadable(_)
      or print_page failed TooLarge(_)
  }

  claim not formats.open returned _ or narrowed failed _ or print_page called

  // Unless it only gave help, success means that the whole page was printed.
  claim if result == 0 { cli.read failed _ or print_page returned _ }

  options = cli.read<Options>("blockpic") catch e { return cli.report(e) }
  asked = options.request() catch e { return cli.report(e) }
  manuscript = read_manuscript(options) catch e { return report(2, "{e}") }
  file = read_whole(options.file?.path()) catch e { return report(2, "{e}") }
  source = formats.open(file) catch e { return report(2, e.message()) }
  drawn_width = narrowed(asked.width, source, options.height) catch e {
    return report(
      2,
      "the picture is too tall: even at width 1 it has {e.least} rows, and --height is {e.height}",
    )
  }

  request = Request { ..asked, width: options.width else drawn_width }
  prove "{max_cells}" == "1000000"  // The claim on its message has the figure written out.
  print_page(source, request, drawn_width, manuscript) catch failure {
    return match failure {
      Unreadable(e) => report(2, e.message())
      TooLarge(e) => report(
        2,
        "the drawing is too large: at width {request.width} it has {e.cells} cells, and the most is {max_cells}",
      )
      ImpossibleBudget(e) => report(
        1,
        "the budget is impossible: at width {request.width}, this picture needs at least {e.least} bytes",
      )
      io.Error(e) => report(3, "the output is incomplete: {e.text()}")
    }
  }

  0
}
