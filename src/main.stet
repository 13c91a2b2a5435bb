// The command: reads a picture, and prints it as colored block characters, with any text beside it.
import cli
import io
import system
import ./footprint { Footprint }
import ./formats
import ./grid { TooLarge, max_cells }
import ./messages
import ./options { Options }
import ./picture { Unreadable }
import ./printing { ImpossibleBudget, Manuscript, print_page }
import ./words

// Apart from --help, only print_page writes to standard output.
claim never uses Stdout except [print_page, cli.read, cli.report]

fn main() -> u8 {
  // Each step is given just what the steps before it returned.
  claim before Footprint.of(source, request) {
    formats.open returned source
      and Options.request returned request
      and any cli.read<Options> returned options { request.most_rows == options.height }
  }

  claim before print_page(source, footprint, request, manuscript) {
    formats.open returned source
      and Footprint.of returned footprint
      and Options.request returned request
      and read_manuscript returned manuscript
  }

  // However its width is chosen, the picture never runs past the pane. Its rows have the width that
  // was given, and if none was, they aren't filled.
  claim before print_page(source, footprint, _, _) {
    every cli.read<Options> returned options {
      if options.height is some(most) { source.grid(footprint.drawn_width).rows <= most }
    }
  }

  claim before print_page(_, footprint, _, _) {
    every cli.read<Options> returned options {
      footprint.printed_width == (options.width else footprint.drawn_width)
    }
  }

  // A picture that opens and fits the height gets one try at its page. Unless it only gave help,
  // success means that the whole page was printed.
  claim not formats.open returned _ or Footprint.of failed _ or print_page called
  claim print_page.calls.size <= 1
  claim if result == 0 { cli.read failed _ or print_page returned _ }

  // These are the refusals' exit codes, in the order that they're found. None prints anything.
  claim if read_manuscript failed _ { result == 2 and formats.open never called }
  claim if Footprint.of failed _ { result == 2 and print_page never called }
  claim if print_page failed TooLarge(_) { result == 2 }
  claim (result == 1) == (print_page failed ImpossibleBudget(_))
  claim if result is 1 | 2 { io.write_stdout never called }

  // It only blames an option, the text or the picture if one couldn't be read, or for too many rows
  // or cells.
  claim if result == 2 {
    cli.read failed _
      or Options.request failed _
      or read_manuscript failed _
      or read_whole failed _
      or formats.open failed _
      or Footprint.of failed _
      or print_page failed TooLarge(_)
      or print_page failed Unreadable(_)
  }

  // A refusal gets a message, which has the very figure that was worked out.
  claim not (Footprint.of failed _ or print_page failed _) or report called
  claim before report(_, message) {
    every Footprint.of failed e {
      message
        == "the picture is too tall: even at width 1 it has {e.least} rows, and --height is {e.height}"
    }
  }

  claim before report(_, message) {
    every print_page(_, footprint, _, _) failed failure {
      match failure {
        TooLarge(e) => message
          == "the drawing is too large: at width {footprint.printed_width} it has {e.cells} cells, and the most is 1000000"
        ImpossibleBudget(e) => message
          == "the budget is impossible: at width {footprint.printed_width}, this picture needs at least {e.least} bytes"
        else => true
      }
    }
  }

  options = cli.read<Options>("blockpic") catch e { return cli.report(e) }
  request = options.request() catch e { return cli.report(e) }
  manuscript = read_manuscript(options) catch e { return report(2, "{e}") }
  file = read_whole(options.file?.path()) catch e { return report(2, "{e}") }
  source = formats.open(file) catch e { return report(2, e.message()) }
  footprint = Footprint.of(source, request) catch e { return report(2, messages.too_tall(e)) }

  prove "{max_cells}" == "1000000"  // The claim on its message has the figure written out.
  print_page(source, footprint, request, manuscript) catch failure {
    return match failure {
      TooLarge(e) => report(2, messages.too_large(e, footprint.printed_width))
      ImpossibleBudget(e) => report(1, messages.impossible_budget(e, footprint.printed_width))
      Unreadable(e) => report(2, e.message())
      io.Error(e) => report(3, messages.lost_output(e))
    }
  }

  0
}

fn read_manuscript(options: Options) -> Manuscript? {
  claim if succeeds { (result is none) == (options.text is none) }
  claim if succeeds and result is some(given) {
    given.page_width == (options.page else 80) and any read_whole(_) returned bytes {
      bytes.utf8() is some(text) and words.letters_in(given.words) == words.letters_of(text)
    }
  }

  source = try options.text
  path = source.path()
  bytes = read_whole(path)
  text = bytes.utf8() else fail io.Error {
    path: if path is none { "standard input" } else { source.text() },
    reason: :not_utf8,
  }

  Manuscript { words: words.words_of(text), page_width: options.page_width() }
}

// `io.read` is quicker than a Reader, since it makes room for the file just once.
fn read_whole(path: Path?) -> List<u8> {
  if path is some(named) { io.read(named) } else { io.stdin().read_all() }
}

fn report(exit_code: u8, message: Str) -> u8 {
  io.report(exit_code, "blockpic: {system.unquoted_line(message)}")
}
