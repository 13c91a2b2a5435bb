// Draws the picture with what the text leaves of the budget, and prints them as one page.
import io
import ./coder { least_budget }
import ./footprint { Footprint }
import ./formats { Source }
import ./grid { TooLarge, Width, is_too_large }
import ./layout { TextArea }
import ./options { Request }
import ./page
import ./picture { Unreadable }
import ./row { column_count }
import ./words { Word }

pub data Manuscript { words: List<Word>, page_width: Width }

pub data ImpossibleBudget { least: Int }

// The limit on cells, the least budget and the text's room all go by the printed width.
pub fn print_page(
  take source: Source,
  footprint: Footprint,
  request: Request,
  manuscript: Manuscript?,
) {
  proved require footprint.rows == source.grid(footprint.drawn_width).rows
  spec row_count = footprint.rows
  spec width = footprint.printed_width
  spec spaces = width - footprint.drawn_width
  spec lines = lines_around(footprint, manuscript)
  spec cost = page.cost_of(lines, row_count)
  spec least = least_budget(row_count, width, request.palette) + cost

  // One page is written, within the budget. Its picture is drawn with the bytes that are left.
  claim never uses Stdout except [io.write_stdout]
  claim io.write_stdout.calls.size <= 1
  claim if succeeds { io.write_stdout returned _ }
  claim before io.write_stdout(text) {
    text.size <= request.budget and any coder.draw(drawn, palette, budget) returned rows {
      palette == request.palette
        and budget == request.budget - row_count * spaces - cost
        and Source.mosaic(old source, footprint.drawn_width) returned drawn
        and text == page.page_of(rows, spaces, lines)
        and (manuscript is not none
          or spaces > 0
          or text == rows.flat_map(each_row => each_row.text))
        and rows.size == row_count
        and every each_row in rows {
          each_row.width == footprint.drawn_width
            and column_count(page.filled(each_row, spaces)) == width
        }
    }
  }

  // The refusals come in this order, and the first two before any pixel is decoded.
  claim if is_too_large(row_count, width) {
    fails TooLarge(e)
      and e.cells == row_count * width
      and Source.mosaic never called
      and io.write_stdout never called
  } else if request.budget < least {
    fails ImpossibleBudget(e)
      and e.least == least
      and Source.mosaic never called
      and io.write_stdout never called
  } else if fails Unreadable(_) {
    io.write_stdout never called
  } else {
    io.write_stdout called and not fails ImpossibleBudget(_) and not fails TooLarge(_)
  }

  grid.check_size(footprint.rows, footprint.printed_width)
  text_lines = lines_around(footprint, manuscript)
  budget_left = picture_budget(footprint, request, page.text_cost(text_lines, footprint.rows))
  drawing = coder.draw(source.mosaic(footprint.drawn_width), request.palette, budget_left)
  io.write_stdout(page.joined(drawing, footprint.fill(), text_lines))
}

// Returns what's left for the picture, once the text and the filling spaces are paid for.
fn picture_budget(footprint: Footprint, request: Request, text_cost: Int) -> Int
    fails ImpossibleBudget {
  added = footprint.rows * footprint.fill() + text_cost
  least = coder.least_size(footprint.rows, footprint.drawn_width, request.palette) + added
  if request.budget < least { fail ImpossibleBudget { least } }
  request.budget - added
}

fn lines_around(footprint: Footprint, manuscript: Manuscript?) -> List<Text> {
  claim if manuscript is some(given) {
    layout.letters_on(result) == words.letters_in(given.words)
      and layout.fits(result, given.page_width, footprint.printed_width, footprint.rows)
      and every line in result { not line.has_controls() }
  } else {
    result.is_empty()
  }

  given = manuscript else return []
  layout.lines_of(given.words, TextArea {
    page_width: given.page_width,
    picture_width: footprint.printed_width,
    rows: footprint.rows,
  })
}
