// Draws the picture with what the text leaves of the budget, and prints them as one page.
import io
import ./coder { least_budget }
import ./formats { Source }
import ./grid { RowCount, TooLarge, Width, is_too_large }
import ./layout { Frame }
import ./options { Request }
import ./page
import ./picture { Unreadable }
import ./row { column_count }
import ./words { Word }

pub data Manuscript { words: List<Word>, page_width: Width }

pub data ImpossibleBudget { least: Int }

// The picture is drawn in `drawn_width` columns, and spaces fill its rows to the request's width.
// The limit on cells, the least budget and the text's room all go by those whole rows.
pub fn print_page(
  take source: Source,
  request: Request,
  drawn_width: Width,
  manuscript: Manuscript?,
) {
  proved require drawn_width <= request.width
  spec row_count = (old source).grid(drawn_width).rows
  spec spaces = request.width - drawn_width
  spec lines = lines_around(row_count, request.width, manuscript)
  spec cost = page.cost_of(lines, row_count)
  claim never uses Stdout except [io.write_stdout]
  claim io.write_stdout.calls.size <= 1
  claim before io.write_stdout(text) {
    text.size <= request.budget and any coder.draw(drawn, palette, budget) returned rows {
      palette == request.palette
        and budget == request.budget - row_count * spaces - cost
        and Source.mosaic(old source, drawn_width) returned drawn
        and text == page.page_of(rows, spaces, lines)
        and (manuscript is not none
          or spaces > 0
          or text == rows.flat_map(each_row => each_row.text))
        and rows.size == row_count
        and every each_row in rows {
          each_row.width == drawn_width
            and column_count(page.filled(each_row, spaces)) == request.width
        }
    }
  }

  claim if succeeds { io.write_stdout returned _ }
  claim if is_too_large(row_count, request.width) {
    fails TooLarge(e)
      and e.cells == row_count * request.width
      and Source.mosaic never called
      and io.write_stdout never called
  } else if request.budget < least_budget(row_count, request.width, request.palette) + cost {
    fails ImpossibleBudget(e)
      and e.least == least_budget(row_count, request.width, request.palette) + cost
      and Source.mosaic never called
      and io.write_stdout never called
  } else if fails Unreadable(_) {
    io.write_stdout never called
  } else {
    io.write_stdout called and not fails ImpossibleBudget(_) and not fails TooLarge(_)
  }

  (rows, fill) = (source.grid(drawn_width).rows, request.width - drawn_width)
  grid.check_size(rows, request.width)
  text_lines = lines_around(rows, request.width, manuscript)
  added = rows * fill + page.text_cost(text_lines, rows)
  least = coder.least_size(rows, drawn_width, request.palette) + added
  if request.budget < least { fail ImpossibleBudget { least } }

  drawing = coder.draw(source.mosaic(drawn_width), request.palette, request.budget - added)
  io.write_stdout(page.joined(drawing, fill, text_lines))
}

fn lines_around(rows: RowCount, picture_width: Width, manuscript: Manuscript?) -> List<Text> {
  claim if manuscript is some(given) {
    layout.letters_on(result) == words.letters_in(given.words)
      and layout.fits(result, given.page_width, picture_width, rows)
      and every line in result { not line.has_controls() }
  } else {
    result.is_empty()
  }

  given = manuscript else return []
  layout.lines_of(given.words, Frame { page_width: given.page_width, picture_width, rows })
}
