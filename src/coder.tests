import random
import ./color { Rgb }
import ./generate
import ./model/sampler as model
import ./picture { Picture }
import ./plain
import ./sampler
import ./terminal { Shown }

fn draw_picture(source: Picture, width: Width, palette: Palette, budget: Int) -> List<Row> {
  draw(sampler.mosaic_of(source, width), palette, budget)
}

fn screen_of(rows: [Row]) -> List<List<Shown>> { terminal.display(rows.flat_map(row => row.text)) }

fn size_of_rows(rows: [Row]) -> Int { rows.sum(row => row.text.size) }

// A disc on a gradient.
fn sunset() -> Picture {
  Picture.painted(48, 24, (x, y) => {
    is_sun = (x - 20) * (x - 20) + (y - 12) * (y - 12) < 70
    if is_sun { [255, 220, 40] } else { [u8(40 + 8 * y), u8(2 * x), u8(200 - 6 * y)] }
  })
}

fn error_on_screen(source: Picture, width: Width, rows: [Row]) -> Int {
  var error = 0
  for y, line in screen_of(rows) {
    for x, dots in model.sample_row(source, width, y) { error += plain.error(dots, line[x]) }
  }

  error
}

type Small = Int where 1 <= it <= 6
type Spare = Int where 0 <= it <= 400

test "any picture fits any possible budget, and keeps every rule" (
  across: Small,
  down: Small,
  width: Small,
  spare: Spare,
  palette: Palette,
  seed: u16,
) {
  set_time_limit(120s)
  var rng = random.new(seed)
  colors = List.filled_by(1 + rng.below(8), _ => generate.random_rgb(edit rng))
  source = Picture.painted(2 * across, down, (_, _) => colors[rng.below(colors.size)])
  rows = grid.row_count(source.width, source.height, width)
  least = rows * (width + if palette is :basic { 9 } else { 14 })
  expect least_size(rows, width, palette) == least

  drawn = draw_picture(source, width, palette, least + spare)
  expect size_of_rows(drawn) <= least + spare
  screen = screen_of(drawn)
  expect screen.size == rows
  for line in screen {
    expect line.size == width
    for cell in line {
      expect cell.ink != cell.paper
      for used in [cell.ink, cell.paper].filter_map(color => color) {
        expect palette.nearest(used.rgb()) == used
      }
    }
  }
}

test "the least budget draws each row in one color" {
  source = Picture.painted(4, 4, (_, y) => if y < 2 { [0, 0, 250] } else { [0, 250, 0] })
  expect draw_picture(source, 4, :fixed, 36).map(row => row.text)
    == [copy "\u{1b}[48;5;21m    \u{1b}[m\n".bytes, copy "\u{1b}[48;5;46m    \u{1b}[m\n".bytes]
}

// The mean of black and white has a long code, and color 66 is the nearest that has a short one.
test "a row that can only afford a short code has the nearest one" {
  source = Picture.painted(2, 4, (x, y) => if x == 0 and y < 2 { [0; 3] } else { [255; 3] })
  rows = draw_picture(source, 2, :fixed, each(32, 33))
  expect rows[0].text == "\u{1b}[48;5;66m  \u{1b}[m\n".bytes
}

test "a larger budget is spent, and gives a closer picture" {
  palette = each(Palette.fixed, Palette.full)
  most_useful = size_of_rows(draw_picture(sunset(), 12, palette, 1_000_000))
  var last_error = Int.max_value()
  for budget in [78, 150, 250, 400] {
    rows = draw_picture(sunset(), 12, palette, budget)
    expect size_of_rows(rows) >= min(budget * 9 / 10, most_useful)
    error = error_on_screen(sunset(), 12, rows)
    expect error < last_error
    last_error = error
  }
}

test "with bytes to spare, a picture made of blocks is drawn exactly" {
  var rng = random.new(each(0..5))
  cells = List.filled_by(12, _ => {
    shape = rng.choice(blocks.Block.all) else panic("no blocks")
    (ink, paper) = (generate.random_rgb(edit rng), generate.random_rgb(edit rng))
    plain.shown(:block(shape, :exact(ink), :exact(paper)))
  })

  source = Picture.painted(48, 32, (x, y) => cells[y / 16 * 6 + x / 8].dot(x % 8, y % 16 / 2))
  rows = draw_picture(source, 6, :full, Int.max_value())
  expect error_on_screen(source, 6, rows) == 0
}

// 115 is as near to 95 as to 135, and the code with 95 is a byte shorter.
test "a color that's no closer isn't given a longer code" {
  source = Picture.painted(2, 2, (_, _) => [115, 175, 0])
  rows = draw_picture(source, 2, :fixed, 1000)
  expect rows.map(row => row.text) == [copy "\u{1b}[48;5;70m  \u{1b}[m\n".bytes]

  beside_blue = Picture.painted(2, 2, (x, _) => if x == 0 { [115, 175, 0] } else { [0, 0, 255] })
  expect draw_picture(beside_blue, 2, :fixed, 1000)[0].text
    == "\u{1b}[48;5;70m \u{1b}[48;5;21m \u{1b}[m\n".bytes
}

// The claims about wasted bytes take each draft's error on trust.
test "a draft's error is the one on the screen" (palette: Palette, spare: Spare) {
  set_time_limit(120s)
  patches = sampler.mosaic_of(sunset(), 4).rows[0]
  row_offers = offers.offers_for(patches, palette)
  strip = Strip { patches, offers: row_offers }
  for draft in [strip.plainest(4, palette), best_drafts([strip], 4, palette, 18 + spare)[0]] {
    expect draft.error == error_on_screen(sunset(), 4, [draft.row])
  }
}

fn error_of_cells(row_dots: [grid.Dots], cells: [row.Cell]) -> Int {
  var error = 0
  for at, cell in cells { error += plain.error(row_dots[at], plain.shown(cell)) }
  error
}

fn cell_of(on_screen: Shown) -> row.Cell {
  match (on_screen.ink, on_screen.paper) {
    (some(ink), some(paper)) => {
      shape = blocks.Block.all.first_where(block => block.text == "{on_screen.character}")
      :block(shape else panic("not a block"), ink, paper)
    }
    (some(ink), none) => :solid(ink)
    (none, paper) => :space(paper else panic("no color is shown"))
  }
}

test "no row would be as close in fewer bytes, with a cell made a space or like the one before" (
  across: Small,
  width: Small,
  spare: Spare,
  palette: Palette,
  seed: u16,
) {
  set_time_limit(120s)
  var rng = random.new(seed)
  (spread, darkest) = (1 << rng.below(8), rng.below(128))
  source = Picture.painted(2 * across, 2, (_, _) => {
    [u8(darkest + rng.below(spread)), u8(darkest + rng.below(spread)), u8(darkest)]
  })

  budget = grid.row_count(source.width, source.height, width) * (width + 14) + spare
  rows = draw_picture(source, width, palette, budget)
  for y, line in screen_of(rows) {
    (row_dots, cells) = (model.sample_row(source, width, y), line.map(shown => cell_of(shown)))
    error = error_of_cells(row_dots, cells)
    var set = row.Colors {}
    for at, cell in cells {
      var simpler = copy cells[max(at - 1, 0)..at]
      if set.paper is some(paper) { simpler.push(:space(paper)) }
      for other in simpler {
        var changed = copy cells
        changed[at] = other
        is_shorter = Row.of(changed).text.size < rows[y].text.size
        expect not is_shorter or error_of_cells(row_dots, changed) > error
      }

      set = set.after(cell)
    }
  }
}
