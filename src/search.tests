import random
import ./blocks { Block }
import ./color { Palette }
import ./generate
import ./grid { Dots }
import ./model/offers as model_offers
import ./model/patch as model_patch
import ./model/search as model
import ./plain
import ./row { Colors, Row }
import ./terminal

const black = Color.fixed(16)
const white = Color.fixed(231)
const near_white = Color.fixed(255)

fn drawn(cell: Cell) -> Dots {
  on_screen = plain.shown(cell)
  generate.dots_of((x, y) => on_screen.dot(x, y))
}

fn packed(offers: [List<Color>]) -> Offers {
  var made = Offers.new()
  for colors in offers { made.push(colors.map(color => swatch.of(color))) }
  made
}

fn cells_for(row_dots: [Dots], offers: [List<Color>], byte_price: F32) -> List<Cell> {
  patches = row_dots.map(dots => Patch.of(dots))

  // What another row has left in the scratch space mustn't matter.
  var scratch = Scratch.new()
  _ = cheapest_cells(patches, packed(offers.reversed()), 1.0, edit scratch)
  found = cheapest_cells(patches, packed(offers), byte_price, edit scratch)
  var error = 0
  for at, dots in row_dots { error += plain.error(dots, plain.shown(found.cells[at])) }
  expect found.error == error
  found.cells
}

fn redrawn(cells: [Cell], byte_price: F32) -> List<Cell> {
  offer: List<Color> = [black, white, near_white]
  cells_for(cells.map(cell => drawn(cell)), cells.map(_ => offer), byte_price)
}

test "a shape is turned inside out to reuse the colors that are set" {
  cells = redrawn([:block(:lower_2, black, white), :block(:left_half, white, black)], 1.0)
  expect cells == [:block(:lower_2, black, white), :block(:right_half, black, white)]
}

test "a short run borrows the ink, and a long one pays for spaces" {
  edge = Cell.block(:lower_2, black, white)
  short = [edge] + List.filled(2, Cell.solid(black))
  expect redrawn(short, 1.0) == short
  expect redrawn([edge] + List.filled(9, Cell.solid(black)), 1.0)
    == [edge] + List.filled(9, Cell.space(black))
}

test "a small difference is drawn only while bytes are cheap" {
  cells = [Cell.space(white), :space(white), :space(near_white)]
  expect redrawn(cells, 1.0) == cells
  expect redrawn(cells, 100_000.0) == List.filled(3, Cell.space(white))
}

fn every_cell(colors: [Color]) -> List<Cell> {
  var cells = List<Cell>()
  for ink in colors {
    cells.extend([Cell.space(ink), :solid(ink)])
    for paper in colors {
      cells.extend(Block.all.map(shape => Cell.block(shape, ink, paper)))
    }
  }

  cells
}

// Tries every cell after every pair of colors, with errors from the dots and sizes from real rows.
fn plain_least_cost(row_dots: [Dots], offers: [List<Color>], byte_price: Int) -> Int {
  var paths = Map<Colors, (List<Cell>, Int)>(), colors = List<Color>()
  paths[Colors {}] = ([], 0)
  for at, dots in row_dots {
    for color in offers[at] { colors.push_unique(color) }
    var longer = Map<Colors, (List<Cell>, Int)>()
    for cell in every_cell(colors) {
      error = plain.error(dots, plain.shown(cell))
      for set, (cells, cost) in paths {
        total = cost + error + byte_price * set.bytes_for(cell)
        is_best = if longer.get(set.after(cell)) is some((_, least)) { total < least } else { true }
        if is_best { longer[set.after(cell)] = (cells + [cell], total) }
      }
    }

    paths = longer
  }

  (cells, _) = paths.values().min_by(((_, cost)) => cost) else panic("no path")
  cost_on_screen(row_dots, cells, byte_price)
}

fn cost_on_screen(row_dots: [Dots], cells: [Cell], byte_price: Int) -> Int {
  text = Row.of(cells).text
  var cost = byte_price * text.size
  for at, on_screen in terminal.display(text)[0] { cost += plain.error(row_dots[at], on_screen) }
  cost
}

// The colors are close, and the prices low, so that every cost is exact as an F32.
test "with a slot for every color, no row is cheaper than the one that's found" {
  var rng = random.new(each(0..24))
  colors = [Color.fixed(59), :fixed(240), :exact([100, 99, 80]), :basic(8)]
  byte_price = 1 << rng.below(15)
  var row_dots = List<Dots>(), offers = List<List<Color>>()
  for _ in 0..5 {
    var dots = drawn(rng.choice(every_cell(colors)) else panic("no cells"))
    if rng.below(2) == 0 { dots = drawn(:space(colors[rng.below(4)])) }
    for edit dot in dots[rng.below(3)] { dot += u8(rng.below(20)) }
    row_dots.push(dots)
    offers.push([colors[rng.below(4)]])
  }

  found = cells_for(row_dots, offers, F32(byte_price))
  expect cost_on_screen(row_dots, found, byte_price)
    == plain_least_cost(row_dots, offers, byte_price)
}

test "a color in use keeps its slot, however many others are offered" {
  var rng = random.new(1)
  offers = List.filled_by(20, at => {
    var offer =
      List.filled_by(max_offered, _ => Palette.full.nearest(generate.random_rgb(edit rng)))
    if at == 0 { offer[0] = white }
    offer
  })

  row_dots = List.filled(20, drawn(:space(white)))
  expect cells_for(row_dots, offers, 1.0) == List.filled(20, Cell.space(white))
}

// Ties and rounding decide which colors lose their slots, so these rows have plenty of both.
test "it finds the very cells that the plain search does" (seed: u16, palette: Palette) {
  set_time_limit(120s)
  var rng = random.new(seed)
  row_dots = generate.random_row(edit rng)
  patches = row_dots.map(dots => model_patch.Patch.of(dots))
  offers = model_offers.offers_for(patches, palette)
  byte_price = F32((F64(rng.below(3) * rng.below(100)) / 8.0).exp2())
  expect cells_for(row_dots, offers.map(offer => offer.list()), byte_price)
    == model.cheapest_cells(patches, offers, byte_price)
}
