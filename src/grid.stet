// Lays a grid of character cells over a picture.
must only panic explicitly

import ./blocks { dot_count }
import ./patch { Patch }
import ./picture { Length, Picture, Turn }

// A terminal reports its size in 16 bits, so none is wider or taller than this.
pub type Width = Int where 1 <= it <= 65535
pub type Height = Int where 1 <= it <= 65535
pub type RowCount = Int where 1 <= it <= 1 << 46

// One cell's dots in each channel, numbered as the bits of a mask are.
pub type Dots = [[u8; dot_count]; 3]

// Returns the rows that keep a picture's proportions, if a cell is twice as tall as it's wide.
pub fn row_count(across: Length, down: Length, width: Width) -> RowCount {
  // Unless it's a single row, the drawing's height is within half a row of the picture's.
  claim result == 1 or 2 * across * result - across <= down * width
  claim down * width < 2 * across * result + across

  max((down * width + across) / (2 * across), 1)
}

// The width and the rows are those of the upright picture. A *band* is a line of cells along the
// stored picture's lines, so it's a row or, if the picture is stored on its side, a column.
pub type Grid {
  pub readonly stored_width: Length,
  pub readonly stored_height: Length,
  pub readonly turn: Turn,
  pub readonly width: Width,
  pub readonly rows: RowCount,
}
  claim @rows == row_count(@size().0, @size().1, @width)

pub fn Grid.new(stored_width: Length, stored_height: Length, turn: Turn, width: Width) -> Grid {
  (across, down) = turn.swapped(stored_width, stored_height)
  Grid { stored_width, stored_height, turn, width, rows: row_count(across, down, width) }
}

pub fn Grid.upright(picture: Picture, width: Width) -> Grid {
  Grid.new(picture.width, picture.height, Turn {}, width)
}

// The upright picture's pixels, across and down.
pub fn Grid.size(self) -> (Length, Length) { @turn.swapped(@stored_width, @stored_height) }

pub fn Grid.band_count(self) -> RowCount {
  if @turn.is_transposed { @width } else { @rows }
}

pub fn Grid.band_size(self) -> RowCount {
  if @turn.is_transposed { @rows } else { @width }
}

pub spec fn Grid.rows_at(self, width: Width) -> Int { row_count(@size().0, @size().1, width) }

// The picture has `least` rows in one column, and that's more than `height`.
pub data TooTall { least: RowCount, height: Height }

// Returns the most columns, up to the grid's own, in which the picture has at most `height` rows.
pub fn Grid.width_within(self, height: Height) -> Width fails TooTall {
  claim fails == (@rows_at(1) > height)
  claim if fails TooTall(e) { e.least == @rows_at(1) and e.height == height }
  claim if succeeds { result <= @width and @rows_at(result) <= height }
  claim if succeeds and result < @width {
    every wider: Width {
      if wider > result { @rows_at(wider) > height }
    }
  }

  if @rows <= height { return @width }

  // The rows are rounded to the nearest, so the picture must be under `height` and a half.
  (across, down) = @size()
  widest = (across * (2 * height + 1) - 1) / down
  if widest == 0 { fail TooTall { least: row_count(across, down, 1), height } }
  widest
}

pub const max_cells = 1_000_000

pub data TooLarge { cells: Int }

// The figure is written out, so that the claims check `max_cells` too.
pub spec fn is_too_large(rows: Int, width: Int) -> Bool { rows * width > 1_000_000 }

pub fn check_size(rows: RowCount, width: Width) fails TooLarge {
  cells = rows * width
  if cells > max_cells { fail TooLarge { cells } }
}

// All that the coder needs of a picture: a patch for each cell. Its size is in pixels, upright.
pub type Mosaic {
  pub readonly size: (Length, Length),
  pub readonly width: Width,
  pub readonly rows: List<List<Patch>>,
}
  claim @rows.size == row_count(@size.0, @size.1, @width)
  claim every patches in @rows { patches.size == @width }

pub Mosaic is Equal

// Whether there's a patch for each cell, and no more.
pub fn Grid.fits(self, bands: [List<Patch>]) -> Bool {
  bands.size == @band_count() and bands.all(band => band.size == @band_size())
}

// Puts the bands' cells in their upright places.
pub fn Grid.mosaic(self, take bands: List<List<Patch>>) -> Mosaic {
  proved require @fits(bands)
  claim result.size == @size() and result.width == @width

  if @turn == Turn {} { return Mosaic { size: @size(), width: @width, rows: bands } }
  rows = List.filled_by(@rows, y => List.filled_by(@width, x => {
    (cell, band) = @turn.stored_place(x, y, @band_size(), @band_count())
    bands[band][cell]
  }))

  Mosaic { size: @size(), width: @width, rows }
}

// The prover can't follow a quick reader's bands through a crew or a relay. So they're counted, and
// if one was lost, the picture is left to the plain reader, which is proved to lose none.
pub fn Grid.checked_mosaic(self, take bands: List<List<Patch>>) -> Mosaic? {
  claim (result is not none) == @fits(bands)
  claim if result is some(mosaic) { mosaic.size == @size() and mosaic.width == @width }

  if @fits(bands) { @mosaic(bands) } else { none }
}
