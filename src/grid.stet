// Lays a grid of character cells over a picture.
import ./blocks { dot_count }
import ./patch { Patch }
import ./picture { Length, Picture, Turn }

// A terminal reports its size in 16 bits, so none is wider than this.
pub type Width = Int where 1 <= it <= 65535
pub type RowCount = Int where 1 <= it <= 1 << 46

// One cell's dots in each channel, numbered as the bits of a mask are.
pub type Dots = [[u8; dot_count]; 3]

// Returns the rows that keep a picture's proportions, if a cell is twice as tall as it's wide.
pub fn row_count(across: Length, down: Length, width: Width) -> RowCount {
  max((down * width + across) / (2 * across), 1)
}

// The width and the rows are those of the upright picture. A *band* is a line of cells along the
// stored picture's lines, so it's a row or, if the picture is stored on its side, a column.
pub data Grid {
  stored_width: Length,
  stored_height: Length,
  turn: Turn,
  width: Width,
  rows: RowCount,
}

pub fn Grid.new(stored_width: Length, stored_height: Length, turn: Turn, width: Width) -> Grid {
  (across, down) = turn.swapped(stored_width, stored_height)
  Grid { stored_width, stored_height, turn, width, rows: row_count(across, down, width) }
}

pub fn Grid.upright(picture: Picture, width: Width) -> Grid {
  Grid.new(picture.width, picture.height, Turn {}, width)
}

pub fn Grid.band_count(self) -> Size {
  if @turn.is_transposed { @width } else { @rows }
}

pub fn Grid.band_size(self) -> Size {
  if @turn.is_transposed { @rows } else { @width }
}

// All that the coder needs of a picture: a patch for each cell.
pub data Mosaic { width: Width, rows: List<List<Patch>> }
  where 1 <= rows.size <= 1 << 46 and rows.all(patches => patches.size == width)

// Puts the bands' cells in their upright places.
pub fn Grid.mosaic(self, take bands: List<List<Patch>>) -> Mosaic {
  if @turn == Turn {} { return Mosaic { width: @width, rows: bands } }
  rows = List.filled_by(@rows, y => List.filled_by(@width, x => {
    (cell, band) = @turn.stored_place(x, y, @band_size(), @band_count())
    bands[band][cell]
  }))

  Mosaic { width: @width, rows }
}
