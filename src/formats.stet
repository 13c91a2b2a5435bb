// Tells a picture's format from its first bytes, and reads it as a patch for each cell.
must only panic explicitly

import ./grid { Grid, Mosaic, Width, is_too_large }
import ./jpeg/jpeg { Jpeg }
import ./netpbm
import ./picture { Picture, Unreadable }
import ./png/png { Png }
import ./sampler
import ./workload

// A picture whose size is known, though its pixels may turn out to be damaged.
pub type Source = png(Png) | jpeg(Jpeg) | decoded(Picture)

pub fn open(take file: List<u8>) -> Source fails Unreadable {
  if png.is_png(file) { return :png(png.open(file)) }
  if jpeg.is_jpeg(file) { return :jpeg(jpeg.open(file)) }
  if netpbm.is_netpbm(file) { return :decoded(netpbm.decode(file)) }
  fail Unreadable.unknown_format
}

pub fn Source.grid(self, width: Width) -> Grid {
  claim result.width == width

  match self {
    :png(opened) => opened.grid(width)
    :jpeg(opened) => opened.grid(width)
    :decoded(picture) => Grid.upright(picture, width)
  }
}

// This is where the pixels and the cells are given memory, so a caller makes its refusals first. A
// quick reader leaves anything wrong to the plain one, which says what it is.
pub fn Source.mosaic(take self, width: Width) -> Mosaic fails Unreadable {
  proved require not is_too_large(@grid(width).rows, width)
  claim if succeeds {
    result.width == width and result.rows.size == (old self).grid(width).rows
  }

  if @quick_mosaic(@grid(width)) is some(mosaic) { return mosaic }
  sampler.mosaic_of(@picture(), width)
}

fn Source.quick_mosaic(self, grid: Grid) -> Mosaic? {
  proved require grid == @grid(grid.width)
  claim if result is some(mosaic) { mosaic.size == grid.size() and mosaic.width == grid.width }

  match self {
    :png(opened) => opened.quick_mosaic(grid, workload.png_windows())
    :jpeg(opened) => opened.quick_mosaic(grid, workload.jpeg_jobs())
    :decoded(_) => none
  }
}

fn Source.picture(take self) -> Picture fails Unreadable {
  match take self {
    :png(opened) => opened.picture()
    :jpeg(opened) => opened.picture()
    :decoded(picture) => picture
  }
}
