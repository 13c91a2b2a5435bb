// Tells a picture's format from its first bytes, and reads it as a patch for each cell.
must only panic explicitly

import cores
import ./coder { ImpossibleBudget, Request, is_impossible, least_budget }
import ./crew
import ./grid { Grid, Mosaic, Width, is_too_large }
import ./jpeg/jpeg { Jpeg }
import ./netpbm
import ./picture { Picture, Unreadable }
import ./png/png { Png }
import ./sampler

// A picture whose size is known, though its pixels may turn out to be damaged.
pub type Source = png(Png) | jpeg(Jpeg) | decoded(Picture)

pub fn open(take file: List<u8>) -> Source fails Unreadable {
  if png.is_png(file) { return :png(png.open(file)) }
  if jpeg.is_jpeg(file) { return :jpeg(jpeg.open(file)) }
  if netpbm.is_netpbm(file) { return :decoded(netpbm.decode(file)) }
  fail Unreadable.unknown_format
}

pub fn Source.grid(self, width: Width) -> Grid {
  claim result.width == width

  match self {
    :png(opened) => opened.grid(width)
    :jpeg(opened) => opened.grid(width)
    :decoded(picture) => Grid.upright(picture, width)
  }
}

// The size and the budget are checked before the pixels or the cells are given memory, since there
// may be billions. A quick reader leaves anything wrong to the plain one, which says what it is.
pub fn Source.mosaic(take self, request: Request) -> Mosaic fails Unreadable | ImpossibleBudget {
  proved require not is_too_large(@grid(request.width).rows, request.width)
  spec rows = (old self).grid(request.width).rows
  claim if succeeds { result.width == request.width and result.rows.size == rows }
  claim (fails ImpossibleBudget(_)) == is_impossible(rows, request)
  claim if fails ImpossibleBudget(e) { e.least == least_budget(rows, request) }

  claim if is_impossible(rows, request) {
    Source.quick_mosaic never called
      and Source.picture never called
      and sampler.mosaic_of never called
  }

  grid = @grid(request.width)
  coder.check_budget(grid.rows, request)
  if @quick_mosaic(grid) is some(mosaic) { return mosaic }
  sampler.mosaic_of(@picture(), request.width)
}

fn Source.quick_mosaic(self, grid: Grid) -> Mosaic? {
  proved require grid == @grid(grid.width)
  claim if result is some(mosaic) { mosaic.size == grid.size() and mosaic.width == grid.width }

  match self {
    :png(opened) => opened.quick_mosaic(grid, min(cores.count().ceil_div(2), 3))
    :jpeg(opened) => opened.quick_mosaic(grid, crew.job_count())
    :decoded(_) => none
  }
}

fn Source.picture(take self) -> Picture fails Unreadable {
  match take self {
    :png(opened) => opened.picture()
    :jpeg(opened) => opened.picture()
    :decoded(picture) => picture
  }
}
