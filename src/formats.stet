// Tells a picture's format from its first bytes, and reads it as a patch for each cell.
import cores
import ./coder { ImpossibleBudget, Request }
import ./crew
import ./grid { Grid, Mosaic }
import ./jpeg/jpeg
import ./netpbm
import ./picture { Picture, Unreadable }
import ./png/png
import ./sampler

pub fn read(take file: List<u8>, request: Request) -> Mosaic fails Unreadable | ImpossibleBudget {
  if png.is_png(file) { return read_png(file, request) }
  if jpeg.is_jpeg(file) { return read_jpeg(file, request) }
  if netpbm.is_netpbm(file) { return plain_mosaic(netpbm.decode(file), request) }
  fail Unreadable.unknown_format
}

fn read_png(file: [u8], request: Request) -> Mosaic fails Unreadable | ImpossibleBudget {
  opened = png.open(file)
  grid = opened.grid(request.width)
  quick = if can_afford(grid, request) {
    opened.quick_mosaic(grid, min(cores.count().ceil_div(2), 3))
  } else {
    none
  }

  quick else plain_mosaic(opened.picture(), request)
}

fn read_jpeg(take file: List<u8>, request: Request) -> Mosaic fails Unreadable | ImpossibleBudget {
  opened = jpeg.open(file)
  grid = opened.grid(request.width)
  quick = if can_afford(grid, request) { opened.quick_mosaic(grid, crew.job_count()) } else { none }
  quick else plain_mosaic(opened.picture(), request)
}

// The budget is checked before the cells are given memory, since a thin picture may have billions.
fn can_afford(grid: Grid, request: Request) -> Bool {
  coder.check_budget(grid.rows, request) catch _ { return false }
  true
}

// A quick reader leaves anything wrong to the plain one, so that a damaged picture is reported
// before an impossible budget is.
fn plain_mosaic(source: Picture, request: Request) -> Mosaic fails ImpossibleBudget {
  coder.check_budget(Grid.upright(source, request.width).rows, request)
  sampler.mosaic_of(source, request.width)
}
