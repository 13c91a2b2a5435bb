// Tells a picture's format from its first bytes.
import ./coder { ImpossibleBudget, Request }
import ./grid { Mosaic }
import ./jpeg/jpeg
import ./netpbm
import ./picture { Picture, Unreadable }
import ./png
import ./sampler

// The budget is checked before the cells are given memory, since a thin picture may have billions.
pub fn read(take file: List<u8>, request: Request) -> Mosaic fails Unreadable | ImpossibleBudget {
  source = decode(file)
  coder.check_budget(grid.row_count(source.width, source.height, request.width), request)
  sampler.mosaic_of(source, request.width)
}

fn decode(take file: List<u8>) -> Picture fails Unreadable {
  if png.is_png(file) { return png.decode(file) }
  if jpeg.is_jpeg(file) { return jpeg.open(file).picture() }
  if netpbm.is_netpbm(file) { return netpbm.decode(file) }
  fail :unknown_format
}
