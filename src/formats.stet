// Tells a picture's format from its first bytes.
import ./jpeg/jpeg
import ./netpbm
import ./picture { Picture, Unreadable }
import ./png

pub fn decode(file: [u8]) -> Picture fails Unreadable {
  if png.is_png(file) { return png.decode(file) }
  if jpeg.is_jpeg(file) { return jpeg.decode(file) }
  if netpbm.is_netpbm(file) { return netpbm.decode(file) }
  fail :unknown_format
}
