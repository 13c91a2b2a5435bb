// Exif data that has only an orientation, in little-endian order.
pub fn tiff_of(orientation: Int) -> List<u8> {
  concat(["II", [u8(42), 0, 8, 0, 0, 0, 1, 0, 0x12, 1, 3, 0, 1, 0, 0, 0, u8(orientation), 0, 0, 0]])
}

test "the orientation is read in either byte order, and not from data that's cut short" {
  tiff = each(
    concat([
      "MM",
      [u8(0), 42, 0, 0, 0, 8, 0, 2],
      [u8(9); 12],
      [u8(1), 0x12, 0, 3, 0, 0, 0, 1, 0, 6, 0, 0],
    ]),
    tiff_of(6),
  )

  expect orientation(tiff) == 6
  for size in 0..tiff.size { expect orientation(tiff[..size]) is none }
}

// The standard says where the stored first row and first column belong, as noted here.
test "each orientation is undone" {
  stored = Picture.painted(3, 2, (x, y) => ["abcdef"[3 * y + x]; 3])
  for at, expected in [
    "abc def",   // top, left
    "cba fed",   // top, right
    "fed cba",   // bottom, right
    "def abc",   // bottom, left
    "ad be cf",  // left, top
    "da eb fc",  // right, top
    "fc eb da",  // right, bottom
    "cf be ad",  // left, bottom
  ] {
    turned = turn_upright(stored, at + 1)
    for y, line in expected.split(' ').list() {
      expect turned.line(y).chunks(3).map(pixel => pixel[0]) == line.bytes
    }
  }
}
