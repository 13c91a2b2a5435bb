// A camera stores its pixels as its sensor lay, and says in its Exif data which way is up.
must only panic explicitly

import cursor
import ./picture { Picture, Turn }

pub type Orientation = Int where 1 <= it <= 8

pub const upright: Orientation = 1

const orientation_tag = 0x0112

// The pixels don't depend on this data, so if it's damaged, it counts as saying nothing.
pub fn orientation(tiff: [u8]) -> Orientation? {
  find_orientation(tiff) catch cursor.Error(_) { none }
}

fn find_orientation(tiff: [u8]) -> Orientation? {
  order: cursor.ByteOrder = if tiff.starts_with("II") { :little } else { :big }
  var header = cursor.new(tiff), directory = cursor.new(tiff)
  _ = header.bytes(4)
  _ = directory.bytes(header.u32(order))
  for _ in 0..directory.u16(order) {
    var entry = cursor.new(directory.bytes(12))
    if entry.u16(order) != orientation_tag { continue }
    _ = entry.bytes(6)  // The value's type and count.
    return Orientation.of(entry.u16(order))
  }

  none
}

pub fn turn_of(orientation: Orientation) -> Turn {
  Turn {
    is_transposed: orientation >= 5,
    flips_across: orientation is 2 | 3 | 7 | 8,
    flips_down: orientation is 3 | 4 | 6 | 7,
  }
}

pub fn turn_upright(take stored: Picture, orientation: Orientation) -> Picture {
  if orientation == upright { return stored }
  turn = turn_of(orientation)
  (width, height) = turn.swapped(stored.width, stored.height)
  Picture.painted(width, height, (x, y) => {
    (across, down) = turn.stored_place(x, y, stored.width, stored.height)
    stored.pixel(across, down)
  })
}
