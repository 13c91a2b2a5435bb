// A decoded picture, whatever format it came in.
must only panic explicitly

import ./color { Rgb }

// This is PNG's limit, which is the largest of any format that's read.
pub type Length = Int where 1 <= it < 1 << 31

// The samples are the red, green and blue of each pixel, a line at a time from the top.
pub data Picture { width: Length, height: Length, samples: List<u8> }
  where samples.size % 3 == 0 and samples.size / 3 == width * height

pub inline fn Picture.painted(
  width: Length,
  height: Length,
  paint: fn(Int, Int) -> Rgb,
) -> Picture {
  var samples = List<u8>()
  for y in 0..height {
    for x in 0..width { samples.extend(paint(x, y)) }
  }

  Picture { width, height, samples }
}

pub fn Picture.line(self, y: Int) -> [u8] {
  require 0 <= y < @height

  @samples[3 * @width * y..3 * @width * (y + 1)]
}

pub fn Picture.pixel(self, x: Int, y: Int) -> Rgb {
  require 0 <= x < @width, 0 <= y < @height

  at = 3 * (y * @width + x)
  [@samples[at], @samples[at + 1], @samples[at + 2]]
}

// How a picture's stored pixels lie. The flips are of the stored picture's own axes.
pub data Turn { is_transposed: Bool = false, flips_across: Bool = false, flips_down: Bool = false }

pub fn Turn.swapped<T: Plain>(self, across: T, down: T) -> (T, T) {
  if @is_transposed { (down, across) } else { (across, down) }
}

// Returns where a place in the upright picture is stored, given the stored picture's size.
pub fn Turn.stored_place(self, x: Size, y: Size, width: Size, height: Size) -> (Int, Int) {
  (across, down) = @swapped(x, y)
  (
    if @flips_across { width - 1 - across } else { across },
    if @flips_down { height - 1 - down } else { down },
  )
}

// The largest value that a sample may have.
pub type Full = Int where 1 <= it <= 65535

// Scales a sample that runs from 0 to `full` to the nearest byte.
pub fn to_byte(sample: Int, full: Full) -> u8 {
  require 0 <= sample <= full

  u8((sample * 255 + full / 2) / full)
}

pub type Unreadable = unknown_format | truncated | damaged(Text) | unsupported(Text)

pub fn Unreadable.message(self) -> Text {
  match self {
    :unknown_format => "this isn't a PNG, JPEG, PPM or PGM picture"
    :truncated => "the picture is cut short"
    :damaged(part) => "the picture is damaged: bad {part}"
    :unsupported(feature) => "the picture uses {feature}, which isn't supported"
  }
}
