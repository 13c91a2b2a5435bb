import random

fn black(width: Length, height: Length) -> Picture {
  Picture.painted(width, height, (_, _) => [0, 0, 0])
}

test "the rows keep the picture's proportions, and there's at least one" {
  expect row_count(black(40, 30), 80) == 30
  expect row_count(black(10, 10), 5) == 3
  expect row_count(black(500, 1), 80) == 1
  expect row_count(black(1, 500), 2) == 500
}

type Small = Int where 1 <= it <= 40
type Narrow = Int where 1 <= it <= 3

// How much of the pixel's length is in the dot, if the whole picture's length is 1.
fn overlap(pixel: Int, pixels: Int, dot: Int, dots: Int) -> F64 {
  start = max(F64(pixel) / F64(pixels), F64(dot) / F64(dots))
  end = min(F64(pixel + 1) / F64(pixels), F64(dot + 1) / F64(dots))
  max(end - start, 0.0)
}

test "a dot is the rounded mean of what it covers" (
  across: Small,
  down: Small,
  width: Narrow,
  seed: u16,
) {
  var rng = random.new(seed)
  source = Picture.painted(across, down, (_, _) => [u8(rng.below(256)), u8(rng.below(256)), 255])
  rows = row_count(source, width)
  (dots_across, dots_down) = (width * 8, rows * 8)
  (x, y) = (rng.below(dots_across), rng.below(dots_down))
  cell = sample_row(source, width, y / 8)[x / 8]
  for channel in 0..3 {
    var total = 0.0
    for pixel_y in 0..down {
      for pixel_x in 0..across {
        area = overlap(pixel_x, across, x, dots_across) * overlap(pixel_y, down, y, dots_down)
        total += area * F64(source.pixel(pixel_x, pixel_y)[channel])
      }
    }

    mean = total * F64(dots_across * dots_down)
    expect (F64(cell[channel][y % 8 * 8 + x % 8]) - mean).abs() <= 0.500001
  }
}
