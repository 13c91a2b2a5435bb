import random
import ./exif
import ./grid { Width }
import ./model/sampler as model

type Small = Int where 1 <= it <= 40
type Narrow = Int where 1 <= it <= 3

// How much of the pixel's length is in the dot, if the whole picture's length is 1.
fn overlap(pixel: Int, pixels: Int, dot: Int, dots: Int) -> F64 {
  start = max(F64(pixel) / F64(pixels), F64(dot) / F64(dots))
  end = min(F64(pixel + 1) / F64(pixels), F64(dot + 1) / F64(dots))
  max(end - start, 0.0)
}

test "a dot is the rounded mean of what it covers" (
  across: Small,
  down: Small,
  width: Narrow,
  seed: u16,
) {
  var rng = random.new(seed)
  source = Picture.painted(across, down, (_, _) => [u8(rng.below(256)), u8(rng.below(256)), 255])
  rows = grid.row_count(across, down, width)
  (dots_across, dots_down) = (width * 8, rows * 8)
  (x, y) = (rng.below(dots_across), rng.below(dots_down))
  cell = band_dots(source, Grid.upright(source, width), y / 8)[x / 8]
  for channel in 0..3 {
    var total = 0.0
    for pixel_y in 0..down {
      for pixel_x in 0..across {
        area = overlap(pixel_x, across, x, dots_across) * overlap(pixel_y, down, y, dots_down)
        total += area * F64(source.pixel(pixel_x, pixel_y)[channel])
      }
    }

    mean = total * F64(dots_across * dots_down)
    expect (F64(cell[channel][y % 8 * 8 + x % 8]) - mean).abs() <= 0.500001
  }
}

fn band_dots(stored: Picture, grid: Grid, band: Int) -> List<Dots> {
  var scratch = Scratch.new()
  Sampler.new(grid, Layout.interleaved(3)).sample(band, Lines.of(stored), edit scratch)
  scratch.cells
}

type Multiple = Int where 1 <= it <= 12

// With few levels, and sizes that are multiples of a dot's, many means are exactly on a half.
test "every dot is rounded as the plain version's is, whichever way up it's stored" (
  across: Multiple,
  down: Multiple,
  width: Narrow,
  orientation: exif.Orientation,
  seed: u16,
) {
  var rng = random.new(seed)
  (step, levels) = (1 << rng.below(4), 2 << rng.below(8))
  stored = Picture.painted(across * step, down * step, (_, _) => {
    [u8(rng.below(levels)), u8(255 - rng.below(levels)), u8(rng.below(256))]
  })

  upright = exif.turn_upright(stored, orientation)
  grid = Grid.new(stored.width, stored.height, exif.turn_of(orientation), width)
  mosaic = grid.mosaic(List.filled_by(grid.band_count(), band => {
    band_dots(stored, grid, band).map(dots => Patch.of(dots))
  }))

  for at, patches in mosaic.rows {
    expect patches == model.sample_row(upright, width, at).map(dots => Patch.of(dots))
  }
}
