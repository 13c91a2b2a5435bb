// Undoes a line's filter with vectors. Each byte is stored as its difference from a guess.
//
// Most guesses depend on the pixel to the left, so they're made a pixel at a time. But in a map,
// long runs of differences are zero and the guess stays put, so those go a vector at a time.
must only panic explicitly

import ./vectors { Vector, common_size, load, repeated, round_down, store }

pub type PixelSize = Int where 1 <= it <= 8

// The room that each line needs after its end. What's written there means nothing.
pub const margin = vectors.width

// Returns false if there's no such filter.
pub simd fn undo(
  filter: u8,
  size: Size,
  pixel_size: PixelSize,
  stored: [u8],
  above: [u8],
  edit line: [u8],
) -> Bool {
  require stored.size == size + margin, above.size == size + margin, line.size == size + margin

  match filter {
    0 => line.copy_from(stored)
    1 => undo_left(size, pixel_size, stored, edit line)
    2 => for at in 0..size { line[at] = stored[at] +% above[at] }
    3 => undo_mean(size, pixel_size, stored, above, edit line)
    4 => undo_paeth(size, pixel_size, stored, above, edit line)
    else => return false
  }

  true
}

// A pixel's bytes, and then some that mean nothing.
type Pixel = [Sample; 8]
type Sample = i16 where 0 <= it <= 255

const black: Pixel = [0; 8]
const zeros: Vector = [0; vectors.width]

inline fn pixel_at(bytes: [u8], at: Int) -> Pixel {
  source = bytes[at..][..8]
  var pixel = black
  for k in 0..8 { pixel[k] = i16(source[k]) }
  pixel
}

// Writes a pixel, given the guess for each of its bytes, and returns it.
inline fn put_pixel(stored: [u8], at: Int, edit line: [u8], guess: fn(Int) -> Sample) -> Pixel {
  differences = pixel_at(stored, at)
  var pixel = black
  for k in 0..8 { pixel[k] = (differences[k] + guess(k)) & 255 }
  edit target = line[at..][..8]
  for k in 0..8 { target[k] = u8(pixel[k]) }
  pixel
}

// The vectors' work isn't worth starting for less than 8 bytes.
inline fn starts_a_run(stored: [u8], at: Int) -> Bool { stored.load_le64(at) == 0 }

// Repeats the pixel to the left for as long as `run_in` allows, and returns where that ends.
inline fn repeat_left(
  start: Int,
  size: Size,
  pixel_size: PixelSize,
  edit line: [u8],
  run_in: fn(Int) -> Int,
) -> Int {
  pattern = repeated(load(line, start - pixel_size), pixel_size)
  step = round_down(vectors.width, pixel_size)
  var at = start
  while at < size {
    store(edit line, at, pattern)
    run = run_in(at)
    if run < step { return at + round_down(run, pixel_size) }
    at += step
  }

  at
}

inline fn undo_left(size: Size, pixel_size: PixelSize, stored: [u8], edit line: [u8]) {
  var at = 0, left = black
  while at < size {
    left = put_pixel(stored, at, edit line, k => left[k])
    at += pixel_size
    if at < size and starts_a_run(stored, at) {
      at = repeat_left(
        at,
        size,
        pixel_size,
        edit line,
        from => common_size(load(stored, from), zeros),
      )
    }
  }
}

inline fn undo_mean(size: Size, pixel_size: PixelSize, stored: [u8], above: [u8], edit line: [u8]) {
  var left = black
  for at in 0..size by pixel_size {
    up = pixel_at(above, at)
    left = put_pixel(stored, at, edit line, k => (left[k] + up[k]) >> 1)
  }
}

inline fn undo_paeth(
  size: Size,
  pixel_size: PixelSize,
  stored: [u8],
  above: [u8],
  edit line: [u8],
) {
  in_a_pixel = u64.max_value() >> (64 - 8 * pixel_size)
  var at = 0, left = black, corner = black
  while at < size {
    up = pixel_at(above, at)
    left = put_pixel(stored, at, edit line, k => paeth(left[k], up[k], corner[k]))
    corner = up
    at += pixel_size
    if at >= size or not starts_a_run(stored, at) { continue }

    // While the left is like the corner the guess is the pixel above, and the other way round.
    corner_bytes = above.load_le64(at - pixel_size)
    if (line.load_le64(at - pixel_size) ^ corner_bytes) & in_a_pixel == 0 {
      at = copy_above(at, size, pixel_size, stored, above, edit line)
      if at < size { corner = pixel_at(above, at - pixel_size) }
      left = corner
    } else if (above.load_le64(at) ^ corner_bytes) & in_a_pixel == 0 {
      at = repeat_left(at, size, pixel_size, edit line, from => {
        min(
          common_size(load(stored, from), zeros),
          common_size(load(above, from), load(above, from - pixel_size)),
        )
      })
    }
  }
}

// Copies pixels from above for as long as their differences are zero, and returns where that ends.
inline fn copy_above(
  start: Int,
  size: Size,
  pixel_size: PixelSize,
  stored: [u8],
  above: [u8],
  edit line: [u8],
) -> Int {
  step = round_down(vectors.width, pixel_size)
  var at = start
  while at < size {
    store(edit line, at, load(above, at))
    run = common_size(load(stored, at), zeros)
    if run < step { return at + round_down(run, pixel_size) }
    at += step
  }

  at
}

// Returns whichever is nearest to left + up - corner.
inline fn paeth(left: Sample, up: Sample, corner: Sample) -> Sample {
  (to_left, to_up) = ((up - corner).abs(), (left - corner).abs())
  to_corner = ((up - corner) + (left - corner)).abs()
  other = if to_up <= to_corner { up } else { corner }
  if to_left <= min(to_up, to_corner) { left } else { other }
}
