// A color packed in one number, with the sizes of its codes, so that vector code can work on it.
import ./color { Color, Palette, Rgb, channel_weights }
import ./patch { weighted_dot }
import ./row

// From the low bits up: 8 each of blue, green and red, 5 for the size of the ink's code, and 1
// that's set if the paper's code is a byte longer. Each kind of color has sizes of its own, so two
// swatches are equal only if their colors are.
pub type Swatch = u32

// What's set before any color is.
pub const unset: Swatch = 0

pub inline fn packed(red: u32, green: u32, blue: u32, code_size: u32) -> Swatch {
  code_size << 24 | red << 16 | green << 8 | blue
}

pub fn of(color: Color) -> Swatch {
  [red, green, blue] = color.rgb()
  (as_ink, as_paper) = (row.code_size(:ink, color), row.code_size(:paper, color))
  packed(red, green, blue, u32(as_ink)) | u32(as_paper - as_ink) << 29
}

pub inline fn red_of(swatch: Swatch) -> i32 { i32((swatch >> 16) & 255) }

pub inline fn green_of(swatch: Swatch) -> i32 { i32((swatch >> 8) & 255) }

pub inline fn blue_of(swatch: Swatch) -> i32 { i32(swatch & 255) }

pub inline fn rgb_of(swatch: Swatch) -> Rgb {
  [u8(red_of(swatch)), u8(green_of(swatch)), u8(blue_of(swatch))]
}

// The size of a control that sets only the ink to this color.
pub inline fn ink_size(swatch: Swatch) -> i32 { row.control_overhead + i32((swatch >> 24) & 31) }

pub inline fn paper_size(swatch: Swatch) -> i32 { ink_size(swatch) + i32((swatch >> 29) & 1) }

pub inline fn is_longer_as_paper(swatch: Swatch) -> Bool { swatch & (1 << 29) != 0 }

// The sizes of an ink's codes, such as 31, 38;5;21 and 38;5;196. An exact color's is longer than
// any of these, as 38;2;0;0;0 is, so the size tells which kind of color a swatch has.
const basic_code_size: u32 = 2
const short_fixed_code_size: u32 = 7
const long_fixed_code_size: u32 = 8

pub fn color_of(swatch: Swatch) -> Color {
  require swatch != unset

  code_size = (swatch >> 24) & 31
  if code_size == basic_code_size {
    Palette.basic.nearest(rgb_of(swatch))
  } else if code_size == short_fixed_code_size or code_size == long_fixed_code_size {
    Palette.fixed.nearest(rgb_of(swatch))
  } else {
    :exact(rgb_of(swatch))
  }
}

// The rest are `Palette.nearest`, written so that a loop over them becomes vector code.

inline fn distance(a: [i32; 3], b: [i32; 3]) -> i32 {
  step = [a[0] - b[0], a[1] - b[1], a[2] - b[2]]
  weighted_dot(step, step)
}

// The cube's levels are 0, 95, 135, 175, 215 and 255, and a tie goes to the lower.
inline fn cube_step(value: u8) -> i32 {
  if value < 48 { 0 } else if value <= 115 { 1 } else { i32((u32(value) - 36) / 40) }
}

inline fn cube_level(step: i32) -> i32 {
  if step == 0 { 0 } else { 55 + 40 * step }
}

// The grays are 8, 18 and so on, up to 238.
const darkest_gray = 8
const gray_gap = 10
const gray_count = 24

const total_weight = channel_weights.sum()

// Returns the level of the gray that's nearest a color's weighted mean. Each gray has the means
// from half a gap below it. The sum isn't divided by the weights first, so one division does it.
inline fn nearest_gray(wanted: [i32; 3]) -> i32 {
  start = u32(total_weight * (darkest_gray - gray_gap / 2))
  beyond = max(u32(weighted_dot(wanted, [1; 3])), start) - start
  darkest_gray + gray_gap * i32(min(beyond / u32(total_weight * gray_gap), gray_count - 1))
}

pub inline fn nearest_fixed(rgb: Rgb) -> Swatch {
  claim result != unset

  wanted = [i32(rgb[0]), i32(rgb[1]), i32(rgb[2])]
  steps = [cube_step(rgb[0]), cube_step(rgb[1]), cube_step(rgb[2])]
  cube = [cube_level(steps[0]), cube_level(steps[1]), cube_level(steps[2])]
  gray = nearest_gray(wanted)
  has_two_digits = 16 + 36 * steps[0] + 6 * steps[1] + steps[2] < 100
  if distance([gray; 3], wanted) < distance(cube, wanted) {
    packed(u32(gray), u32(gray), u32(gray), long_fixed_code_size)
  } else {
    code_size = if has_two_digits { short_fixed_code_size } else { long_fixed_code_size }
    packed(u32(cube[0]), u32(cube[1]), u32(cube[2]), code_size)
  }
}

inline fn digit_count(value: u8) -> u32 {
  if value >= 100 { 3 } else if value >= 10 { 2 } else { 1 }
}

// `fixed` is the nearest fixed color.
pub inline fn nearest_full(rgb: Rgb, fixed: Swatch) -> Swatch {
  claim if fixed != unset { result != unset }

  exact = packed(
    rgb[0],
    rgb[1],
    rgb[2],
    u32("38;2;;;".size) + digit_count(rgb[0]) + digit_count(rgb[1]) + digit_count(rgb[2]),
  )
  if (exact ^ fixed) & 0xFF_FFFF == 0 { fixed } else { exact }
}

const basic_swatches = List.filled_by(16, index => of(color.numbered(u8(index))))

// Returns the nearest for each lane, given the lanes of each channel.
pub inline fn nearest_basic<n>(channels: [[u8; n]; 3]) -> [Swatch; n] {
  claim every swatch in result { swatch != unset }

  var best = [unset; n], least = [i32.max_value(); n]
  for basic in basic_swatches {
    for lane in 0..n {
      wanted = [i32(channels[0][lane]), i32(channels[1][lane]), i32(channels[2][lane])]
      error = distance([red_of(basic), green_of(basic), blue_of(basic)], wanted)
      best[lane] = if error < least[lane] { basic } else { best[lane] }
      least[lane] = min(least[lane], error)
    }
  }

  best
}
