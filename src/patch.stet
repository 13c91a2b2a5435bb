// Compares the part of the picture that one cell covers with the ways to draw it.
//
// An error is the sum of `color.distance` over the dots. For n dots with the sum s, drawn in the
// color c, that's |dots|² + n|c|² - 2c·s. So once the dots under each block's mask are added up,
// any block can be tried in any colors without looking at the dots again. The largest error is
// 64 × 9 × 255², so all of these fit an i32 easily.
must only panic explicitly

import masks
import cpu/simd512
import ./blocks { Block, block_count, dot_count, side }
import ./color { Rgb, channel_weights }
import ./grid { Dots }

// Every block is one of these parts of a cell, or two of them, or all but one.
pub table Part | mask: u64 {
  upper_left   | 0x0000_0000_0F0F_0F0F
  upper_right  | 0x0000_0000_F0F0_F0F0
  lower_left   | 0x0F0F_0F0F_0000_0000
  lower_right  | 0xF0F0_F0F0_0000_0000
  upper_1      | 0x0000_0000_0000_00FF
  upper_2      | 0x0000_0000_0000_FFFF
  upper_3      | 0x0000_0000_00FF_FFFF
  lower_1      | 0xFF00_0000_0000_0000
  lower_2      | 0xFFFF_0000_0000_0000
  lower_3      | 0xFFFF_FF00_0000_0000
  left_1       | 0x0101_0101_0101_0101
  left_2       | 0x0303_0303_0303_0303
  left_3       | 0x0707_0707_0707_0707
  right_1      | 0x8080_8080_8080_8080
  right_2      | 0xC0C0_C0C0_C0C0_C0C0
  right_3      | 0xE0E0_E0E0_E0E0_E0E0
}

pub const part_count = 16

type PartDots = i32 where 8 <= it <= 24
pub const part_dots = dots_by_part()

fn dots_by_part() -> [PartDots; part_count] {
  var dots = [PartDots(8); part_count]
  for at, part in Part.all { dots[at] = PartDots(part.mask.count_ones()) }
  dots
}

pub type Sum = i16 where 0 <= it <= 24 * 255
type WholeSum = i16 where 0 <= it <= dot_count * 255
type Error = i32 where 0 <= it <= dot_count * 9 * 255 * 255

// The sums are by part. Two channels are together, so that one instruction can multiply them both.
pub type Patch {
  pub readonly reds_and_greens: [Sum; 2 * part_count],
  pub readonly blues: [Sum; part_count],
  pub readonly error_in_black: Error,
  pub readonly whole: [WholeSum; 3],
  pub readonly is_even: Bool,  // Whether every part has the same mean color.
}

pub Patch is Equal

pub simd fn Patch.of(dots: Dots) -> Patch {
  simd512.enable()
  var sums = [[Sum(0); part_count]; 3], whole = [WholeSum(0); 3], error_in_black = 0
  var unevenness: i32 = 0
  for channel in 0..3 {
    (sums[channel], whole[channel]) = add_up(dots[channel])
    var squares: i32 = 0
    for at in 0..dot_count { squares += i32(dots[channel][at]) * i32(dots[channel][at]) }
    error_in_black += channel_weights[channel] * squares
    for part in 0..part_count {
      unevenness |= dot_count * i32(sums[channel][part]) - part_dots[part] * i32(whole[channel])
    }
  }

  var reds_and_greens = [Sum(0); 2 * part_count]
  for at in 0..2 * part_count {
    reds_and_greens[at] = if at % 2 == 0 { sums[0][at / 2] } else { sums[1][at / 2] }
  }

  Patch {
    reds_and_greens,
    blues: sums[2],
    error_in_black: Error(error_in_black),
    whole,
    is_even: unevenness == 0,
  }
}

type LineSum = i16 where 0 <= it <= side * 255

// Returns the sums of the parts, and of the whole.
inline fn add_up(dots: [u8; dot_count]) -> ([Sum; part_count], WholeSum) {
  // The first two have a sum for each column.
  var upper = [LineSum(0); side], lower = [LineSum(0); side], rows = [LineSum(0); side]
  for x in 0..side { upper[x] = four_from(dots, x, side) }
  for x in 0..side { lower[x] = four_from(dots, dot_count / 2 + x, side) }
  for y in 0..side {
    rows[y] = four_from(dots, y * side, 1) + four_from(dots, y * side + side / 2, 1)
  }

  var columns = [LineSum(0); side]
  for x in 0..side { columns[x] = upper[x] + lower[x] }
  parts: [Sum; part_count] = [
    upper[0] + upper[1] + upper[2] + upper[3],
    upper[4] + upper[5] + upper[6] + upper[7],
    lower[0] + lower[1] + lower[2] + lower[3],
    lower[4] + lower[5] + lower[6] + lower[7],
    rows[0],
    rows[0] + rows[1],
    rows[0] + rows[1] + rows[2],
    rows[7],
    rows[7] + rows[6],
    rows[7] + rows[6] + rows[5],
    columns[0],
    columns[0] + columns[1],
    columns[0] + columns[1] + columns[2],
    columns[7],
    columns[7] + columns[6],
    columns[7] + columns[6] + columns[5],
  ]

  (parts, parts[0] + parts[1] + parts[2] + parts[3])
}

inline fn four_from(dots: [u8; dot_count], first: Int, step: Int) -> i16 {
  i16(dots[first])
    + i16(dots[first + step])
    + i16(dots[first + 2 * step])
    + i16(dots[first + 3 * step])
}

// A list by block fills two vectors, so the first block is repeated at its end.
pub const block_lanes = 32

type PartNumber = u32 where it < part_count

// How each block is made: it's the first part, plus the second times its factor, which is 0 or 1.
// Or if that's -1, it's the whole cell less the second.
type Recipes {
  firsts: [PartNumber; block_lanes] = [0; block_lanes],
  seconds: [PartNumber; block_lanes] = [0; block_lanes],
  factors: [i32; block_lanes] = [0; block_lanes],
}

const recipes = make_recipes()

fn make_recipes() -> Recipes {
  var made = Recipes {}
  for lane in 0..block_lanes {
    mask = Block.all[if lane < block_count { lane } else { 0 }].mask
    for first, one in Part.all {
      for second, other in Part.all {
        factor: i32 = if mask == ~other.mask {
          -1
        } else if mask == one.mask {
          0
        } else if mask == one.mask | other.mask and one.mask & other.mask == 0 {
          1
        } else {
          continue
        }

        (made.firsts[lane], made.seconds[lane], made.factors[lane]) =
          (PartNumber(first), PartNumber(second), factor)
      }
    }
  }

  made
}

// Such as a sum, or a change of error.
pub type Amount = i32 where -(1 << 27) <= it <= 1 << 27

// Given an amount for each part and for the whole, returns what's under a block's mask.
pub inline fn under_block(lane: Int, parts: [Amount; part_count], whole: Amount) -> i32 {
  (first, second) = (parts[recipes.firsts[lane]], parts[recipes.seconds[lane]])
  factor = recipes.factors[lane]
  if factor < 0 { whole - second } else if factor > 0 { first + second } else { first }
}

pub inline fn Patch.sum(self, channel: Int, part: Int) -> Sum {
  if channel == 2 { @blues[part] } else { @reds_and_greens[2 * part + channel] }
}

// Returns a·b, with the channels' weights.
pub inline fn weighted_dot(a: [i32; 3], b: [i32; 3]) -> i32 {
  i32(channel_weights[0]) * a[0] * b[0]
    + i32(channel_weights[1]) * a[1] * b[1]
    + i32(channel_weights[2]) * a[2] * b[2]
}

inline fn widened(rgb: Rgb) -> [i32; 3] { [i32(rgb[0]), i32(rgb[1]), i32(rgb[2])] }

pub inline fn Patch.flat_error(self, rgb: Rgb) -> i32 {
  whole = [i32(@whole[0]), i32(@whole[1]), i32(@whole[2])]
  @error_in_black
    + dot_count * weighted_dot(widened(rgb), widened(rgb))
    - 2 * weighted_dot(widened(rgb), whole)
}

// The errors of a cell that's all ink, of one that's all paper, and of the best block in both.
pub data Errors { solid: Int, space: Int, block: Int, shape: Block }

pub simd fn Patch.errors(self, ink_rgb: Rgb, paper_rgb: Rgb) -> Errors {
  simd512.enable()
  (solid, space) = (@flat_error(ink_rgb), @flat_error(paper_rgb))
  (ink, paper) = (widened(ink_rgb), widened(paper_rgb))
  squares = weighted_dot(ink, ink) - weighted_dot(paper, paper)
  step = [ink[0] - paper[0], ink[1] - paper[1], ink[2] - paper[2]]
  var inking = [Amount(0); part_count]
  for part in 0..part_count {
    sums = [i32(@sum(0, part)), i32(@sum(1, part)), i32(@sum(2, part))]
    inking[part] = part_dots[part] * squares - 2 * weighted_dot(step, sums)
  }

  var changes = [i32(0); block_lanes], best = i32.max_value()
  for lane in 0..block_lanes { changes[lane] = under_block(lane, inking, solid - space) }
  for lane in 0..block_lanes { best = min(best, changes[lane]) }
  shape = masks.bitmask_x32(lane => changes[lane] == best).trailing_zeros()
  Errors { solid, space, block: Int(space) + best, shape: Block.all[shape] }
}
