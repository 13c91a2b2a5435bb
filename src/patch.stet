// Compares the part of the picture that one cell covers with the ways to draw it.
//
// An error is the sum of `color.distance` over the dots. For n dots with the sum s, drawn in the
// color c, that's |dots|² + n|c|² - 2c·s. So once the dots under each block's mask are added up,
// any block can be tried in any colors without looking at the dots again. The largest error is
// 64 × 9 × 255², so all of these fit an i32 easily.
import ./blocks { Block, block_count, dot_count, side }
import ./color { Rgb, channel_weights }
import ./grid { Dots }

// Every block is one of these parts of a cell, or two of them, or all but one.
pub table Part | dots: i32 {
  upper_left   | 16
  upper_right  | 16
  lower_left   | 16
  lower_right  | 16
  upper_1      | 8
  upper_2      | 16
  upper_3      | 24
  lower_1      | 8
  lower_2      | 16
  lower_3      | 24
  left_1       | 8
  left_2       | 16
  left_3       | 24
  right_1      | 8
  right_2      | 16
  right_3      | 24
}

pub const part_count = 16
pub type ByPart = [i32; part_count]
pub const part_dots = dots_by_part()

fn dots_by_part() -> ByPart {
  var dots = [i32(0); part_count]
  for at, part in Part.all { dots[at] = part.dots }
  dots
}

type Sum = u16 where it <= 24 * 255
type Error = i32 where 0 <= it <= 64 * 9 * 255 * 255

pub type Patch {
  pub readonly sums: [[Sum; part_count]; 3],  // By channel, and then by part.
  pub readonly error_in_black: Error,
  pub readonly is_even: Bool,  // Whether every part has the same mean color.
}

pub simd fn Patch.of(dots: Dots) -> Patch {
  var sums = [[Sum(0); part_count]; 3], error_in_black: i32 = 0, is_even = true
  for channel in 0..3 {
    sums[channel] = part_sums(dots[channel])
    var squares: i32 = 0, unevenness: i32 = 0
    for dot in dots[channel] { squares += i32(dot) * i32(dot) }
    error_in_black += i32(channel_weights[channel]) * squares

    eighth = i32(sums[channel][Int(Part.upper_1)])
    for part in 0..part_count {
      unevenness |= i32(sums[channel][part]) * 8 - eighth * part_dots[part]
    }

    is_even = is_even and unevenness == 0
  }

  Patch { sums, error_in_black, is_even }
}

inline fn part_sums(dots: [u8; dot_count]) -> [Sum; part_count] {
  // Each of these has a sum for each column, and each of those for each row.
  var upper = [u16(0); side], lower = [u16(0); side], rows = [u16(0); side]
  for y in 0..side / 2 {
    for x in 0..side { upper[x] += u16(dots[y * side + x]) }
    for x in 0..side { lower[x] += u16(dots[(y + side / 2) * side + x]) }
  }

  for x in 0..side {
    for y in 0..side { rows[y] += u16(dots[y * side + x]) }
  }

  var columns = [u16(0); side]
  for x in 0..side { columns[x] = upper[x] + lower[x] }
  [
    upper[0] + upper[1] + upper[2] + upper[3],
    upper[4] + upper[5] + upper[6] + upper[7],
    lower[0] + lower[1] + lower[2] + lower[3],
    lower[4] + lower[5] + lower[6] + lower[7],
    rows[0],
    rows[0] + rows[1],
    rows[0] + rows[1] + rows[2],
    rows[7],
    rows[7] + rows[6],
    rows[7] + rows[6] + rows[5],
    columns[0],
    columns[0] + columns[1],
    columns[0] + columns[1] + columns[2],
    columns[7],
    columns[7] + columns[6],
    columns[7] + columns[6] + columns[5],
  ]
}

pub Patch is Equal

// Given an amount for each part, such as its sum or its error, returns the whole cell's.
pub inline fn whole_of(parts: ByPart) -> i32 { parts[0] + parts[1] + parts[2] + parts[3] }

// Given an amount for each part, returns what's under each block's mask, in the blocks' order.
pub inline fn by_block(parts: ByPart) -> [i32; block_count] {
  whole = whole_of(parts)
  [upper_left, upper_right, lower_left, lower_right, ..] = parts
  [
    upper_left + upper_right,
    lower_left + lower_right,
    upper_left + lower_left,
    upper_right + lower_right,
    upper_left,
    upper_right,
    lower_left,
    lower_right,
    whole - upper_left,
    whole - upper_right,
    whole - lower_left,
    whole - lower_right,
    upper_left + lower_right,
    upper_right + lower_left,
    parts[Int(Part.lower_1)],
    parts[Int(Part.lower_2)],
    parts[Int(Part.lower_3)],
    whole - parts[Int(Part.upper_3)],
    whole - parts[Int(Part.upper_2)],
    whole - parts[Int(Part.upper_1)],
    parts[Int(Part.left_1)],
    parts[Int(Part.left_2)],
    parts[Int(Part.left_3)],
    whole - parts[Int(Part.right_3)],
    whole - parts[Int(Part.right_2)],
    whole - parts[Int(Part.right_1)],
    parts[Int(Part.upper_1)],
    parts[Int(Part.right_1)],
  ]
}

pub inline fn Patch.sums_in(self, channel: Int) -> ByPart {
  var sums = [i32(0); part_count]
  for part in 0..part_count { sums[part] = i32(@sums[channel][part]) }
  sums
}

// How much each part's error changes if it's drawn in this color and not in black.
inline fn Patch.error_changes(self, rgb: Rgb) -> ByPart {
  var changes = [i32(0); part_count]
  for channel in 0..3 {
    (value, weight) = (i32(rgb[channel]), i32(channel_weights[channel]))
    for part in 0..part_count {
      changes[part] += weight * value * (part_dots[part] * value - 2 * i32(@sums[channel][part]))
    }
  }

  changes
}

pub simd fn Patch.flat_error(self, rgb: Rgb) -> Int {
  @error_in_black + whole_of(@error_changes(rgb))
}

// The errors of a cell that's all ink, of one that's all paper, and of the best block in both.
pub data Errors { solid: Int, space: Int, block: Int, shape: Block }

pub inline fn Patch.errors(self, ink: Rgb, paper: Rgb) -> Errors {
  (in_ink, in_paper) = (@error_changes(ink), @error_changes(paper))
  var inking = [i32(0); part_count]
  for part in 0..part_count { inking[part] = in_ink[part] - in_paper[part] }

  // A block's number goes in the low bits, so that the first of the best has the least.
  var best = i32.max_value()
  for at, change in by_block(inking) { best = min(best, change * 32 + i32(at)) }
  space = Int(@error_in_black) + whole_of(in_paper)
  Errors {
    solid: Int(@error_in_black) + whole_of(in_ink),
    space,
    block: space + (best >> 5),
    shape: Block.all[best & 31],
  }
}

// The number of some of a cell's dots, and their sum in each channel.
pub data Area { count: u16, sums: [u16; 3] }

pub fn Patch.whole(self) -> Area {
  sums = [u16(whole_of(@sums_in(0))), u16(whole_of(@sums_in(1))), u16(whole_of(@sums_in(2)))]
  Area { count: dot_count, sums }
}

// What's under each block's mask.
pub fn Patch.inked(self) -> [Area; block_count] {
  (red, green, blue) = (by_block(@sums_in(0)), by_block(@sums_in(1)), by_block(@sums_in(2)))
  var areas = [@whole(); block_count]
  for at, count in by_block(part_dots) {
    areas[at] = Area { count: u16(count), sums: [u16(red[at]), u16(green[at]), u16(blue[at])] }
  }

  areas
}
