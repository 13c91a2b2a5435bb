// A color packed in one number, with the sizes of its codes, so that vector code can work on it.
import ./color { Color, Palette, Rgb }
import ./row

// From the low bits up: 8 each of blue, green and red, 5 for the size of the ink's code, and 1
// that's set if the paper's code is a byte longer. Each kind of color has sizes of its own, so two
// swatches are equal only if their colors are.
pub type Swatch = u32

// What's set before any color is.
pub const unset: Swatch = 0

pub inline fn packed(red: u32, green: u32, blue: u32, code_size: u32) -> Swatch {
  code_size << 24 | red << 16 | green << 8 | blue
}

pub fn of(color: Color) -> Swatch {
  [red, green, blue] = color.rgb()
  (as_ink, as_paper) = (row.code_size(:ink, color), row.code_size(:paper, color))
  packed(red, green, blue, u32(as_ink)) | u32(as_paper - as_ink) << 29
}

pub inline fn red_of(swatch: Swatch) -> i32 { i32((swatch >> 16) & 255) }

pub inline fn green_of(swatch: Swatch) -> i32 { i32((swatch >> 8) & 255) }

pub inline fn blue_of(swatch: Swatch) -> i32 { i32(swatch & 255) }

pub inline fn rgb_of(swatch: Swatch) -> Rgb {
  [u8(red_of(swatch)), u8(green_of(swatch)), u8(blue_of(swatch))]
}

// The size of a control that sets only the ink to this color.
pub inline fn ink_size(swatch: Swatch) -> i32 { row.control_overhead + i32((swatch >> 24) & 31) }

pub inline fn paper_size(swatch: Swatch) -> i32 { ink_size(swatch) + i32((swatch >> 29) & 1) }

pub fn color_of(swatch: Swatch) -> Color {
  require swatch != unset

  match (swatch >> 24) & 31 {
    2 => Palette.basic.nearest(rgb_of(swatch))
    7 | 8 => Palette.fixed.nearest(rgb_of(swatch))
    else => :exact(rgb_of(swatch))
  }
}
