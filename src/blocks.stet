// The block characters that show two colors, and their shapes.

// A cell is looked at as a square of dots, with this many on each side.
pub const side = 8
pub const dot_count = side * side

// Bit `8 * y + x` of a mask is set if the dot x from the left and y from the top is in the
// foreground color. The shades are left out, as every font draws them differently.
pub table Block   | text: Str | mask: u64 {
  upper_half      | "▀"       | 0x0000_0000_FFFF_FFFF
  lower_half      | "▄"       | 0xFFFF_FFFF_0000_0000
  left_half       | "▌"       | 0x0F0F_0F0F_0F0F_0F0F
  right_half      | "▐"       | 0xF0F0_F0F0_F0F0_F0F0
  upper_left      | "▘"       | 0x0000_0000_0F0F_0F0F
  upper_right     | "▝"       | 0x0000_0000_F0F0_F0F0
  lower_left      | "▖"       | 0x0F0F_0F0F_0000_0000
  lower_right     | "▗"       | 0xF0F0_F0F0_0000_0000
  not_upper_left  | "▟"       | 0xFFFF_FFFF_F0F0_F0F0
  not_upper_right | "▙"       | 0xFFFF_FFFF_0F0F_0F0F
  not_lower_left  | "▜"       | 0xF0F0_F0F0_FFFF_FFFF
  not_lower_right | "▛"       | 0x0F0F_0F0F_FFFF_FFFF
  falling         | "▚"       | 0xF0F0_F0F0_0F0F_0F0F
  rising          | "▞"       | 0x0F0F_0F0F_F0F0_F0F0
  lower_1         | "▁"       | 0xFF00_0000_0000_0000
  lower_2         | "▂"       | 0xFFFF_0000_0000_0000
  lower_3         | "▃"       | 0xFFFF_FF00_0000_0000
  lower_5         | "▅"       | 0xFFFF_FFFF_FF00_0000
  lower_6         | "▆"       | 0xFFFF_FFFF_FFFF_0000
  lower_7         | "▇"       | 0xFFFF_FFFF_FFFF_FF00
  left_1          | "▏"       | 0x0101_0101_0101_0101
  left_2          | "▎"       | 0x0303_0303_0303_0303
  left_3          | "▍"       | 0x0707_0707_0707_0707
  left_5          | "▋"       | 0x1F1F_1F1F_1F1F_1F1F
  left_6          | "▊"       | 0x3F3F_3F3F_3F3F_3F3F
  left_7          | "▉"       | 0x7F7F_7F7F_7F7F_7F7F
  upper_1         | "▔"       | 0x0000_0000_0000_00FF
  right_1         | "▕"       | 0x8080_8080_8080_8080
}

pub const block_count = Block.all.size
