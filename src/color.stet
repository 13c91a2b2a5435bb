// The colors that a terminal can show, and how far apart two colors look.

// Red, green and blue.
pub type Rgb = [u8; 3]

// How much a squared difference in each channel counts. The eye is most sensitive to green.
pub const channel_weights = [3, 4, 2]

pub type BasicIndex = u8 where it < 16
pub type FixedIndex = u8 where it >= 16

pub type Color =
  | basic(BasicIndex)  // One of the 16 colors that a terminal's theme may change.
  | fixed(FixedIndex)  // One of the other 240 of the 256: a 6 x 6 x 6 cube, and then 24 grays.
  | exact(Rgb)

// The colors that a picture may use. `full` has the fixed colors too, as their codes are shorter.
pub type Palette = basic | fixed | full

// These are xterm's defaults.
const basic_colors: [Rgb; 16] = [
  [0, 0, 0],
  [205, 0, 0],
  [0, 205, 0],
  [205, 205, 0],
  [0, 0, 238],
  [205, 0, 205],
  [0, 205, 205],
  [229, 229, 229],
  [127, 127, 127],
  [255, 0, 0],
  [0, 255, 0],
  [255, 255, 0],
  [92, 92, 255],
  [255, 0, 255],
  [0, 255, 255],
  [255, 255, 255],
]

const cube_levels: [u8; 6] = [0, 95, 135, 175, 215, 255]
const first_cube = 16
const first_gray = 232

pub fn Color.rgb(self) -> Rgb {
  match self {
    :basic(index) => basic_colors[index]
    :fixed(index) if index >= first_gray => [8 + 10 * (index - first_gray); 3]
    :fixed(index) => {
      at = index - first_cube
      [cube_levels[at / 36], cube_levels[at / 6 % 6], cube_levels[at % 6]]
    }
    :exact(rgb) => rgb
  }
}

pub fn distance(a: Rgb, b: Rgb) -> Int {
  var total = 0
  for channel in 0..3 {
    difference = Int(a[channel]) - Int(b[channel])
    total += channel_weights[channel] * difference * difference
  }

  total
}

// Each shade has just one Color in a palette, so two Colors that differ also look different.
pub fn Palette.nearest(self, rgb: Rgb) -> Color {
  match self {
    :basic => :basic(nearest_index(rgb, 0, 16))
    :fixed => nearest_fixed(rgb)
    :full => {
      fixed = nearest_fixed(rgb)
      if fixed.rgb() == rgb { fixed } else { :exact(rgb) }
    }
  }
}

// Returns the nearest of the colors whose codes are shortest as a background.
pub fn Palette.nearest_cheap(self, rgb: Rgb) -> Color {
  claim if self is :basic {
    result is :basic(index) and index < 8
  } else {
    result is :fixed(index) and index < 100
  }

  if self is :basic {
    :basic(nearest_index(rgb, 0, 8))
  } else {
    :fixed(nearest_index(rgb, 16, 100))
  }
}

// Returns one of the 256 numbered colors.
pub fn numbered(index: u8) -> Color {
  if index < 16 { :basic(index) } else { :fixed(index) }
}

fn nearest_index(rgb: Rgb, first: u8, end: u8) -> u8 {
  require first < end
  claim first <= result < end

  var best = first, least = Int.max_value()
  for index in first..end {
    error = distance(numbered(index).rgb(), rgb)
    if error < least { (best, least) = (index, error) }
  }

  best
}

// The distance is a sum over the channels, so the cube's nearest color is found a channel at a
// time, and the nearest gray is the one next to the weighted mean. A tie goes to the lower level,
// whose code may be shorter.
fn nearest_fixed(rgb: Rgb) -> Color {
  var cube_index = 0, weighted = 0
  for channel, value in rgb {
    level = if value < 48 { 0 } else if value <= 115 { 1 } else { (Int(value) - 36) / 40 }
    cube_index = cube_index * 6 + level
    weighted += channel_weights[channel] * value
  }

  mean = weighted / channel_weights.sum()
  cube = Color.fixed(u8(first_cube + cube_index))
  gray = Color.fixed(u8(first_gray + ((mean - 3) / 10).clamp(0, 23)))
  if distance(gray.rgb(), rgb) < distance(cube.rgb(), rgb) { gray } else { cube }
}
