// Turns a JPEG's coefficients into patches, a row of units at a time, with the very pixels that
// `Frame.picture` would give.
//
// A *group* is 16 units side by side, with one in each lane, so no step moves anything between
// lanes. The lines are left in that order, and the sampler is told where each pixel is.
must only panic explicitly

import masks
import cpu/simd512
import ../grid { Grid }
import ../patch { Patch }
import ../sampler { Layout, LineSize, Lines, Sampler }
import ./frame { Count, Frame, Place, Sampling, waves, zigzag }

pub const lanes = 16

// The same block of each unit in a group: by coefficient in zigzag order, and then by lane.
pub type Batch = [[i16; lanes]; 64]

// A unit has `across` by `down` blocks of brightness, and then one of each color difference.
pub type Painter {
  pub readonly across: Sampling,
  pub readonly down: Sampling,
  pub readonly units_across: Count,
  pub readonly groups: Count,
  pub readonly sampler: Sampler,
  steps: List<[F32; 64]>,  // By component.
}
  claim @steps.size is 1 | 3 and @groups == @units_across.ceil_div(lanes)
  claim @sampler.line_size() <= @line_size() and @sampler.grid.stored_height <= 65535

// Returns none for the rare frames whose units are laid out in another way.
pub fn Painter.new(frame: Frame, grid: Grid) -> Painter? {
  proved require frame.is_sound()
  proved require grid.stored_width == frame.width and grid.stored_height == frame.height

  if frame.components[1..].any(color => color.across != 1 or color.down != 1) { return none }
  light = frame.components[0]
  (across, down) = if frame.components.size == 1 { (1, 1) } else { (light.across, light.down) }
  units_across = frame.width.ceil_div(8 * across)
  channel_step = across * batch_line
  layout = Layout { channel_step, group_step: 3 * channel_step, lanes, run: 8 * across }

  Painter {
    across,
    down,
    units_across,
    groups: units_across.ceil_div(lanes),
    sampler: Sampler.new(grid, layout),
    steps: frame.components.map(component => {
      var steps = [F32(0); 64]
      for at, step in component.steps { steps[at] = F32(step) }
      steps
    }),
  }
}

pub fn Painter.component_count(self) -> Size { @steps.size }

pub fn Painter.blocks_in_a_unit(self) -> Size { @across * @down + @steps.size - 1 }

pub fn Painter.component_of(self, block: Size) -> Size { max(block + 1 - @across * @down, 0) }

// Returns the first of a component's blocks in a unit, and how many it has across and down.
pub inline fn Painter.blocks_of(self, component: Size) -> (Int, Sampling, Sampling) {
  if component == 0 { (0, @across, @down) } else { (@across * @down + component - 1, 1, 1) }
}

// Returns the first row of units that some bands cover, and the one after their last.
pub fn Painter.rows_of(self, first_band: Size, end_band: Size) -> (Size, Size) {
  require first_band < end_band <= @sampler.grid.band_count()
  claim result.0 < 8192 and result.1 <= 8192

  (first, end) = @sampler.lines_of(first_band, end_band)
  (first / (8 * @down), end.ceil_div(8 * @down))
}

pub fn Painter.row_count(self) -> Size { @rows_of(0, @sampler.grid.band_count()).1 }

fn Painter.line_size(self) -> LineSize { @groups * (3 * @across * batch_line) }

// The samples in a row of units.
fn Painter.row_size(self) -> Size { 8 * @down * @line_size() }

// The samples in one line of a batch: by x, and then by lane.
const batch_line = 8 * lanes

type Level = i16 where 0 <= it <= 255
type Levels = [[Level; batch_line]; 8]
type Tint = i16 where -255 <= it <= 255

// What color adds to a line of a group: by channel, by x in a unit, and by lane.
type Tints = [[[Tint; lanes]; 32]; 3]

// The lines that have been painted lately, and other space that's kept so as not to be made again.
pub type Canvas {
  lines: List<u8>,
  levels: List<Levels>,  // By block.

  tints: Tints,
  sampling: sampler.Scratch,
}

// Whether the canvas has room for what the painter does.
pub fn Canvas.suits(self, painter: Painter) -> Bool {
  @lines.size >= painter.row_size() and @levels.size == painter.blocks_in_a_unit()
}

pub fn Canvas.new(painter: Painter) -> Canvas {
  claim result.suits(painter)

  unit_height = 8 * painter.down
  kept_rows = (painter.sampler.most_lines_in_a_band() + unit_height - 1).ceil_div(unit_height)
  Canvas {
    lines: List.filled(kept_rows * painter.row_size(), 0),
    levels: List.filled(painter.blocks_in_a_unit(), [[0; batch_line]; 8]),
    tints: [[[0; lanes]; 32]; 3],
    sampling: sampler.Scratch.new(),
  }
}

// Once a row of units has been painted, adds the patches of those of the bands that end in it.
pub fn Painter.sample_bands(
  self,
  row: Size,
  next_band: Size,
  end_band: Size,
  edit canvas: Canvas,
  edit made: List<List<Patch>>,
) {
  require canvas.suits(self), end_band <= @sampler.grid.band_count()
  claim canvas.suits(self)

  for band in next_band..end_band {
    if @rows_of(band, band + 1).1 > row + 1 { return }
    lines = Lines { bytes: canvas.lines, line_size: @line_size() }
    made.push(@sampler.band(band, lines, edit canvas.sampling))
  }
}

// Paints a group of a row of units, given a batch for each block of a unit. Leaves the batches
// zero.
pub simd fn Painter.paint(
  self,
  edit batches: [Batch],
  row: Size,
  group: Size,
  edit canvas: Canvas,
) {
  require canvas.suits(self), batches.size == @blocks_in_a_unit(), group < @groups
  claim canvas.suits(self)

  simd512.enable()
  for block, edit batch in batches {
    transform(batch, @steps[@component_of(block)], edit canvas.levels[block])
    batch.fill([0; lanes])
  }

  (line_size, light_blocks) = (@line_size(), @across * @down)
  edit lines = canvas.lines.chunk(row % (canvas.lines.size / @row_size()), @row_size())
  corner = group * (3 * @across * batch_line)
  for color_y in 0..8 {
    if canvas.levels[light_blocks..] is [blues, reds] {
      spread_tints(blues[color_y], reds[color_y], @across, edit canvas.tints)
    }

    for y in color_y * @down..(color_y + 1) * @down {
      for x in 0..@across {
        light = canvas.levels[y / 8 * @across + x][y % 8]
        for channel in 0..3 {
          start = corner + y * line_size + (channel * @across + x) * batch_line
          for half in 0..2 {
            lines.prefetch(start + 3 * @across * batch_line + half * batch_line / 2)
            var sums = [u8(0); batch_line / 2]
            for k in 0..batch_line / 2 {
              at = half * batch_line / 2 + k
              sums[k] = u8(
                (light[at] + canvas.tints[channel][8 * x + at / lanes][at % lanes]).clamp(0, 255)
              )
            }

            edit samples = lines[start + half * batch_line / 2..][..batch_line / 2]
            for k in 0..batch_line / 2 { samples[k] = sums[k] }
          }
        }
      }
    }
  }
}

// Works out what a line's color differences add to each channel, and repeats it for each pixel that
// shares it. These are JFIF's factors, times 2^16.
inline fn spread_tints(
  blues: [Level; batch_line],
  reds: [Level; batch_line],
  across: Sampling,
  edit tints: Tints,
) {
  for color_x in 0..8 {
    var added = [[Tint(0); lanes]; 3]
    for lane in 0..lanes {
      blue = i32(blues[color_x * lanes + lane]) - 128
      red = i32(reds[color_x * lanes + lane]) - 128
      added[0][lane] = Tint(((1 << 15) + 91_881 * red) >> 16)
      added[1][lane] = Tint(((1 << 15) - 22_554 * blue - 46_802 * red) >> 16)
      added[2][lane] = Tint(((1 << 15) + 116_130 * blue) >> 16)
    }

    for x in color_x * across..(color_x + 1) * across {
      for channel in 0..3 { tints[channel][x] = added[channel] }
    }
  }
}

// The place in the zigzag of each coefficient, by its vertical and horizontal frequencies.
const zigzag_places = make_zigzag_places()

fn make_zigzag_places() -> [[Place; 8]; 8] {
  var made = [[Place(0); 8]; 8]
  for place, frequencies in zigzag { made[frequencies / 8][frequencies % 8] = place }
  made
}

type Lanes = [F32; lanes]

// The inverse cosine transform. It rounds as `frame.plane_of` does, so it adds in the same order.
simd fn transform(batch: Batch, steps: [F32; 64], edit levels: Levels) {
  simd512.enable()
  var bottom = [i16(0); lanes]
  for vertical in 4..8 {
    for horizontal in 0..8 {
      for lane in 0..lanes {
        bottom[lane] |= batch[zigzag_places[vertical][horizontal]][lane]
      }
    }
  }

  if masks.bitmask_x16(lane => bottom[lane] != 0) == 0 {
    transform_rows<4>(batch, steps, edit levels)
  } else {
    transform_rows<8>(batch, steps, edit levels)
  }
}

// Only the first n vertical frequencies are used.
inline fn transform_rows<n>(batch: Batch, steps: [F32; 64], edit levels: Levels) {
  var rows = [[[F32(0); lanes]; 8]; n]
  for vertical in 0..n {
    var sums = [[F32(0); lanes]; 8]
    for horizontal in 0..8 {
      place = zigzag_places[vertical][horizontal]
      var amounts = [F32(0); lanes]
      for lane in 0..lanes { amounts[lane] = F32(i32(batch[place][lane])) * steps[place] }
      add_wave(edit sums, horizontal, amounts, none)
    }

    rows[vertical] = sums
  }

  for x in 0..8 {
    var sums = [[F32(0); lanes]; 8]
    for vertical in 0..n { add_wave(edit sums, vertical, rows[vertical][x], 128.5) }
    for y in 0..8 {
      for lane in 0..lanes {
        levels[y][x * lanes + lane] = Level(sums[y][lane].to_int_clamped(0, 255))
      }
    }
  }
}

// Taking a product's sign out of it doesn't change it, and lets a wave's 8 samples share 1, 2 or 4
// products. The flat wave comes first, and begins the sums.
inline fn add_wave(edit sums: [Lanes; 8], frequency: Int, amounts: Lanes, start: F32?) {
  for at in 0..8 {
    wave = waves[frequency][at]
    for lane in 0..lanes {
      product = amounts[lane] * wave.abs()
      sums[at][lane] = if frequency == 0 {
        if start is some(level) { level + product } else { product }
      } else if wave < 0.0 {
        sums[at][lane] - product
      } else {
        sums[at][lane] + product
      }
    }
  }
}
