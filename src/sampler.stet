// Resamples a picture to 8 x 8 dots for each cell, a band of cells at a time, so that a reader
// never has to hold the whole picture. Each dot is the rounded mean of the part that it covers.
//
// Lines are mixed first, with a lane for each byte, so it doesn't matter how a line is laid out.
// The band's 8 mixed lines then become 8 lanes, and are mixed across. All that is in F32s. The few
// dots that are too near a half for those to decide are done again, as model/sampler.tests does
// them.
must only panic explicitly

import masks
import parallel
import cpu/simd512
import ./blocks { dot_count, side }
import ./grid { Dots, Grid, Mosaic, Width }
import ./patch { Patch }
import ./picture { Length, Picture }

// Where a pixel's samples are in a line. Pixels come in groups, and in a group they're dealt out to
// lanes in runs. Each channel's samples are `channel_step` after the last one's.
pub data Layout { channel_step: Step, group_step: Step, lanes: Few = 1, run: Few = 1 }
type Step = Int where 0 <= it <= 1 << 20
type Few = Int where 1 <= it <= 32

// A pixel's samples are together. If there's only one, it stands for every channel.
pub fn Layout.interleaved(pixel_size: Few) -> Layout {
  Layout { channel_step: min(pixel_size - 1, 1), group_step: pixel_size }
}

// The bytes that a line of this many pixels needs.
pub fn Layout.line_size(self, width: Length) -> Int {
  (width - 1) / (@lanes * @run) * @group_step + @lanes * @run + 2 * @channel_step
}

fn Layout.place(self, x: Int, width: Length) -> Size {
  require 0 <= x < width
  claim result + 2 * @channel_step < @line_size(width)

  x / (@lanes * @run) * @group_step + x % @run * @lanes + x / @run % @lanes
}

// Some of a picture's lines. When they reach the end of the bytes, they go round.
pub data Lines { bytes: [u8], line_size: LineSize } where line_size <= bytes.size
pub type LineSize = Int where 1 <= it <= 1 << 40

fn Lines.of(picture: Picture) -> Lines {
  Lines { bytes: picture.samples, line_size: 3 * picture.width }
}

fn Lines.start_of(self, y: Size) -> Size {
  claim result + @line_size <= @bytes.size

  y % (@bytes.size / @line_size) * @line_size
}

// The pixels that each dot covers along an axis, and the share of the dot that each of them fills.
// Every dot is given the same number of *taps*, and those that it doesn't cover have no share.
type Axis { taps: Length, firsts: List<u32>, shares: List<F64> }
  claim @shares.size == @firsts.size * @taps

type DotCount = Int where 1 <= it <= side << 46

// In these units a dot is `pixels` long and a pixel is `dots` long, so every edge is whole.
fn span_of(dot: Size, dots: DotCount, pixels: Length) -> (Size, Size) {
  require dot < dots
  claim result.0 < result.1 <= pixels

  start = i128(dot) * pixels
  (Int(start / dots), Int((start + pixels + dots - 1) / dots))
}

fn share_of(pixel: Size, dot: Size, dots: DotCount, pixels: Length) -> F64 {
  (dot_start, pixel_start) = (i128(dot) * pixels, i128(pixel) * dots)
  covered = min(dot_start + pixels, pixel_start + dots) - max(dot_start, pixel_start)
  F64(Int(max(covered, 0))) / F64(pixels)
}

// The most pixels that a dot can cover. Its edges are on multiples of the common divisor.
fn most_covered(dots: DotCount, pixels: Length) -> Length {
  claim result <= pixels

  (pixels + dots - dots.gcd(pixels)).ceil_div(dots)
}

fn Axis.new(dots: DotCount, pixels: Length) -> Axis {
  claim result.firsts.size == dots
    and every first in result.firsts { first + result.taps <= pixels }

  taps = most_covered(dots, pixels)
  firsts = List.filled_by(dots, dot => u32(min(span_of(dot, dots, pixels).0, pixels - taps)))
  var shares = List<F64>()
  shares.reserve_exact(dots * taps)
  for dot, first in firsts {
    for tap in 0..taps { shares.push(share_of(first + tap, dot, dots, pixels)) }
  }

  Axis { taps, firsts, shares }
}

pub type Sampler {
  pub readonly grid: Grid,
  across: Axis,
  rough_shares: List<F32>,
  places: List<Size>,
  pub readonly layout: Layout,
  doubt: F32,              // How far a mean in F32s can be from the true one.
  order: [u8; dot_count],  // For each upright dot, 8 × its stored x + its stored y.
}
  claim @across.firsts.size == side * @grid.band_size()
    and @rough_shares.size == @across.shares.size
  claim every first in @across.firsts { first + @across.taps <= @places.size }
  claim every place in @places { place + 2 * @layout.channel_step < @line_size() }

// The bytes that each of the lines that it's given has to have.
pub fn Sampler.line_size(self) -> Int { @layout.line_size(@grid.stored_width) }

pub fn Sampler.new(grid: Grid, layout: Layout) -> Sampler {
  claim result.grid == grid and result.layout == layout

  across = Axis.new(side * grid.band_size(), grid.stored_width)
  var order = [u8(0); dot_count]
  for at in 0..dot_count {
    (x, y) = grid.turn.stored_place(at % side, at / side, side, side)
    order[at] = u8(side * x + y)
  }

  // Each tap rounds once, and so do the shares on each axis and the added half. Each time, the
  // error is at most 2^-24 of a number that's below 256.
  roundings = across.taps + most_covered(side * grid.band_count(), grid.stored_height) + 4
  Sampler {
    grid,
    rough_shares: across.shares.map(share => F32(share)),
    across,
    places: List.filled_by(grid.stored_width, x => layout.place(x, grid.stored_width)),
    layout,
    doubt: F32(roundings) / 65536.0,
    order,
  }
}

// Returns the first line that some bands cover, and the one after their last.
pub fn Sampler.lines_of(self, first_band: Size, end_band: Size) -> (Size, Size) {
  require first_band < end_band <= @grid.band_count()
  claim result.0 < @grid.stored_height and result.1 <= @grid.stored_height

  (bands, height) = (@grid.band_count(), @grid.stored_height)
  (span_of(first_band, bands, height).0, span_of(end_band - 1, bands, height).1)
}

pub fn Sampler.most_lines_in_a_band(self) -> Length {
  most_covered(@grid.band_count(), @grid.stored_height)
}

// A line that a line of dots covers, by where it starts.
data Tap { start: Size, share: F64 }

spec fn Lines.has(self, taps: [Tap]) -> Bool {
  every tap in taps { tap.start + @line_size <= @bytes.size }
}

const tile_width = 16
const tile_size = side * tile_width
const tiles_at_once = 8

// It's only kept so as not to be made for each band. `mixed` is in tiles of 16 bytes of a line by 8
// lines of dots.
pub type Scratch { mixed: List<F32>, taps: [List<Tap>; side], cells: List<Dots> }

pub fn Scratch.new() -> Scratch { Scratch { mixed: [], taps: [[]; side], cells: [] } }

// Returns a band's patches in the stored order, but with each of them upright.
pub fn Sampler.band(self, band: Size, lines: Lines, edit scratch: Scratch) -> List<Patch> {
  require band < @grid.band_count(), @line_size() <= lines.line_size
  claim result.size == @grid.band_size()

  @sample(band, lines, edit scratch)
  scratch.cells[..@grid.band_size()].map(dots => Patch.of(dots))
}

fn Sampler.sample(self, band: Size, lines: Lines, edit scratch: Scratch) {
  require band < @grid.band_count(), @line_size() <= lines.line_size
  claim scratch.cells.size >= @grid.band_size()

  (dots, height) = (side * @grid.band_count(), @grid.stored_height)
  mixed_size = lines.line_size.ceil_div(tile_width) * tile_size
  scratch.mixed.grow_to(mixed_size, 0.0)
  edit mixed = scratch.mixed[..mixed_size]
  scratch.cells.grow_to(@grid.band_size(), [[0; dot_count]; 3])
  for y, edit taps in scratch.taps {
    dot = side * band + y
    (first, end) = span_of(dot, dots, height)
    taps.clear()
    for line in first..end {
      taps.push(Tap { start: lines.start_of(line), share: share_of(line, dot, dots, height) })
    }

    mix_down(lines, taps, y, edit mixed)
  }

  transpose_tiles(edit mixed)
  @mix_across(mixed, lines, scratch.taps, edit scratch.cells[..@grid.band_size()])
}

simd fn mix_down(lines: Lines, taps: [Tap], y: Int, edit mixed: [F32]) {
  require 0 <= y < side, mixed.size == lines.line_size.ceil_div(tile_width) * tile_size
  proved require lines.has(taps)

  simd512.enable()
  var at = 0
  while at + tiles_at_once * tile_width <= lines.line_size {
    var sums = [[F32(0); tile_width]; tiles_at_once]
    for tap in taps {
      (samples, share) =
        (lines.bytes[tap.start + at..][..tiles_at_once * tile_width], F32(tap.share))
      for ahead in [384, 448] { lines.bytes.prefetch(tap.start + at + ahead) }
      for tile in 0..tiles_at_once {
        for k in 0..tile_width {
          sums[tile][k] = F32(i32(samples[tile * tile_width + k])).mul_add(share, sums[tile][k])
        }
      }
    }

    edit tiles = mixed[side * at..][..tiles_at_once * tile_size]
    for tile in 0..tiles_at_once {
      for k in 0..tile_width { tiles[tile * tile_size + y * tile_width + k] = sums[tile][k] }
    }

    at += tiles_at_once * tile_width
  }

  for rest in at..lines.line_size {
    var sum: F32 = 0.0
    for tap in taps {
      sum = F32(lines.bytes[tap.start + rest]).mul_add(F32(tap.share), sum)
    }

    mixed[rest / tile_width * tile_size + y * tile_width + rest % tile_width] = sum
  }
}

// Afterward, each byte of the line has its 8 lines of dots together.
simd fn transpose_tiles(edit mixed: [F32]) {
  require mixed.size % tile_size == 0

  simd512.enable()
  for start in 0..mixed.size by tile_size {
    edit tile = mixed[start..][..tile_size]
    var rows = [[F32(0); tile_width]; side]
    for y in 0..side {
      for k in 0..tile_width { rows[y][k] = tile[y * tile_width + k] }
    }

    rows = shuffled(shuffled(shuffled(rows)))
    for y in 0..side {
      for k in 0..tile_width { tile[y * tile_width + k] = rows[y][k] }
    }
  }
}

// Interleaves the first half of the items with the second, as a perfect shuffle of cards does.
inline fn shuffled(rows: [[F32; tile_width]; side]) -> [[F32; tile_width]; side] {
  var made = [[F32(0); tile_width]; side]
  for y in 0..side {
    for k in 0..tile_width {
      from = y % 2 * side + k / 2
      made[y][k] = if k % 2 == 0 { rows[y / 2][from] } else { rows[side / 2 + y / 2][from] }
    }
  }

  made
}

simd fn Sampler.mix_across(
  self,
  mixed: [F32],
  lines: Lines,
  taps: [List<Tap>; side],
  edit cells: [Dots],
) {
  require cells.size == @grid.band_size(), mixed.size >= side * lines.line_size
  proved require @line_size() <= lines.line_size
    and every line_taps in taps { lines.has(line_taps) }

  simd512.enable()
  (count, channel_step) = (@across.taps, side * @layout.channel_step)
  var means = [[F32(0); dot_count]; 3], levels = [[u8(0); dot_count]; 3]
  for cell, edit dots in cells {
    for x in 0..side {
      dot = side * cell + x
      places = @places[@across.firsts[dot]..][..count]
      var sums = [[F32(0); side]; 3]
      for tap, share in @rough_shares[dot * count..][..count] {
        pixel = mixed[side * places[tap]..][..2 * channel_step + side]
        for channel in 0..3 {
          for y in 0..side {
            sums[channel][y] = pixel[channel * channel_step + y].mul_add(share, sums[channel][y])
          }
        }
      }

      for channel in 0..3 {
        for y in 0..side { means[channel][side * x + y] = sums[channel][y] }
      }
    }

    for channel in 0..3 {
      var highest = [u8(0); dot_count]
      for at in 0..dot_count {
        levels[channel][at] = u8((means[channel][at] + (0.5 - @doubt)).to_int_clamped(0, 255))
        highest[at] = u8((means[channel][at] + (0.5 + @doubt)).to_int_clamped(0, 255))
      }

      var in_doubt = masks.bitmask_x64(at => levels[channel][at] != highest[at])
      while in_doubt != 0 {
        at = masks.first_set_bit(in_doubt)
        levels[channel][at] = @exact_level(side * cell + at / side, taps[at % side], channel, lines)
        in_doubt = masks.clear_first_set_bit(in_doubt)
      }

      stored = levels[channel]
      for at in 0..dot_count { dots[channel][at] = stored[@order[at] % dot_count] }
    }
  }
}

// A mean that's exactly on a half is decided by rounding, so this adds in the upright picture's
// order: down each column, and then across.
fn Sampler.exact_level(self, dot: Size, taps: [Tap], channel: Int, lines: Lines) -> u8 {
  require dot < @across.firsts.size, 0 <= channel < 3
  proved require @line_size() <= lines.line_size and lines.has(taps)

  (turn, count) = (@grid.turn, @across.taps)
  (places, shares) =
    (@places[@across.firsts[dot]..][..count], @across.shares[dot * count..][..count])
  samples = lines.bytes[channel * @layout.channel_step..]
  (columns, rows) = turn.swapped(count, taps.size)
  var mean = 0.0
  for x in 0..columns {
    var column = 0.0, column_share = 0.0
    for y in 0..rows {
      (across, down) = turn.stored_place(x, y, count, taps.size)
      (share, row_share) = turn.swapped(shares[across], taps[down].share)
      column += row_share * F64(samples[taps[down].start + places[across]])
      column_share = share
    }

    mean += column_share * column
  }

  u8((mean + 0.5).to_int_clamped(0, 255))
}

pub fn mosaic_of(picture: Picture, width: Width) -> Mosaic {
  claim result.size == (picture.width, picture.height) and result.width == width

  grid = Grid.upright(picture, width)
  sampler = Sampler.new(grid, Layout.interleaved(3))
  grid.mosaic(parallel.filled_by(grid.rows, row => {
    var scratch = Scratch.new()
    sampler.band(row, Lines.of(picture), edit scratch)
  }))
}
