// A JPEG picture as 8 x 8 blocks of frequencies, and the way from those to pixels.
must only panic explicitly

import math { pi }
import ../picture { Picture, Unreadable }

// A block's coefficients, in the zigzag order that the file has them in.
pub type Block = [i16; 64]

// Where a coefficient is in that order.
pub type Place = Int where 0 <= it < 64

pub type Side = Int where 1 <= it <= 65535
pub type Sampling = Int where 1 <= it <= 4
type UnitSide = Int where 8 <= it <= 32

// How many blocks or units there are along a side.
pub type Count = Int where 1 <= it <= 8192

// One of the picture's channels. The frame is divided into units of the same size, and each unit
// has `across` by `down` of this component's blocks.
pub data Component {
  id: u8,
  across: Sampling,
  down: Sampling,
  steps_id: u8,  // Which table has what its coefficients are multiplied by.
  steps: [u16; 64] = [0; 64],
  blocks: List<Block> = [],
  lowest_bits: [Int?; 64] = [none; 64],  // How far down each coefficient has been read.
}

pub data Frame {
  width: Side,
  height: Side,
  unit_width: UnitSide,
  unit_height: UnitSide,
  components: List<Component>,
  is_progressive: Bool = false,
}

// Whether it has one component or three, none of which has more samples than a unit has pixels.
pub spec fn Frame.is_sound(self) -> Bool {
  @components.size is 1 | 3 and every component in @components { @holds(component) }
}

spec fn Frame.holds(self, component: Component) -> Bool {
  8 * component.across <= @unit_width and 8 * component.down <= @unit_height
}

// Whether the frames differ only in what their scans have filled in.
pub spec fn Frame.is_shaped_like(self, other: Frame) -> Bool {
  (@width, @height, @unit_width, @unit_height)
      == (other.width, other.height, other.unit_width, other.unit_height)
    and @components.size == other.components.size
    and every at in 0..@components.size {
      @components[at].across == other.components[at].across
        and @components[at].down == other.components[at].down
    }
}

pub spec fn Frame.has_blocks(self) -> Bool {
  every component in @components {
    component.blocks.size == (@units_across() * component.across) * (@units_down() * component.down)
  }
}

pub fn Frame.units_across(self) -> Count { @width.ceil_div(@unit_width) }

pub fn Frame.units_down(self) -> Count { @height.ceil_div(@unit_height) }

// How many of a component's blocks have pixels in them, across and down. The rest pad its units.
pub fn Frame.blocks_used(self, component: Component) -> (Count, Count) {
  proved require @holds(component)
  claim result.0 <= @units_across() * component.across
    and result.1 <= @units_down() * component.down

  (
    (@width * component.across).ceil_div(@unit_width),
    (@height * component.down).ceil_div(@unit_height),
  )
}

// Reads a frame's header. It has no blocks yet.
pub fn Frame.read(header: [u8], file_size: Size) -> Frame fails Unreadable {
  claim if succeeds { result.is_sound() }

  [precision, _, _, _, _, count, ..] = header else fail :damaged("frame")
  if precision != 8 { fail :unsupported("more than 8 bits in a sample") }
  check_component_count(count, is_described: header.size == 6 + 3 * Int(count))
  height = Side.of(header.load_be16(1))
    else fail :unsupported("a form of JPEG that gives its height after its first scan")
  width = Side.of(header.load_be16(3)) else fail :damaged("width")

  var frame = Frame { width, height, unit_width: 8, unit_height: 8, components: [] }
  for at in 0..Int(count) {
    invariant every component in frame.components { frame.holds(component) }

    fields = header[6 + 3 * at..][..3]
    (across, down) = (Int(fields[1] >> 4), Int(fields[1] & 15))
    if not (1 <= across <= 4 and 1 <= down <= 4) { fail :damaged("sampling") }
    frame.components.push(Component { id: fields[0], across, down, steps_id: fields[2] })
    frame.unit_width = max(frame.unit_width, 8 * across)
    frame.unit_height = max(frame.unit_height, 8 * down)
  }

  // Every block takes at least a bit, so a false header can't ask for memory out of all proportion.
  for component in frame.components {
    (columns, rows) = frame.blocks_used(component)
    if columns * rows > 8 * file_size { fail :truncated }
  }

  frame
}

// `is_described` says that the header has the fields of just that many components. The first case
// that matches counts, so their order decides whether a file is called unsupported or damaged.
fn check_component_count(count: u8, is_described: Bool) fails Unreadable {
  claim succeeds == (count is 1 | 3 and is_described)

  match (count, is_described) {
    // Four is common enough to be believed, whatever the rest of the header is like.
    (4, _) => fail :unsupported("CMYK colors")
    // Any other is only believed if the header bears it out, since it may be a damaged byte.
    (0, _) | (_, false) => fail :damaged("frame")
    (1 | 3, true) => {}
    else => fail :unsupported("a form of JPEG that has {count} color components")
  }
}

// Gives each component its blocks, all zero.
pub fn Frame.make_blocks(edit self) {
  claim @is_shaped_like(old self) and @has_blocks()

  (columns, rows) = (@units_across(), @units_down())
  for edit component in @components {
    component.blocks =
      List.filled((columns * component.across) * (rows * component.down), [i16(0); 64])
  }
}

// Three components are brightness and two color differences, unless `is_rgb`.
pub fn Frame.picture(self, is_rgb: Bool) -> Picture {
  proved require @is_sound() and @has_blocks()
  claim result.width == @width and result.height == @height

  line_size = 3 * @width
  var samples = List.filled(line_size * @height, u8(0))
  samples.parallel_chunks(line_size * @unit_height, (start, edit lines) => {
    @paint_unit_row(start / (line_size * @unit_height), is_rgb, edit lines)
  })

  Picture { width: @width, height: @height, samples }
}

// Paints one row of units. A component with fewer samples than pixels repeats them.
fn Frame.paint_unit_row(self, unit_row: Size, is_rgb: Bool, edit lines: [u8]) {
  proved require @is_sound() and @has_blocks()
  require unit_row < @units_down(), lines.size <= 3 * @width * @unit_height

  for channel in 0..3 {
    component = @components[if @components.size == 1 { 0 } else { channel }]
    columns = @units_across() * component.across
    count = columns * component.down
    plane = plane_of(
      component.blocks[unit_row * count..(unit_row + 1) * count],
      columns,
      component.down,
      component.steps,
    )
    sources =
      List.filled_by(@width, x => sample_at(x, component.across, @unit_width, @units_across()))
    for y in 0..lines.size / (3 * @width) {
      line = plane.chunk(sample_at(y, component.down, @unit_height, 1), 8 * columns)
      for x, source in sources { lines[3 * (y * @width + x) + channel] = line[source] }
    }
  }

  if @components.size == 3 and not is_rgb { convert_to_rgb(edit lines) }
}

// Returns which of a component's samples a pixel has, along a line of units.
fn sample_at(pixel: Size, blocks: Sampling, unit_side: UnitSide, units: Count) -> Size {
  require pixel < units * unit_side
  claim result < 8 * (units * blocks)

  pixel * 8 * blocks / unit_side
}

// These are JFIF's factors, times 2^16.
fn convert_to_rgb(edit samples: [u8]) {
  for at in 0..samples.size - 2 by 3 {
    light = (Int(samples[at]) << 16) + (1 << 15)
    (blue, red) = (Int(samples[at + 1]) - 128, Int(samples[at + 2]) - 128)
    samples[at] = u8(((light + 91_881 * red) >> 16).clamp(0, 255))
    samples[at + 1] = u8(((light - 22_554 * blue - 46_802 * red) >> 16).clamp(0, 255))
    samples[at + 2] = u8(((light + 116_130 * blue) >> 16).clamp(0, 255))
  }
}

// Where each coefficient goes, as 8 × its vertical frequency + its horizontal one.
pub const zigzag: [u8; 64] = [
  0, 1, 8, 16, 9, 2, 3, 10, 17, 24, 32, 25, 18, 11, 4, 5,
  12, 19, 26, 33, 40, 48, 41, 34, 27, 20, 13, 6, 7, 14, 21, 28,
  35, 42, 49, 56, 57, 50, 43, 36, 29, 22, 15, 23, 30, 37, 44, 51,
  58, 59, 52, 45, 38, 31, 39, 46, 53, 60, 61, 54, 47, 55, 62, 63,
]

// The cosine wave of each frequency, at 8 samples.
pub const waves: [[F32; 8]; 8] = make_waves()

fn make_waves() -> [[F32; 8]; 8] {
  var made = [[F32(0.125.sqrt()); 8]; 8]
  for frequency in 1..8 {
    for at in 0..8 {
      made[frequency][at] = F32((F64((2 * at + 1) * frequency) * pi / 16.0).cos() / 2.0)
    }
  }

  made
}

// Returns the samples of some rows of blocks, a line at a time, by the inverse cosine transform.
simd fn plane_of(blocks: [Block], columns: Size, down: Sampling, steps: [u16; 64]) -> List<u8> {
  require columns > 0, blocks.size == down * columns
  claim result.size == 64 * blocks.size

  var plane = List.filled(64 * blocks.size, u8(0))
  for at, block in blocks {
    // Most coefficients are zero, so the horizontal waves are added one coefficient at a time.
    var rows = [[F32(0); 8]; 8]
    for index, coefficient in block {
      if coefficient == 0 { continue }
      amount = F32(coefficient) * F32(steps[index])
      (vertical, wave) = (zigzag[index] / 8, waves[zigzag[index] % 8])
      for x in 0..8 { rows[vertical][x] += amount * wave[x] }
    }

    corner = at / columns * 64 * columns + at % columns * 8
    for y in 0..8 {
      var levels = [F32(128.5); 8]
      for vertical in 0..8 {
        for x in 0..8 { levels[x] += waves[vertical][y] * rows[vertical][x] }
      }

      edit line = plane[corner + y * 8 * columns..][..8]
      for x in 0..8 { line[x] = u8(levels[x].to_int_clamped(0, 255)) }
    }
  }

  plane
}
