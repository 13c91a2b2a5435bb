// Turns a PNG into patches without holding the picture. A few lines at a time are decompressed,
// unfiltered and sampled, and each of those stages can have a core to itself.
part of png

// Some lines on their way. Those that are unfiltered each have a margin, and follow the one above.
type Parcel { stored: List<u8> = [], lines: List<u8> = [] }

type Stage = inflating(Box<Inflater>) | unfiltering(last_line: List<u8>) | sampling(Window)

// The last few lines, in the sampler's layout, and the patches that have been made so far.
type Window {
  next_band: Size,
  lines: List<u8> = [],
  scratch: sampler.Scratch = sampler.Scratch.new(),
  bands: List<(Size, List<Patch>)> = [],
}

// How a line's pixels become what the sampler reads.
type Conversion =
  | as_they_are
  | blended            // They stay 4 bytes each.
  | looked_up(Lookup)  // They become a plane for each channel.
  | painted

// The colors of the values up to `count`, by channel, in pages that a vector can shuffle. If there
// are several values in a byte, `unpacked` has them as bytes.
type Lookup { pages: [[[u8; page_size]; 4]; 3], count: Size, unpacked: List<u64> }
  where count <= 4 * page_size

const page_size = 64

// Buffers for a line are made before the file has turned out to hold one, so it mustn't be huge.
const max_quick_width = 1 << 16

pub type Windows = Int where 1 <= it <= 3

// The bytes that a parcel should hold, and the whole lines that it's given for those.
pub type ParcelSize = Int where 1 <= it <= 1 << 20
type LineCount = Int where 1 <= it <= 1 << 20

// Returns the patches that `picture` would give, or none if the file is damaged or unusual.
// Sampling is about half of the work, so the bands can be dealt out to several windows.
pub fn Png.quick_mosaic(
  self,
  grid: Grid,
  windows: Windows,
  parcel_size: ParcelSize = 192 * 1024,
) -> Mosaic? {
  proved require grid == @grid(grid.width)
  claim if result is some(mosaic) { mosaic.size == grid.size() and mosaic.width == grid.width }

  if @header.is_interlaced or @header.width > max_quick_width { return none }
  line_size = @header.line_size(@header.width)
  conversion = @conversion()
  (layout, converted_size) = @layout(conversion)
  lines_per_parcel = parcel_size.ceil_div(line_size + filters.margin)
  plan = Plan {
    png: self,
    conversion,
    converted_size,
    sampler: Sampler.new(grid, layout),
    windows,
    lines_per_parcel,
  }

  var stages: List<Stage> = [
    :inflating(Box.of(Inflater.new(@compressed) catch _ { return none })),
    :unfiltering(List.filled(line_size + filters.margin, 0)),
  ]

  for next_band in 0..windows { stages.push(:sampling(Window { next_band })) }
  count = @header.height.ceil_div(lines_per_parcel)
  finished = try relay.run(
    stages,
    count,
    Parcel {},
    2 + 2 * windows,
    (number, edit stage, edit parcel) => {
      plan.advance(number, edit stage, edit parcel) catch _ { return false }
      true
    },
  )

  var bands = List.filled(grid.band_count(), List<Patch>())
  for stage in take finished {
    :sampling(window) = take stage else continue
    for (band, patches) in take window.bands {
      if band >= bands.size { relay.changed_a_stage() }
      bands[band] = patches
    }
  }

  grid.checked_mosaic(bands)
}

type Plan {
  png: read Png,
  conversion: Conversion,
  converted_size: LineSize,
  sampler: Sampler,
  windows: Windows,
  lines_per_parcel: LineCount,
}
  claim @png.header.width <= max_quick_width and @png.header.suits(@conversion, @converted_size)
  claim @sampler.line_size() <= @converted_size

// Whether the conversion can make lines of this size from the picture's.
spec fn Header.suits(self, conversion: Conversion, size: Int) -> Bool {
  match conversion {
    :as_they_are => size == @line_size(@width)
    :blended => size == @line_size(@width) and size % 4 == 0
    :looked_up(lookup) =>
      size == 3 * @width.round_up(page_size) and @kind.channels == 1 and lookup.suits(@depth)
    :painted => size == 3 * @width
  }
}

spec fn Lookup.suits(self, depth: Int) -> Bool {
  depth == 8 or (depth < 8 and @unpacked.size == 256)
}

// Takes a parcel's lines through one stage. The prover can't follow a parcel through the relay.
fn Plan.advance(self, number: Size, edit stage: Stage, edit parcel: Parcel) {
  header = @png.header
  if number >= header.height.ceil_div(@lines_per_parcel) { panic("the relay numbers the parcels") }
  (first, line_size) = (number * @lines_per_parcel, header.line_size(header.width))
  (count, step) = (min(@lines_per_parcel, header.height - first), line_size + filters.margin)
  match edit stage {
    :inflating(inflater) => inflater.next(
      @png.compressed,
      count * (1 + line_size),
      first + count == header.height,
      edit parcel.stored,
    )
    :unfiltering(last_line) => {
      if last_line.size != step { relay.changed_a_stage() }
      if parcel.stored.size < inflate.history + count * (1 + line_size) + filters.margin {
        panic("the relay has a parcel inflated first")
      }

      parcel.unfilter(count, line_size, header.pixel_size(), edit last_line)
    }
    :sampling(window) => {
      if parcel.lines.size < (count + 1) * step { panic("the relay has a parcel unfiltered first") }
      for y in first..first + count {
        if not window.needs(y, @sampler) { continue }
        window.add_line(y, parcel.lines.chunk(1 + y - first, step)[..line_size], self)
        window.sample_bands(y, self)
      }
    }
  }
}

fn Parcel.unfilter(
  edit self,
  count: LineCount,
  size: LineSize,
  pixel_size: PixelSize,
  edit last_line: [u8],
) fails Unreadable {
  require last_line.size == size + filters.margin
  require @stored.size >= inflate.history + count * (1 + size) + filters.margin

  step = last_line.size
  @lines.grow_to((count + 1) * step, 0)
  @lines[..step].copy_from(last_line)
  for y in 0..count {
    stored = @stored[inflate.history + y * (1 + size)..][..1 + step]
    edit pair = @lines[y * step..(y + 2) * step]
    is_known =
      filters.undo(stored[0], size, pixel_size, stored[1..], pair[..step], edit pair[step..])
    if not is_known { fail :damaged("filter") }
  }

  last_line.copy_from(@lines.chunk(count, step))
}

fn Window.needs(self, y: Int, sampler: Sampler) -> Bool {
  @next_band < sampler.grid.band_count() and sampler.lines_of(@next_band, @next_band + 1).0 <= y
}

// The window only grows as lines arrive, so that a false header can't ask for much memory.
fn Window.add_line(edit self, y: Size, line: [u8], plan: Plan) fails Unreadable {
  require line.size == plan.png.header.line_size(plan.png.header.width)
  claim @lines.size >= plan.converted_size

  kept = plan.sampler.most_lines_in_a_band()
  @lines.grow_to(min(y + 1, kept) * plan.converted_size, 0)
  plan.png.convert(plan.conversion, line, edit @lines.chunk(y % kept, plan.converted_size))
}

// Makes the patches of the window's bands that end in this line.
fn Window.sample_bands(edit self, y: Size, plan: Plan) {
  require @lines.size >= plan.converted_size

  lines = Lines { bytes: @lines, line_size: plan.converted_size }
  for band in @next_band..plan.sampler.grid.band_count() by plan.windows {
    if plan.sampler.lines_of(band, band + 1).1 > y + 1 { return }
    @bands.push((band, plan.sampler.band(band, lines, edit @scratch)))
    @next_band = band + plan.windows
  }
}

fn Png.conversion(self) -> Conversion {
  match (@header.kind, @header.depth) {
    (:gray | :rgb, 8) if @transparency.is_empty() => :as_they_are
    (:rgb_alpha, 8) => :blended
    (:gray | :indexed, 1..=8) => :looked_up(@lookup())
    else => :painted
  }
}

// Returns the converted lines' layout and size.
fn Png.layout(self, conversion: Conversion) -> (Layout, LineSize) {
  require @header.width <= max_quick_width

  plane_size = @header.width.round_up(page_size)
  match conversion {
    :as_they_are | :blended =>
      (Layout.interleaved(@header.pixel_size()), @header.line_size(@header.width))
    :looked_up(_) => (Layout { channel_step: plane_size, group_step: 1 }, 3 * plane_size)
    :painted => (Layout.interleaved(3), 3 * @header.width)
  }
}

fn Png.convert(self, conversion: Conversion, line: [u8], edit converted: [u8]) fails Unreadable {
  require line.size == @header.line_size(@header.width)
  proved require @header.suits(conversion, converted.size)

  match conversion {
    :as_they_are => converted.copy_from(line)
    :blended => blend(line, edit converted)
    :looked_up(lookup) => lookup.convert(line, @header.width, @header.depth, edit converted)
    :painted => @paint(line, @header.whole_pass(), edit converted)
  }
}

fn Png.lookup(self) -> Lookup {
  require @header.depth <= 8, @header.kind.channels == 1
  claim result.suits(@header.depth)

  depth = @header.depth
  var pages = [[[u8(0); page_size]; 4]; 3], count = 0
  while count < 1 << depth {
    rgb = @pixel([u8(count << (8 - depth))], 0) catch _ { break }
    for channel, value in rgb { pages[channel][count / page_size][count % page_size] = value }
    count += 1
  }

  unpacked = List.filled_by(if depth < 8 { 256 } else { 0 }, byte => {
    var values: u64 = 0
    for at in 0..8 / depth { values |= u64(sample([u8(byte)], at, depth)) << (8 * at) }
    values
  })

  Lookup { pages, count, unpacked }
}

simd fn Lookup.convert(self, line: [u8], width: Length, depth: Depth, edit planes: [u8])
    fails Unreadable {
  require line.size == (width * depth).ceil_div(8), planes.size == 3 * width.round_up(page_size)
  proved require @suits(depth)

  simd512.enable()

  // The values wait in the last plane, and those that pad it are 0.
  plane_size = planes.size / 3
  edit waiting = planes[2 * plane_size..]
  if depth == 8 {
    waiting[..width].copy_from(line)
  } else {
    per_byte = 8 / depth
    for at, byte in line {
      values = @unpacked[byte]
      if at * per_byte + 8 <= waiting.size {
        waiting.store_le64(at * per_byte, values)
      } else {
        waiting[at * per_byte..][..per_byte].copy_from(values.le_bytes()[..per_byte])
      }
    }
  }

  waiting[width..].fill(0)
  var highest = [u8(0); page_size]
  for start in 0..plane_size by page_size {
    source = planes[2 * plane_size + start..][..page_size]
    var values = [u8(0); page_size], colors = [[u8(0); page_size]; 3]
    for k in 0..page_size { values[k] = source[k] }
    for k in 0..page_size { highest[k] = max(highest[k], values[k]) }
    for page in 0..@count.ceil_div(page_size) {
      for channel in 0..3 {
        known = @pages[channel][page]
        for k in 0..page_size {
          found = known[values[k] % page_size]
          colors[channel][k] = if values[k] >= u8(page * page_size) {
            found
          } else {
            colors[channel][k]
          }
        }
      }
    }

    for channel in 0..3 {
      edit target = planes[channel * plane_size + start..][..page_size]
      for k in 0..page_size { target[k] = colors[channel][k] }
    }
  }

  if highest.any(value => value >= @count) { fail :damaged("palette") }
}

// Puts pixels of 4 bytes on white. What's left in place of their alpha means nothing.
simd fn blend(line: [u8], edit blended: [u8]) {
  require blended.size == line.size, line.size % 4 == 0

  simd512.enable()
  whole = line.size.round_down(64)
  for start in 0..whole by 64 {
    source = line[start..][..64]
    var bytes = [u8(0); 64]
    for k in 0..64 { bytes[k] = source[k] }
    if masks.bitmask_x64(k => bytes[k] != 255) & 0x8888_8888_8888_8888 != 0 {
      var alphas = [u8(0); 64]
      for k in 0..64 { alphas[k] = bytes[k | 3] }
      for k in 0..64 { bytes[k] = over_white(bytes[k], alphas[k]) }
    }

    edit target = blended[start..][..64]
    for k in 0..64 { target[k] = bytes[k] }
  }

  for at in whole..line.size { blended[at] = over_white(line[at], line[at | 3]) }
}

inline fn over_white(value: u8, alpha: u8) -> u8 {
  255 - u8((u16(255 - value) * u16(alpha) + 127) / 255)
}
