// Reads PNG pictures of every color type and depth, interlaced or not.
must only panic explicitly

part streaming

import crc
import gzip
import masks
import cpu/simd512
import ../color { Rgb }
import ../exif
import ../grid { Grid, Mosaic, Width }
import ../patch { Patch }
import ../picture { Length, Picture, Unreadable }
import ../relay
import ../sampler { Layout, LineSize, Lines, Sampler }
import ./filters { PixelSize }
import ./inflate { Inflater }

const signature: [u8; 8] = [0x89, 'P', 'N', 'G', '\r', '\n', 0x1A, '\n']

pub fn is_png(file: [u8]) -> Bool { file.starts_with(signature) }

type Channels = Int where 1 <= it <= 4
type Depth = Int where it is 1 | 2 | 4 | 8 | 16

table Kind   | code: u8 | channels: Channels | min_depth: Int | max_depth: Int {
  gray       | 0        | 1                  | 1              | 16
  rgb        | 2        | 3                  | 8              | 16
  indexed    | 3        | 1                  | 1              | 8
  gray_alpha | 4        | 2                  | 8              | 16
  rgb_alpha  | 6        | 4                  | 8              | 16
}

type Header { width: Length, height: Length, depth: Depth, kind: Kind, is_interlaced: Bool }
  where kind.min_depth <= depth <= kind.max_depth

// The chunks that matter here.
pub type Png {
  header: Header,
  palette: List<u8>,
  transparency: List<u8>,
  compressed: List<u8>,
  orientation: exif.Orientation = exif.upright,
}

pub fn open(file: [u8]) -> Png fails Unreadable {
  require is_png(file)

  read_chunks(file[signature.size..])
}

pub fn Png.grid(self, width: Width) -> Grid {
  Grid.new(@header.width, @header.height, exif.turn_of(@orientation), width)
}

pub fn Png.picture(self) -> Picture fails Unreadable {
  claim if succeeds {
    (result.width, result.height)
      == exif.turn_of(@orientation).swapped(@header.width, @header.height)
  }

  exif.turn_upright(@stored_picture(), @orientation)
}

fn Png.stored_picture(self) -> Picture fails Unreadable {
  claim if succeeds {
    result.width == @header.width and result.height == @header.height
  }

  header = @header
  passes = header.passes()

  // The pixels are only given memory once the file has turned out to hold them.
  var expected: i128 = 0
  for done, pass in passes {
    // This counts the very bytes that the loop below goes through.
    invariant expected == header.size_of(passes[..done]) and 0 <= expected <= done << 66

    expected += i128(pass.height) * (1 + header.line_size(pass.width))
  }

  size = Size.of(expected) else fail :truncated
  var lines = gzip.decompress(
    @compressed,
    max_output: size,
    format: :zlib,
    allow_trailing_data: true,
  ) catch e {
    fail if e is :truncated { Unreadable.truncated } else { Unreadable.damaged("compressed data") }
  }

  if lines.size < size { fail :truncated }

  // Every pixel takes at least a bit.
  if header.width * header.height > 8 * size { fail :truncated }
  var samples = List.filled(3 * header.width * header.height, u8(0)), at = 0
  for done, pass in passes {
    // The passes so far, this one and the rest share out those bytes.
    invariant at == header.size_of(passes[..done])

    line_size = header.line_size(pass.width)
    spec start = at

    // So this pass ends within them.
    prove start + pass.height * (1 + line_size) + header.size_of(passes[done + 1..]) == size
    var above = List.filled(line_size, u8(0))
    for number in 0..pass.height {
      invariant at == start + number * (1 + line_size)

      edit line = lines[at..at + 1 + line_size]
      unfilter(line[0], edit line[1..], above, header.pixel_size())
      above.copy_from(line[1..])
      @paint(above, pass, edit samples.chunk(pass.top + number * pass.step_down, 3 * header.width))
      at += 1 + line_size
    }
  }

  Picture { width: header.width, height: header.height, samples }
}

fn read_chunks(bytes: [u8]) -> Png fails Unreadable {
  var at = 0
  (first_name, first) = read_chunk(bytes, edit at)
  if first_name != "IHDR".bytes { fail :damaged("header") }
  var chunks = Png { header: read_header(first), palette: [], transparency: [], compressed: [] }
  loop {
    (name, body) = read_chunk(bytes, edit at)
    match name.utf8() else fail :damaged("chunk") {
      "PLTE" => chunks.palette = body
      "tRNS" => chunks.transparency = body
      "IDAT" => chunks.compressed.extend(body)
      "eXIf" => chunks.orientation = exif.orientation(body) else chunks.orientation
      "IEND" => return chunks
      // A capital says that the picture can't be understood without the chunk.
      else => if name[0] is 'A'..='Z' { fail :unsupported("an unknown kind of chunk") }
    }
  }
}

// Returns a chunk's name and its body.
fn read_chunk(bytes: [u8], edit at: Int) -> ([u8], [u8]) fails Unreadable {
  claim if succeeds { result.0.size == 4 }

  size = bytes.be32(at) else fail :truncated
  end = at + 8 + size
  checksum = bytes.be32(end) else fail :truncated
  chunk = bytes[at + 4..end]
  if crc.crc32(0, chunk) != checksum { fail :damaged("checksum") }
  at = end + 4
  (chunk[..4], chunk[4..])
}

fn read_header(body: [u8]) -> Header fails Unreadable {
  if body.size != 13 { fail :damaged("header") }
  width = Length.of(body.load_be32(0)) else fail :damaged("width")
  height = Length.of(body.load_be32(4)) else fail :damaged("height")
  [depth, code, 0, 0, 0 | 1] = body[8..] else fail :damaged("header")
  kind = Kind.all.first_where(kind => kind.code == code) else fail :damaged("color type")
  if not (depth is 1 | 2 | 4 | 8 | 16 and kind.min_depth <= depth <= kind.max_depth) {
    fail :damaged("depth")
  }

  Header { width, height, depth, kind, is_interlaced: body[12] == 1 }
}

// A picture is sent in passes, each of which has the pixels on a regular grid.
type Pass {
  left: Offset,
  top: Offset,
  step_across: Step,
  step_down: Step,
  width: Length,
  height: Length,
}

type Offset = Int where 0 <= it < 8
type Step = Int where 1 <= it <= 8

// Whether a pass's last pixel is in the picture.
spec fn Header.has(self, pass: Pass) -> Bool {
  pass.left + (pass.width - 1) * pass.step_across < @width
    and pass.top + (pass.height - 1) * pass.step_down < @height
}

// The bytes that some passes take, with a filter before each line.
spec fn Header.size_of(self, passes: [Pass]) -> Int {
  claim result >= 0

  passes.sum(pass => pass.height * (1 + @line_size(pass.width)))
}

// The left, the top and the two steps of each pass of an interlaced picture.
const adam7: [(Offset, Offset, Step, Step); 7] = [
  (0, 0, 8, 8),
  (4, 0, 8, 8),
  (0, 4, 4, 8),
  (2, 0, 4, 4),
  (0, 2, 2, 4),
  (1, 0, 2, 2),
  (0, 1, 1, 2),
]

fn Header.whole_pass(self) -> Pass {
  Pass { left: 0, top: 0, step_across: 1, step_down: 1, width: @width, height: @height }
}

fn Header.passes(self) -> List<Pass> {
  claim result.size <= 7 and every pass in result { @has(pass) }

  if not @is_interlaced { return [@whole_pass()] }
  var passes = List<Pass>()
  for (left, top, step_across, step_down) in adam7 {
    if left >= @width or top >= @height { continue }
    width = (@width - left).ceil_div(step_across)
    height = (@height - top).ceil_div(step_down)
    passes.push(Pass { left, top, step_across, step_down, width, height })
  }

  passes
}

fn Header.line_size(self, width: Length) -> LineSize {
  (width * @kind.channels * @depth).ceil_div(8)
}

fn Header.pixel_size(self) -> PixelSize { (@kind.channels * @depth).ceil_div(8) }

// Each byte is stored as its difference from a guess, made from the pixels to its left and above.
fn unfilter(filter: u8, edit line: [u8], above: [u8], pixel_size: PixelSize) fails Unreadable {
  require above.size == line.size, pixel_size <= line.size

  match filter {
    0 => {}
    1 => add_guesses(edit line, above, pixel_size, (left, _, _) => left)
    2 => add_guesses(edit line, above, pixel_size, (_, up, _) => up)
    3 => add_guesses(edit line, above, pixel_size, (left, up, _) => u8((Int(left) + up) / 2))
    4 => add_guesses(edit line, above, pixel_size, paeth)
    else => fail :damaged("filter")
  }
}

inline fn add_guesses(edit line: [u8], above: [u8], pixel_size: Int, guess: fn(u8, u8, u8) -> u8) {
  require above.size == line.size, 1 <= pixel_size <= line.size

  for at in 0..pixel_size { line[at] = line[at] +% guess(0, above[at], 0) }
  for at in pixel_size..line.size {
    line[at] = line[at] +% guess(line[at - pixel_size], above[at], above[at - pixel_size])
  }
}

// Returns whichever is nearest to left + up - corner.
fn paeth(left: u8, up: u8, corner: u8) -> u8 {
  to_left = (Int(up) - corner).abs()
  to_up = (Int(left) - corner).abs()
  to_corner = (Int(left) + up - 2 * Int(corner)).abs()
  other = if to_up <= to_corner { up } else { corner }
  if to_left <= min(to_up, to_corner) { left } else { other }
}

// Writes a line of a pass to its places in a line of the picture.
fn Png.paint(self, line: [u8], pass: Pass, edit samples: [u8]) fails Unreadable {
  require line.size == @header.line_size(pass.width), samples.size == 3 * @header.width
  proved require @header.has(pass)

  if @header.kind is :rgb
      and @header.depth == 8
      and pass.width == @header.width
      and @transparency.is_empty() {
    samples.copy_from(line)
    return
  }

  for x in 0..pass.width {
    at = 3 * (pass.left + x * pass.step_across)
    samples[at..at + 3].copy_from(@pixel(line, x))
  }
}

inline fn Png.pixel(self, line: [u8], x: Int) -> Rgb fails Unreadable {
  (depth, channels) = (@header.depth, @header.kind.channels)
  full = (1 << depth) - 1
  var bytes = [u8(0); 4]

  // Without an alpha channel, the file may name one color that's clear. Only its low bits count.
  var is_clear = @transparency.size == 2 * channels
  for channel in 0..channels {
    value = sample(line, x * channels + channel, depth)
    bytes[channel] = if depth == 8 { u8(value) } else { picture.to_byte(value, full) }
    is_clear = is_clear and Int(@transparency.load_be16(2 * channel)) & full == value
  }

  match @header.kind {
    :gray => if is_clear { white } else { [bytes[0]; 3] }
    :rgb => if is_clear { white } else { [bytes[0], bytes[1], bytes[2]] }
    :gray_alpha => on_white([bytes[0]; 3], bytes[1])
    :rgb_alpha => on_white([bytes[0], bytes[1], bytes[2]], bytes[3])
    :indexed => {
      index = sample(line, x, depth)
      [red, green, blue] = @palette.slice(3 * index, 3 * index + 3) else fail :damaged("palette")
      on_white([red, green, blue], @transparency.get(index) else 255)  // The rest are opaque.
    }
  }
}

inline fn sample(line: [u8], at: Int, depth: Int) -> Int {
  match depth {
    8 => line[at]
    16 => line.load_be16(2 * at)
    else => (Int(line[at * depth / 8]) >> (8 - depth - at * depth % 8)) & ((1 << depth) - 1)
  }
}

const white: Rgb = [255, 255, 255]

inline fn on_white(rgb: Rgb, alpha: u8) -> Rgb {
  var blended = rgb
  for edit value in blended { value = u8(255 - ((255 - Int(value)) * alpha + 127) / 255) }
  blended
}
