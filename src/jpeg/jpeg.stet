// Reads JPEG pictures, gray or in color, sequential or progressive.
must only panic explicitly

import ../exif
import ../grid { Grid, Mosaic, Width }
import ../picture { Picture, Unreadable }
import ./frame { Frame }
import ./huffman { Table, max_code_length }
import ./painter { Painter }
import ./progressive
import ./scan { Scan, Tables }
import ./sequential

pub fn is_jpeg(file: [u8]) -> Bool { file is [0xFF, 0xD8, ..] }

table Marker        | code: u8 {
  baseline_frame    | 0xC0
  extended_frame    | 0xC1
  progressive_frame | 0xC2
  huffman_tables    | 0xC4
  end               | 0xD9
  scan              | 0xDA
  step_tables       | 0xDB
  restart_interval  | 0xDD
  jfif              | 0xE0
  exif              | 0xE1
  adobe             | 0xEE
}

// A file whose headers have been read. Its scans' bytes have had their markers removed.
pub type Jpeg {
  file: List<u8>,
  frame: Frame,
  scans: List<Scan>,
  is_rgb: Bool,
  orientation: exif.Orientation,
}
  claim are_sound(@frame, @scans, @file.size)

spec fn are_sound(frame: Frame, scans: [Scan], file_size: Int) -> Bool {
  frame.is_sound() and every each_scan in scans { each_scan.suits(frame, file_size) }
}

type Headers {
  frame: Frame? = none,
  scans: List<Scan> = [],
  is_jfif: Bool = false,
  adobe_transform: u8? = none,  // 0 stands for red, green and blue.
  orientation: exif.Orientation = exif.upright,
}

spec fn Headers.are_sound(self, file_size: Int) -> Bool {
  if @frame is some(frame) { are_sound(frame, @scans, file_size) } else { @scans.is_empty() }
}

pub fn open(take file: List<u8>) -> Jpeg fails Unreadable {
  require is_jpeg(file)

  var headers = Headers {}
  headers.read(edit file) catch problem {
    // A fault in one of the scans so far comes earlier in the file, so that's the one to report.
    if headers.frame is some(frame) { _ = with_blocks(frame, headers.scans, file) }
    fail problem
  }

  Headers { frame, scans, is_jfif, adobe_transform, orientation } = take headers
  finished = frame else fail :truncated

  // JFIF never has RGB. The components' names only count if neither segment says what they are.
  is_named_rgb = finished.components.map(component => component.id) == "RGB".bytes
  is_rgb = not is_jfif and if adobe_transform is some(code) { code == 0 } else { is_named_rgb }
  Jpeg { file, frame: finished, scans, is_rgb, orientation }
}

pub fn Jpeg.grid(self, width: Width) -> Grid {
  Grid.new(@frame.width, @frame.height, exif.turn_of(@orientation), width)
}

// Returns the patches that `picture` would give, or none if the file is damaged or unusual.
pub fn Jpeg.quick_mosaic(self, grid: Grid, jobs: Int) -> Mosaic? {
  proved require grid == @grid(grid.width)
  claim if result is some(mosaic) { mosaic.size == grid.size() and mosaic.width == grid.width }

  if @is_rgb { return none }
  painter = try Painter.new(@frame, grid)
  if @frame.is_progressive {
    return grid.checked_mosaic(try progressive.bands(@file, @scans, painter))
  }

  [only] = @scans else return none
  grid.checked_mosaic(try sequential.bands(@file, only, painter, jobs))
}

pub fn Jpeg.picture(self) -> Picture fails Unreadable {
  claim if succeeds {
    (result.width, result.height) == exif.turn_of(@orientation).swapped(@frame.width, @frame.height)
  }

  exif.turn_upright(with_blocks(@frame, @scans, @file).picture(@is_rgb), @orientation)
}

fn with_blocks(take frame: Frame, scans: [Scan], file: [u8]) -> Frame fails Unreadable {
  proved require are_sound(frame, scans, file.size)
  claim if succeeds { result.is_shaped_like(old frame) and result.has_blocks() }

  frame.make_blocks()
  for each_scan in scans { each_scan.read(file, edit frame) }

  frame
}

fn Headers.read(edit self, edit file: [u8]) fails Unreadable {
  proved require @are_sound(file.size)
  claim @are_sound(file.size)

  var tables = Tables {}, at: Size = 2
  loop {
    invariant @are_sound(file.size)

    (marker, body) = next_segment(file, edit at)
    match marker {
      :baseline_frame | :extended_frame | :progressive_frame => {
        if @frame is not none { fail :damaged("frame") }
        @frame = Frame {
          ..Frame.read(body, file.size),
          is_progressive: marker is :progressive_frame,
        }
      }
      :huffman_tables => read_huffman_tables(body, edit tables)
      :step_tables => read_step_tables(body, edit tables)
      :restart_interval =>
        tables.restart_interval = body.be16(0) else fail :damaged("restart interval")
      :jfif => if body.starts_with("JFIF\u{0}") { @is_jfif = true }
      :exif => if body.strip_prefix("Exif\u{0}\u{0}") is some(tiff) {
        @orientation = exif.orientation(tiff) else @orientation
      }
      :adobe => if body.starts_with("Adobe") { @adobe_transform = body.get(11) }
      :scan => {
        edit current = @frame else fail :damaged("scan")
        if tables.codes.is_empty() {
          fail :unsupported("a form of JPEG that leaves out its Huffman tables")
        }

        header = copy body
        @scans.push(scan.find(header, edit file, edit at, tables, edit current))
      }
      :end => break
    }
  }

  finished = @frame else fail :truncated
  if finished.components.any(component => component.lowest_bits[0] is none) { fail :truncated }
}

// Returns the next segment that matters, passing over comments and the like.
fn next_segment(file: [u8], edit at: Size) -> (Marker, [u8]) fails Unreadable {
  claim if succeeds { at <= file.size }

  loop {
    [first, code] = file.slice(at, at + 2) else fail :truncated
    if first != 0xFF { fail :damaged("marker") }
    if code == 0xFF {  // The first was padding.
      at += 1
      continue
    }

    if code == Marker.end.code { return (:end, []) }
    size = file.be16(at + 2) else fail :truncated
    if size < 2 { fail :damaged("marker") }
    body = file.slice(at + 4, at + 2 + size) else fail :truncated
    at += 2 + size
    if Marker.all.first_where(known => known.code == code) is some(marker) { return (marker, body) }
    if code is 0xC0..=0xCF { fail :unsupported("lossless or arithmetic coding") }
  }
}

fn read_huffman_tables(body: [u8], edit tables: Tables) fails Unreadable {
  var at = 0
  while at < body.size {
    start = at + 1 + max_code_length
    counts = body.slice(at + 1, start) else fail :damaged("Huffman table")
    end = start + counts.sum(count => Int(count))
    symbols = body.slice(start, end) else fail :damaged("Huffman table")
    tables.codes[body[at]] = Table.new(counts, symbols)
    at = end
  }
}

fn read_step_tables(body: [u8], edit tables: Tables) fails Unreadable {
  var at = 0
  while at < body.size {
    is_wide = body[at] >> 4 != 0
    end = at + 1 + if is_wide { 128 } else { 64 }
    values = body.slice(at + 1, end) else fail :damaged("quantization table")
    var steps = [u16(0); 64]
    for index in 0..64 {
      steps[index] = if is_wide { values.load_be16(2 * index) } else { values[index] }
    }

    tables.steps[body[at] & 15] = steps
    at = end
  }
}
