// Reads PGM and PPM pictures, in their text (P2, P3) and binary (P5, P6) forms.
must only panic explicitly

import ./picture { Full, Length, Picture, Unreadable }

const digits = ascii_set("0123456789")
const line_ends = ascii_set("\r\n")

pub fn is_netpbm(file: [u8]) -> Bool { file is ['P', '2' | '3' | '5' | '6', ..] }

pub fn decode(file: [u8]) -> Picture fails Unreadable {
  require is_netpbm(file)

  channels = if file[1] is '3' | '6' { 3 } else { 1 }
  var at = 2
  width = Length.of(read_number(file, edit at)) else fail :damaged("width")
  height = Length.of(read_number(file, edit at)) else fail :damaged("height")
  full = Full.of(read_number(file, edit at)) else fail :damaged("maximum sample")

  // Every sample takes at least a byte, so a false header can't ask for much memory.
  if width * height > (file.size - at) / channels { fail :truncated }
  count = width * height * channels
  var samples = List<u8>()
  if file[1] is '2' | '3' {
    for _ in 0..count { samples.push(scaled(read_number(file, edit at), full)) }
  } else {
    if not file[at].is_space() { fail :damaged("header") }
    samples = binary_samples(file[at + 1..], count, full)
  }

  if channels == 3 { return Picture { width, height, samples } }
  Picture.painted(width, height, (x, y) => [samples[y * width + x]; 3])
}

fn binary_samples(raster: [u8], count: Size, full: Full) -> List<u8> fails Unreadable {
  claim if succeeds { result.size == count }

  sample_size = if full > 255 { 2 } else { 1 }
  bytes = raster.slice(0, count * sample_size) else fail :truncated
  if full == 255 { return copy bytes }
  if sample_size == 1 { return bytes.map(byte => scaled(byte, full)) }
  List.filled_by(count, at => scaled(bytes.load_be16(2 * at), full))
}

fn scaled(sample: Int, full: Full) -> u8 fails Unreadable {
  require sample >= 0

  if sample > full { fail :damaged("sample") }
  picture.to_byte(sample, full)
}

// Reads the next number, after any spaces and comments.
fn read_number(file: [u8], edit at: Int) -> Int fails Unreadable {
  claim if succeeds { 0 <= at }

  claim if succeeds { result >= 0 }

  loop {
    byte = file.get(at) else fail :truncated
    if byte == '#' {
      at += file[at..].find_in_or_end(line_ends)
    } else if byte.is_space() {
      at += 1
    } else {
      break
    }
  }

  start = at
  at = file.skip(start, digits)
  file[start..at].to_int() else fail :damaged("number")
}
