// Reads PGM and PPM pictures, in their text (P2, P3) and binary (P5, P6) forms.
must only panic explicitly

import ./picture { Full, Length, Picture, Unreadable }

const digits = ascii_set("0123456789")
const line_ends = ascii_set("\r\n")

pub fn is_netpbm(file: [u8]) -> Bool { file is ['P', '2' | '3' | '5' | '6', ..] }

pub fn decode(file: [u8]) -> Picture fails Unreadable {
  require is_netpbm(file)

  channels = if file[1] is '3' | '6' { 3 } else { 1 }
  var at = 2
  width = Length.of(read_number(file, edit at)) else fail :damaged("width")
  height = Length.of(read_number(file, edit at)) else fail :damaged("height")
  full = Full.of(read_number(file, edit at)) else fail :damaged("maximum sample")

  // Every sample takes at least a byte, so a false header can't ask for much memory.
  if width * height > (file.size - at) / channels { fail :truncated }
  count = width * height * channels
  var samples = List<u8>()
  if file[1] is '2' | '3' {
    for _ in 0..count { samples.push(scaled(read_number(file, edit at), full)) }
    check_end(file[after_blanks(file, at)..])
  } else {
    // Comments may come before the one blank that ends the header. Each includes its line end.
    while file.get(at) == '#' {
      at += 1 + (file[at..].find_in(line_ends) else fail :truncated)
    }

    blank = file.get(at) else fail :truncated
    if not blank.is_space() { fail :damaged("header") }
    samples = binary_samples(file[at + 1..], count, full)
    rest = file[at + 1 + count * sample_size(full)..]
    check_end(rest.trim_start())

    // That LF was read as the first sample, so the last is left over, even if it looks like a
    // blank.
    if file[at..].starts_with("\r\n") and not rest.is_empty() { fail :damaged("length") }
  }

  if channels == 3 { return Picture { width, height, samples } }
  Picture.painted(width, height, (x, y) => [samples[y * width + x]; 3])
}

// Only another picture may follow. Anything else means that the header's size isn't the samples'.
fn check_end(rest: [u8]) fails Unreadable {
  if not (rest.is_empty() or is_netpbm(rest)) { fail :damaged("length") }
}

fn sample_size(full: Full) -> Int {
  if full > 255 { 2 } else { 1 }
}

fn binary_samples(raster: [u8], count: Size, full: Full) -> List<u8> fails Unreadable {
  claim if succeeds {
    result.size == count and count * sample_size(full) <= raster.size
  }

  bytes = raster.slice(0, count * sample_size(full)) else fail :truncated
  if full == 255 { return copy bytes }
  if sample_size(full) == 1 { return bytes.map(byte => scaled(byte, full)) }
  List.filled_by(count, at => scaled(bytes.load_be16(2 * at), full))
}

fn scaled(sample: Int, full: Full) -> u8 fails Unreadable {
  require sample >= 0

  if sample > full { fail :damaged("sample") }
  picture.to_byte(sample, full)
}

// Reads the next number, after any spaces and comments.
fn read_number(file: [u8], edit at: Int) -> Int fails Unreadable {
  require 0 <= at <= file.size
  claim if succeeds { 0 <= at <= file.size and result >= 0 }

  start = after_blanks(file, at)
  if start == file.size { fail :truncated }
  at = file.skip(start, digits)
  file[start..at].to_int() else fail :damaged("number")
}

// Returns where any spaces and comments end.
fn after_blanks(file: [u8], start: Size) -> Size {
  require start <= file.size
  claim result <= file.size

  var at = start
  while at < file.size {
    if file[at] == '#' {
      at += file[at..].find_in_or_end(line_ends)
    } else if file[at].is_space() {
      at += 1
    } else {
      break
    }
  }

  at
}
