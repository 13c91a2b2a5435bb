// Reads PGM and PPM pictures, in their text (P2, P3) and binary (P5, P6) forms.
must only panic explicitly

import ./picture { Full, Length, Picture, Unreadable }

const digits = ascii_set("0123456789")
const line_ends = ascii_set("\r\n")

pub fn is_netpbm(file: [u8]) -> Bool { file is ['P', '2' | '3' | '5' | '6', ..] }

// `end` is where the digits of its last number, the maximum, end.
type Header { width: Length, height: Length, channels: Channels, full: Full, end: Size }
type Channels = Int where it is 1 | 3

pub fn decode(file: [u8]) -> Picture fails Unreadable {
  require is_netpbm(file)

  Header { width, height, channels, full, end } = read_header(file)
  body = file[end..]

  // Every sample takes at least a byte, so a false header can't ask for much memory.
  if width * height > body.size / channels { fail :truncated }
  count = width * height * channels
  samples = if file[1] is '2' | '3' {
    text_samples(body, count, full)
  } else {
    binary_samples(body, count, full)
  }

  if channels == 3 { return Picture { width, height, samples } }
  Picture.painted(width, height, (x, y) => [samples[y * width + x]; 3])
}

fn read_header(file: [u8]) -> Header fails Unreadable {
  require is_netpbm(file)
  claim if succeeds { result.end <= file.size }

  var at = 2
  width = Length.of(read_number(file, edit at)) else fail :damaged("width")
  height = Length.of(read_number(file, edit at)) else fail :damaged("height")
  full = Full.of(read_number(file, edit at)) else fail :damaged("maximum sample")
  Header { width, height, channels: if file[1] is '3' | '6' { 3 } else { 1 }, full, end: at }
}

fn text_samples(body: [u8], count: Size, full: Full) -> List<u8> fails Unreadable {
  claim if succeeds { result.size == count }

  var samples = List<u8>(), at = 0
  for _ in 0..count { samples.push(scaled(read_number(body, edit at), full)) }
  check_end(body[after_blanks(body, at)..])
  samples
}

fn binary_samples(body: [u8], count: Size, full: Full) -> List<u8> fails Unreadable {
  claim if succeeds { result.size == count }

  blank = blank_before_samples(body)
  end = blank + 1 + count * sample_size(full)
  samples = unpacked(body.slice(blank + 1, end) else fail :truncated, count, full)
  check_binary_end(body[end..], follows_cr_lf: body[blank..].starts_with("\r\n"))
  samples
}

// Returns where the one blank is that ends a binary header. Comments may come before it, and each
// includes its line end.
fn blank_before_samples(body: [u8]) -> Size fails Unreadable {
  claim if succeeds { result < body.size }

  var at = 0
  while body.get(at) == '#' {
    at += 1 + (body[at..].find_in(line_ends) else fail :truncated)
  }

  blank = body.get(at) else fail :truncated
  if not blank.is_space() { fail :damaged("header") }
  at
}

// If the header ends in CR LF, the LF is read as the first sample, which shifts them all. The last
// is then left over, so nothing may follow, even if it looks like a blank.
fn check_binary_end(rest: [u8], follows_cr_lf: Bool) fails Unreadable {
  if follows_cr_lf and not rest.is_empty() { fail :damaged("length") }
  check_end(rest.trim_start())
}

// Only another picture may follow. Anything else means that the header's size isn't the samples'.
fn check_end(rest: [u8]) fails Unreadable {
  if not (rest.is_empty() or is_netpbm(rest)) { fail :damaged("length") }
}

fn sample_size(full: Full) -> Int {
  if full > 255 { 2 } else { 1 }
}

fn unpacked(bytes: [u8], count: Size, full: Full) -> List<u8> fails Unreadable {
  require bytes.size == count * sample_size(full)
  claim if succeeds { result.size == count }

  if full == 255 { return copy bytes }
  if sample_size(full) == 1 { return bytes.map(byte => scaled(byte, full)) }
  List.filled_by(count, at => scaled(bytes.load_be16(2 * at), full))
}

fn scaled(sample: Int, full: Full) -> u8 fails Unreadable {
  require sample >= 0

  if sample > full { fail :damaged("sample") }
  picture.to_byte(sample, full)
}

// Reads the next number, after any spaces and comments.
fn read_number(file: [u8], edit at: Int) -> Int fails Unreadable {
  require 0 <= at <= file.size
  claim if succeeds { 0 <= at <= file.size and result >= 0 }

  start = after_blanks(file, at)
  if start == file.size { fail :truncated }
  at = file.skip(start, digits)
  file[start..at].to_int() else fail :damaged("number")
}

// Returns where any spaces and comments end.
fn after_blanks(file: [u8], start: Size) -> Size {
  require start <= file.size
  claim result <= file.size

  var at = start
  while at < file.size {
    if file[at] == '#' {
      at += file[at..].find_in_or_end(line_ends)
    } else if file[at].is_space() {
      at += 1
    } else {
      break
    }
  }

  at
}
