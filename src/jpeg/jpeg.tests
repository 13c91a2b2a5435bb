import random
import ../picture { Picture }
import ../sampler
import ./edits { cut_at_tables, ending_with, resized, starting_with, torn }
import ./writer { Pass, segment }

fn decode(file: [u8]) -> Picture { open(copy file).picture() }

// Go's encoder made this from the formula that's below.
const gradient: [u8] = embed "../../test/pictures/gradient.jpg"

test "another program's file gives the picture that it was made from" {
  decoded = decode(gradient)
  expect decoded.width == 20 and decoded.height == 18
  for y in 0..18 {
    for x in 0..20 {
      for channel, expected in [40 + 6 * x, 200 - 5 * y, 90 + 2 * x + 2 * y] {
        // The file has one color for four pixels, whose reds are 6 apart.
        expect (decoded.pixel(x, y)[channel] - expected).abs() <= 6
      }
    }
  }
}

// Each component's sampling is a byte, as in the file.
fn random_frame(samplings: [u8], seed: Int, width: u8 = 20, height: u8 = 17) -> Frame {
  var header: List<u8> = [8, 0, height, 0, width, u8(samplings.size)]
  for at, sampling in samplings { header.extend([u8(at + 1), sampling, 0]) }
  var frame = Frame.read(header, 1000), rng = random.new(seed)
  frame.make_blocks()
  for edit component in frame.components {
    component.steps = [1; 64]
    for edit block in component.blocks {
      block[0] = i16(rng.below(800) - 400)
      for _ in 0..rng.below(3) * rng.below(6) { block[1 + rng.below(63)] = i16(rng.below(80) - 40) }
    }
  }

  frame
}

table Layout   | samplings: List<u8> {
  gray         | [0x11]
  doubled_gray | [0x22]
  full_color   | [0x11, 0x11, 0x11]
  half_color   | [0x22, 0x11, 0x11]
  uneven       | [0x31, 0x12, 0x11]
}

fn all_of(frame: Frame) -> List<Int> { List.filled_by(frame.components.size, at => at) }

test "a frame reads back, in one scan or several, with restarts or without" {
  frame = random_frame(each(Layout.all).samplings, 1)
  together: List<Pass> = [Pass { components: all_of(frame) }]
  apart = all_of(frame).map(at => Pass { components: [at] })
  file = writer.file_of(frame, each(together, apart), each(0, 1, 4))
  expect decode(file) == frame.picture(false)
}

fn progressive_file(frame: Frame, restart_interval: u16) -> List<u8> {
  var passes: List<Pass> = [Pass { components: all_of(frame), last: 0, lowest_bit: 1 }]
  for at in all_of(frame) {
    passes.extend([
      Pass { components: [at], first: 1, last: 5, lowest_bit: 2 },
      Pass { components: [at], first: 6, lowest_bit: 2 },
      Pass { components: [at], first: 1, previous_bit: 2, lowest_bit: 1 },
      Pass { components: [at], first: 1, previous_bit: 1 },
      Pass { components: [at], last: 0, previous_bit: 1 },
    ])
  }

  writer.file_of(frame, passes, restart_interval)
}

test "a frame reads back from progressive scans" {
  frame = random_frame(each(Layout.all).samplings, each(4, 5))
  expect decode(progressive_file(frame, each(0, 4))) == frame.picture(false)
}

test "a progressive scan that skips a bit or leaves the block is refused" {
  frame = random_frame(Layout.gray.samplings, 6)
  start = Pass { components: [0], last: 0, lowest_bit: 2 }
  expect decode(
    writer.file_of(frame, [start, Pass { ..start, previous_bit: 1, lowest_bit: 0 }], 0)
  ) fails :damaged("order of scans")

  var file = writer.file_of(frame, [start], 0)
  header = edits.first_scan(file)
  file[header + 7..header + 9].copy_from([1, 64])
  expect decode(file) fails :damaged("scan")
}

test "an Adobe segment can say that the components are red, green and blue" {
  frame = random_frame(Layout.full_color.samplings, 2)
  file = writer.file_of(frame, [Pass { components: all_of(frame) }], 0)
  expect decode(starting_with(file, adobe_segment(0))) == frame.picture(true)
}

fn jfif() -> List<u8> {
  segment(0xE0, concat(["JFIF", [u8(0), 1, 1, 0, 0, 1, 0, 1, 0, 0]]))
}

fn adobe_segment(transform: u8) -> List<u8> {
  segment(0xEE, concat(["Adobe", [u8(0), 100, 0, 0, 0, 0, transform]]))
}

test "a JFIF file keeps its colors if an Adobe segment is left in it" {
  file = starting_with(gradient, jfif() + adobe_segment(0))
  expect decode(file).pixel(0, 0) == decode(gradient).pixel(0, 0)
}

// Each row is what libjpeg makes of those signs.
table is_shown_as_rgb(has_jfif: Bool, transform: u8?, is_named_rgb: Bool) -> Bool {
  false | some(0) | _    => true
  false | none    | true => true
  _     | _       | _    => false
}

test "every mix of signs gives the colors that other programs show, in both readers" {
  (has_jfif, is_named_rgb) = (each(false, true), each(false, true))
  transform: u8? = each(none, some(u8(0)), some(u8(1)))
  var frame = random_frame(Layout.full_color.samplings, 2, 8, 8), signs = List<List<u8>>()
  if is_named_rgb {
    for at, edit component in frame.components { component.id = "RGB"[at] }
  }

  if has_jfif { signs.push(jfif()) }
  if transform is some(code) { signs.push(adobe_segment(code)) }
  if each(false, true) { signs.reverse() }
  file = writer.file_of(frame, [Pass { components: all_of(frame) }], 0)
  opened = open(starting_with(file, signs.join([])))
  expected = frame.picture(is_shown_as_rgb(has_jfif, transform, is_named_rgb))
  expect opened.picture() == expected
  quick = opened.quick_mosaic(opened.grid(1), 1)
  expect quick is none or quick == sampler.mosaic_of(expected, 1)
}

test "a photograph that was taken sideways is turned upright" {
  said = segment(0xE1, concat(["Exif", [u8(0), 0], exif.tiff_of(6)]))
  segments = said + segment(0xE1, "other metadata")
  turned = decode(starting_with(gradient, segments))
  expect turned.width == 18 and turned.pixel(17, 0) == decode(gradient).pixel(0, 0)
}

test "a component that's missing or is sent twice is refused" {
  frame = random_frame(Layout.full_color.samplings, 3)
  pass = Pass { components: [0, 1] }
  expect decode(writer.file_of(frame, [pass], 0)) fails :truncated
  expect decode(writer.file_of(frame, [pass, pass], 0)) fails :damaged("order of scans")
}

test "a file that's cut short anywhere is refused" {
  for size in 2..gradient.size { expect decode(gradient[..size]) fails :truncated }
  expect decode(torn(gradient, 10)) fails :truncated
}

test "a picture whose height has lost a bit isn't drawn as its top half" {
  file = writer.file_of(random_frame([0x11], 10, 64, 96), [Pass { components: [0] }], 0)
  expect decode(resized(file, 64, 32)) fails :damaged("length of a scan")
}

test "other codings are named as unsupported" {
  expect decode(concat([gradient[..2], segment(0xC9, [])])) fails :unsupported(_)
}

test "no changed byte makes it panic, or makes the readers disagree" (
  position: u16,
  byte: u8,
  is_progressive: Bool,
) {
  var file = if is_progressive {
    progressive_file(random_frame([0x11], 7), 2)
  } else {
    copy gradient
  }

  file[2 + position % (file.size - 2)] = byte
  opened = open(file) catch _ { return }
  quick = opened.quick_mosaic(opened.grid(1), 2)
  expected = opened.picture() catch _ {
    expect quick is none
    return
  }

  expect quick is none or quick == sampler.mosaic_of(expected, 1)
}

test "of two faults, the one that comes first in the file is reported" {
  frame = random_frame(Layout.gray.samplings, 8)
  var file = writer.file_of(frame, [Pass { components: [0] }], 0)
  header = edits.first_scan(file)
  file[header + 10] = 0xF0
  file.replace_range(file.size - 3, file.size, segment(0xC9, []))
  expect decode(file) fails :damaged("Huffman code")
}

// Fails if the quick reader gives up, too.
fn expect_same_patches(take opened: Jpeg, edit rng: random.Rng) {
  opened.orientation = 1 + rng.below(8)
  width = 1 + rng.below(5)
  expect opened.quick_mosaic(opened.grid(width), 1 + rng.below(5))
    == sampler.mosaic_of(opened.picture(), width)
}

fn usual_frame(edit rng: random.Rng) -> Frame {
  light = u8(0x11 + 16 * rng.below(3) + rng.below(3))
  samplings: List<u8> = if rng.below(4) == 0 { [light] } else { [light, 0x11, 0x11] }
  width = u8(8 + rng.below(1 << rng.below(9)) % 248)
  random_frame(samplings, rng.below(1000), width, u8(8 + rng.below(40)))
}

test "the quick reader gives the plain one's patches for a sequential file" (seed: u16) {
  set_time_limit(120s)
  var rng = random.new(seed)
  frame = usual_frame(edit rng)
  restart_interval = u16(rng.below(2) * rng.below(30))
  file = writer.file_of(frame, [Pass { components: all_of(frame) }], restart_interval)
  expect_same_patches(open(file), edit rng)
  expect_same_patches(open(copy gradient), edit rng)
}

test "marks are right whether or not the pieces' guesses are" {
  frame = random_frame(Layout.half_color.samplings, 9, 64, 128)
  file = writer.file_of(frame, [Pass { components: all_of(frame) }], 0)
  opened = open(each(file, copy gradient))
  grid = opened.grid(4)
  painter = Painter.new(opened.frame, grid) else panic("an unusual frame")
  bands = sequential.bands(opened.file, opened.scans[0], painter, 4, each(1, 16, 500))
  expect grid.mosaic(bands else panic("it gave up")) == sampler.mosaic_of(opened.picture(), 4)
}

test "the quick reader gives the plain one's patches for a progressive file" (seed: u16) {
  set_time_limit(120s)
  var rng = random.new(seed)
  var frame = usual_frame(edit rng)

  // Full blocks have long runs of refining bits.
  for edit value in frame.components[0].blocks[0] { value = i16(4 * rng.below(9) + 7) }
  frame.components[0].blocks[0][1 + rng.below(63)] = 1
  expect_same_patches(open(progressive_file(frame, u16(rng.below(2) * rng.below(30)))), edit rng)
}

// It's sequential or progressive, in any layout, with restarts or without.
fn any_file(width: u8, height: u8, edit rng: random.Rng) -> List<u8> {
  layout = Layout.all[rng.below(Layout.all.size)]
  frame = random_frame(layout.samplings, rng.below(1000), width, height)
  restart_interval = u16(rng.below(2) * rng.below(9))
  if rng.below(2) == 0 { return progressive_file(frame, restart_interval) }
  writer.file_of(frame, [Pass { components: all_of(frame) }], restart_interval)
}

fn expect_refused(take file: List<u8>, jobs: Int) {
  opened = open(file)
  expect opened.picture() fails _
  expect opened.quick_mosaic(opened.grid(3), jobs) is none
}

test "neither reader draws a picture that's much smaller than its scans" (seed: u16) {
  set_time_limit(120s)
  var rng = random.new(seed)
  (width, height) = if rng.below(2) == 0 {
    (1 + rng.below(24), 64)
  } else {
    (72, 1 + rng.below(24))
  }

  expect_refused(resized(any_file(72, 64, edit rng), u16(width), u16(height)), 1 + rng.below(4))
}

test "any interval may end in a few stray bytes and then zeros, but in nothing more" (seed: u16) {
  set_time_limit(120s)
  var rng = random.new(seed)
  file = any_file(u8(8 + rng.below(30)), u8(8 + rng.below(30)), edit rng)
  first_scan = edits.first_scan(file)
  ends = List
    .filled_by(file.size - 1, at => at)
    .filter(
      at => at > first_scan and file[at] == 0xFF and file[at - 1] != 0xFF and file[at + 1] != 0
    )

  end = ends[rng.below(ends.size)]
  strays = List.filled_by(33, _ => u8(1 + rng.below(254)))
  zeros = List.filled(rng.below(99), u8(0))
  expect_refused(concat([file[..end], strays, zeros, file[end..]]), 1 + rng.below(4))

  (sound, padded) = (open(file), open(concat([file[..end], strays[1..], zeros, file[end..]])))
  expect padded.picture() == sound.picture()
  expect padded.quick_mosaic(padded.grid(3), 2) == sound.quick_mosaic(sound.grid(3), 2)
}

test "any file with no Huffman table before its first scan is unsupported" (seed: u16) {
  set_time_limit(120s)
  var rng = random.new(seed)
  file = any_file(u8(1 + rng.below(20)), u8(1 + rng.below(20)), edit rng)
  (before, tables, after) = cut_at_tables(file)
  for changed in [
    concat([before, after]),
    concat([before, segment(0xC4, []), after]),
    ending_with(concat([before, after]), segment(0xC4, tables)),
  ] {
    expect decode(changed) fails :unsupported(form) and form.contains("Huffman tables")
  }
}

test "any file whose header has a height of 0 is unsupported" (seed: u16, width: u16) {
  set_time_limit(120s)
  var rng = random.new(seed)
  file = any_file(u8(1 + rng.below(20)), u8(1 + rng.below(20)), edit rng)
  expect decode(resized(file, width, 0)) fails :unsupported(form) and form.contains("height")
}

test "other trouble with any file's tables or size is damage" (seed: u16) {
  set_time_limit(120s)
  var rng = random.new(seed)
  file = any_file(u8(1 + rng.below(20)), u8(1 + rng.below(20)), edit rng)
  (before, tables, after) = cut_at_tables(file)
  (dc, ac) = (tables[..tables.size / 2], tables[tables.size / 2..])
  unused = concat([[u8(1)], dc[1..]])
  for body in [copy dc, copy ac, unused, copy dc[..1 + rng.below(dc.size - 1)]] {
    expect decode(concat([before, segment(0xC4, body), after])) fails :damaged("Huffman table")
  }

  expect decode(resized(file, 0, 8)) fails :damaged("width")
}
