import random
import ../exif { tiff_of }

fn decode(file: [u8]) -> Picture { open(file).picture() }

fn chunk(name: Str, body: [u8]) -> List<u8> {
  named = concat([name, body])
  concat([u32(body.size).be_bytes(), named, crc.crc32(0, named).be_bytes()])
}

data Sample {
  width: u32,
  height: u32 = 1,
  depth: u8 = 8,
  color_type: u8 = 0,
  interlace: u8 = 0,
  extra_chunks: List<u8> = [],
  lines: List<u8>,  // Each begins with its filter.
  late_chunks: List<u8> = [],
}

fn Sample.file(self) -> List<u8> { @file_with(gzip.compress(@lines, format: :zlib)) }

fn Sample.file_with(self, compressed: [u8]) -> List<u8> {
  header = concat([@width.be_bytes(), @height.be_bytes(), [@depth, @color_type, 0, 0, @interlace]])
  concat([
    signature,
    chunk("IHDR", header),
    @extra_chunks,
    chunk("IDAT", compressed[..3]),
    chunk("IDAT", compressed[3..]),
    @late_chunks,
    chunk("IEND", []),
  ])
}

fn Sample.samples(self) -> List<u8> { decode(@file()).samples }

fn Sample.grays(self) -> List<u8> { @samples().chunks(3).map(pixel => pixel[0]) }

test "every depth of gray" {
  expect Sample { width: 3, depth: 1, lines: [0, 0b1010_0000] }.grays() == [255, 0, 255]
  expect Sample { width: 3, depth: 2, lines: [0, 0b01_10_11_00] }.grays() == [85, 170, 255]
  expect Sample { width: 3, depth: 4, lines: [0, 0x1F, 0x20] }.grays() == [17, 255, 34]
  expect Sample { width: 2, depth: 16, lines: [0, 0x40, 0xFF, 1, 1] }.grays() == [65, 1]
}

test "every color type, with what's clear shown as white" {
  expect Sample { width: 1, color_type: 2, lines: [0, 1, 2, 3] }.samples() == [1, 2, 3]
  expect Sample { width: 2, color_type: 4, lines: [0, 9, 255, 9, 0] }.grays() == [9, 255]
  expect Sample { width: 1, color_type: 6, lines: [0, 0, 255, 55, 51] }.samples() == [204, 255, 215]

  palette = chunk("PLTE", [1, 2, 3, 4, 5, 6]) + chunk("tRNS", [0])
  expect Sample { width: 2, color_type: 3, extra_chunks: palette, lines: [0, 1, 0] }.samples()
    == [4, 5, 6, 255, 255, 255]

  key = chunk("tRNS", [0, 1, 0, 2, 0, 3])
  expect Sample {
    width: 2,
    color_type: 2,
    extra_chunks: key,
    lines: [0, 1, 2, 3, 1, 2, 4],
  }.samples() == [255, 255, 255, 1, 2, 4]
}

test "at every depth, a pixel is clear just if it has the clear color's low bits" (key: u16) {
  (depth, channels) = each((1, 1), (2, 1), (4, 1), (8, 1), (16, 1), (8, 3), (16, 3))
  (value, flipped) = (Int(key) % (1 << depth), each(0, 1))
  stored = copy u16((value ^ flipped) << (16 - depth)).be_bytes()[..depth.ceil_div(8)]
  shown = Sample {
    width: 1,
    depth: u8(depth),
    color_type: u8(channels - 1),
    extra_chunks: chunk("tRNS", List.filled(channels, copy key.be_bytes()[..]).join([])),
    lines: [u8(0)] + List.filled(channels, stored).join([]),
  }.grays()

  expect shown == [if flipped == 0 { 255 } else { picture.to_byte(value ^ 1, (1 << depth) - 1) }]
}

test "a clear color's bits above the depth are ignored" {
  key = chunk("tRNS", [0xFF, 5])
  expect Sample { width: 2, extra_chunks: key, lines: [0, 5, 6] }.grays() == [255, 6]
}

test "every filter, worked by hand" {
  for (filter, expected) in [
    (0, [5, 250]),
    (1, [5, 255]),
    (2, [15, 14]),
    (3, [10, 9]),
    (4, [15, 14]),
  ] {
    grays = Sample { width: 2, height: 2, lines: [0, 10, 20, u8(filter), 5, 250] }.grays()
    expect grays[2..].map(gray => Int(gray)) == expected[..]
  }

  expect paeth(10, 30, 20) == 20 and paeth(30, 21, 20) == 30 and paeth(10, 40, 20) == 40
}

test "an interlaced picture's passes go to their places" {
  lines: List<u8> = [0, 1, 0, 3, 0, 7, 9, 0, 2, 0, 8, 0, 4, 5, 6]
  expect Sample { width: 3, height: 3, interlace: 1, lines }.grays() == [1, 2, 3, 4, 5, 6, 7, 8, 9]
}

test "any picture is turned upright by Exif data that's before or after its pixels" {
  stored = each(
    Sample { width: 3, height: 2, lines: [0, 1, 2, 3, 0, 4, 5, 6] },
    Sample { width: 3, height: 2, interlace: 1, lines: [0, 1, 0, 3, 0, 2, 0, 4, 5, 6] },
  )

  for orientation in 1..=8 {
    said = chunk("eXIf", tiff_of(orientation))
    for turned in [
      Sample { ..stored, extra_chunks: said },
      Sample { ..stored, late_chunks: said },
    ] {
      (opened, upright) =
        (open(turned.file()), exif.turn_upright(decode(stored.file()), orientation))
      expect opened.picture() == upright
      expect opened.grid(1).size() == (upright.width, upright.height)
    }
  }
}

test "as in a JPEG, the last orientation counts, and damaged Exif data says nothing" {
  mirrored = Sample { width: 2, extra_chunks: chunk("eXIf", tiff_of(2)), lines: [0, 1, 2] }
  expect Sample { ..mirrored, late_chunks: chunk("eXIf", tiff_of(1)) }.grays() == [1, 2]
  for damaged in [tiff_of(0), tiff_of(9), copy tiff_of(1)[..18], []] {
    expect Sample { ..mirrored, late_chunks: chunk("eXIf", damaged) }.grays() == [2, 1]
  }
}

test "a file that's cut short or has a changed byte is refused" {
  file = Sample { width: 2, lines: [0, 1, 2] }.file()
  for at in signature.size..file.size {
    expect decode(file[..at]) fails :truncated
    var changed = copy file
    changed[at] ^= 1
    expect decode(changed) fails _
  }
}

test "a file that makes no sense is refused" {
  expect Sample { width: 0, lines: [0] }.samples() fails :damaged("width")
  expect Sample { width: 1, depth: 3, lines: [0, 0] }.samples() fails :damaged("depth")
  expect Sample { width: 1, lines: [5, 0] }.samples() fails :damaged("filter")
  expect Sample { width: 1, color_type: 3, lines: [0, 0] }.samples() fails :damaged("palette")
  expect Sample { width: 1, lines: [0, 0, 0] }.samples() fails :damaged("compressed data")
  expect Sample {
    width: 1,
    extra_chunks: chunk("NEWS", []),
    lines: [0, 0],
  }.samples() fails :unsupported(_)

  huge = each(u32(100_000), 0x7FFF_FFFF)
  expect Sample {
    width: huge,
    height: huge,
    depth: 16,
    color_type: 6,
    lines: [0],
  }.samples() fails :truncated
}

test "no file with good checksums makes it panic" (sample: Sample) {
  _ = sample.samples() catch _ { return }
}

fn expect_agreement(opened: Png, width: Width, windows: Int, parcel_size: Int) {
  quick = opened.quick_mosaic(opened.grid(width), windows, parcel_size)
  expected = opened.picture() catch _ {
    expect quick is none
    return
  }

  expect quick
    == if opened.header.is_interlaced { none } else { sampler.mosaic_of(expected, width) }
}

// Filters a picture of runs, many of which are like the line above, as a map's are.
fn random_lines(header: Header, largest: Int, edit rng: random.Rng) -> List<u8> {
  (size, step) = (header.line_size(header.width), header.pixel_size())
  var lines = List<u8>(), above = List.filled(size, u8(0))
  for _ in 0..header.height {
    var line = List<u8>()
    while line.size < size {
      (kind, pixel) = (rng.below(3), List.filled_by(step, _ => u8(min(rng.below(400), largest))))
      for _ in 0..min(1 + rng.below(1 << rng.below(7)), (size - line.size) / step) {
        line.extend(if kind == 0 { above[line.size..][..step] } else { pixel })
      }
    }

    filter = rng.below(5)
    lines.push(u8(filter))
    for at, byte in line {
      (left, up, corner) = (line.get(at - step) else 0, above[at], above.get(at - step) else 0)
      lines.push(byte -% [0, left, up, u8((Int(left) + up) / 2), paeth(left, up, corner)][filter])
    }

    above = line
  }

  lines
}

test "the quick reader gives the plain one's patches, or neither reads the file" (seed: u16) {
  set_time_limit(120s)
  var rng = random.new(seed)
  kind = Kind.all[rng.below(5)]
  depth = (1 << rng.below(6)).clamp(
    kind.min_depth,
    kind.max_depth - 8 * rng.below(2) * Int(kind.max_depth == 16),
  )
  (width, height) = (4 + rng.below(1 << rng.below(9)), 1 + rng.below(12))
  largest = if rng.below(2) == 0 { 255 } else { rng.below(256) }
  palette = List.filled_by(3 * (largest + rng.below(8).sign()), _ => u8(rng.below(256)))
  clear = List.filled_by(2 * rng.below(2) * kind.channels, at => u8(at % 2 * largest))
  file = Sample {
    width: u32(width),
    height: u32(height),
    depth: u8(depth),
    color_type: kind.code,
    extra_chunks: chunk("PLTE", palette) + chunk("tRNS", clear),
    lines: random_lines(
      Header { width, height, depth, kind, is_interlaced: false },
      largest,
      edit rng,
    ),
    late_chunks: chunk("eXIf", tiff_of(1 + rng.below(8))),
  }.file()

  expect_agreement(open(file), 1 + rng.below(min(width, 12)), 1 + rng.below(3), 1 << rng.below(12))
}

test "the quick reader leaves a bad filter, and too few or too many bytes, to the plain one" {
  lines: List<u8> = each([u8(5), 0][..], [u8(0)][..], [u8(0), 0, 0][..])
  file = Sample { width: 1, lines }.file()
  expect open(file).quick_mosaic(open(file).grid(1), 1) is none
}

test "both readers ignore what follows the compressed stream, but not its checksum" (
  grays: [u8; 5],
  spare: List<u8>,
  flipped: u8,
) {
  sound = Sample { width: 5, lines: concat([[u8(0)], grays]) }
  stream = gzip.compress(sound.lines, format: :zlib, level: each(gzip.Level.all))

  // What follows may even be another stream, or the checksum that a damaged one should have had.
  after = each(spare, stream, copy stream[stream.size - 4..])
  opened = open(sound.file_with(stream + after))
  expect opened.picture() == decode(sound.file())
  expect_agreement(opened, 2, 1, 64)

  var changed = copy stream
  changed[stream.size - 1 - flipped / 8 % 4] ^= u8(1) << (flipped % 8)
  damaged = open(sound.file_with(changed + after))
  expect damaged.picture() fails :damaged("compressed data")
  expect_agreement(damaged, 2, 1, 64)
}

test "spare bytes don't make up for missing pixels, and their chunk needs its checksum" {
  half = Sample { width: 1, height: 2, lines: [0, 7] }
  stream = gzip.compress(half.lines, format: :zlib)
  opened = open(half.file_with(stream + stream))
  expect opened.picture() fails :truncated
  expect_agreement(opened, 1, 1, 64)

  var spare = chunk("IDAT", [0])
  expect Sample { ..half, height: 1, late_chunks: spare }.grays() == [7]
  spare[8] = 1
  expect Sample { ..half, height: 1, late_chunks: spare }.grays() fails :damaged("checksum")
}
