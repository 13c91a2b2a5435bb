import random

fn inflated(stream: [u8], size: Size, parcel_size: Int) -> List<u8> fails Doubt {
  var inflater = Inflater.new(stream), buffer = List<u8>(), bytes = List<u8>()
  for start in 0..size by parcel_size {
    count = min(parcel_size, size - start)
    inflater.next(stream, count, start + count == size, edit buffer)
    bytes.extend(buffer[history..history + count])
  }

  bytes
}

// Runs, copies from near and far, and bytes of which some are rare enough to get long codes.
fn random_bytes(size: Int, edit rng: random.Rng) -> List<u8> {
  var bytes: List<u8> = [0]
  copies = rng.below(4)
  while bytes.size < size {
    if rng.below(20) < copies {
      reach = 1 + rng.below(min(bytes.size, 1 << rng.below(16)))
      for _ in 0..rng.below(1 << rng.below(10)) { bytes.push(bytes[bytes.size - reach]) }
    } else {
      bytes.push(u8(rng.below(1 << rng.below(9))))
    }
  }

  bytes
}

test "it gives back what was compressed, in parcels of any size" (seed: u16) {
  set_time_limit(120s)
  var rng = random.new(seed)
  bytes = random_bytes(1 << rng.below(17), edit rng)
  stream = gzip.compress(bytes, format: :zlib, level: gzip.Level.all[rng.below(4)])
  expect inflated(stream, bytes.size, 1 + bytes.size / (1 + rng.below(20))) == bytes
  expect inflated(stream, bytes.size + 1, bytes.size) fails Doubt {}
  if bytes.size > 1 {
    expect inflated(stream, bytes.size - 1, bytes.size) fails Doubt {}
  }
}

test "it accepts no stream that gzip refuses" {
  set_time_limit(120s)
  var rng = random.new(each(0..4))
  bytes = random_bytes(300, edit rng)
  stream = gzip.compress(bytes, format: :zlib)
  expect inflated(concat([stream, [u8(0)]]), bytes.size, 1000) == bytes
  for at in 0..stream.size {
    expect inflated(stream[..at], bytes.size, 1000) fails Doubt {}
    var changed = copy stream
    changed[at] ^= u8(1 << rng.below(8))
    quick = inflated(changed, bytes.size, 1000) catch _ { continue }
    expect gzip.decompress(
      changed,
      max_output: bytes.size,
      format: :zlib,
      allow_trailing_data: true,
    ) == quick
  }
}

// Its literal codes are 0 for the byte 0, and 1 for the block's end.
fn stream_with_distance_codes(distance_length: Int) -> List<u8> {
  var writer = low_bits.Writer.new()
  for (value, count) in [(0x0178, 16), (0b101, 3), (0, 5), (0, 5), (14, 4)] {
    writer.put(value, count)
  }

  for symbol in length_order[..18] { writer.put(Int(symbol < 2), 3) }
  for symbol in 0..257 { writer.put(Int(symbol is 0 | 256), 1) }
  writer.put(distance_length, 1)
  writer.put(0b100, 3)
  concat([writer.finish(), gzip.adler32([0, 0]).be_bytes()])
}

test "like gzip, it accepts a block with one distance code or none" {
  stream = stream_with_distance_codes(each(0, 1))
  expect inflated(stream, 2, 2) == [0, 0]
  expect gzip.decompress(stream, max_output: 2, format: :zlib) == [0, 0]
}
