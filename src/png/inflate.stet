// Decompresses a zlib stream a parcel at a time, which std's gzip doesn't do.
//
// It only says whether a stream is faultless, and leaves the rest to gzip, which says what's wrong.
must only panic explicitly

import gzip
import cursor/low_bits
import ./vectors

pub data Doubt {}

// A parcel's bytes come after this many earlier ones, which its matches may copy.
pub const history = 32 * 1024

// The last match may run past a parcel's end, and is written in whole vectors.
const max_match = 258
const overshoot = max_match + vectors.width

const max_code_length = 15
const quick_bits = 10

type Kind = invalid | literal | range | end_of_block
type CodeLength = u8 where it <= max_code_length

// A range's number is its base plus some more bits. A length of 0 means a code that's not quick.
type Entry {
  kind: Kind = :invalid,
  length: CodeLength = 0,
  extra_bits: CodeLength = 0,
  base: u32 = 0,
} where if kind is :range { base > 0 } else { base < 256 }

// Whether it asks for no more bytes than there's room for after a parcel's end.
fn Entry.is_short(self) -> Bool { Int(@base) + (1 << @extra_bits) - 1 <= max_match }

// What each alphabet's symbols mean.
const literal_meanings = List.filled_by(288, literal_or_length)
const distance_meanings = List.filled_by(32, distance)
const length_meanings = List.filled_by(19, literal_or_length)
const are_literals_short: Bool = literal_meanings.all(meaning => meaning.is_short())

fn literal_or_length(symbol: Int) -> Entry {
  match symbol {
    0..=255 => Entry { kind: :literal, base: u32(symbol) }
    256 => Entry { kind: :end_of_block }
    257..=284 => range(symbol - 257, 4, 3)
    285 => Entry { kind: :range, base: max_match }
    else => Entry {}
  }
}

fn distance(symbol: Int) -> Entry {
  require 0 <= symbol

  if symbol < 30 { range(symbol, 2, 1) } else { Entry {} }
}

// Ranges come in groups, and those of each group after the second are twice as wide as the last.
fn range(number: Int, group: Int, least: Int) -> Entry {
  require 0 <= number < 30, group is 2 | 4, 1 <= least <= 3

  extra_bits = max(number / group - 1, 0)
  base = if number < group { number } else { (group + number % group) << extra_bits }
  Entry { kind: :range, extra_bits: CodeLength(extra_bits), base: u32(least + base) }
}

type Codes {
  quick: [Entry; 1 << quick_bits] = [Entry {}; 1 << quick_bits],  // By the next bits.
  ends: [Size; max_code_length + 1] = [0; max_code_length + 1],   // By length, in `entries`.
  entries: List<Entry> = [],                                      // In the order of their codes.
}
  claim every length in 1..=max_code_length { @ends[length - 1] <= @ends[length] <= @entries.size }

spec fn Codes.are_short(self) -> Bool {
  (every entry in @quick { entry.is_short() }) and every entry in @entries { entry.is_short() }
}

// The codes have to use up every series of bits, unless there's at most one, of one bit.
fn Codes.of(lengths: [u8], meanings: [Entry]) -> Codes fails Doubt {
  require lengths.size <= meanings.size
  spec are_short = meanings.all(meaning => meaning.is_short())
  claim if succeeds and are_short { result.are_short() }

  var quick = [Entry {}; 1 << quick_bits], ends = [Size(0); max_code_length + 1]
  var entries = List<Entry>(), code = 0
  for length in 1..max_code_length + 1 {
    invariant 0 <= code <= 1 << (length - 1) and ends[length - 1] <= entries.size
    invariant every done in 1..length { ends[done - 1] <= ends[done] <= entries.size }
    invariant if are_short {
      (every entry in quick { entry.is_short() }) and every entry in entries { entry.is_short() }
    }

    code *= 2
    for symbol, symbol_length in lengths {
      if symbol_length != length { continue }
      if code == 1 << length { fail Doubt {} }
      entry = Entry { ..meanings[symbol], length: symbol_length }
      for at in Int(u16(code).reverse_bits() >> (16 - length))..1 << quick_bits by 1 << length {
        if length <= quick_bits { quick[at] = entry }
      }

      entries.push(entry)
      code += 1
    }

    ends[length] = entries.size
  }

  if code < 1 << max_code_length and entries.size > ends[1] { fail Doubt {} }
  Codes { quick, ends, entries }
}

inline fn Codes.lookup(self, bits: u64) -> Entry {
  claim if @are_short() { result.is_short() }

  entry = @quick[Int(bits % (1 << quick_bits))]
  if entry.length == 0 { @long_lookup(bits) } else { entry }
}

fn Codes.long_lookup(self, bits: u64) -> Entry {
  claim if @are_short() { result.is_short() }

  var rank = 0
  for length in 1..=max_code_length {
    rank = 2 * rank + Int((bits >> (length - 1)) & 1)
    count = @ends[length] - @ends[length - 1]
    if rank < count { return @entries[@ends[length - 1] + rank] }
    rank -= count
  }

  Entry {}
}

inline fn Entry.number(self, bits: u64) -> Int {
  @base + Int((bits >> @length) & ((u64(1) << @extra_bits) - 1))
}

type Block = finished | stored(bytes_left: Size) | coded

pub type Inflater {
  position: Size = 16,  // In bits.
  window: Size,         // How far back the header says that a match may reach.
  block: Block = :finished,
  is_last_block: Bool = false,
  literals: Codes = Codes {},
  distances: Codes = Codes {},
  recent: List<u8>,  // The history for the next parcel, and then any of that parcel's own bytes.
  filled: Size = 0,  // How much of that history the parcels so far have written.
  checksum: u32 = 1,
}
  claim history <= @recent.size <= history + max_match and @filled <= history
  claim @literals.are_short()

// Far more than a parcel should be, but little enough that its bits can be counted.
pub type OutputSize = Int where 0 <= it <= 1 << 40

pub fn Inflater.new(stream: [u8]) -> Inflater fails Doubt {
  header = stream.be16(0) else fail Doubt {}
  has_dictionary = header & 0x20 != 0
  if header & 0x8F00 != 0x0800 or header % 31 != 0 or has_dictionary { fail Doubt {} }
  Inflater { window: 256 << (header >> 12), recent: List.filled(history, 0) }
}

// Puts the next `size` bytes in the buffer, after `history`. The stream has to end with the last,
// and anything after its checksum is ignored.
pub fn Inflater.next(
  edit self,
  stream: [u8],
  size: OutputSize,
  is_last: Bool,
  edit buffer: List<u8>,
) fails Doubt {
  claim if succeeds { buffer.size >= history + size + overshoot }

  end = history + size
  buffer.grow_to(end + 1 + overshoot, 0)
  buffer[..@recent.size].copy_from(@recent)

  // Asking for a byte too many finds the stream's end.
  var at = @recent.size
  goal = end + Int(is_last)
  while at < goal and not (@block is :finished and @is_last_block) {
    invariant history <= at <= end + max_match

    if @position > 8 * stream.size { fail Doubt {} }
    match @block {
      :finished => @read_block_header(stream)
      :coded => at = @read_coded(stream, at, goal, edit buffer)
      :stored(bytes_left) => {
        count = min(bytes_left, goal - at)
        bytes = stream.slice(@position / 8, @position / 8 + count) else fail Doubt {}
        buffer[at..at + count].copy_from(bytes)
        (at, @position) = (at + count, @position + 8 * count)
        @block = if count == bytes_left { :finished } else { :stored(bytes_left - count) }
      }
    }
  }

  if at < end or @position > 8 * stream.size { fail Doubt {} }
  @checksum = gzip.adler32_update(@checksum, buffer[history..end])
  @filled = min(@filled + size, history)
  @recent.clear()
  @recent.extend(buffer[size..at])
  if is_last and (at > end or stream.be32(@position.ceil_div(8)) != @checksum) { fail Doubt {} }
}

fn Inflater.read_bits(edit self, stream: [u8], count: Int) -> Int {
  require 0 <= count <= 16, @position <= 1 << 55
  claim @position == old @position + count and 0 <= result < 1 << count

  bits = low_bits.peek_at(stream, @position)
  @position += count
  Int(bits % (u64(1) << count))
}

fn Inflater.read_block_header(edit self, stream: [u8]) fails Doubt {
  require @position <= 8 * stream.size

  @is_last_block = @read_bits(stream, 1) == 1
  kind = @read_bits(stream, 2)
  if kind == 3 { fail Doubt {} }
  if kind == 0 {
    @position = @position.round_up(8)
    size = @read_bits(stream, 16)
    if @read_bits(stream, 16) != 0xFFFF - size { fail Doubt {} }
    @block = :stored(size)
    return
  }

  (lengths, literal_count) = if kind == 1 {
    (copy fixed_lengths, 288)
  } else {
    @read_lengths(stream)
  }

  prove are_literals_short
  @literals = Codes.of(lengths[..literal_count], literal_meanings)
  @distances = Codes.of(lengths[literal_count..], distance_meanings)
  if @literals.entries.size < 2 or lengths[256] == 0 { fail Doubt {} }
  @block = :coded
}

const fixed_lengths = concat([[u8(8); 144], [u8(9); 112], [u8(7); 24], [u8(8); 8], [u8(5); 32]])
const length_order = [16, 17, 18, 0, 8, 7, 9, 6, 10, 5, 11, 4, 12, 3, 13, 2, 14, 1, 15]

// Returns the lengths of a block's codes, and how many of them aren't for distances.
fn Inflater.read_lengths(edit self, stream: [u8]) -> (List<u8>, Int) fails Doubt {
  require @position <= 8 * stream.size + 3
  claim if succeeds {
    257 <= result.1 <= 288 and result.1 <= result.0.size <= result.1 + 32
  }

  literal_count = 257 + @read_bits(stream, 5)
  distance_count = 1 + @read_bits(stream, 5)
  var own_lengths = [u8(0); 19]
  for symbol in length_order[..4 + @read_bits(stream, 4)] {
    own_lengths[symbol] = u8(@read_bits(stream, 3))
  }

  codes = Codes.of(own_lengths, length_meanings)
  if literal_count > 286 or distance_count > 30 or codes.entries.size < 2 { fail Doubt {} }

  var lengths = List<u8>()
  while lengths.size < literal_count + distance_count {
    entry = codes.lookup(low_bits.peek_at(stream, @position))
    @position += entry.length
    (count, length) = match entry.base {
      0..=15 => (1, u8(entry.base))
      16 => (3 + @read_bits(stream, 2), lengths.last() else fail Doubt {})
      17 => (3 + @read_bits(stream, 3), u8(0))
      else => (11 + @read_bits(stream, 7), u8(0))
    }

    lengths.grow_by(count, length)
  }

  if lengths.size > literal_count + distance_count { fail Doubt {} }
  (lengths, literal_count)
}

// Writes from `start` until the block ends or the goal is reached, and returns where it got to.
simd fn Inflater.read_coded(
  edit self,
  stream: [u8],
  start: Size,
  goal: Size,
  edit buffer: [u8],
) -> Size fails Doubt {
  require history <= start < goal <= 1 << 41,
    goal + overshoot <= buffer.size,
    @position <= 8 * stream.size
  claim if succeeds { start <= result < goal + max_match }

  var at = start, position = @position
  earliest = history - @filled

  // The next lookup uses what's left of the last bits, so that it needn't wait for a load.
  var entry = @literals.lookup(low_bits.peek_at(stream, position))
  while at < goal {
    invariant start <= at < goal + max_match and entry.is_short()
    invariant position <= @position + 64 * (at - start)

    var bits = low_bits.peek_at(stream, position)
    if entry.kind is :literal {
      // Three codes fit in the 57 bits that were peeked at.
      for _ in 0..2 {
        buffer[at] = u8(entry.base)
        (at, position, bits) = (at + 1, position + entry.length, bits >> entry.length)
        entry = @literals.lookup(bits)
        if entry.kind is not :literal { break }
      }

      continue
    }

    if entry.kind is not :range {
      if entry.kind is :invalid { fail Doubt {} }
      position += entry.length
      @block = :finished
      break
    }

    (size, size_bits) = (entry.number(bits), Int(entry.length) + entry.extra_bits)
    back = @distances.lookup(bits >> size_bits)
    reach = back.number(bits >> size_bits)
    used = size_bits + back.length + back.extra_bits
    position += used
    entry = @literals.lookup(
      if used + max_code_length <= 57 { bits >> used } else { low_bits.peek_at(stream, position) }
    )
    if back.kind is not :range or reach > min(at - earliest, @window) { fail Doubt {} }
    copy_match(edit buffer, at, size, reach)
    at += size
  }

  @position = position
  at
}

inline fn copy_match(edit buffer: [u8], start: Int, size: Int, reach: Int) {
  var at = start
  if size <= min(reach, 16) {
    buffer.copy16(start - reach, start)
  } else if reach < vectors.width {
    pattern = vectors.repeated(vectors.load(buffer, start - reach), reach)
    while at < start + size {
      vectors.store(edit buffer, at, pattern)
      at += vectors.round_down(vectors.width, reach)
    }
  } else {
    while at < start + size {
      buffer.copy32(at - reach, at)
      at += vectors.width
    }
  }
}
