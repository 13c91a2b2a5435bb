// Reads the Huffman codes and the plain bits that a JPEG's scans are made of.
import cursor/bits
import ../picture { Unreadable }

pub const max_code_length = 16

// Codes of up to this many bits, which are nearly all that occur, take one lookup.
const quick_bits = 9

pub type CodeLength = u8 where it <= max_code_length

type Entry { symbol: u8, length: CodeLength }

Entry is Equal

pub type Table {
  quick: [Entry; 1 << quick_bits],      // By the next bits. A length of 0 means a longer code.
  ends: [Int; max_code_length + 1],     // By length, one more than the last code.
  offsets: [Int; max_code_length + 1],  // By length, what turns a code into its symbol's index.
  symbols: List<u8>,
}

pub Table is Equal

// `counts` says how many codes have each length from 1 up. Codes are numbered in that order.
pub fn Table.new(counts: [u8], symbols: [u8]) -> Table fails Unreadable {
  require counts.size == max_code_length, symbols.size == counts.sum(count => Int(count))

  var table = Table {
    quick: [Entry { symbol: 0, length: 0 }; 1 << quick_bits],
    ends: [0; max_code_length + 1],
    offsets: [0; max_code_length + 1],
    symbols: copy symbols,
  }

  var code = 0, index = 0
  for length in 1..=max_code_length {
    count = Int(counts[length - 1])
    if code + count > 1 << length { fail :damaged("Huffman table") }
    table.offsets[length] = index - code
    for symbol in symbols[index..index + count] {
      if length <= quick_bits {
        spare = quick_bits - length
        table.quick[code << spare..(code + 1) << spare].fill(Entry { symbol, length: u8(length) })
      }

      code += 1
    }

    table.ends[length] = code
    index += count
    code *= 2
  }

  table
}

// Returns the symbol whose code is at the top of the bits, and the code's length.
pub inline fn Table.lookup(self, next_bits: u64) -> (u8, CodeLength)? {
  entry = @quick[Int(next_bits >> (64 - quick_bits))]
  if entry.length == 0 { @long_lookup(next_bits) } else { (entry.symbol, entry.length) }
}

fn Table.long_lookup(self, next_bits: u64) -> (u8, CodeLength)? {
  for length in quick_bits + 1..=max_code_length {
    code = Int(next_bits >> (64 - length))
    if code < @ends[length] { return (@symbols[code + @offsets[length]], u8(length)) }
  }

  none
}

pub inline fn unsigned_at(next_bits: u64, count: Int) -> Int {
  Int(next_bits >> 32) >> (32 - count)
}

// Returns a number whose magnitude takes `count` bits. If the first bit is 0, it's negative.
pub inline fn signed_at(next_bits: u64, count: Int) -> Int {
  unsigned_at(next_bits, count) - unsigned_at(u64.max_value(), count) * Int(~next_bits >> 63)
}

// It reads zeros past the end of its bytes, so ask `has_overrun` before trusting what it read.
pub type Reader { bytes: [u8], pub readonly position: Size }

pub inline fn Reader.new(bytes: [u8], position: Size = 0) -> Reader { Reader { bytes, position } }

pub fn Reader.has_overrun(self) -> Bool { @position > 8 * @bytes.size }

// Returns at least the next 57 bits, from the top down.
pub inline fn Reader.next_bits(self) -> u64 { bits.peek_at(@bytes, @position) }

pub inline fn Reader.skip(edit self, count: Int) { @position += count }

pub inline fn Reader.unsigned(edit self, count: Int) -> Int {
  value = unsigned_at(@next_bits(), count)
  @skip(count)
  value
}

pub inline fn Reader.signed(edit self, count: Int) -> Int {
  value = signed_at(@next_bits(), count)
  @skip(count)
  value
}

pub inline fn Reader.symbol(edit self, table: Table) -> Int fails Unreadable {
  (symbol, length) = table.lookup(@next_bits()) else fail :damaged("Huffman code")
  @skip(length)
  symbol
}

// Reads how a block's first coefficient differs from that of the block before.
pub inline fn Reader.difference(edit self, table: Table) -> Int fails Unreadable {
  next_bits = @next_bits()
  (size, length) = table.lookup(next_bits) else fail :damaged("Huffman code")
  if size > 15 { fail :damaged("coefficient") }
  @skip(Int(length) + size)
  signed_at(next_bits <<% length, size)
}
