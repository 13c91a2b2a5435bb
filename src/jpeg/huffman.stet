// Reads the Huffman codes and the plain bits that a JPEG's scans are made of.
import cursor/bits
import ../picture { Unreadable }

pub const max_code_length = 16

// Codes of up to this many bits, which are nearly all that occur, take one lookup.
const quick_bits = 9

type Entry { symbol: u8, length: u8 }

pub type Table {
  quick: [Entry; 1 << quick_bits],      // By the next bits. A length of 0 means a longer code.
  ends: [Int; max_code_length + 1],     // By length, one more than the last code.
  offsets: [Int; max_code_length + 1],  // By length, what turns a code into its symbol's index.
  symbols: List<u8>,
}

// `counts` says how many codes have each length from 1 up. Codes are numbered in that order.
pub fn Table.new(counts: [u8], symbols: [u8]) -> Table fails Unreadable {
  require counts.size == max_code_length, symbols.size == counts.sum(count => Int(count))

  var table = Table {
    quick: [Entry { symbol: 0, length: 0 }; 1 << quick_bits],
    ends: [0; max_code_length + 1],
    offsets: [0; max_code_length + 1],
    symbols: copy symbols,
  }

  var code = 0, index = 0
  for length in 1..=max_code_length {
    count = Int(counts[length - 1])
    if code + count > 1 << length { fail :damaged("Huffman table") }
    table.offsets[length] = index - code
    for symbol in symbols[index..index + count] {
      if length <= quick_bits {
        spare = quick_bits - length
        table.quick[code << spare..(code + 1) << spare].fill(Entry { symbol, length: u8(length) })
      }

      code += 1
    }

    table.ends[length] = code
    index += count
    code *= 2
  }

  table
}

// It reads zeros past the end of its bytes, so ask `has_overrun` before trusting what it read.
pub type Reader { bytes: [u8], position: Int = 0 }

pub fn Reader.new(bytes: [u8]) -> Reader { Reader { bytes } }

pub fn Reader.has_overrun(self) -> Bool { @position > 8 * @bytes.size }

inline fn Reader.peek(self, count: Int) -> Int {
  Int(bits.peek_at(@bytes, @position) >> 32) >> (32 - count)
}

pub inline fn Reader.unsigned(edit self, count: Int) -> Int {
  value = @peek(count)
  @position += count
  value
}

// Reads a number whose magnitude takes `count` bits. If the first bit is 0, it's negative.
pub inline fn Reader.signed(edit self, count: Int) -> Int {
  value = @unsigned(count)
  if 2 * value < 1 << count { value - (1 << count) + 1 } else { value }
}

pub inline fn Reader.symbol(edit self, table: Table) -> Int fails Unreadable {
  entry = table.quick[@peek(quick_bits)]
  if entry.length == 0 { return @long_symbol(table) }
  @position += entry.length
  entry.symbol
}

fn Reader.long_symbol(edit self, table: Table) -> Int fails Unreadable {
  for length in quick_bits + 1..=max_code_length {
    code = @peek(length)
    if code < table.ends[length] {
      @position += length
      return table.symbols[code + table.offsets[length]]
    }
  }

  fail :damaged("Huffman code")
}
