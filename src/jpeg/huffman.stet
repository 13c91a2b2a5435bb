// Reads the Huffman codes and the plain bits that a JPEG's scans are made of.
must only panic explicitly

import cursor/bits
import ../picture { Unreadable }

pub const max_code_length = 16

// Codes of up to this many bits, which are nearly all that occur, take one lookup.
const quick_bits = 9

pub type CodeLength = u8 where it <= max_code_length

type Entry { symbol: u8, length: CodeLength }

Entry is Equal

pub type Table {
  quick: [Entry; 1 << quick_bits],      // By the next bits. A length of 0 means a longer code.
  ends: [Int; max_code_length + 1],     // By length, one more than the last code.
  offsets: [Int; max_code_length + 1],  // By length, what turns a code into its symbol's index.
  symbols: List<u8>,
}
  claim every start in 0..1 << quick_bits { @quick[start].length > 0 or start >= @ends[quick_bits] }
  claim every length in 1..=max_code_length { has_symbols(@ends, @offsets, length, @symbols.size) }

// Whether there's a symbol for every code of this length, from the first that no shorter one
// begins.
spec fn has_symbols(ends: [Int], offsets: [Int], length: Int, count: Int) -> Bool {
  ends.size > length > 0
    and offsets.size > length
    and 0 <= ends[length - 1] <= 1 << max_code_length
    and 0 <= 2 * ends[length - 1] + offsets[length] <= ends[length] + offsets[length] <= count
}

pub Table is Equal

// `counts` says how many codes have each length from 1 up. Codes are numbered in that order.
pub fn Table.new(counts: [u8], symbols: [u8]) -> Table fails Unreadable {
  require counts.size == max_code_length, symbols.size == counts.sum(count => Int(count))

  var quick = [Entry { symbol: 0, length: 0 }; 1 << quick_bits]
  var ends = [0; max_code_length + 1], offsets = [0; max_code_length + 1], index = 0
  for length in 1..max_code_length + 1 {
    invariant index == counts[..length - 1].sum(count => Int(count))
    invariant every done in 1..length { has_symbols(ends, offsets, done, symbols.size) }
    invariant every start in 0..1 << quick_bits {
      quick[start].length > 0
        or start >= ends[min(length - 1, quick_bits)] << max(quick_bits + 1 - length, 0)
    }

    (first, count) = (2 * ends[length - 1], Int(counts[length - 1]))
    if first + count > 1 << length { fail :damaged("Huffman table") }
    prove index + count + counts[length..].sum(later => Int(later)) == symbols.size
    if length <= quick_bits {
      fill_quick(edit quick, first, length, symbols[index..index + count])
    }

    (ends[length], offsets[length]) = (first + count, index - first)
    index += count
  }

  Table { quick, ends, offsets, symbols: copy symbols }
}

// Enters the symbols whose codes have this length, and are numbered from `first`.
fn fill_quick(edit quick: [Entry; 1 << quick_bits], first: Size, length: Int, symbols: [u8]) {
  require 1 <= length <= quick_bits, first + symbols.size <= 1 << length
  claim every start in 0..1 << quick_bits {
    quick[start].length > 0
      or ((old quick)[start].length == 0
        and not (first << (quick_bits - length)
          <= start
          < (first + symbols.size) << (quick_bits - length)))
  }

  spare = quick_bits - length
  for start in first << spare..(first + symbols.size) << spare {
    quick[start] = Entry { symbol: symbols[(start >> spare) - first], length: u8(length) }
  }
}

// Returns the symbol whose code is at the top of the bits, and the code's length.
pub inline fn Table.lookup(self, next_bits: u64) -> (u8, CodeLength)? {
  entry = @quick[Int(next_bits >> (64 - quick_bits))]
  if entry.length == 0 { @long_lookup(next_bits) } else { (entry.symbol, entry.length) }
}

fn Table.long_lookup(self, next_bits: u64) -> (u8, CodeLength)? {
  proved require next_bits >> (64 - quick_bits) >= @ends[quick_bits]

  for length in quick_bits + 1..=max_code_length {
    // No shorter code matched, so these bits are at least the first code of this length.
    invariant next_bits >> (65 - length) >= @ends[length - 1]

    code = Int(next_bits >> (64 - length))
    if code < @ends[length] { return (@symbols[code + @offsets[length]], u8(length)) }
  }

  none
}

pub inline fn unsigned_at(next_bits: u64, count: Int) -> Int {
  require 0 <= count <= 32

  Int(next_bits >> 32) >> (32 - count)
}

// Returns a number whose magnitude takes `count` bits. If the first bit is 0, it's negative.
pub inline fn signed_at(next_bits: u64, count: Int) -> Int {
  unsigned_at(next_bits, count) - unsigned_at(u64.max_value(), count) * Int(~next_bits >> 63)
}

// It reads zeros past the end of its bytes, so ask `has_overrun` before trusting what it read.
pub type Reader { bytes: [u8], pub readonly position: Size }

pub inline fn Reader.new(bytes: [u8], position: Size = 0) -> Reader { Reader { bytes, position } }

pub fn Reader.has_overrun(self) -> Bool { @position > 8 * @bytes.size }

// Returns at least the next 57 bits, from the top down.
pub inline fn Reader.next_bits(self) -> u64 { bits.peek_at(@bytes, @position) }

pub inline fn Reader.skip(edit self, count: Size) {
  @position = Size.of(@position + count) else panic("no reader gets through 2^56 bits")
}

pub inline fn Reader.unsigned(edit self, count: Int) -> Int {
  require 0 <= count <= 32

  value = unsigned_at(@next_bits(), count)
  @skip(count)
  value
}

pub inline fn Reader.signed(edit self, count: Int) -> Int {
  value = signed_at(@next_bits(), count)
  @skip(count)
  value
}

pub inline fn Reader.symbol(edit self, table: Table) -> Int fails Unreadable {
  (symbol, length) = table.lookup(@next_bits()) else fail :damaged("Huffman code")
  @skip(length)
  symbol
}

// Reads how a block's first coefficient differs from that of the block before.
pub inline fn Reader.difference(edit self, table: Table) -> Int fails Unreadable {
  next_bits = @next_bits()
  (size, length) = table.lookup(next_bits) else fail :damaged("Huffman code")
  if size > 15 { fail :damaged("coefficient") }
  @skip(Int(length) + size)
  signed_at(next_bits <<% length, size)
}
