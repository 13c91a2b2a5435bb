// Tables that take several of a scan's AC symbols in one lookup.
must only panic explicitly

import ../picture { Unreadable }
import ./huffman { Reader, Table }
import ./scan { Selection, Bit }

const stride_bits = 11

// The most bits that a stride takes. Four fit in what a Reader peeks at, with the next lookup's.
const max_stride_length = 15
const strides_per_peek = 4

type Skip = u8 where it <= 64
type StrideLength = u8 where it <= max_stride_length

// What some symbols do. The skips count from the last coefficient that was read before them. If
// there's only one value it's given twice, and if there's none it's a zero.
pub data Stride {
  length: StrideLength = 0,
  first_skip: Skip = 1,
  last_skip: Skip = too_far,
  ends_block: Bool = false,
  first: i16 = 0,
  last: i16 = 0,
} where first_skip <= last_skip

// No block has room for this, so it sends the reader to its code for one symbol at a time.
const too_far = 64

// By the next bits.
pub type Strides = List<Stride> where it.size == 1 << stride_bits

// Each stride has up to two values, all of whose bits are in the lookup.
pub fn for_reading(codes: Table, lowest_bit: Bit) -> Strides {
  List.filled_by(1 << stride_bits, bits => stride_of(codes, bits, 2, stride_bits, lowest_bit))
}

// These strides' values mean nothing, so there can be more of them, and the last may overhang.
pub fn for_skipping(codes: Table) -> Strides {
  List.filled_by(
    1 << stride_bits,
    bits => stride_of(codes, bits, stride_bits, max_stride_length, 0),
  )
}

fn stride_of(
  codes: Table,
  bits: Int,
  max_values: Int,
  max_length: StrideLength,
  lowest_bit: Bit,
) -> Stride {
  require 0 <= bits < 1 << stride_bits

  var stride = Stride {}, values = 0, length = 0, skip = 0
  while length < stride_bits {
    rest = (u64(bits) << (64 - stride_bits)) <<% length
    (symbol, code_length) = codes.lookup(rest) else break
    (zeros, size) = (Int(symbol >> 4), Int(symbol & 15))
    if length + code_length > stride_bits or length + code_length + size > max_length { break }
    if symbol == 0 {
      last_skip = Skip(max(skip, 1))
      return Stride {
        ..stride,
        length: StrideLength(length + code_length),
        last_skip,
        ends_block: true,
      }
    }

    if (size == 0 and zeros < 15) or values == max_values or skip + zeros + 1 >= too_far { break }
    value = scaled(huffman.signed_at(rest <<% code_length, size), lowest_bit) else break
    (values, length, skip) = (values + 1, length + code_length + size, skip + zeros + 1)
    stride = Stride { ..stride, length: StrideLength(length), last_skip: Skip(skip), last: value }
    if values == 1 { (stride.first_skip, stride.first) = (Skip(skip), value) }
  }

  stride
}

// The least i16 is left out, so that no later bit can make a coefficient overflow.
inline fn scaled(value: Int, lowest_bit: Bit) -> i16? {
  coefficient = value * (1 << lowest_bit)
  if coefficient.abs() <= i16.max_value() { i16(coefficient) } else { none }
}

// Calls `put` with the places and values of a block's AC coefficients in the selection, and perhaps
// of some zeros. Returns how many of the blocks after it have none.
pub inline fn read_ac(
  edit reader: Reader,
  codes: Table,
  table: Strides,
  selection: Selection,
  put: fn(Int, i16),
) -> Size fails Unreadable {
  var at = max(selection.first - 1, 0)
  while at < selection.last {
    var bits = reader.next_bits()
    for _ in 0..strides_per_peek {
      stride = table[Int(bits >> (64 - stride_bits))]
      if at + stride.last_skip >= selection.last {
        symbol = reader.symbol(codes)
        (zeros, size) = (symbol >> 4, symbol & 15)
        if size == 0 and zeros < 15 { return (1 << zeros) - 1 + reader.unsigned(zeros) }
        at += zeros + 1
        if at > selection.last { fail :damaged("run of zeros") }
        put(at, scaled(reader.signed(size), selection.lowest_bit) else fail :damaged("coefficient"))
        break
      }

      put(at + stride.first_skip, stride.first)
      at += stride.last_skip
      put(at, stride.last)
      reader.skip(stride.length)
      if stride.ends_block { return 0 }
      bits = bits <<% stride.length
    }
  }

  0
}
