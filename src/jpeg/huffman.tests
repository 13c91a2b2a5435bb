// The codes are 00, 01 and 100 for 7, 8 and 9, and 1010_0000_0000 for 200.
fn sample_table() -> Table {
  Table.new([0, 2, 1, 0, 0, 0, 0, 0, 0, 0, 0, 1, 0, 0, 0, 0], [7, 8, 9, 200])
}

test "short and long codes are read, until one that isn't in the table" {
  bytes: [u8; 4] = [0b01_100_101, 0b0000_0000, 0b0_00_11111, 0xFF]
  var reader = Reader.new(bytes)
  for expected in [8, 9, 200, 7] { expect reader.symbol(sample_table()) == expected }
  expect reader.symbol(sample_table()) fails :damaged("Huffman code")
}

test "signed numbers, up to the end of the bytes and past it" {
  bytes: [u8; 1] = [0b0_1_011_100]
  var reader = Reader.new(bytes)
  for (count, expected) in [(0, 0), (1, -1), (1, 1), (3, -4), (3, 4)] {
    expect reader.signed(count) == expected
  }

  expect not reader.has_overrun()
  expect reader.unsigned(1) == 0 and reader.has_overrun()
}

test "a table with more codes than there's room for is refused" {
  var counts = [u8(0); 16]
  counts[0] = 3
  expect Table.new(counts, [1, 2, 3]) fails :damaged("Huffman table")
}
