// Finds and changes the segments of a sound JPEG file, for tests that need a faulty one.

// Returns where the first scan's marker is.
pub fn first_scan(file: [u8]) -> Size { file.find_bytes([0xFF, 0xDA]) else panic("no scan") }

// Changes the size that a file's frame says it has.
pub fn resized(take file: List<u8>, width: u16, height: u16) -> List<u8> {
  at = file.find_bytes([0xFF, 0xC0]) else file.find_bytes([0xFF, 0xC2]) else panic("no frame")
  file[at + 5..at + 9].copy_from(concat([height.be_bytes(), width.be_bytes()]))
  file
}

// Returns what comes before the segment that has a file's Huffman tables, its body, and the rest.
pub fn cut_at_tables(file: [u8]) -> ([u8], [u8], [u8]) {
  start = file.find_bytes([0xFF, 0xC4]) else panic("no tables")
  end = start + 2 + file.load_be16(start + 2)
  (file[..start], file[start + 4..end], file[end..])
}

// Adds segments straight after the marker that starts the file.
pub fn starting_with(file: [u8], segments: [u8]) -> List<u8> {
  concat([file[..2], segments, file[2..]])
}

// Adds segments straight before the marker that ends the file.
pub fn ending_with(file: [u8], segments: [u8]) -> List<u8> {
  concat([file[..file.size - 2], segments, file[file.size - 2..]])
}

// Drops the end of the last scan, but keeps the marker that ends the file.
pub fn torn(file: [u8], lost: Size) -> List<u8> {
  concat([file[..file.size - 2 - lost], file[file.size - 2..]])
}
