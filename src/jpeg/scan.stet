// Reads a JPEG's scans, which fill in the coefficients of a frame's blocks.
import ../picture { Unreadable }
import ./frame { Block, Frame }
import ./huffman { Reader, Table }

// What the file has defined so far for its scans to use.
pub data Tables {
  steps: Map<u8, [u16; 64]> = Map(),
  codes: Map<u8, Table> = Map(),  // The ids of those for AC coefficients begin at 0x10.
  restart_interval: Int = 0,  // How many units come between restart markers, or 0 for no markers.
}

// A component that's in a scan.
type Member { component: Int, dc_codes: Table, ac_codes: Table }

type Scan { members: List<Member> }

// Reads the scan whose header is given and whose data begins `rest`. Returns the data's size.
pub fn read(header: [u8], rest: [u8], tables: Tables, edit frame: Frame) -> Int fails Unreadable {
  scan = read_header(header, tables, edit frame)
  (intervals, size) = split_at_restarts(rest)

  // A scan of one component takes its blocks one by one, without those that pad its units.
  (across, down) = if scan.members is [only] {
    frame.blocks_used(frame.components[only.component])
  } else {
    (frame.units_across(), frame.units_down())
  }

  units = across * down
  per_interval = if tables.restart_interval == 0 { units } else { tables.restart_interval }
  for first in 0..units by per_interval {
    bytes = intervals.get(first / per_interval) else fail :truncated
    var decoder = Decoder { reader: Reader.new(bytes) }
    for unit in first..min(first + per_interval, units) {
      decoder.read_unit(scan, unit % across, unit / across, edit frame)
      if decoder.reader.has_overrun() { fail :truncated }
    }
  }

  size
}

fn read_header(header: [u8], tables: Tables, edit frame: Frame) -> Scan fails Unreadable {
  [count, ..] = header else fail :damaged("scan")
  if not (1 <= count <= 3) or header.size != 4 + 2 * count { fail :damaged("scan") }

  var members = List<Member>()
  for fields in header[1..header.size - 3].chunks(2) {
    at = frame.components.find_where(known => known.id == fields[0]) else fail :damaged("scan")
    edit component = frame.components[at]
    if component.is_scanned { fail :damaged("order of scans") }
    component.is_scanned = true
    component.steps = tables.steps.get(component.steps_id) else fail :damaged("quantization table")
    members.push(Member {
      component: at,
      dc_codes: tables.codes.get(fields[1] >> 4) else fail :damaged("Huffman table"),
      ac_codes: tables.codes.get(0x10 | (fields[1] & 15)) else fail :damaged("Huffman table"),
    })
  }

  Scan { members }
}

// Returns the bytes between a scan's restart markers, and where the marker that ends it is.
fn split_at_restarts(rest: [u8]) -> (List<List<u8>>, Int) fails Unreadable {
  var intervals = List<List<u8>>(), current = List<u8>(), at = 0
  loop {
    marker_at = at + rest[at..].find_or_end(0xFF)
    marker = rest.get(marker_at + 1) else fail :truncated
    current.extend(rest[at..marker_at])
    at = marker_at + 2
    match marker {
      0 => current.push(0xFF)  // This is how a byte of data is told from a marker.
      0xFF => at -= 1          // The first was padding.
      0xD0..=0xD7 => {
        if marker - 0xD0 != intervals.size % 8 { fail :damaged("restart marker") }
        intervals.push(replace(edit current, []))
      }
      else => {
        intervals.push(current)
        return (intervals, marker_at)
      }
    }
  }
}

// All of this starts afresh at a restart marker.
type Decoder { reader: Reader, last_dc: [Int; 3] = [0; 3] }

fn Decoder.read_unit(edit self, scan: Scan, x: Int, y: Int, edit frame: Frame) fails Unreadable {
  units_across = frame.units_across()
  for member in scan.members {
    edit component = frame.components[member.component]
    (across, down) = if scan.members.size == 1 {
      (1, 1)
    } else {
      (component.across, component.down)
    }

    stride = units_across * component.across
    for row in y * down..(y + 1) * down {
      for column in x * across..(x + 1) * across {
        @read_block(member, edit component.blocks[row * stride + column])
      }
    }
  }
}

fn Decoder.read_block(edit self, member: Member, edit block: Block) fails Unreadable {
  @read_dc(member, edit block)
  @read_ac(member.ac_codes, edit block)
}

fn coefficient(value: Int) -> i16 fails Unreadable {
  i16.of(value) else fail :damaged("coefficient")
}

// The first coefficient is stored as its difference from that of the block before.
fn Decoder.read_dc(edit self, member: Member, edit block: Block) fails Unreadable {
  size = @reader.symbol(member.dc_codes)
  if size > 15 { fail :damaged("coefficient") }
  @last_dc[member.component] += @reader.signed(size)
  block[0] = coefficient(@last_dc[member.component])
}

// Each symbol has a number of zeros to pass over, and the size in bits of the value after them.
fn Decoder.read_ac(edit self, codes: Table, edit block: Block) fails Unreadable {
  var at = 1
  while at <= 63 {
    symbol = @reader.symbol(codes)
    (zeros, size) = (symbol >> 4, symbol & 15)
    if size == 0 and zeros < 15 { return }  // The rest are zero.
    at += zeros
    if at > 63 { fail :damaged("run of zeros") }
    block[at] = coefficient(@reader.signed(size))
    at += 1
  }
}
