// Reads a JPEG's scans, which fill in the coefficients of a frame's blocks.
//
// A sequential scan has all of each coefficient. A progressive one has a *selection* of them, and
// either their high bits or one more bit. The first coefficient is called DC, and the other 63 are
// AC.
must only panic explicitly

import ../picture { Unreadable }
import ./frame { Block, Count, Frame, Place }
import ./huffman { Reader, Table }

// What the file has defined so far for its scans to use.
pub data Tables {
  steps: Map<u8, [u16; 64]> = Map(),
  codes: Map<u8, Table> = Map(),  // The ids of those for AC coefficients begin at 0x10.
  restart_interval: u16 = 0,  // How many units come between restart markers, or 0 for no markers.
}

pub type Channel = Int where 0 <= it < 3

// A component that's in a scan.
pub data Member { component: Channel, dc_codes: Table?, ac_codes: Table? }

// A scan has the coefficients from `first` to `last`, down to `lowest_bit`.
pub data Selection { first: Place, last: Place, lowest_bit: Bit, is_refinement: Bool }
pub type Bit = Int where 0 <= it <= 13

pub const whole_selection = Selection { first: 0, last: 63, lowest_bit: 0, is_refinement: false }

pub type UnitCount = Int where 1 <= it <= 8192 * 8192
pub type Offset = Int where 0 <= it <= 1 << 48  // No list is longer.

pub data Scan {
  members: List<Member>,
  selection: Selection,
  across: Count,  // How many units it has each way.
  down: Count,
  per_interval: UnitCount,
  // Where in the file each interval's bytes begin, and then where the last's end.
  bounds: List<Offset>,
}

// Whether its bytes are in the file, and its blocks are in the frame.
pub spec fn Scan.suits(self, frame: Frame, file_size: Int) -> Bool {
  are_bounds(@bounds, file_size)
    and @members.size > 0
    and every member in @members { @covers(frame, member) }
}

pub spec fn are_bounds(bounds: [Offset], end: Int) -> Bool {
  bounds.size >= 2 and every at in 1..bounds.size { bounds[at - 1] <= bounds[at] <= end }
}

spec fn Scan.covers(self, frame: Frame, member: Member) -> Bool {
  if member.component >= frame.components.size { return false }
  component = frame.components[member.component]
  (across, down) = if @members.size == 1 { (component.across, component.down) } else { (1, 1) }
  @across <= frame.units_across() * across and @down <= frame.units_down() * down
}

// Finds the scan whose header is given and whose data is at `at`, and moves past it.
pub fn find(header: [u8], edit file: [u8], edit at: Size, tables: Tables, edit frame: Frame) -> Scan
    fails Unreadable {
  proved require frame.is_sound() and at <= file.size
  claim frame.is_shaped_like(old frame)
  claim if succeeds { result.suits(frame, file.size) }

  (members, selection) = read_header(header, tables, edit frame)
  bounds = remove_markers(edit file, edit at)

  // A scan of one component takes its blocks one by one, without those that pad its units.
  (across, down) = if members is [only] {
    frame.blocks_used(frame.components[only.component])
  } else {
    (frame.units_across(), frame.units_down())
  }

  per_interval = if tables.restart_interval == 0 {
    across * down
  } else {
    Int(tables.restart_interval)
  }

  Scan { members, selection, across, down, per_interval, bounds }
}

// Fills in the coefficients that the scan has.
pub fn Scan.read(self, file: [u8], edit frame: Frame) fails Unreadable {
  proved require @suits(frame, file.size) and frame.has_blocks()
  claim frame.is_shaped_like(old frame) and frame.has_blocks()

  units = @across * @down
  for first in 0..units by @per_interval {
    interval = first / @per_interval
    end = @bounds.get(interval + 1) else fail :truncated
    var decoder = Decoder { reader: Reader.new(file[@bounds[interval]..end]) }
    for unit in first..min(first + @per_interval, units) {
      decoder.read_unit(self, unit % @across, unit / @across, edit frame)
      if decoder.reader.has_overrun() { fail :truncated }
    }

    @check_end(file, interval, 8 * @bounds[interval] + decoder.reader.position)
  }
}

// Some cameras leave a few bytes after an interval's last unit, or pad it with zeros.
const most_stray_bytes = 32

// Fails if data is left over from an interval whose last unit ends at `position`, in bits from the
// start of the file. The last interval that the frame needs also answers for any after it.
pub fn Scan.check_end(self, file: [u8], interval: Size, position: Int) fails Unreadable {
  require position >= 0

  is_last = interval == (@across * @down - 1) / @per_interval
  end = @bounds.get(if is_last { @bounds.size - 1 } else { interval + 1 }) else fail :truncated
  unread = file.slice(position.ceil_div(8), end) else fail :truncated
  if unread.find_last_where(byte => byte != 0) is some(last) and last >= most_stray_bytes {
    fail :damaged("length of a scan")
  }
}

fn read_header(header: [u8], tables: Tables, edit frame: Frame) -> (List<Member>, Selection)
    fails Unreadable {
  proved require frame.components.size <= 3
  claim frame.is_shaped_like(old frame)
  claim if succeeds {
    result.0.size > 0 and every member in result.0 { member.component < frame.components.size }
  }

  [count, ..] = header else fail :damaged("scan")
  if not (1 <= count <= 3) or header.size != 4 + 2 * count { fail :damaged("scan") }

  selection = read_selection(header[header.size - 3..], count, frame.is_progressive)
  var members = List<Member>()
  for number in 0..Int(count) {
    fields = header[1 + 2 * number..][..2]
    at = frame.components.find_where(known => known.id == fields[0]) else fail :damaged("scan")
    edit component = frame.components[at]

    // No bit may be sent twice, which also limits the work that a small file can ask for.
    expected: Int? = if selection.is_refinement { selection.lowest_bit + 1 } else { none }
    for edit lowest in component.lowest_bits[selection.first..selection.last + 1] {
      if lowest != expected { fail :damaged("order of scans") }
      lowest = selection.lowest_bit
    }

    component.steps = tables.steps.get(component.steps_id) else fail :damaged("quantization table")
    members.push(Member {
      component: at,
      dc_codes: tables.codes.get(fields[1] >> 4),
      ac_codes: tables.codes.get(0x10 | (fields[1] & 15)),
    })
  }

  (members, selection)
}

fn read_selection(fields: [u8], members: Int, is_progressive: Bool) -> Selection fails Unreadable {
  require fields.size == 3

  if not is_progressive { return whole_selection }
  (first, last) = (Int(fields[0]), Int(fields[1]))
  (previous_bit, lowest_bit) = (Int(fields[2] >> 4), Int(fields[2] & 15))
  is_valid = if first == 0 { last == 0 } else { first <= last <= 63 and members == 1 }
  if not is_valid or lowest_bit > 13 { fail :damaged("scan") }
  Selection { first, last, lowest_bit, is_refinement: previous_bit != 0 }
}

// Closes up a scan's bytes in place, as far as the marker that ends it, and returns its bounds.
fn remove_markers(edit file: [u8], edit at: Size) -> List<Offset> fails Unreadable {
  require at <= file.size
  claim if succeeds { are_bounds(result, file.size) }

  var end = at, bounds: List<Offset> = [at]
  loop {
    invariant bounds.size > 0 and bounds[bounds.size - 1] <= end <= at <= file.size

    size = file[at..].find_or_end(0xFF)
    marker = file.get(at + size + 1) else fail :truncated
    file.copy_items(at, end, size)
    (at, end) = (at + size, end + size)
    match marker {
      0 => {  // This is how a byte of data is told from a marker.
        file[end] = 0xFF
        (at, end) = (at + 2, end + 1)
      }
      0xFF => at += 1  // The first was padding.
      0xD0..=0xD7 => {
        if marker - 0xD0 != (bounds.size - 1) % 8 { fail :damaged("restart marker") }
        bounds.push(end)
        at += 2
      }
      else => {
        bounds.push(end)
        return bounds
      }
    }
  }
}

// All of this starts afresh at a restart marker.
type Decoder {
  reader: Reader,
  last_dc: [i16; 3] = [0; 3],
  ended_blocks: Int = 0,  // How many blocks from this one on have no more new AC coefficients.
}

fn Decoder.read_unit(edit self, scan: Scan, x: Size, y: Size, edit frame: Frame) fails Unreadable {
  require x < scan.across, y < scan.down
  proved require frame.has_blocks() and every member in scan.members { scan.covers(frame, member) }
  claim frame.is_shaped_like(old frame) and frame.has_blocks()

  units_across = frame.units_across()
  spec units_down = frame.units_down()
  for member in scan.members {
    invariant frame.is_shaped_like(old frame) and frame.has_blocks()

    edit component = frame.components[member.component]
    (across, down) = if scan.members.size == 1 {
      (1, 1)
    } else {
      (component.across, component.down)
    }

    stride = units_across * component.across
    spec rows = units_down * component.down
    prove (x + 1) * across <= stride and (y + 1) * down <= rows
    for row in y * down..(y + 1) * down {
      for column in x * across..(x + 1) * across {
        prove row * stride + column < stride * rows
        @read_block(member, scan.selection, edit component.blocks[row * stride + column])
      }
    }
  }
}

fn Decoder.read_block(edit self, member: Member, selection: Selection, edit block: Block)
    fails Unreadable {
  if selection.first == 0 { @read_dc(member, selection, edit block) }
  if selection.last == 0 { return }
  codes = member.ac_codes else fail :damaged("Huffman table")
  if selection.is_refinement {
    @refine_ac(codes, selection, edit block)
  } else {
    @read_ac(codes, selection, edit block)
  }

  if @ended_blocks > 0 { @ended_blocks -= 1 }
}

pub inline fn coefficient(value: Int) -> i16 fails Unreadable {
  i16.of(value) else fail :damaged("coefficient")
}

// The first coefficient is stored as its difference from that of the block before.
fn Decoder.read_dc(edit self, member: Member, selection: Selection, edit block: Block)
    fails Unreadable {
  bit = 1 << selection.lowest_bit
  if selection.is_refinement {
    block[0] = coefficient(block[0] + @reader.unsigned(1) * bit)
    return
  }

  codes = member.dc_codes else fail :damaged("Huffman table")
  edit last = @last_dc[member.component]
  last = coefficient(last + @reader.difference(codes))
  block[0] = coefficient(last * bit)
}

// Returns how many zeros to pass over, and the value after them, or none if the block has ended.
inline fn Decoder.next_run(edit self, codes: Table) -> (Int, Int)? fails Unreadable {
  if @ended_blocks > 0 { return none }
  symbol = @reader.symbol(codes)
  (zeros, size) = (symbol >> 4, symbol & 15)
  if size == 0 and zeros < 15 {
    @ended_blocks = (1 << zeros) + @reader.unsigned(zeros)
    return none
  }

  (zeros, @reader.signed(size))
}

fn Decoder.read_ac(edit self, codes: Table, selection: Selection, edit block: Block)
    fails Unreadable {
  var at = max(selection.first, 1)
  while at <= selection.last {
    (zeros, value) = @next_run(codes) else return
    at += zeros
    if at > selection.last { fail :damaged("run of zeros") }
    block[at] = coefficient(value * (1 << selection.lowest_bit))
    at += 1
  }
}

// Runs count only the coefficients that are still zero. Each other one passed gets one more bit.
fn Decoder.refine_ac(edit self, codes: Table, selection: Selection, edit block: Block)
    fails Unreadable {
  bit = 1 << selection.lowest_bit
  var at = selection.first
  while at <= selection.last {
    run = @next_run(codes)
    var zeros_left = if run is some((zeros, _)) { zeros } else { block.size }
    while at <= selection.last and (block[at] != 0 or zeros_left > 0) {
      if block[at] == 0 {
        zeros_left -= 1
      } else {
        block[at] = coefficient(block[at] + Int(block[at]).sign() * @reader.unsigned(1) * bit)
      }

      at += 1
    }

    (_, value) = run else return
    if at > selection.last or value.abs() > 1 { fail :damaged("run of zeros") }
    block[at] = coefficient(value * bit)
    at += 1
  }
}
