// Turns a progressive JPEG into patches without holding the picture. All of its scans are read side
// by side: each row of units is passed from one scan to the next, and is then painted.
//
// A failure here only means that the file is left to the plain reader, which says what's wrong.
must only panic explicitly

import cpu/simd
import cpu/simd512
import ../patch { Patch }
import ../picture { Unreadable }
import ../relay
import ./huffman { Reader, Table, unsigned_at }
import ./painter { Batch, Canvas, Painter, lanes }
import ./scan { Selection, Member, Scan, coefficient }
import ./strides { Strides }

// For each block of a batch, a bit for each coefficient. The first coefficient has the top bit.
type Masks = [u64; lanes]

// A row of units, with a batch for each block of a unit in each group.
type UnitRow { batches: List<Batch> = [], nonzero: List<Masks> = [] }

fn UnitRow.make_room(edit self, painter: Painter) {
  claim @suits(painter)

  @batches.grow_to(batch_count(painter), [[0; lanes]; 64])
  @nonzero.grow_to(batch_count(painter), [0; lanes])
}

spec fn UnitRow.suits(self, painter: Painter) -> Bool {
  @batches.size >= batch_count(painter) and @nonzero.size >= batch_count(painter)
}

fn batch_count(painter: Painter) -> Size { painter.groups * painter.blocks_in_a_unit() }

// How far a scan has been read.
type Progress {
  scan: Size,
  position: Size = 0,
  intervals: Size = 0,   // How many have been begun.
  units_left: Size = 0,  // In this interval.
  dcs: [i16; 3] = [0; 3],
  ended_blocks: Size = 0,  // How many blocks from this one on have no more new AC coefficients.
  table: Strides? = none,
  corrections: List<Masks> = [],  // The coefficients in this row that are to grow by a bit.
}

type Stage = reading(Progress) | painting(Box<Canvas>, List<List<Patch>>)

// Enough to keep the cores busy when some scans are much slower than others.
const most_rows = 8

// Whether a row of units has a place for each of the scan's blocks.
fn has_room_for(painter: Painter, scan: Scan) -> Bool {
  [first, ..] = scan.members else return false
  across = if scan.members.size == 1 { painter.blocks_of(first.component).1 } else { 1 }
  scan.across <= painter.units_across * across
    and scan.members.all(member => member.component < painter.component_count())
}

type Plan { file: [u8], scans: [Scan], painter: read Painter }
  claim every scan in @scans { has_room_for(@painter, scan) }

// Returns every band's patches.
pub fn bands(file: [u8], scans: [Scan], painter: Painter) -> List<List<Patch>>? {
  if not scans.all(scan => has_room_for(painter, scan)) { return none }
  plan = Plan { file, scans, painter }
  var stages = List.filled_by(scans.size, scan => Stage.reading(Progress { scan }))
  stages.push(:painting(Box.of(Canvas.new(painter)), []))
  var finished = try relay.run(
    stages,
    painter.row_count(),
    UnitRow {},
    most_rows,
    (row, edit stage, edit units) => {
      plan.advance(row, edit stage, edit units) catch _ { return false }
      true
    },
  )

  some(:painting(_, made)) = finished.pop() else panic("the last stage paints")
  made
}

// Takes a row of units through one stage. The prover can't follow a stage through the relay.
fn Plan.advance(self, row: Size, edit stage: Stage, edit units: UnitRow) fails Unreadable {
  units.make_room(@painter)
  match edit stage {
    :reading(progress) => {
      scan = @scans.get(progress.scan) else relay.changed_a_stage()
      if progress.intervals >= scan.bounds.size { relay.changed_a_stage() }
      progress.read_row(@file, scan, @painter, row, edit units)
    }
    :painting(canvas, made) => {
      if not canvas.suits(@painter) { relay.changed_a_stage() }
      paint_row(@painter, row, edit units, edit canvas, edit made)
    }
  }
}

fn paint_row(
  painter: Painter,
  row: Size,
  edit units: UnitRow,
  edit canvas: Canvas,
  edit made: List<List<Patch>>,
) {
  require canvas.suits(painter)
  proved require units.suits(painter)

  for group in 0..painter.groups {
    painter.paint(
      edit units.batches.chunk(group, painter.blocks_in_a_unit()),
      row,
      group,
      edit canvas,
    )
  }

  units.nonzero.fill([0; lanes])
  painter.sample_bands(row, made.size, painter.sampler.grid.band_count(), edit canvas, edit made)
}

fn Progress.read_row(
  edit self,
  file: [u8],
  scan: Scan,
  painter: Painter,
  row: Size,
  edit units: UnitRow,
) fails Unreadable {
  require @intervals < scan.bounds.size
  proved require has_room_for(painter, scan) and units.suits(painter)

  if scan.selection.first == 0 {
    @read_dcs(file, scan, painter, row, edit units)
  } else {
    [only] = scan.members else fail :damaged("scan")
    codes = only.ac_codes else fail :damaged("Huffman table")
    if scan.selection.is_refinement {
      @refine_acs(file, scan, codes, painter, row, edit units)
    } else {
      @read_acs(file, scan, codes, painter, row, edit units)
    }
  }

  @check_position(scan)
  if row + 1 == painter.row_count() { @check_end(file, scan) }
}

fn Progress.check_position(self, scan: Scan) fails Unreadable {
  require @intervals < scan.bounds.size

  if @position > 8 * scan.bounds[@intervals] { fail :truncated }
}

// Checks the interval whose last unit has just been read.
fn Progress.check_end(self, file: [u8], scan: Scan) fails Unreadable {
  require @intervals < scan.bounds.size

  @check_position(scan)
  if @intervals > 0 { scan.check_end(file, @intervals - 1, @position) }
}

inline fn Progress.begin_unit(edit self, file: [u8], scan: Scan) fails Unreadable {
  require @intervals < scan.bounds.size
  claim @intervals < scan.bounds.size

  if @units_left == 0 { @restart(file, scan) }
  @units_left -= 1
}

fn Progress.restart(edit self, file: [u8], scan: Scan) fails Unreadable {
  require @intervals < scan.bounds.size
  claim @intervals < scan.bounds.size
  claim if succeeds { @units_left > 0 }

  @check_end(file, scan)
  if @intervals + 1 == scan.bounds.size { fail :truncated }
  (@position, @units_left) = (8 * scan.bounds[@intervals], scan.per_interval)
  (@intervals, @dcs, @ended_blocks) = (@intervals + 1, [0; 3], 0)
}

inline fn batch_of(painter: Painter, unit: Size, block: Size) -> Size {
  proved require unit < painter.units_across and block < painter.blocks_in_a_unit()
  claim result < batch_count(painter)

  unit / lanes * painter.blocks_in_a_unit() + block
}

// Calls `visit` with the batch and the lane of each block in the row, for a scan of one component.
inline fn each_block(scan: Scan, painter: Painter, row: Size, visit: fn(Int, Int) fails Unreadable)
    fails Unreadable {
  proved require has_room_for(painter, scan) and scan.members.size == 1

  (first, across, down) = painter.blocks_of(scan.members[0].component)
  for y in 0..min(down, scan.down - row * down) {
    var unit: Size = 0, x = 0
    for column in 0..scan.across {
      invariant 0 <= x < across and unit * across + x == column

      visit(batch_of(painter, unit, first + y * across + x), unit % lanes)
      x += 1
      if x == across { (unit, x) = (unit + 1, 0) }
    }
  }
}

simd fn Progress.read_dcs(
  edit self,
  file: [u8],
  scan: Scan,
  painter: Painter,
  row: Size,
  edit units: UnitRow,
) fails Unreadable {
  require @intervals < scan.bounds.size
  proved require has_room_for(painter, scan) and units.suits(painter)
  claim @intervals < scan.bounds.size

  if scan.members is [only] {
    return each_block(scan, painter, row, (batch, lane) => {
      @begin_unit(file, scan)
      @read_dc(file, only, scan.selection, edit units.batches[batch][0][lane])
    })
  }

  for unit in 0..scan.across {
    @begin_unit(file, scan)
    edit batches = units.batches.chunk(unit / lanes, painter.blocks_in_a_unit())
    for member in scan.members {
      (first, across, down) = painter.blocks_of(member.component)
      for edit batch in batches[first..first + across * down] {
        @read_dc(file, member, scan.selection, edit batch[0][unit % lanes])
      }
    }
  }
}

inline fn Progress.read_dc(
  edit self,
  file: [u8],
  member: Member,
  selection: Selection,
  edit dc: i16,
) fails Unreadable {
  var reader = Reader.new(file, @position)
  if selection.is_refinement {
    dc = coefficient(dc + (reader.unsigned(1) << selection.lowest_bit))
  } else {
    edit last = @dcs[member.component]
    last =
      coefficient(last + reader.difference(member.dc_codes else fail :damaged("Huffman table")))
    dc = coefficient(last * (1 << selection.lowest_bit))
  }

  @position = reader.position
}

simd fn Progress.read_acs(
  edit self,
  file: [u8],
  scan: Scan,
  codes: Table,
  painter: Painter,
  row: Size,
  edit units: UnitRow,
) fails Unreadable {
  require @intervals < scan.bounds.size
  proved require has_room_for(painter, scan) and units.suits(painter)
  proved require scan.members.size == 1
  claim @intervals < scan.bounds.size

  selection = scan.selection
  table = @table.take() else strides.for_reading(codes, selection.lowest_bit)
  each_block(scan, painter, row, (batch, lane) => {
    @begin_unit(file, scan)
    if @ended_blocks > 0 {
      @ended_blocks -= 1
      return
    }

    edit coefficients = units.batches[batch]
    var reader = Reader.new(file, @position), nonzero: u64 = 0
    @ended_blocks = strides.read_ac(edit reader, codes, table, selection, (place, value) => {
      coefficients[place][lane] = value
      nonzero |= (u64(Int(value != 0)) << 63) >> place
    })

    units.nonzero[batch][lane] |= nonzero
    @position = reader.position
  })

  @table = table
}

simd fn Progress.refine_acs(
  edit self,
  file: [u8],
  scan: Scan,
  codes: Table,
  painter: Painter,
  row: Size,
  edit units: UnitRow,
) fails Unreadable {
  require @intervals < scan.bounds.size
  proved require has_room_for(painter, scan) and units.suits(painter)
  proved require scan.members.size == 1
  claim @intervals < scan.bounds.size

  simd512.enable()
  selection = scan.selection
  @corrections.grow_to(batch_count(painter), [0; lanes])
  each_block(scan, painter, row, (batch, lane) => {
    @begin_unit(file, scan)
    @corrections[batch][lane] = @refine_block(
      file,
      codes,
      selection,
      lane,
      edit units.batches[batch],
      edit units.nonzero[batch][lane],
    )
  })

  bit = i16(1 << selection.lowest_bit)
  var flipped = [i16(0); lanes]
  for at, edit masks in @corrections[..batch_count(painter)] {
    var places: u64 = 0
    for mask in masks { places |= mask }
    while places != 0 {
      lowest = places.trailing_zeros()
      edit values = units.batches[at][63 - lowest]
      var changes = [i16(0); lanes]
      for lane in 0..lanes {
        changes[lane] = if masks[lane] & (u64(1) << lowest) == 0 { 0 } else { bit }
      }

      for lane in 0..lanes {
        grown = if values[lane] < 0 {
          values[lane] -% changes[lane]
        } else {
          values[lane] +% changes[lane]
        }

        flipped[lane] |= grown ^ values[lane]
        values[lane] = grown
      }

      places &= places - 1
    }

    masks = [0; lanes]
  }

  // A coefficient only changes its sign by overflowing.
  if flipped.any(bits => bits < 0) { fail :damaged("coefficient") }
}

// Runs count only the coefficients that are still zero, and each other one passed gets one more
// bit. Those bits are collected, and are returned in their coefficients' places.
inline fn Progress.refine_block(
  edit self,
  file: [u8],
  codes: Table,
  selection: Selection,
  lane: Int,
  edit batch: Batch,
  edit nonzero: u64,
) -> u64 fails Unreadable {
  selected = (u64.max_value() >> selection.first) & (u64.max_value() <<% (63 - selection.last))
  (known, zeros) = (nonzero & selected, ~nonzero & selected)
  var zeros_left = zeros.count_ones(), known_left = known.count_ones(), collected: u64 = 0
  var reader = Reader.new(file, @position)
  if @ended_blocks == 0 {
    // The next lookup uses what's left of the last bits, so that it needn't wait for a load.
    var head = reader.next_bits()
    loop {
      bits = reader.next_bits()
      (symbol, code_length) = codes.lookup(head) else fail :damaged("Huffman code")
      (run, size) = (Int(symbol >> 4), Int(symbol & 15))
      if size != 1 and symbol != 0xF0 {
        if size > 1 { fail :damaged("run of zeros") }
        @ended_blocks = (1 << run) + unsigned_at(bits <<% code_length, run)
        reader.skip(code_length + run)
        break
      }

      zeros_left -= run + 1
      if zeros_left < 0 { fail :damaged("run of zeros") }
      target = simd.deposit_bits(u64(1) << zeros_left, zeros)
      place = 63 - target.trailing_zeros()
      sign = 2 * Int((bits <<% code_length) >> 63) - 1
      batch[place][lane] = i16(sign * (size << selection.lowest_bit))
      nonzero |= target * u64(size)

      passed = known_left - (selection.last - place - zeros_left)
      if not (0 <= passed <= known_left) { fail :damaged("run of zeros") }
      known_left -= passed
      length = code_length + size
      if passed <= most_passed {
        collected = (collected <<% passed) | ((bits <<% length) >> 1 >> (63 - passed))
        reader.skip(length + passed)
        head = bits <<% (length + passed)
      } else {
        reader.skip(length)
        collect(edit reader, passed, edit collected)
        head = reader.next_bits()
      }

      if place == selection.last { break }
    }
  }

  if @ended_blocks > 0 { @ended_blocks -= 1 }
  collect(edit reader, known_left, edit collected)
  @position = reader.position
  simd.deposit_bits(collected, known)
}

// After a code, a sign and this many bits, a whole code is left of the 57 bits.
const most_passed = 57 - 2 * huffman.max_code_length - 1

inline fn collect(edit reader: Reader, count: Int, edit collected: u64) {
  if count > 32 { collected = (collected <<% 32) | u64(reader.unsigned(32)) }
  rest = if count > 32 { count - 32 } else { count }
  collected = (collected <<% rest) | u64(reader.unsigned(rest))
}
