// Turns a JPEG that's all in one scan into patches, on every core, without holding the picture.
//
// A core can only begin at a *mark*, which says where a unit starts. Restart markers give those. If
// there are none, the scan is cut into pieces, and each is skimmed from a guess a little before it.
// Huffman codes soon fall into step, and if a piece doesn't begin where the last one ended, it's
// skimmed again from there.
//
// A failure here only means that the file is left to the plain reader, which says what's wrong.
must only panic explicitly

import parallel
import ../crew
import ../patch { Patch }
import ../picture { Length, Unreadable }
import ./huffman { Reader, Table }
import ./painter { Batch, Canvas, Painter, lanes }
import ./scan { Channel, Scan, are_bounds }
import ./strides { Strides }

// The position is in bits from the start of the file. Each DC is the last that its component had.
type Mark { unit: Unit = 0, position: Size, dcs: [i32; 3] = [0; 3] }
type Unit = Int where 0 <= it <= 8192 * 8192

// Skimming may begin in the middle of a code, or go on past the frame's end, so these can fail.
inline fn Mark.add_dc(edit self, component: Channel, change: i32) fails Unreadable {
  @dcs[component] = @dcs[component].checked_add(change) else fail :damaged("coefficient")
}

inline fn Mark.move(edit self, units: Unit, position: Size) fails Unreadable {
  (@unit, @position) = (Unit.of(@unit + units) else fail :damaged("scan"), position)
}

// Goes on to where a mark got to, that began here at zero.
fn Mark.follow(edit self, moved: Mark) fails Unreadable {
  @move(moved.unit, moved.position)
  for component, change in moved.dcs { @add_dc(component, change) }
}

type AcCodes { codes: Table, reading: Strides, skipping: Strides }

// How to read one of a unit's blocks.
type BlockCodes { component: Channel, dc_codes: Table, ac_codes: Size }

type Stream {
  file: [u8],
  scan: read Scan,
  painter: read Painter,
  block_codes: List<BlockCodes>,
  ac_codes: List<AcCodes>,
}
  claim are_bounds(@scan.bounds, @file.size)
    and every codes in @block_codes { codes.ac_codes < @ac_codes.size }
  claim @block_codes.size == @painter.blocks_in_a_unit()

fn Stream.new(file: [u8], scan: Scan, painter: Painter) -> Stream fails Unreadable {
  proved require are_bounds(scan.bounds, file.size)

  var block_codes = List<BlockCodes>(), ac_codes = List<AcCodes>()
  for block in 0..painter.blocks_in_a_unit() {
    component = painter.component_of(block)
    member = scan.members.get(component) else fail :unsupported("several scans")
    if member.component != component { fail :unsupported("components out of order") }
    (some(dc_codes), some(codes)) =
      (member.dc_codes, member.ac_codes) else fail :damaged("Huffman table")

    // Tables that are the same are shared, so that they stay in the cache.
    if ac_codes.last()?.codes != codes {
      ac_codes.push(AcCodes {
        codes,
        reading: strides.for_reading(codes, 0),
        skipping: strides.for_skipping(codes),
      })
    }

    block_codes.push(BlockCodes { component, dc_codes, ac_codes: ac_codes.size - 1 })
  }

  Stream { file, scan, painter, block_codes, ac_codes }
}

// Only a progressive scan should end several blocks at once.
inline fn read_ac(edit reader: Reader, codes: Table, table: Strides, put: fn(Int, i16))
    fails Unreadable {
  if strides.read_ac(edit reader, codes, table, scan.whole_selection, put) > 0 {
    fail :unsupported("runs of blocks")
  }
}

// Moves a mark past one unit.
inline fn Stream.skim_unit(self, edit mark: Mark) fails Unreadable {
  var reader = Reader.new(@file, mark.position)
  for codes in @block_codes {
    mark.add_dc(codes.component, i32(reader.difference(codes.dc_codes)))
    ac = @ac_codes[codes.ac_codes]
    read_ac(edit reader, ac.codes, ac.skipping, (_, _) => {})
  }

  mark.move(1, reader.position)
}

// Moves a mark to the first unit that's at or after both the position and the unit.
simd fn Stream.skim_to(self, edit mark: Mark, position: Int, unit: Int) fails Unreadable {
  while mark.position < position or mark.unit < unit { @skim_unit(edit mark) }
}

// Reads some units into the first lanes of the batches, which have to be zero.
simd fn Stream.read_units(self, edit mark: Mark, count: Int, edit batches: [Batch])
    fails Unreadable {
  require count <= lanes, batches.size == @block_codes.size

  for lane in 0..count {
    interval = mark.unit / @scan.per_interval
    end = @scan.bounds.get(interval + 1) else fail :truncated
    if mark.unit % @scan.per_interval == 0 { mark = @start_of(mark.unit) }
    var reader = Reader.new(@file, mark.position)
    for block, codes in @block_codes {
      edit batch = batches[block]
      mark.add_dc(codes.component, i32(reader.difference(codes.dc_codes)))
      batch[0][lane] = scan.coefficient(mark.dcs[codes.component])
      ac = @ac_codes[codes.ac_codes]
      read_ac(edit reader, ac.codes, ac.reading, (at, value) => { batch[at][lane] = value })
    }

    if reader.position > 8 * end { fail :truncated }
    if mark.unit + 1 == min((interval + 1) * @scan.per_interval, @scan.across * @scan.down) {
      @scan.check_end(@file, interval, reader.position)
    }

    mark.move(1, reader.position)
  }
}

// Returns the mark at the start of a unit's interval.
fn Stream.start_of(self, unit: Unit) -> Mark fails Unreadable {
  start = @scan.bounds.get(unit / @scan.per_interval) else fail :truncated
  Mark { unit: unit.round_down(@scan.per_interval), position: 8 * start }
}

// Returns where a piece seems to begin, and how the mark moves from there to the end of it.
fn Stream.guess(self, start: Size, end: Int, run_up: Size) -> (Size, Mark)? {
  var mark = Mark { position: max(start - run_up, 8 * @scan.bounds[0]) }
  while mark.position < start {
    @skim_to(edit mark, start, 0) catch _ {
      mark = Mark { position: min(mark.position + 1, start) }
    }
  }

  entry = mark.position
  mark = Mark { position: entry }
  @skim_to(edit mark, end, 0) catch _ { return none }
  (entry, mark)
}

// Returns marks about a piece apart, in a scan with no restarts. They stop short at a damaged part.
fn Stream.marks(self, piece_size: Length) -> List<Mark> {
  (first, piece_bits) = (8 * @scan.bounds[0], 8 * piece_size)
  guesses = parallel.filled_by((@scan.bounds[1] - @scan.bounds[0]) / piece_size, piece => {
    @guess(first + piece * piece_bits, first + (piece + 1) * piece_bits, piece_bits / 16)
  })

  var mark = Mark { position: first }, marks: List<Mark> = [mark]
  for piece, guess in guesses {
    if guess is some((entry, moved)) and entry == mark.position {
      mark.follow(moved) catch _ { break }
    } else {
      @skim_to(edit mark, first + (piece + 1) * piece_bits, 0) catch _ { break }
    }

    marks.push(mark)
  }

  marks
}

fn Stream.seek(self, unit: Unit, marks: [Mark]) -> Mark fails Unreadable {
  var mark = @start_of(unit)
  if marks.last_where(known => known.unit <= unit) is some(nearer) { mark = nearer }
  @skim_to(edit mark, 0, unit)
  mark
}

// Returns every band's patches. They're shared among `jobs`, each of which begins at a mark.
pub fn bands(
  file: [u8],
  scan: Scan,
  painter: Painter,
  jobs: Int,
  piece_size: Length = 16 * 1024,
) -> List<List<Patch>>? {
  proved require are_bounds(scan.bounds, file.size)

  stream = Stream.new(file, scan, painter) catch _ { return none }
  band_count = painter.sampler.grid.band_count()
  has_restarts = scan.per_interval < scan.across * scan.down
  marks: List<Mark> = if has_restarts or min(jobs, band_count) == 1 {
    []
  } else {
    stream.marks(piece_size)
  }

  // A canvas is made by the first job that needs it, so that the cores make theirs at once.
  no_canvas: Canvas? = none
  crew.map_ranges(band_count, jobs, no_canvas, (first_band, end_band, edit kept) => {
    if kept is none { kept = Canvas.new(painter) }
    edit canvas = try kept

    // The prover can't follow these through a crew.
    if not (0 <= first_band < end_band <= stream.painter.sampler.grid.band_count()) {
      panic("a crew shares out the bands")
    }

    if not canvas.suits(stream.painter) { panic("a crew leaves a canvas as its last job did") }
    stream.bands(marks, first_band, end_band, edit canvas) catch _ { none }
  })
}

fn Stream.bands(
  self,
  marks: [Mark],
  first_band: Size,
  end_band: Size,
  edit canvas: Canvas,
) -> List<List<Patch>>? fails Unreadable {
  require first_band < end_band <= @painter.sampler.grid.band_count(), canvas.suits(@painter)

  (first_row, end_row) = @painter.rows_of(first_band, end_band)
  var mark = @seek(first_row * @painter.units_across, marks), made = List<List<Patch>>()
  var batches = List.filled(@block_codes.size, [[i16(0); lanes]; 64])
  for row in first_row..end_row {
    for group in 0..@painter.groups {
      @read_units(edit mark, min(@painter.units_across - group * lanes, lanes), edit batches)
      @painter.paint(edit batches, row, group, edit canvas)
    }

    @painter.sample_bands(row, first_band + made.size, end_band, edit canvas, edit made)
  }

  made
}
