// Turns a JPEG that's all in one scan into patches, on every core, without holding the picture.
//
// A core can only begin at a *mark*, which says where a unit starts. Restart markers give those. If
// there are none, the scan is cut into pieces, and each is skimmed from a guess a little before it.
// Huffman codes soon fall into step, and if a piece doesn't begin where the last one ended, it's
// skimmed again from there.
//
// A failure here only means that the file is left to the plain reader, which says what's wrong.
import parallel
import ../crew { Crew }
import ../patch { Patch }
import ../picture { Unreadable }
import ./huffman { Reader, Table }
import ./painter { Batch, Canvas, Painter, lanes }
import ./scan { Scan }
import ./strides { Strides }

// The position is in bits from the start of the file. Each DC is the last that its component had.
type Mark { unit: Size = 0, position: Size, dcs: [Int; 3] = [0; 3] }

type AcCodes { codes: Table, reading: Strides, skipping: Strides }

type Component = Int where 0 <= it < 3

// How to read one of a unit's blocks.
type Place { component: Component, dc_codes: Table, ac_codes: Size }

type Stream { file: [u8], scan: read Scan, places: List<Place>, ac_codes: List<AcCodes> }

fn Stream.new(file: [u8], scan: Scan, painter: Painter) -> Stream fails Unreadable {
  var places = List<Place>(), ac_codes = List<AcCodes>()
  for block in 0..painter.blocks_in_a_unit() {
    component = painter.component_of(block)
    member = scan.members.get(component) else fail :unsupported("several scans")
    if member.component != component { fail :unsupported("components out of order") }
    (some(dc_codes), some(codes)) =
      (member.dc_codes, member.ac_codes) else fail :damaged("Huffman table")

    // Tables that are the same are shared, so that they stay in the cache.
    if ac_codes.last()?.codes != codes {
      ac_codes.push(AcCodes {
        codes,
        reading: strides.for_reading(codes, 0),
        skipping: strides.for_skipping(codes),
      })
    }

    places.push(Place { component, dc_codes, ac_codes: ac_codes.size - 1 })
  }

  Stream { file, scan, places, ac_codes }
}

// Only a progressive scan should end several blocks at once.
inline fn read_ac(edit reader: Reader, codes: Table, table: Strides, put: fn(Int, i16))
    fails Unreadable {
  if strides.read_ac(edit reader, codes, table, scan.whole_band, put) > 0 {
    fail :unsupported("runs of blocks")
  }
}

// Moves a mark past one unit.
inline fn Stream.skim_unit(self, edit mark: Mark) fails Unreadable {
  var reader = Reader.new(@file, mark.position)
  for place in @places {
    mark.dcs[place.component] += reader.difference(place.dc_codes)
    ac = @ac_codes[place.ac_codes]
    read_ac(edit reader, ac.codes, ac.skipping, (_, _) => {})
  }

  (mark.unit, mark.position) = (mark.unit + 1, reader.position)
}

// Moves a mark to the first unit that's at or after both the position and the unit.
simd fn Stream.skim_to(self, edit mark: Mark, position: Int, unit: Int) fails Unreadable {
  while mark.position < position or mark.unit < unit { @skim_unit(edit mark) }
}

// Reads some units into the first lanes of the batches, which have to be zero.
simd fn Stream.read_units(self, edit mark: Mark, count: Int, edit batches: [Batch])
    fails Unreadable {
  require count <= lanes, batches.size == @places.size

  for lane in 0..count {
    interval = mark.unit / @scan.per_interval
    end = @scan.bounds.get(interval + 1) else fail :truncated
    if mark.unit % @scan.per_interval == 0 { mark = @start_of(interval) }
    var reader = Reader.new(@file, mark.position)
    for block, place in @places {
      edit batch = batches[block]
      mark.dcs[place.component] += reader.difference(place.dc_codes)
      batch[0][lane] = scan.coefficient(mark.dcs[place.component])
      ac = @ac_codes[place.ac_codes]
      read_ac(edit reader, ac.codes, ac.reading, (at, value) => { batch[at][lane] = value })
    }

    if reader.position > 8 * end { fail :truncated }
    (mark.unit, mark.position) = (mark.unit + 1, reader.position)
  }
}

fn Stream.start_of(self, interval: Int) -> Mark fails Unreadable {
  start = @scan.bounds.get(interval) else fail :truncated
  Mark { unit: interval * @scan.per_interval, position: 8 * start }
}

// Returns where a piece seems to begin, and how the mark moves from there to the end of it.
fn Stream.guess(self, start: Int, end: Int, run_up: Int) -> (Size, Mark)? {
  var mark = Mark { position: max(start - run_up, 8 * @scan.bounds[0]) }
  while mark.position < start {
    @skim_to(edit mark, start, 0) catch _ { mark.position += 1 }
  }

  entry = mark.position
  mark = Mark { position: entry }
  @skim_to(edit mark, end, 0) catch _ { return none }
  (entry, mark)
}

// Returns marks about a piece apart, in a scan with no restarts. They stop short at a damaged part.
fn Stream.marks(self, piece_size: Int) -> List<Mark> {
  (first, piece_bits) = (8 * @scan.bounds[0], 8 * piece_size)
  guesses = parallel.filled_by((@scan.bounds[1] - @scan.bounds[0]) / piece_size, piece => {
    @guess(first + piece * piece_bits, first + (piece + 1) * piece_bits, piece_bits / 16)
  })

  var mark = Mark { position: first }, marks: List<Mark> = [mark]
  for piece, guess in guesses {
    if guess is some((entry, moved)) and entry == mark.position {
      (mark.unit, mark.position) = (mark.unit + moved.unit, moved.position)
      for component, change in moved.dcs { mark.dcs[component] += change }
    } else {
      @skim_to(edit mark, first + (piece + 1) * piece_bits, 0) catch _ { break }
    }

    marks.push(mark)
  }

  marks
}

fn Stream.seek(self, unit: Int, marks: [Mark]) -> Mark fails Unreadable {
  var mark = @start_of(unit / @scan.per_interval)
  if marks.last_where(known => known.unit <= unit) is some(nearer) { mark = nearer }
  @skim_to(edit mark, 0, unit)
  mark
}

// Returns every band's patches. They're shared among `jobs`, each of which begins at a mark.
pub fn bands(
  file: [u8],
  scan: Scan,
  painter: Painter,
  jobs: Int,
  piece_size: Int = 16 * 1024,
) -> List<List<Patch>>? {
  stream = Stream.new(file, scan, painter) catch _ { return none }
  band_count = painter.sampler.grid.band_count()
  has_restarts = scan.per_interval < scan.across * scan.down
  marks: List<Mark> = if has_restarts or min(jobs, band_count) == 1 {
    []
  } else {
    stream.marks(piece_size)
  }

  var crew = Crew<Canvas?>.new(none)
  crew.map_ranges(band_count, jobs, (first_band, end_band, edit kept) => {
    if kept is none { kept = Canvas.new(painter) }
    edit canvas = try kept
    stream.bands(marks, painter, first_band, end_band, edit canvas) catch _ { none }
  })
}

fn Stream.bands(
  self,
  marks: [Mark],
  painter: Painter,
  first_band: Int,
  end_band: Int,
  edit canvas: Canvas,
) -> List<List<Patch>>? fails Unreadable {
  (first_row, end_row) = painter.rows_of(first_band, end_band)
  var mark = @seek(first_row * painter.units_across, marks), made = List<List<Patch>>()
  var batches = List.filled(@places.size, [[i16(0); lanes]; 64])
  for row in first_row..end_row {
    for group in 0..painter.groups {
      @read_units(edit mark, min(painter.units_across - group * lanes, lanes), edit batches)
      painter.paint(edit batches, row, group, edit canvas)
    }

    painter.sample_bands(row, first_band + made.size, end_band, edit canvas, edit made)
  }

  made
}
