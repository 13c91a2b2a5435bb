// Finds the cells of a row that have the least error + byte_price × bytes.
//
// What a cell costs depends only on the ink and paper that are set when it's reached. So this is a
// shortest path (Viterbi's algorithm): for every pair of colors, keep the cost of the cheapest way
// to draw the row so far that leaves that pair set.
//
// There are too many colors to try them all, so the search keeps some in numbered slots. Each cell
// offers a few, which take the slots of those that are doing worst. As long as there's a slot for
// every color offered, the answer is the best there is in those colors.
import masks
import cpu/simd512
import ./color { Color }
import ./costs { Column, Slot, Terms, lesser, slot_count }
import ./patch { Patch }
import ./row { Cell, block_size, control_overhead, separator_size, space_size }
import ./swatch { Swatch }

// The colors that are worth trying from one cell on, each once. They leave slots for those in use.
pub const max_offered = 24

// An offer for each cell of a row.
pub type Offers { swatches: List<Swatch>, bounds: List<u32> }
  claim @bounds.size > 0 and @bounds[@bounds.size - 1] == @swatches.size
  claim every at in 1..@bounds.size { 1 <= Int(@bounds[at]) - @bounds[at - 1] <= max_offered }

pub fn Offers.new() -> Offers {
  claim result.size() == 0

  Offers { swatches: [], bounds: [0] }
}

pub spec fn Offers.size(self) -> Int { @bounds.size - 1 }

pub fn Offers.push(edit self, offer: [Swatch]) {
  proved require 1 <= offer.size <= max_offered
  claim @size() == (old self).size() + 1

  @swatches.extend(offer)
  @bounds.push(u32(@swatches.size))
}

pub fn Offers.shrink(edit self) { @swatches.shrink_to_fit() }

pub fn Offers.at(self, cell: Int) -> [Swatch] {
  proved require 0 <= cell < @size()
  claim 1 <= result.size <= max_offered

  @swatches[@bounds[cell]..@bounds[cell + 1]]
}

pub data Found { cells: List<Cell>, error: Int }

// It's only kept so as not to be made for each row.
pub type Scratch { columns: List<Column> }

pub fn Scratch.new() -> Scratch { Scratch { columns: [] } }

pub fn cheapest_cells(
  patches: [Patch],
  offers: Offers,
  byte_price: F32,
  edit scratch: Scratch,
) -> Found {
  require byte_price > 0.0
  proved require offers.size() == patches.size
  claim result.cells.size == patches.size

  scratch.columns.grow_to(patches.size + 1, Column {})
  edit columns = scratch.columns[..patches.size + 1]
  var terms = Terms.new()
  columns[0].start()
  for at, patch in patches {
    admit(offers.at(at), columns[at], edit columns[at + 1])
    costs.advance(columns[at], patch, byte_price, edit terms, edit columns[at + 1])
  }

  trace_back(columns, patches, byte_price)
}

// Gives each color a slot, in place of those whose cheapest paths cost the most.
simd fn admit(offer: [Swatch], before: Column, edit after: Column) {
  simd512.enable()
  swatches = before.swatches
  var missing = [swatch.unset; slot_count], count = 0, offered_slots: u32 = 0
  for color in offer {
    found = masks.bitmask_x32(slot => swatches[slot] == color)
    offered_slots |= found
    missing[count] = color
    count += Int(found == 0)
  }

  after.used = min(before.used + count, slot_count)
  if count == 0 {
    after.swatches = swatches
    return
  }

  // Costs are positive, so their bits are in the same order as they are.
  var demerits = [i32(0); slot_count], one_less = [i32(0); slot_count]
  for slot in 0..slot_count {
    cost = lesser(before.least_by_ink[slot], before.least_by_paper[slot])
    demerits[slot] = if (offered_slots >> slot) & 1 == 1 {
      0
    } else {
      i32(cost.bits() & 0x7FFF_FFFF)
    }

    one_less[slot] = demerits[slot] - 1
  }

  // A slot's rank is how many would go before it. Of those that tie, the first goes first.
  var ranks = [u32(0); slot_count]
  for other in 0..slot_count {
    for slot in 0..slot_count {
      to_beat = if other < slot { one_less[slot] } else { demerits[slot] }
      if demerits[other] > to_beat { ranks[slot] += 1 }
    }
  }

  for slot in 0..slot_count {
    replacement = missing[Int(ranks[slot] % slot_count)]
    after.swatches[slot] = if ranks[slot] < u32(count) { replacement } else { swatches[slot] }
  }
}

type Pair { ink: Slot, paper: Slot }

// Each of these returns the first of the pairs that cost least.
fn cheapest_with_ink(column: Column, ink: Slot) -> Pair {
  var paper: Slot = 0
  while column.cost(ink, paper) != column.least_by_ink[ink] { paper += 1 }
  Pair { ink, paper }
}

fn cheapest_with_paper(column: Column, paper: Slot) -> Pair {
  var ink: Slot = 0
  while column.cost(ink, paper) != column.least_by_paper[paper] { ink += 1 }
  Pair { ink, paper }
}

fn cheapest_pair(column: Column) -> Pair {
  ink = column.least_by_ink.find(column.least) else panic("the least cost is one of the costs")
  cheapest_with_ink(column, ink)
}

// Works out how the cheapest path reached each pair. Doing that again for the one pair that's on
// the winning path is much quicker than having `advance` record it for them all.
simd fn trace_back(columns: [Column], patches: [Patch], byte_price: F32) -> Found {
  require columns.size == patches.size + 1
  claim result.cells.size == patches.size

  simd512.enable()
  var cells = List.filled(patches.size, Cell.space(:basic(0))), error = 0
  var pair = cheapest_pair(columns[patches.size]), ink = Known {}, paper = Known {}
  for at in reverse 0..patches.size {
    before = columns[at]
    ink.become(columns[at + 1].swatches[pair.ink])
    paper.become(columns[at + 1].swatches[pair.paper])
    errors = patches[at].errors(swatch.rgb_of(ink.swatch), swatch.rgb_of(paper.swatch))
    step = last_step(before, pair, ink.swatch, paper.swatch, errors, byte_price)
    (cell, cell_error) = match step.kind {
      :space => (Cell.space(paper.color), errors.space)
      :solid => (Cell.solid(ink.color), errors.solid)
      :block => (Cell.block(errors.shape, ink.color, paper.color), errors.block)
    }

    cells[at] = cell
    error += cell_error
    pair = match step.kept {
      :both => pair
      :ink => cheapest_with_ink(before, pair.ink)
      :paper => cheapest_with_paper(before, pair.paper)
      :neither => cheapest_pair(before)
    }
  }

  Found { cells, error }
}

// The last swatch that was unpacked, since most cells have the same colors as the next.
type Known { swatch: Swatch = swatch.unset, color: Color = :basic(0) }

inline fn Known.become(edit self, next: Swatch) {
  if next == @swatch { return }
  @swatch = next
  if next != swatch.unset { @color = swatch.color_of(next) }
}

// A cell's kind, and which of its pair's slots the path was in before it.
type Kind = space | solid | block
type Kept = both | ink | paper | neither
type Step { kind: Kind, kept: Kept, cost: F64 }

inline fn Step.consider(edit self, kind: Kind, kept: Kept, cost: F64) {
  if cost < @cost { self = Step { kind, kept, cost } }
}

inline fn last_step(
  before: Column,
  pair: Pair,
  ink: Swatch,
  paper: Swatch,
  errors: patch.Errors,
  byte_price: F32,
) -> Step {
  // A slot that has just been given its color is reached from whatever color it had.
  (had_ink, had_paper) = (before.swatches[pair.ink] == ink, before.swatches[pair.paper] == paper)
  was_in_use = max(pair.ink, pair.paper) < before.used
  with_both = F64(if was_in_use { before.cost(pair.ink, pair.paper) } else { costs.unreachable })
  with_ink = F64(before.least_by_ink[pair.ink])
  with_paper = F64(before.least_by_paper[pair.paper])

  (set_ink, set_paper) = (swatch.ink_size(ink), swatch.paper_size(paper))
  set_both = set_ink + set_paper - (control_overhead - separator_size)
  price = F64(byte_price)
  var best = Step { kind: :space, kept: :both, cost: F64.infinity() }
  if paper != swatch.unset and had_ink {
    error = F64(errors.space)
    change = if had_paper { 0 } else { set_paper }
    best.consider(:space, :both, with_both + error + price * F64(change + space_size))
    best.consider(:space, :ink, with_ink + error + price * F64(set_paper + space_size))
  }

  if ink != swatch.unset and had_paper {
    error = F64(errors.solid)
    change = if had_ink { 0 } else { set_ink }
    best.consider(:solid, :both, with_both + error + price * F64(change + block_size))
    best.consider(:solid, :paper, with_paper + error + price * F64(set_ink + block_size))
  }

  if ink != swatch.unset and paper != swatch.unset and ink != paper {
    error = F64(errors.block)
    from_ink = if had_ink { set_paper } else { set_both }
    from_paper = if had_paper { set_ink } else { set_both }
    change = if not had_paper { from_ink } else if had_ink { 0 } else { set_ink }
    best.consider(:block, :both, with_both + error + price * F64(change + block_size))
    best.consider(:block, :ink, with_ink + error + price * F64(from_ink + block_size))
    best.consider(:block, :paper, with_paper + error + price * F64(from_paper + block_size))
    best.consider(:block, :neither, F64(before.least) + error + price * F64(set_both + block_size))
  }

  if best.cost == F64.infinity() { panic("a pair with a cost was reached from some pair") }
  best
}
