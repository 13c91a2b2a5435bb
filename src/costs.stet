// The forward half of the search: for every pair of slots, the cost of the cheapest way to draw the
// row so far that leaves the one's color set as ink and the other's as paper.
//
// A pair and its reverse share most of the work of finding their best block, so they're done
// together, 16 pairs to a vector. The slots are in two rings of 16. Turning a ring by 1 to 8 places
// against itself pairs up all of its slots, and each slot of the second ring is then paired with
// the whole of the first. Slots fill in order, so a row with few colors skips most of that.
//
// Rounding decides ties between paths, so floats are added in the order that model/search.tests
// has.
import masks
import cpu/simd512
import ./color { channel_weights }
import ./patch { Part, Patch, Sum, part_count, part_dots }
import ./row { block_size, control_overhead, separator_size, space_size }
import ./swatch { Swatch, blue_of, green_of, red_of }

pub const slot_count = 32
pub type Slot = Int where 0 <= it < slot_count
type SlotCount = Int where 1 <= it <= slot_count

const ring_size = 16
const max_turn = ring_size / 2

// A ring has a line for each slot with itself, and two for each turn.
const ring_lines = 1 + 2 * max_turn
const line_count = 2 * ring_lines + 2 * ring_size

type Line = [F32; ring_size]
pub type Costs = [F32; slot_count]

pub const unreachable = F32.infinity()

// The search as it stands after a cell. Only the costs of slots in use mean anything.
pub data Column {
  lines: [Line; line_count] = [[0.0; ring_size]; line_count],
  least_by_ink: Costs = [0.0; slot_count],
  least_by_paper: Costs = [0.0; slot_count],
  swatches: [Swatch; slot_count] = [swatch.unset; slot_count],
  least: F32 = 0.0,
  used: SlotCount = 1,
}

// At first only slot 0 is in use, and it stands for a color that hasn't been set.
pub fn Column.start(edit self) {
  @least_by_ink = [unreachable; slot_count]
  @least_by_ink[0] = 0.0
  @least_by_paper = @least_by_ink
}

pub inline fn Column.cost(self, ink: Slot, paper: Slot) -> F32 {
  place = Int(places[ink][paper])
  @lines[place / ring_size][place % ring_size]
}

// Where each pair's cost is, counting along the lines.
const places = make_places()

fn make_places() -> [[u16; slot_count]; slot_count] {
  var made = [[u16(0); slot_count]; slot_count]
  for ink in 0..slot_count {
    for paper in 0..slot_count {
      turn = (paper - ink).floor_mod(ring_size)
      ring_start = ink / ring_size * ring_lines
      (line, lane) = if ink < ring_size <= paper {
        (2 * ring_lines + 2 * (paper - ring_size), ink)
      } else if paper < ring_size <= ink {
        (2 * ring_lines + 2 * (ink - ring_size) + 1, paper)
      } else if turn <= max_turn {
        (ring_start + max(2 * turn - 1, 0), ink % ring_size)
      } else {
        (ring_start + 2 * (ring_size - turn), paper % ring_size)
      }

      made[ink][paper] = u16(line * ring_size + lane)
    }
  }

  made
}

type PartError = i32 where -(1 << 26) <= it <= 1 << 25
type CellError = i32 where -(1 << 29) <= it <= 1 << 28

// Each ring is in these twice over, so that any turn of it is 16 items in a row.
const spread = 4 * ring_size

// What one cell's step needs to know of each slot. It's only kept so as not to be made each time.
pub type Terms {
  parts: [[PartError; spread]; part_count],  // How each part's error changes from black.
  flat: [CellError; spread],                 // The error of the whole cell in this color.
  space_error: [F32; spread],
  solid_cost: [F32; spread],
  block_price: [F32; spread],
  ink_price: [F32; spread],  // The cost of a control that sets only this.
  paper_price: [F32; spread],
  with_ink: [F32; spread],  // The cost of the cheapest path that has it set already.
  with_paper: [F32; spread],

  // Costs are kept relative to the cheapest path, so that a long row doesn't lose precision. This
  // is what to take off, or minus infinity if the slot's costs belong to another color or to none.
  base: [F32; spread],
}

pub fn Terms.new() -> Terms {
  zeros = [F32(0); spread]
  Terms {
    parts: [[0; spread]; part_count],
    flat: [0; spread],
    space_error: zeros,
    solid_cost: zeros,
    block_price: zeros,
    ink_price: zeros,
    paper_price: zeros,
    with_ink: zeros,
    with_paper: zeros,
    base: zeros,
  }
}

type Ring = Int where 0 <= it <= 1

inline fn put_twice<T: Plain>(edit items: [T; spread], ring: Ring, item: fn(Int) -> T) {
  var made = [item(0); ring_size]
  for lane in 0..ring_size { made[lane] = item(lane) }
  for lane in 0..ring_size { items[2 * ring * ring_size + lane] = made[lane] }
  for lane in 0..ring_size { items[(2 * ring + 1) * ring_size + lane] = made[lane] }
}

inline fn Terms.fill(
  edit self,
  ring: Ring,
  before: Column,
  after: Column,
  patch: Patch,
  byte_price: F32,
) {
  first = ring * ring_size
  var swatches = [swatch.unset; ring_size]
  var if_empty = [F32(0); ring_size]
  var base = [F32(0); ring_size]
  for lane in 0..ring_size {
    swatches[lane] = after.swatches[first + lane]
    if_empty[lane] = if swatches[lane] == swatch.unset { unreachable } else { 0.0 }
    is_kept =
      (swatches[lane] == before.swatches[first + lane]) & (i32(first + lane) < i32(before.used))
    base[lane] = if is_kept { before.least } else { -unreachable }
  }

  colors = Colors.of(swatches)
  if patch.is_even {
    eighth = colors.part_errors(patch, Int(Part.upper_1))
    put_twice(edit @parts[Int(Part.upper_1)], ring, lane => eighth[lane])
    put_twice(edit @flat, ring, lane => patch.error_in_black + 8 * eighth[lane])
  } else {
    for part in 0..part_count {
      errors = colors.part_errors(patch, part)
      put_twice(edit @parts[part], ring, lane => errors[lane])
    }

    put_twice(edit @flat, ring, lane => {
      at = 2 * first + lane
      patch.error_in_black + @parts[0][at] + @parts[1][at] + @parts[2][at] + @parts[3][at]
    })
  }

  block_price = byte_price * F32(block_size)
  put_twice(edit @space_error, ring, lane => F32(@flat[2 * first + lane]) + if_empty[lane])
  put_twice(edit @solid_cost, ring, lane => @space_error[2 * first + lane] + block_price)
  put_twice(edit @block_price, ring, lane => block_price + if_empty[lane])
  put_twice(edit @ink_price, ring, lane => {
    byte_price * F32(swatch.ink_size(swatches[lane])) + if_empty[lane]
  })

  put_twice(edit @paper_price, ring, lane => {
    byte_price * F32(swatch.paper_size(swatches[lane])) + if_empty[lane]
  })

  put_twice(edit @with_ink, ring, lane => before.least_by_ink[first + lane] - base[lane])
  put_twice(edit @with_paper, ring, lane => before.least_by_paper[first + lane] - base[lane])
  put_twice(edit @base, ring, lane => base[lane])
}

type Factor = i16 where 0 <= it <= 8 * 255
type Squared = i32 where 0 <= it <= 9 * 255 * 255

// A ring's colors c, as patch.stet has them: |c|², and 2c with its weights. The factors are in
// pairs, to go with a pair of a patch's sums. Of two parts' blues, only one is wanted at a time.
type Colors {
  squared: [Squared; ring_size],
  reds_and_greens: [Factor; 2 * ring_size],
  blues: [[Factor; 2 * ring_size]; 2],
}

inline fn Colors.of(swatches: [Swatch; ring_size]) -> Colors {
  var squared = [Squared(0); ring_size], factors = [[Factor(0); ring_size]; 3]
  for lane in 0..ring_size {
    rgb = [red_of(swatches[lane]), green_of(swatches[lane]), blue_of(swatches[lane])]
    squared[lane] = patch.weighted_dot(rgb, rgb)
    for channel in 0..3 {
      factors[channel][lane] = Factor(2 * i32(channel_weights[channel]) * rgb[channel])
    }
  }

  zeros = [Factor(0); ring_size]
  Colors {
    squared,
    reds_and_greens: paired(factors[0], factors[1]),
    blues: [paired(factors[2], zeros), paired(zeros, factors[2])],
  }
}

inline fn paired(a: [Factor; ring_size], b: [Factor; ring_size]) -> [Factor; 2 * ring_size] {
  var pairs = [Factor(0); 2 * ring_size]
  for at in 0..2 * ring_size {
    pairs[at] = if at % 2 == 0 { a[at / 2] } else { b[at / 2] }
  }

  pairs
}

inline fn Colors.part_errors(self, patch: Patch, part: Int) -> [PartError; ring_size] {
  var reds_and_greens = [Sum(0); 2 * ring_size], blues = [Sum(0); 2 * ring_size]
  for at in 0..2 * ring_size {
    reds_and_greens[at] = patch.reds_and_greens[2 * part + at % 2]
  }

  for at in 0..2 * ring_size { blues[at] = patch.blues[part / 2 * 2 + at % 2] }
  var errors = [PartError(0); ring_size]
  for lane in 0..ring_size {
    errors[lane] = part_dots[part] * @squared[lane]
      - pair_product(@reds_and_greens, reds_and_greens, lane)
      - pair_product(@blues[part % 2], blues, lane)
  }

  errors
}

inline fn pair_product(
  factors: [Factor; 2 * ring_size],
  sums: [Sum; 2 * ring_size],
  lane: Int,
) -> i32 {
  i32(factors[2 * lane]) * i32(sums[2 * lane])
    + i32(factors[2 * lane + 1]) * i32(sums[2 * lane + 1])
}

pub inline fn lesser(a: F32, b: F32) -> F32 {
  if a < b { a } else { b }
}

inline fn greater(a: F32, b: F32) -> F32 {
  if a > b { a } else { b }
}

// Returns the errors of the best block with `a` as ink and `b` as paper, and the other way round.
inline fn Terms.block_errors(self, a: Int, b: Int, is_even: Bool) -> (i32, i32) {
  if is_even {
    eighth = @change(:upper_1, a, b)
    error = min(@flat[b] + eighth, @flat[a] - eighth)
    return (error, error)
  }

  // One to three quarters may be inked: the one that gains most, and the next two if they gain.
  (top_low, top_high) = in_order(@change(:upper_left, a, b), @change(:upper_right, a, b))
  (bottom_low, bottom_high) = in_order(@change(:lower_left, a, b), @change(:lower_right, a, b))
  (lowest, middle) = in_order(top_low, bottom_low)
  quarters = lowest + min(middle, 0) + min(min(top_high, bottom_high), 0)

  // The top and right eighths may be inked or left bare. The rest of the strips at the bottom and
  // the left may only be inked, and those at the top and the right may only be left bare.
  (edge_low, edge_high) = in_order(@change(:upper_1, a, b), @change(:right_1, a, b))
  either_low = min(edge_low, quarters)
  var (inked_low, inked_high) = in_order(@change(:lower_1, a, b), @change(:left_1, a, b))
  widen(edit inked_low, edit inked_high, @change(:lower_2, a, b), @change(:left_2, a, b))
  widen(edit inked_low, edit inked_high, @change(:lower_3, a, b), @change(:left_3, a, b))
  var (bare_low, bare_high) = in_order(@change(:upper_2, a, b), @change(:right_2, a, b))
  widen(edit bare_low, edit bare_high, @change(:upper_3, a, b), @change(:right_3, a, b))
  (
    min(@flat[b] + min(inked_low, either_low), @flat[a] - max(bare_high, edge_high)),
    min(@flat[b] + min(bare_low, either_low), @flat[a] - max(inked_high, edge_high)),
  )
}

// How much more error a part has in `a` than in `b`.
inline fn Terms.change(self, part: Part, a: Int, b: Int) -> i32 {
  @parts[Int(part)][a] - @parts[Int(part)][b]
}

inline fn in_order(a: i32, b: i32) -> (i32, i32) { (min(a, b), max(a, b)) }

inline fn widen(edit low: i32, edit high: i32, a: i32, b: i32) {
  (low, high) = (min(min(low, a), b), max(max(high, a), b))
}

// The Bools are fixed in each copy of the loops, which leaves out the work that they make needless.
type Step {
  space_price: F32,
  joining_saves: F32,
  is_even: Bool,
  is_symmetric: Bool,  // Whether every color costs the same to set as ink and as paper.
}

inline fn Terms.price_of_both(self, ink: Int, paper: Int, step: Step) -> F32 {
  @ink_price[ink] + @paper_price[paper] - step.joining_saves
}

// Extends the cheapest path to a pair by one cell. A color only changes for a character that shows
// it. `keep_both` is the pair's cost so far, and `block_after` adds a block to a cost.
inline fn Terms.extended(
  self,
  ink: Int,
  paper: Int,
  keep_both: F32,
  step: Step,
  block_after: fn(F32) -> F32,
) -> F32 {
  keep_ink = lesser(keep_both, @with_ink[ink] + @paper_price[paper])
  keep_paper = lesser(keep_both, @with_paper[paper] + @ink_price[ink])
  space = keep_ink + @space_error[paper] + step.space_price
  solid = keep_paper + @solid_cost[ink]
  lesser(lesser(space, solid), block_after(lesser(keep_ink, keep_paper)))
}

// Extends 16 pairs, whose costs are on a line, and their reverses, which are on the next.
inline fn Terms.extended_lines(
  self,
  before: Column,
  line: Int,
  step: Step,
  is_first_ring: Bool,
  pair_in: fn(Int) -> (Int, Int),
) -> (Line, Line) {
  var forward = [F32(0); ring_size], backward = [F32(0); ring_size]
  for lane in 0..ring_size {
    (a, b) = pair_in(lane)
    (forward_error, backward_error) = @block_errors(a, b, step.is_even)
    base = lesser(@base[a], @base[b])
    set_forward = @price_of_both(a, b, step)
    set_backward = if step.is_symmetric { set_forward } else { @price_of_both(b, a, step) }

    // Slot 0 is the only one that has paths but no color, and it's only `b` within the first ring.
    block_price = if is_first_ring {
      greater(@block_price[a], @block_price[b])
    } else {
      @block_price[a]
    }

    forward[lane] = @extended(a, b, before.lines[line][lane] - base, step, kept => {
      lesser(kept, set_forward) + F32(forward_error) + block_price
    })

    backward[lane] = @extended(b, a, before.lines[line + 1][lane] - base, step, kept => {
      lesser(kept, set_backward) + F32(backward_error) + block_price
    })
  }

  (forward, backward)
}

inline fn lesser_each(a: Line, b: Line) -> Line {
  var least = [F32(0); ring_size]
  for lane in 0..ring_size { least[lane] = lesser(a[lane], b[lane]) }
  least
}

inline fn turned(line: Line, turn: Int) -> Line {
  var moved = [F32(0); ring_size]
  for lane in 0..ring_size { moved[lane] = line[(lane + turn) % ring_size] }
  moved
}

// Halves two lines into one. Each pair of lanes that are `apart` gives its least to one of them:
// a's pair to the lower, and b's to the higher.
inline fn folded(a: Line, b: Line, apart: Int) -> Line {
  var near = [F32(0); ring_size], far = [F32(0); ring_size]
  for lane in 0..ring_size {
    near[lane] = if lane & apart == 0 { a[lane] } else { b[lane] }
  }

  for lane in 0..ring_size {
    far[lane] = if lane & apart == 0 { a[lane ^ apart] } else { b[lane ^ apart] }
  }

  lesser_each(near, far)
}

// Folds every second line of 8, so that a lane's number modulo 4 says which line it's from.
inline fn folded_four(lines: [Line], first: Int) -> Line {
  folded(
    folded(lines[first], lines[first + 2], 1),
    folded(lines[first + 4], lines[first + 6], 1),
    2,
  )
}

// Returns the least costs by ink and by paper for the first `count` slots of the second ring, when
// they're paired with the first ring.
inline fn Column.least_across(self, count: SlotCount) -> (Line, Line) {
  var by_ink = [unreachable; ring_size], by_paper = [unreachable; ring_size]
  for first in 0..ring_size by 4 {
    if first >= count { break }
    line = 2 * ring_lines + 2 * first
    halves = folded(folded_four(@lines, line + 1), folded_four(@lines, line), 4)
    least = lesser_each(halves, turned(halves, 8))
    for lane in 0..ring_size {
      by_ink[lane] = if lane / 4 == first / 4 { least[lane % 4] } else { by_ink[lane] }
    }

    for lane in 0..ring_size {
      by_paper[lane] = if lane / 4 == first / 4 { least[4 + lane % 4] } else { by_paper[lane] }
    }
  }

  for lane in 0..ring_size {
    is_used = i32(lane) < i32(count)
    by_ink[lane] = if is_used { by_ink[lane] } else { unreachable }
    by_paper[lane] = if is_used { by_paper[lane] } else { unreachable }
  }

  (by_ink, by_paper)
}

inline fn least_of(line: Line) -> F32 {
  eighths = lesser_each(line, turned(line, 8))
  quarters = lesser_each(eighths, turned(eighths, 4))
  halves = lesser_each(quarters, turned(quarters, 2))
  lesser(halves[0], halves[1])
}

// Extends the pairs within a ring, and returns its least costs by ink and by paper.
inline fn Terms.advance_ring(
  self,
  ring: Ring,
  before: Column,
  step: Step,
  edit after: Column,
) -> (Line, Line) {
  (first, first_line) = (2 * ring * ring_size, ring * ring_lines)

  // A block in its paper's color would show no shape.
  var same = [F32(0); ring_size]
  for lane in 0..ring_size {
    at = first + lane
    keep_both = before.lines[first_line][lane] - @base[at]
    same[lane] = @extended(at, at, keep_both, step, _ => unreachable)
  }

  after.lines[first_line] = same
  var by_ink = same, by_paper = same
  var turned_by_ink = [unreachable; ring_size], turned_by_paper = [unreachable; ring_size]
  for turn in reverse 1..=min(after.used - 1 - ring * ring_size, max_turn) {
    line = first_line + 2 * turn - 1
    (forward, backward) =
      @extended_lines(before, line, step, ring == 0, lane => (first + lane, first + turn + lane))
    (after.lines[line], after.lines[line + 1]) = (forward, backward)
    (by_ink, by_paper) = (lesser_each(by_ink, forward), lesser_each(by_paper, backward))
    turned_by_ink = turned(lesser_each(turned_by_ink, backward), ring_size - 1)
    turned_by_paper = turned(lesser_each(turned_by_paper, forward), ring_size - 1)
  }

  (lesser_each(by_ink, turned_by_ink), lesser_each(by_paper, turned_by_paper))
}

inline fn Terms.advance_all(self, before: Column, step: Step, edit after: Column) {
  var (by_ink, by_paper) = @advance_ring(0, before, step, edit after)
  var later_by_ink = [unreachable; ring_size], later_by_paper = [unreachable; ring_size]
  if after.used > ring_size {
    for other in 0..after.used - ring_size {
      line = 2 * ring_lines + 2 * other
      (forward, backward) =
        @extended_lines(before, line, step, false, lane => (lane, 2 * ring_size + other))
      (after.lines[line], after.lines[line + 1]) = (forward, backward)
      (by_ink, by_paper) = (lesser_each(by_ink, forward), lesser_each(by_paper, backward))
    }

    (later_by_ink, later_by_paper) = @advance_ring(1, before, step, edit after)
    (across_by_ink, across_by_paper) = after.least_across(after.used - ring_size)
    later_by_ink = lesser_each(later_by_ink, across_by_ink)
    later_by_paper = lesser_each(later_by_paper, across_by_paper)
  }

  for lane in 0..ring_size { after.least_by_ink[lane] = by_ink[lane] }
  for lane in 0..ring_size { after.least_by_ink[ring_size + lane] = later_by_ink[lane] }
  for lane in 0..ring_size { after.least_by_paper[lane] = by_paper[lane] }
  for lane in 0..ring_size {
    after.least_by_paper[ring_size + lane] = later_by_paper[lane]
  }

  after.least = least_of(lesser_each(by_ink, later_by_ink))
}

// Works out the costs after one more cell, in the colors that `after` has been given.
pub simd fn advance(
  before: Column,
  patch: Patch,
  byte_price: F32,
  edit terms: Terms,
  edit after: Column,
) {
  simd512.enable()
  terms.fill(0, before, after, patch, byte_price)
  if after.used > ring_size { terms.fill(1, before, after, patch, byte_price) }
  space_price = byte_price * F32(space_size)
  joining_saves = byte_price * F32(control_overhead - separator_size)
  lopsided = masks.bitmask_x32(slot => swatch.is_longer_as_paper(after.swatches[slot]))
  with_fixed(patch.is_even, is_even => with_fixed(lopsided == 0, is_symmetric => {
    terms.advance_all(
      before,
      Step { space_price, joining_saves, is_even, is_symmetric },
      edit after,
    )
  }))
}

// Has the compiler make a copy of the work for each value.
inline fn with_fixed(value: Bool, work: fn(Bool)) {
  if value { work(true) } else { work(false) }
}
