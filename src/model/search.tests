// The plain version of ../search.stet, which tries every block on every pair of slots.
//
// The two have to find the very same cells. So costs are F32s that are added in the same order, and
// a tie goes to the first slot.
import ../blocks { block_count }
import ../color { Color, channel_weights }
import ./patch { Area, Patch }
import ../row { Cell, Colors, block_size, control_overhead, separator_size, space_size }

const slot_count = 32

// The colors that are worth trying from one cell on. They leave slots for those in use.
pub const max_offered = 24
pub type Offer = List<Color> where 1 <= it.size <= max_offered

// These have an item for each slot.
type Costs = [F32; slot_count]
type Errors = [i32; slot_count]

const unreachable = F32.infinity()

// The search as it stands after a cell. An empty slot stands for a color that hasn't been set.
type Column {
  colors: [Color?; slot_count],
  costs: [Costs; slot_count],  // By the ink's slot, and then the paper's.
  least_by_ink: Costs,
  least_by_paper: Costs,
}

pub fn cheapest_cells(patches: [Patch], offers: [Offer], byte_price: F32) -> List<Cell> {
  require offers.size == patches.size, byte_price > 0.0

  var columns = List.filled(patches.size + 1, Column.start())
  var slots = Slots {}
  for at, patch in patches {
    slots.admit(offers[at], columns[at], byte_price)
    advance(columns[at], slots, patch, byte_price, edit columns[at + 1])
  }

  var cells = List<Cell>(), pair = columns[patches.size].cheapest_pair()
  for at in reverse 0..patches.size {
    step = last_step(columns[at], columns[at + 1], pair, patches[at], byte_price)
    cells.push(step.cell)
    pair = step.from
  }

  cells.reverse()
  cells
}

fn Column.start() -> Column {
  var free = [unreachable; slot_count], costs = [[unreachable; slot_count]; slot_count]
  free[0] = 0.0
  costs[0] = free
  Column { colors: [none; slot_count], costs, least_by_ink: free, least_by_paper: free }
}

// The colors being tried, and what `advance` needs to know of each.
type Slots {
  colors: [Color?; slot_count] = [none; slot_count],
  squared: Errors = [0; slot_count],             // |c|², as patch.stet has it.
  doubled: [Errors; 3] = [[0; slot_count]; 3],   // 2c, with its weights.
  ink_price: Costs = [unreachable; slot_count],  // The cost of a control that sets only this.
  paper_price: Costs = [unreachable; slot_count],
  if_empty: Costs = [unreachable; slot_count],  // This is added to whatever shows the color.
  if_new: Costs = [0.0; slot_count],  // This is added to whatever needs it to be set already.
}

// Gives each color a slot, in place of those whose cheapest paths cost the most.
fn Slots.admit(edit self, offer: Offer, before: Column, byte_price: F32) {
  // The slot with the least merit is the next to go.
  var merit = [F32(0); slot_count]
  for slot in 0..slot_count {
    merit[slot] = -lesser(before.least_by_ink[slot], before.least_by_paper[slot])
  }

  var missing = List<Color>()
  for color in offer {
    if @colors.find(color) is some(slot) {
      merit[slot] = F32.infinity()
    } else {
      missing.push(color)
    }
  }

  @if_new = [0.0; slot_count]
  for color in missing {
    slot = cheapest_slot(merit)
    merit[slot] = F32.infinity()
    @put(slot, color, byte_price)
  }
}

fn Slots.put(edit self, slot: Int, color: Color, byte_price: F32) {
  @colors[slot] = color
  @squared[slot] = 0
  for channel, value in color.rgb() {
    @squared[slot] += i32(channel_weights[channel] * value * value)
    @doubled[channel][slot] = i32(2 * channel_weights[channel] * value)
  }

  @ink_price[slot] = byte_price * F32(control_overhead + row.code_size(:ink, color))
  @paper_price[slot] = byte_price * F32(control_overhead + row.code_size(:paper, color))
  @if_empty[slot] = 0.0
  @if_new[slot] = unreachable
}

// How much the area's error changes from black, in each slot's color.
fn Slots.error_changes(self, area: Area) -> Errors {
  var changes = [i32(0); slot_count]
  for slot in 0..slot_count {
    changes[slot] = i32(area.count) * @squared[slot]
      - i32(area.sums[0]) * @doubled[0][slot]
      - i32(area.sums[1]) * @doubled[1][slot]
      - i32(area.sums[2]) * @doubled[2][slot]
  }

  changes
}

fn lesser(a: F32, b: F32) -> F32 {
  if a < b { a } else { b }
}

fn least(costs: Costs) -> F32 { costs[cheapest_slot(costs)] }

// Returns the first of the slots that cost least.
fn cheapest_slot(costs: Costs) -> Int {
  costs.find_min_by(cost => cost) else panic("there are no slots")
}

// Extends the cheapest paths by one cell. A color only changes for a character that shows it.
fn advance(before: Column, slots: Slots, patch: Patch, byte_price: F32, edit after: Column) {
  var flat = slots.error_changes(patch.whole)
  for slot in 0..slot_count { flat[slot] += patch.error_in_black }
  var inked = [[i32(0); slot_count]; block_count]
  for block in 0..block_count { inked[block] = slots.error_changes(patch.inked[block]) }

  // Costs are kept relative to the cheapest path, so that a long row doesn't lose precision.
  base = least(before.least_by_ink)
  space_price = byte_price * F32(space_size)
  block_price = byte_price * F32(block_size)
  joining_saves = byte_price * F32(control_overhead - separator_size)

  after.colors = slots.colors
  var least_by_paper = [unreachable; slot_count]
  for ink in 0..slot_count {
    var inking = [i32.max_value(); slot_count]
    for block in 0..block_count {
      for paper in 0..slot_count {
        inking[paper] = min(inking[paper], inked[block][ink] - inked[block][paper])
      }
    }

    with_ink = before.least_by_ink[ink] - base + slots.if_new[ink]
    solid_cost = F32(flat[ink]) + block_price + slots.if_empty[ink]
    var costs = [F32(0); slot_count]
    for paper in 0..slot_count {
      keep_both = before.costs[ink][paper] - base + slots.if_new[ink] + slots.if_new[paper]
      with_paper = before.least_by_paper[paper] - base + slots.if_new[paper]
      keep_ink = lesser(keep_both, with_ink + slots.paper_price[paper])
      keep_paper = lesser(keep_both, with_paper + slots.ink_price[ink])
      keep_neither = slots.ink_price[ink] + slots.paper_price[paper] - joining_saves

      space = keep_ink + F32(flat[paper]) + space_price + slots.if_empty[paper]
      solid = keep_paper + solid_cost
      block = lesser(lesser(keep_ink, keep_paper), keep_neither)
        + F32(flat[paper] + inking[paper])
        + block_price
        + slots.if_empty[ink]
        + slots.if_empty[paper]
      costs[paper] = lesser(lesser(space, solid), if paper == ink { unreachable } else { block })
    }

    after.costs[ink] = costs
    after.least_by_ink[ink] = least(costs)
    for paper in 0..slot_count {
      least_by_paper[paper] = lesser(least_by_paper[paper], costs[paper])
    }
  }

  after.least_by_paper = least_by_paper
}

type Pair { ink: Int, paper: Int }

fn Column.cheapest_with_ink(self, ink: Int) -> Pair {
  Pair { ink, paper: cheapest_slot(@costs[ink]) }
}

fn Column.cheapest_with_paper(self, paper: Int) -> Pair {
  ink = @costs.find_where(by_paper => by_paper[paper] == @least_by_paper[paper])
  Pair { ink: ink else panic("the least cost is one of the costs"), paper }
}

fn Column.cheapest_pair(self) -> Pair { @cheapest_with_ink(cheapest_slot(@least_by_ink)) }

fn Column.colors_of(self, pair: Pair) -> Colors {
  Colors { ink: @colors[pair.ink], paper: @colors[pair.paper] }
}

type Step { from: Pair, cell: Cell }

// Works out how the cheapest path reached a pair. `advance` keeps only the costs, so this tries
// each kind of cell after each pair that it could have come from.
fn last_step(before: Column, after: Column, pair: Pair, patch: Patch, byte_price: F32) -> Step {
  target = after.colors_of(pair)
  sources = [
    pair,
    before.cheapest_with_ink(pair.ink),
    before.cheapest_with_paper(pair.paper),
    before.cheapest_pair(),
  ]

  var best: Step? = none, least_cost = F64.infinity()
  for choice in cells_in(target, patch) {
    cell = choice else continue
    error = F64(patch.error(cell))
    for from in sources {
      set = before.colors_of(from)
      if set.after(cell) != target { continue }
      cost =
        F64(before.costs[from.ink][from.paper]) + error + F64(byte_price) * F64(set.bytes_for(cell))
      if cost < least_cost { (best, least_cost) = (Step { from, cell }, cost) }
    }
  }

  best else panic("a pair with a cost was reached from some pair")
}

// The best cell of each kind in these colors. A block in its paper's color would show no shape.
fn cells_in(colors: Colors, patch: Patch) -> [Cell?; 3] {
  block: Cell? = match (colors.ink, colors.paper) {
    (some(ink), some(paper)) if ink != paper =>
      :block(patch.best_block(ink.rgb(), paper.rgb()), ink, paper)
    else => none
  }

  [colors.paper.map(paper => Cell.space(paper)), colors.ink.map(ink => Cell.solid(ink)), block]
}
