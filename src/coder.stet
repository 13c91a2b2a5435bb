// Draws a picture as well as it can within a budget.
//
// Every row is searched with the same price for a byte, so that bytes go where they do most good.
// Bisection finds the lowest price at which the rows fit, and what's left over buys some of the
// better rows that were found at lower prices.
import parallel
import ./blocks { dot_count }
import ./budget { Alternative, Draft, has_shape, improve, is_wasteful, size_of, total_size, trim }
import ./color { Palette }
import ./crew
import ./grid { Mosaic, RowCount, Width }
import ./offers
import ./patch { Patch }
import ./row { Row }
import ./search { Offers, Scratch }
import ./workload

// A row can't be less than ESC[40m or ESC[48;5;16m, its spaces, ESC[m and a newline.
pub spec fn least_budget(rows: Int, width: Int, palette: Palette) -> Int {
  rows * ((if palette is :basic { 5 } else { 10 }) + width + 4)
}

// Returns the fewest bytes that a picture of this size can be drawn in.
pub fn least_size(rows: RowCount, width: Width, palette: Palette) -> Int {
  claim result == least_budget(rows, width, palette)

  rows * least_row_size(width, palette)
}

fn least_row_size(width: Width, palette: Palette) -> Int {
  cheap_color = palette.nearest_cheap([0, 0, 0])
  row.control_overhead + row.code_size(:paper, cheap_color) + width + row.row_end_size
}

pub fn draw(source: Mosaic, palette: Palette, budget: Int) -> List<Row> {
  proved require least_budget(source.rows.size, source.width, palette) <= budget
  claim result.sum(row => row.text.size) <= budget
  claim result.size == source.rows.size and every row in result { row.width == source.width }

  row_offers = parallel.map(source.rows, patches => offers.offers_for(patches, palette))
  strips = List.filled_by(source.rows.size, at => {
    Strip { patches: source.rows[at], offers: row_offers[at] }
  })

  best_drafts(strips, source.width, palette, budget).map(draft => draft.row)
}

// What's known of one row of the picture before any price is chosen.
type Strip { patches: [Patch], offers: read Offers }
  claim @offers.size() == @patches.size

// The shortest that the row can be: spaces, in one color.
fn Strip.plainest(self, width: Width, palette: Palette) -> Draft {
  proved require @patches.size == width
  claim result.row.width == width and result.size() == least_row_size(width, palette)

  paper = palette.nearest_cheap(offers.mean_color(@patches))
  Draft {
    row: Row.blank(paper, width),
    error: @patches.sum(patch => Int(patch.flat_error(paper.rgb()))),
  }
}

fn cheapest_drafts(strips: [Strip], byte_price: F64) -> List<Draft> {
  claim result.size == strips.size
  claim every at in 0..strips.size { result[at].row.width == strips[at].patches.size }

  var drafts = List<Draft>(), scratch = Scratch.new()
  for strip in strips {
    found = search.cheapest_cells(strip.patches, strip.offers, F32(byte_price), edit scratch)
    drafts.push(Draft { row: Row.of(found.cells), error: found.error })
  }

  drafts
}

// A job has several rows, since its scratch space costs a tenth of a row's search. A crew would
// save that, but the prover can't follow a row through one.
fn cheapest_on_every_core(strips: [Strip], byte_price: F64, width: Width) -> List<Draft> {
  proved require every strip in strips { strip.patches.size == width }
  claim has_shape(result, width, strips.size)

  jobs = workload.search_jobs()
  bounds = List.filled_by(jobs + 1, job => crew.job_start(job, jobs, strips.size))
  shares = parallel.filled_by(jobs, job => {
    cheapest_drafts(strips[bounds[job]..bounds[job + 1]], byte_price)
  })

  var drafts = List<Draft>()
  for job, share in take shares {
    invariant has_shape(drafts, width, bounds[job])

    drafts.append(share)
  }

  drafts
}

// After this many halvings, the prices that are left differ by a few percent.
const bisections = 10

fn best_drafts(strips: [Strip], width: Width, palette: Palette, budget: Int) -> List<Draft> {
  proved require every strip in strips { strip.patches.size == width }
  proved require strips.size * least_row_size(width, palette) <= budget
  claim size_of(result) <= budget and has_shape(result, width, strips.size)

  // No row is a worse buy than its plainest draft, or than any that was found.
  claim every at in 0..strips.size {
    not is_wasteful(result[at], strips[at].plainest(width, palette))
  }

  claim every cheapest_on_every_core returned drafts {
    every at in 0..strips.size { not is_wasteful(result[at], drafts[at]) }
  }

  var chosen = strips.map(strip => strip.plainest(width, palette))
  var alternatives = List<Alternative>(), tried: List<List<Draft>> = [chosen]
  spec plainest = chosen

  // At the high price, a byte costs more than all the error that a row can have.
  var low = 1.0, high = F64(width * dot_count * color.distance([0; 3], [255; 3]))
  for round in 0..=bisections {
    invariant size_of(chosen) <= budget and has_shape(chosen, width, strips.size)
    invariant tried.has(plainest)
      and every drafts in tried { has_shape(drafts, width, strips.size) }
    invariant every cheapest_on_every_core returned drafts { tried.has(drafts) }

    price = if round == 0 { low } else { (low * high).sqrt() }
    drafts = cheapest_on_every_core(strips, price, width)
    tried.push(drafts)
    if total_size(drafts) <= budget {
      (chosen, high) = (drafts, price)
      if round == 0 { break }
    } else {
      for at, draft in drafts { alternatives.push(Alternative { at, draft }) }
      low = price
    }
  }

  improve(edit chosen, alternatives, budget)
  trim(edit chosen, tried, width)
  chosen
}
