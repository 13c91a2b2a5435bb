// Draws a picture as well as it can within a budget.
//
// Every row is searched with the same price for a byte, so that bytes go where they do most good.
// Bisection finds the lowest price at which the rows fit, and what's left over buys some of the
// better rows that were found at lower prices.
import cores
import parallel
import ./blocks { dot_count }
import ./budget { Alternative, Draft, has_shape, is_wasteful, size_of, total_size }
import ./color { Palette }
import ./crew
import ./grid { Mosaic, RowCount, Width }
import ./offers
import ./patch { Patch }
import ./row { Row }
import ./search { Offers, Scratch }

pub data Request { width: Width, budget: Int, palette: Palette }

pub data ImpossibleBudget { least: Int }

// A row can't be less than ESC[40m or ESC[48;5;16m, its spaces, ESC[m and a newline.
pub spec fn least_budget(rows: Int, request: Request) -> Int {
  rows * ((if request.palette is :basic { 5 } else { 10 }) + request.width + 4)
}

pub spec fn is_impossible(rows: Int, request: Request) -> Bool {
  request.budget < least_budget(rows, request)
}

pub fn check_budget(rows: RowCount, request: Request) fails ImpossibleBudget {
  claim fails == is_impossible(rows, request)
  claim if fails ImpossibleBudget(e) { e.least == least_budget(rows, request) }
  claim if succeeds { rows * least_row_size(request) <= request.budget }

  least = rows * least_row_size(request)
  if request.budget < least { fail ImpossibleBudget { least } }
}

pub fn draw(source: Mosaic, request: Request) -> List<Row> fails ImpossibleBudget {
  proved require source.width == request.width
  claim fails == is_impossible(source.rows.size, request)
  claim if succeeds { result.sum(row => row.text.size) <= request.budget }
  claim if succeeds {
    result.size == source.rows.size and every row in result { row.width == request.width }
  }

  check_budget(source.rows.size, request)
  row_offers = parallel.map(source.rows, patches => offers.offers_for(patches, request.palette))
  strips = List.filled_by(source.rows.size, at => {
    Strip { patches: source.rows[at], offers: row_offers[at] }
  })

  best_drafts(strips, request).map(draft => draft.row)
}

fn least_row_size(request: Request) -> Int {
  cheap_color = request.palette.nearest_cheap([0, 0, 0])
  row.control_overhead + row.code_size(:paper, cheap_color) + request.width + row.row_end_size
}

// What's known of one row of the picture before any price is chosen.
type Strip { patches: [Patch], offers: read Offers }
  claim @offers.size() == @patches.size

// The shortest that the row can be: spaces, in one color.
fn Strip.plainest(self, request: Request) -> Draft {
  proved require @patches.size == request.width
  claim result.row.width == request.width and result.size() == least_row_size(request)

  paper = request.palette.nearest_cheap(offers.mean_color(@patches))
  Draft {
    row: Row.blank(paper, request.width),
    error: @patches.sum(patch => Int(patch.flat_error(paper.rgb()))),
  }
}

fn cheapest_drafts(strips: [Strip], byte_price: F64) -> List<Draft> {
  claim result.size == strips.size
  claim every at in 0..strips.size { result[at].row.width == strips[at].patches.size }

  var drafts = List<Draft>(), scratch = Scratch.new()
  for strip in strips {
    found = search.cheapest_cells(strip.patches, strip.offers, F32(byte_price), edit scratch)
    drafts.push(Draft { row: Row.of(found.cells), error: found.error })
  }

  drafts
}

// A job has several rows, since its scratch space costs a tenth of a row's search. A Crew would
// save that, but the prover can't follow a row through one.
fn cheapest_on_every_core(strips: [Strip], byte_price: F64, width: Width) -> List<Draft> {
  proved require every strip in strips { strip.patches.size == width }
  claim has_shape(result, width, strips.size)

  jobs = if cores.count() == 1 { 1 } else { 4 * cores.count() }
  bounds = List.filled_by(jobs + 1, job => crew.job_start(job, jobs, strips.size))
  shares = parallel.filled_by(jobs, job => {
    cheapest_drafts(strips[bounds[job]..bounds[job + 1]], byte_price)
  })

  var drafts = List<Draft>()
  for job, share in take shares {
    invariant has_shape(drafts, width, bounds[job])

    drafts.append(share)
  }

  drafts
}

// After this many halvings, the prices that are left differ by a few percent.
const bisections = 10

fn best_drafts(strips: [Strip], request: Request) -> List<Draft> {
  proved require every strip in strips { strip.patches.size == request.width }
  proved require strips.size * least_row_size(request) <= request.budget
  claim size_of(result) <= request.budget and has_shape(result, request.width, strips.size)

  // No row is a worse buy than its plainest draft, or than any that was found.
  claim every at in 0..strips.size { not is_wasteful(result[at], strips[at].plainest(request)) }
  claim every cheapest_on_every_core returned drafts {
    every at in 0..strips.size { not is_wasteful(result[at], drafts[at]) }
  }

  var chosen = strips.map(strip => strip.plainest(request))
  var alternatives = List<Alternative>(), tried: List<List<Draft>> = [chosen]
  spec plainest = chosen

  // At the high price, a byte costs more than all the error that a row can have.
  var low = 1.0, high = F64(request.width * dot_count * color.distance([0; 3], [255; 3]))
  for round in 0..=bisections {
    invariant size_of(chosen) <= request.budget and has_shape(chosen, request.width, strips.size)
    invariant tried.has(plainest)
      and every drafts in tried { has_shape(drafts, request.width, strips.size) }
    invariant every cheapest_on_every_core returned drafts { tried.has(drafts) }

    price = if round == 0 { low } else { (low * high).sqrt() }
    drafts = cheapest_on_every_core(strips, price, request.width)
    tried.push(drafts)
    if total_size(drafts) <= request.budget {
      (chosen, high) = (drafts, price)
      if round == 0 { break }
    } else {
      for at, draft in drafts { alternatives.push(Alternative { at, draft }) }
      low = price
    }
  }

  budget.improve(edit chosen, alternatives, request.budget)
  budget.trim(edit chosen, tried, request.width)
  chosen
}
