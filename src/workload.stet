// Says how many jobs each kind of work is cut into. These only affect speed, and never the output.
must only panic explicitly

import cores
import ./png/png { Windows }

// A search's job only has its scratch space to make, so it's cheap to have many.
pub fn search_jobs() -> Int { shared_out(4) }

// A JPEG's job costs more. It has to skim to its first row of units, and decode that row even if
// the job before it does too.
pub fn jpeg_jobs() -> Int { shared_out(3) }

// With several jobs for each core, one that's held up doesn't keep the others waiting long. A
// single core has nobody to wait for.
fn shared_out(jobs_per_core: u8) -> Int {
  if cores.count() == 1 { 1 } else { jobs_per_core * cores.count() }
}

// A PNG has to be inflated in order, so it's read in stages, and only its sampling is shared out.
// That's about half of the work, so it gets half of the cores. The inflating has just one core
// however many there are, so more than three windows would mostly wait for it.
pub fn png_windows() -> Windows { min(cores.count().ceil_div(2), 3) }
