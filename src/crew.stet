// Runs jobs on every core, and lends each a scratch space that an earlier job has finished with.
// std's parallel loops would make a new one for each job, and a JPEG's canvas may be megabytes.
import cores
import parallel

type Agenda<S: Owned, U: Owned> { started: Int, idle: List<S>, results: List<U?> }

// Returns what each job from 0 up to `count` returns, in order. A job that finds no scratch space
// free gets a copy of `blank`.
fn map<S: Owned + Copy, U: Owned>(
  count: Size,
  blank: S,
  job: pure fn(Int, edit S) -> U,
) -> List<U> {
  claim result.size == count

  var finished = parallel.work_through(
    Agenda<S, U> { started: 0, idle: [], results: List.filled_by(count, _ => none) },
    at_once: cores.count(),
    next: (edit agenda) => {
      if agenda.started == count { return none }
      agenda.started += 1
      (agenda.started - 1, agenda.idle.pop() else copy blank)
    },
    run: (take started) => {
      var (number, scratch) = started
      result = job(number, edit scratch)
      (number, scratch, result)
    },
    finish: (edit agenda, take done) => {
      (number, scratch, result) = take done
      agenda.idle.push(scratch)
      agenda.results[number] = result
    },
  )

  List.filled_by(count, at => finished.results[at].take() else panic("every job has run"))
}

// Shares the numbers below `count` among some jobs, each of which is given its first and the one
// after its last. Returns all of their items in order, or none if any job does.
pub fn map_ranges<S: Owned + Copy, U: Owned>(
  count: Size,
  most_jobs: Int,
  blank: S,
  job: pure fn(Int, Int, edit S) -> List<U>?,
) -> List<U>? {
  var bounds = List.filled_by(most_jobs + 1, at => job_start(at, most_jobs, count))
  bounds.dedup()
  results =
    map(bounds.size - 1, blank, (at, edit scratch) => job(bounds[at], bounds[at + 1], edit scratch))
  var items = List<U>()
  for result in take results { items.append(try result) }
  items
}

// Returns where a job's share of the numbers below `count` begins. The jobs get shorter as they go,
// so that the cores finish together.
pub fn job_start(job: Int, jobs: Int, count: Size) -> Int {
  require jobs > 0
  claim if job == 0 { result == 0 }
  claim if job == jobs { result == count }

  count - count * ((jobs - job) * (jobs - job)) / (jobs * jobs)
}
