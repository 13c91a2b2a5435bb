// Passes a picture in parcels through a series of stages, which work on different parcels at once.
import cores
import parallel

// A parcel that's on its way, unless a stage has it.
type Trip<P: Owned> { number: Size, stage: Size, parcel: P? }

type Agenda<S: Owned, P: Owned> {
  stages: List<S?>,
  turns: List<Size>,  // For each stage, the number of the parcel that it needs next.
  trips: List<Trip<P>>,
  spare_parcels: List<P>,
  has_failed: Bool = false,
}

type Job<S: Owned, P: Owned> {
  number: Size,
  stage: Size,
  state: S,
  parcel: P,
  succeeded: Bool = true,
}

// Each stage is given parcels 0 up to `count` in order, after the stage before it has had them. The
// first stage gets a copy of `blank`, or a parcel that has been through them all, and no more than
// `most_parcels` are made. Returns the stages, or none if a step returned false.
pub fn run<S: Owned, P: Owned + Copy>(
  take stages: List<S>,
  count: Size,
  blank: P,
  most_parcels: Int,
  step: pure fn(Size, edit S, edit P) -> Bool,
) -> List<S>? {
  require stages.size > 0, most_parcels > 0

  var start = Agenda<S, P> {
    stages: [],
    turns: List.filled(stages.size, 0),
    trips: [],
    spare_parcels: [],
  }

  for stage in take stages { start.stages.push(stage) }
  var finished = parallel.work_through(
    start,
    at_once: cores.count(),
    next: (edit agenda) => {
      if agenda.has_failed { return none }
      if agenda.take_job() is some(job) { return job }
      number = agenda.turns[0]
      if number == count or agenda.trips.size == most_parcels or agenda.stages[0] is none {
        return none
      }

      agenda.trips.push(Trip {
        number,
        stage: 0,
        parcel: agenda.spare_parcels.pop() else copy blank,
      })

      agenda.take_job()
    },
    run: (take job) => {
      job.succeeded = step(job.number, edit job.state, edit job.parcel)
      job
    },
    finish: (edit agenda, take job) => agenda.finish(job),
  )

  if finished.has_failed { return none }
  List.filled_by(
    finished.stages.size,
    at => finished.stages[at].take() else panic("no job is left"),
  )
}

// The prover can't follow a stage from one step to the next. A step that relies on how the last one
// left its stage checks that, and calls this if it's wrong.
pub fn changed_a_stage() -> never { panic("the relay leaves a stage as its last step did") }

// The oldest parcel goes first, since it's the likeliest to be in a cache.
fn Agenda.take_job<S: Owned, P: Owned>(edit self) -> Job<S, P>? {
  for edit trip in @trips {
    if trip.parcel is none or @turns[trip.stage] != trip.number { continue }
    state = @stages[trip.stage].take() else panic("only the parcel whose turn it is takes a stage")
    return Job { number: trip.number, stage: trip.stage, state, parcel: try trip.parcel.take() }
  }

  none
}

fn Agenda.finish<S: Owned, P: Owned>(edit self, take job: Job<S, P>) {
  Job { number, stage, state, parcel, succeeded } = take job
  @has_failed = @has_failed or not succeeded
  @stages[stage] = state
  @turns[stage] += 1
  at = number - @trips[0].number
  if stage + 1 < @stages.size {
    @trips[at] = Trip { number, stage: stage + 1, parcel }
  } else {
    _ = @trips.remove(at)
    @spare_parcels.push(parcel)
  }
}
