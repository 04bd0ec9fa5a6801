// The simulated clock, and the jobs that are waiting for it.

pub type Tick = Int

// When in its tick a job runs.
pub type Phase = opening | ordinary

// A job that always ends by adding itself for the next tick has a steady place among each tick's
// jobs. A beat stands for that place. A job that's added on a beat can skip any number of ticks,
// and still runs where it would have, had it added itself in every one of them.
//
// Beats are numbered as they start, and pass in that order in every tick. So they cut a tick into
// slots, and any other job runs in the slot before one of them:
//
//     slot 0, beat 0, slot 1, beat 1, ..., the slot after the last beat
pub type Beat = Int

// `beat` is the one that the job is on, or the one that its slot comes before.
data Entry<T> { tick: Tick, phase: Phase, beat: Beat, order: Int, job: T }

// The order of a job that's on a beat, which puts it after every job in that beat's slot, even one
// that's added later.
const after_slot = Int.max_value()

pub type Agenda<T> {
  pub readonly now: Tick = 0,
  beat: Beat = 0,  // the first that isn't over in this tick
  beats_started: Int = 0,
  entries: Heap<Entry<T>> = Heap(),
  added: Int = 0,
}

// Jobs for the same phase of a tick run in the order in which they were added. Slots never change
// that order, since a job that's added later for the same tick never gets an earlier slot.
fn is_sooner<T>(a: Entry<T>, b: Entry<T>) -> Bool {
  (a.tick, Int(a.phase), a.beat, a.order) < (b.tick, Int(b.phase), b.beat, b.order)
}

pub fn Agenda.new<T>() -> Agenda<T> { Agenda {} }

pub fn Agenda.add(edit self, wait: Tick, take job: T, phase: Phase = :ordinary) {
  require wait >= if phase is :opening { 1 } else { 0 }

  // The job comes after each beat whose job would already have added itself for that tick.
  beat = match wait {
    0 => @beats_started  // All of them would have.
    1 => @beat           // Those that are over in this tick would have.
    else => 0            // None would, since they only add themselves for the next tick.
  }

  @entries.push(Entry { tick: @now + wait, phase, beat, order: @added, job }, is_sooner)
  @added += 1
}

// The new beat first comes in this tick, where a job that was added now would.
pub fn Agenda.start_beat(edit self) -> Beat {
  @beats_started += 1
  @beats_started - 1
}

// The first tick in which the beat isn't over.
pub fn Agenda.next_tick_of(self, beat: Beat) -> Tick {
  if beat < @beat { @now + 1 } else { @now }
}

pub fn Agenda.add_on_beat(edit self, beat: Beat, tick: Tick, take job: T) {
  require tick >= @next_tick_of(beat)

  @entries.push(Entry { tick, phase: :ordinary, beat, order: after_slot, job }, is_sooner)
}

// Moves the clock on to the next job, and returns it.
pub fn Agenda.next(edit self) -> T? {
  entry = try @entries.pop(is_sooner)
  @now = entry.tick
  @beat = if entry.phase is :opening { 0 } else { entry.beat }
  take entry.job
}

test "jobs come in order of time, then of phase, and then of arrival" {
  var agenda = Agenda<Int>()
  for job, wait in [5, 2, 5, 2, 2] { agenda.add(wait, job) }
  agenda.add(5, 5, :opening)
  for job in [1, 3, 4, 5, 0, 2] { expect agenda.next() == job }
  expect agenda.next() is none and agenda.now == 5
}
