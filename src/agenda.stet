// The simulated clock, and the jobs that are waiting for it.

pub type Tick = Int

// When in its tick a job runs.
pub type Phase = opening | ordinary

// The place in each tick of a job that always ends by adding itself for the next tick. Such a job
// can sleep through the ticks in which it has nothing to do, and still come back in its place.
// Beats are numbered in the order in which they start, and come in that order in every tick.
pub type Beat = Int

// `beat` is the first one that doesn't come before the job.
data Entry<T> { tick: Tick, phase: Phase, beat: Beat, order: Int, job: T }

pub type Agenda<T> {
  pub readonly now: Tick = 0,
  beat: Beat = 0,  // the first that isn't over in this tick
  beats_started: Int = 0,
  entries: Heap<Entry<T>> = Heap(),
  added: Int = 0,
}

// Jobs for the same phase of a tick run in the order in which they were added. Their beats agree
// with that order, and only serve to place the jobs that have slept.
fn is_sooner<T>(a: Entry<T>, b: Entry<T>) -> Bool {
  (a.tick, Int(a.phase), a.beat, a.order) < (b.tick, Int(b.phase), b.beat, b.order)
}

pub fn Agenda.new<T>() -> Agenda<T> { Agenda {} }

pub fn Agenda.add(edit self, wait: Tick, take job: T, phase: Phase = :ordinary) {
  require wait >= if phase is :opening { 1 } else { 0 }

  // By now every beat would have added itself for this tick, those that are over for the next, and
  // none for a later one.
  beat = match wait {
    0 => @beats_started
    1 => @beat
    else => 0
  }

  @entries.push(Entry { tick: @now + wait, phase, beat, order: @added, job }, is_sooner)
  @added += 1
}

// The new beat first comes in this tick, where a job that was added now would.
pub fn Agenda.start_beat(edit self) -> Beat {
  @beats_started += 1
  @beats_started - 1
}

// The first tick in which the beat isn't over.
pub fn Agenda.next_tick_of(self, beat: Beat) -> Tick {
  if beat < @beat { @now + 1 } else { @now }
}

pub fn Agenda.add_on_beat(edit self, beat: Beat, tick: Tick, take job: T) {
  require tick >= @next_tick_of(beat)

  @entries.push(Entry { tick, phase: :ordinary, beat, order: Int.max_value(), job }, is_sooner)
}

// Moves the clock on to the next job, and returns it.
pub fn Agenda.next(edit self) -> T? {
  entry = try @entries.pop(is_sooner)
  @now = entry.tick
  @beat = if entry.phase is :opening { 0 } else { entry.beat }
  take entry.job
}

test "jobs come in order of time, then of phase, and then of arrival" {
  var agenda = Agenda<Int>()
  for job, wait in [5, 2, 5, 2, 2] { agenda.add(wait, job) }
  agenda.add(5, 5, :opening)
  for job in [1, 3, 4, 5, 0, 2] { expect agenda.next() == job }
  expect agenda.next() is none and agenda.now == 5
}
