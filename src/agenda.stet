// The simulated clock, and the jobs that are waiting for it.
import ./script { Tick }

// When in its tick a job runs.
pub type Phase = opening | ordinary

data Entry<T> { tick: Tick, phase: Phase, order: Int, job: T }

pub type Agenda<T> { pub readonly now: Tick = 0, entries: Heap<Entry<T>> = Heap(), added: Int = 0 }

// Jobs for the same phase of a tick run in the order in which they were added.
fn is_sooner<T>(a: Entry<T>, b: Entry<T>) -> Bool {
  (a.tick, Int(a.phase), a.order) < (b.tick, Int(b.phase), b.order)
}

pub fn Agenda.new<T>() -> Agenda<T> { Agenda {} }

pub fn Agenda.add(edit self, wait: Tick, take job: T, phase: Phase = :ordinary) {
  require wait >= 0

  @entries.push(Entry { tick: @now + wait, phase, order: @added, job }, is_sooner)
  @added += 1
}

// Moves the clock on to the next job, and returns it.
pub fn Agenda.next(edit self) -> T? {
  entry = try @entries.pop(is_sooner)
  @now = entry.tick
  take entry.job
}

test "jobs come in order of time, then of phase, and then of arrival" {
  var agenda = Agenda<Int>()
  for job, wait in [5, 2, 5, 2, 2] { agenda.add(wait, job) }
  agenda.add(5, 5, :opening)
  for job in [1, 3, 4, 5, 0, 2] { expect agenda.next() == job }
  expect agenda.next() is none and agenda.now == 5
}
