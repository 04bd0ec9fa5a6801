import random

// A job on a beat does nothing for `idle` ticks.
data Job { name: Int, beat: Beat? = none, idle: Int = 0 }

// An agenda with no beats, whose jobs are in the order in which they were added.
data Plain { now: Tick = 0, jobs: List<(Tick, Phase, Job)> = [] }

// An idle job adds itself for the next tick.
fn Plain.next(edit self) -> Job? {
  loop {
    (tick, _, job) = @jobs.remove(try @jobs.find_min_by(((tick, phase, _)) => (tick, Int(phase))))
    @now = tick
    if job.idle == 0 { return job }
    @jobs.push((tick + 1, :ordinary, Job { ..job, idle: job.idle - 1 }))
  }
}

test "a job that skips ticks on its beat runs just where it would have, had it skipped none" (
  seed: u32,
) {
  var rng = random.new(seed), agenda = Agenda<Int>(), plain = Plain {}, name = 0
  var running = Job { name }
  for _ in 0..200 {
    for _ in 0..rng.below(2) + if plain.jobs.size < 8 { 1 } else { 0 } {
      name += 1
      idle = rng.below(4)
      if rng.chance(0.15) {
        beat = agenda.start_beat()
        agenda.add_on_beat(beat, agenda.now + idle, name)
        plain.jobs.push((plain.now, :ordinary, Job { name, beat, idle }))
      } else {
        wait = [0, 1, 1, 2, 3][rng.below(5)]
        phase: Phase = if wait > 0 and rng.chance(0.2) { :opening } else { :ordinary }
        agenda.add(wait, name, phase)
        plain.jobs.push((plain.now + wait, phase, Job { name }))
      }
    }

    if running.beat is some(beat) and rng.chance(0.8) {
      idle = rng.below(4)
      agenda.add_on_beat(beat, agenda.now + 1 + idle, running.name)
      plain.jobs.push((plain.now + 1, :ordinary, Job { ..running, idle }))
    }

    running = plain.next() else panic("a job is added whenever there are few")
    expect agenda.next() == running.name and agenda.now == plain.now
    for (tick, _, job) in plain.jobs {
      if job.beat is some(beat) { expect agenda.next_tick_of(beat) == tick }
    }
  }
}
