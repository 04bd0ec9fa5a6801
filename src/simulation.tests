// The order of a run's jobs, and how many there are. The tests of what a script prints are filed by
// subject, in offers, crashes, closures, resumes, withdrawals, notices and faults.
import random
import ./closures { draw_closure }
import ./jobs { Booking }
import ./plays { play, play_town }
import ./script { parse }

test "script lines for a tick happen in order, and before its messages arrive" {
  crash = "crash registry at 1 down 9"
  cafe = "submit cafe to registry at 1 for inspect"
  expect play_town([cafe, crash]).contains(" 1 cafe registry takes in")
  expect play_town([crash, cafe]).contains(" 10 cafe registry takes in")
  expect play_town([crash])
    .contains(" 1 bakery !! the offer of slip 1 from desk to registry finds the")
}

// A job either prints a line, or is one of the few that a printed event leaves behind, such as a
// timer for an offer that has since been answered.
test "the work of a run is in proportion to its trace" (seed: u32) {
  var rng = random.new(seed), jobs = 0, lines = 0
  var simulation = Simulation(parse(draw_closure(edit rng, 600)), seed)
  while simulation.agenda.next() is some(job) {
    simulation.perform(job)
    jobs += 1
    simulation.trace.flush(text => lines += text.count("\n"))
  }

  expect jobs <= 2 * lines
}

// Plays every turn of every backlog, each as a job that adds the next. It starts no beat and
// begins nothing in `backlogs`, so nothing is skipped. Its bookings are numbered by crash.
fn play_every_turn(script: Script, seed: Int) -> Text {
  var simulation = Simulation(script, seed), turns_left = Map<Text, Int>()
  while simulation.agenda.next() is some(job) {
    match job {
      :restart(office) => if simulation.outages.end_if_due(office, simulation.agenda.now) {
        simulation.note(wording.restarting(office))
        turns_left[office] = simulation.network.offices[office].outbox.size()
        crash_count = simulation.outages.crash_count(office)
        simulation.agenda.add(0, :turn(Booking { office, number: crash_count }))
        for errand in simulation.at_door.swap_remove(office) else [] {
          simulation.run_errand(errand)
        }
      }
      :turn(Booking { office, number: crash_count }) => while crash_count
            == simulation.outages.crash_count(office)
          and turns_left[office] > 0 {
        turns_left[office] -= 1
        request = simulation.network.take_turn(office) else continue
        simulation.repeat(office, request, first_wait)
        simulation.agenda.add(1, job)
        break
      }
      else => simulation.perform(job)
    }
  }

  simulation.trace.unprinted
    + summary.write(script, simulation.network, simulation.outages, simulation.faults)
}

test "skipping hidden turns changes nothing that's printed" (seed: u32) {
  var rng = random.new(seed)
  text = draw_closure(edit rng, each(15, 60))
  expect play(text, seed) == play_every_turn(parse(text), seed)
}
