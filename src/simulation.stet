// Plays a script on the network, and traces what happens. It decides when messages arrive, but
// never where a slip goes.
import ./agenda { Agenda, Tick }
import ./backlogs { Backlogs }
import ./faults { Faults }
import ./jobs { Job, Timer }
import ./network { MessageId, Network, Outcome }
import ./office { Event, Message, Request, Verdict, first_wait, next_wait }
import ./outages { Downtime, Outages }
import ./script { Errand, Script }
import ./slip { OfficeName }
import ./summary
import ./trace { Entry, Trace }
import ./wording { CrashPoint }

const travel_ticks = 1

type Simulation {
  network: Network,
  faults: Faults,
  trace: Trace,
  outages: Outages = Outages(),
  agenda: Agenda<Job> = Agenda(),
  at_door: Map<OfficeName, List<Errand>> = Map(),  // those that wait for a restart, in order
  backlogs: Backlogs = Backlogs(),
}

// Runs until nothing more can happen. `print` gets the output a few whole lines at a time.
pub fn run<E>(script: Script, seed: Int, print: fn(Str) fails E) {
  var simulation = Simulation(script, seed)
  while simulation.agenda.next() is some(job) {
    simulation.perform(job)
    simulation.trace.flush(print)
  }

  print(summary.write(script, simulation.network, simulation.outages, simulation.faults))
}

fn Simulation.new(script: Script, seed: Int) -> Simulation {
  var simulation = Simulation {
    network: Network(script.offices.keys()),
    faults: Faults(script.faults, script.chaos, seed),
    trace: Trace(script.applications.keys(), script.offices.keys()),
  }

  for (tick, cue) in script.cues { simulation.agenda.add(tick, :cue(cue)) }
  simulation
}

fn Simulation.perform(edit self, job: Job) {
  @backlogs.prepare_for(job, edit @network, edit @agenda)
  match job {
    :cue(:errand(errand)) => @run_errand(errand)
    :cue(:crash(office, downtime)) => @crash(office, downtime, :set_time)
    :arrival(id) => @deliver(id)
    :timeout(timer) => if timer.crash_count == @outages.crash_count(timer.office) {
      @repeat(timer.office, timer.request, timer.next_wait)
    }
    :restart(office) => @restart(office)
    :turn(booking) => {
      request = @backlogs.take_turn(booking, edit @network, edit @agenda) else return
      @repeat(booking.office, request, first_wait)
    }
  }
}

// A person who finds the office down joins the queue at its door.
fn Simulation.run_errand(edit self, take errand: Errand) {
  office = @office_for(errand) else return @note(wording.nothing_to_resume(errand.application))
  if @outages.is_down(office) {
    @note(wording.waiting_at_door(errand, office))
    return @at_door.get_or_insert(office, []).push(errand)
  }

  served: Outcome? = match errand.purpose {
    :submit(_, steps) => @network.submit(errand.application, steps, office)
    :resume(named) => @network.resume(errand.application, office, named)
    :withdraw(_) => @network.withdraw(errand.application, office)
  }

  outcome = served else return @note(wording.turning_away(errand, office))
  @note(wording.serving(errand, office))
  @note_save(outcome.event)
  @send_all(outcome.sent)
}

// Returns none for a resume of a slip that isn't waiting.
fn Simulation.office_for(self, errand: Errand) -> OfficeName? {
  if errand.purpose is :submit(office, _) | :withdraw(office) { return office }
  slip = (try @network.journeys.get(errand.application)).slip
  if slip.status() is :waiting_for_person { slip.holder } else { none }
}

fn Simulation.deliver(edit self, id: MessageId) {
  message = copy @network.message(id)
  if @outages.is_down(message.to) {
    @network.lose(id)
    return @note(wording.finding_office_down(message))
  }

  if @faults.strike(:on_arrival, message, @agenda.now) is some(:crash_before(downtime)) {
    @network.lose(id)
    return @crash(message.to, downtime, :before_reading(message.application(), message.kind()))
  }

  verdict = @verdict_on(message)
  outcome = @network.deliver(id, verdict)
  if outcome.has_learned { @note(wording.learning(message)) }
  @note(wording.reaction(message, outcome.event))
  @note_save(outcome.event)
  if @faults.strike(:after_save, message, @agenda.now) is some(:crash_after(downtime)) {
    for unsent in outcome.sent { @network.lose(unsent) }
    return @crash(message.to, downtime, :before_sending(message.application()))
  }

  @send_all(outcome.sent)
}

fn Simulation.crash(edit self, office: Str, downtime: Downtime, point: CrashPoint) {
  @backlogs.abandon(office)
  @outages.begin(office, @agenda.now, downtime)
  if downtime is :ticks(ticks) { @agenda.add(ticks, :restart(office), :opening) }

  // An earlier outage may outlast this one.
  left = @outages.remaining(office, @agenda.now) else panic("it has just crashed")
  @note(wording.crashing(office, point, left))
}

fn Simulation.restart(edit self, office: Str) {
  if not @outages.end_if_due(office, @agenda.now) { return }
  @note(wording.restarting(office))
  @backlogs.begin(office, @network, edit @agenda)
  for errand in @at_door.swap_remove(office) else [] { @run_errand(errand) }
}

// A scripted refusal is used up only if the office has something to decide.
fn Simulation.verdict_on(edit self, message: Message) -> Verdict {
  is_needed = @network.offices[message.to].needs_verdict(message)
  if is_needed and @faults.strike(:at_decision, message, @agenda.now) is some(:refuse) {
    :refused
  } else {
    :accepted
  }
}

fn Simulation.send_all(edit self, ids: [MessageId]) {
  for id in ids { @send(id, first_wait, is_repeat: false) }
}

fn Simulation.repeat(edit self, office: Str, request: Request, wait: Tick) {
  for id in @network.repeat(office, request) {
    if @outages.is_down_for_good(@network.message(id).to) {
      // The office can't know that, and would go on for ever. The simulation has to end.
      if @backlogs.hide(request) {
        @trace.add(@agenda.now, wording.sending_for_ever(@network.message(id)))
      }

      @network.lose(id)
    } else {
      @send(id, wait, is_repeat: true)
    }
  }
}

// If the message is an offer or a notice, its sender waits `wait` ticks for the answer.
fn Simulation.send(edit self, id: MessageId, wait: Tick, is_repeat: Bool) {
  message = copy @network.message(id)
  if message.request() is some(request) {
    @note(wording.sending(message, is_repeat))
    @set_timer(message.from, request, wait)
  }

  // What an office sends to itself never leaves the building.
  if message.to == message.from { @agenda.add(0, :arrival(id)) } else { @transmit(id, message) }
}

fn Simulation.set_timer(edit self, office: Str, request: Request, wait: Tick) {
  crash_count = @outages.crash_count(office)
  @agenda.add(wait, :timeout(Timer { office, request, next_wait: next_wait(wait), crash_count }))
}

fn Simulation.transmit(edit self, id: MessageId, message: Message) {
  effect = @faults.strike(:in_transit, message, @agenda.now)
    else return @agenda.add(travel_ticks, :arrival(id))

  @note(wording.mishap_in_transit(message, effect))
  match effect {
    :lose => @network.lose(id)
    :delay(ticks) => @agenda.add(travel_ticks + ticks, :arrival(id))
    :duplicate(ticks) => {
      @agenda.add(travel_ticks, :arrival(id))
      @agenda.add(travel_ticks + ticks, :arrival(@network.duplicate(id)))
    }
    else => panic("that fault doesn't strike in transit")
  }
}

fn Simulation.note_save(edit self, event: Event) {
  if event is :took_in(slip) | :accepted(_, slip) | :heard_refusal(slip) | :resumed(slip) {
    @note(wording.saving(slip))
  }
}

fn Simulation.note(edit self, entry: Entry) { @trace.add(@agenda.now, entry) }
