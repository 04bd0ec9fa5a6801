// Plays a script on the network, and traces what happens. It decides when messages arrive, but
// never where a slip goes.
import ./agenda { Agenda, Beat, Tick }
import ./faults { Faults }
import ./network { MessageId, Network, Outcome }
import ./office { Event, Message, Request, Verdict, first_wait, next_wait }
import ./outages { Downtime, Outages }
import ./script { Cue, Errand, Script }
import ./slip { OfficeName }
import ./summary
import ./trace { Entry, Trace }
import ./wording { CrashPoint }

const travel_ticks = 1

// An office's wait for the answer to a request. It isn't saved, so it's void after another crash.
data Timer { office: OfficeName, request: Request, next_wait: Tick, crash_count: Int }

// A restarted office has `turns` requests of its outbox to go through, one a tick from `next_turn`.
// The simulation sleeps through the turns that would show nothing, and catches up when it wakes.
data Backlog { beat: Beat, turns: Int, next_turn: Tick, wakes_at: Tick }

// The time to look at a backlog. Another crash voids this too, and so does waking early.
data Alarm { office: OfficeName, crash_count: Int }

type Job = cue(Cue) | arrival(MessageId) | timeout(Timer) | restart(OfficeName) | alarm(Alarm)

type Simulation {
  network: Network,
  faults: Faults,
  trace: Trace,
  outages: Outages = Outages(),
  agenda: Agenda<Job> = Agenda(),
  at_door: Map<OfficeName, List<Errand>> = Map(),  // those that wait for a restart, in order
  backlogs: Map<OfficeName, Backlog> = Map(),
  endless: Set<Request> = Set(),  // those that the trace has said will never be answered
}

// Runs until nothing more can happen. `print` gets the output a few whole lines at a time.
pub fn run<E>(script: Script, seed: Int, print: fn(Str) fails E) {
  var simulation = Simulation(script, seed)
  while simulation.agenda.next() is some(job) {
    simulation.perform(job)
    simulation.trace.flush(print)
  }

  print(summary.write(script, simulation.network, simulation.outages, simulation.faults))
}

fn Simulation.new(script: Script, seed: Int) -> Simulation {
  var simulation = Simulation {
    network: Network(script.offices.keys()),
    faults: Faults(script.faults, script.chaos, seed),
    trace: Trace(script.applications.keys(), script.offices.keys()),
  }

  for (tick, cue) in script.cues { simulation.agenda.add(tick, :cue(cue)) }
  simulation
}

fn Simulation.perform(edit self, job: Job) {
  match job {
    :cue(:errand(errand)) => @run_errand(errand)
    :cue(:crash(office, downtime)) => @crash(office, downtime, :set_time)
    :arrival(id) => @deliver(id)
    :timeout(timer) => if timer.crash_count == @outages.crash_count(timer.office) {
      @repeat(timer.office, timer.request, timer.next_wait)
    }
    :restart(office) => @restart(office)
    :alarm(alarm) => if alarm.crash_count == @outages.crash_count(alarm.office)
        and @backlogs.get(alarm.office)?.wakes_at == @agenda.now {
      @work_off(alarm.office)
    }
  }
}

// A person who finds the office down joins the queue at its door.
fn Simulation.run_errand(edit self, take errand: Errand) {
  office = @office_for(errand) else return @note(wording.nothing_to_resume(errand.application))
  if @outages.is_down(office) {
    @note(wording.waiting_at_door(errand, office))
    return @at_door.get_or_insert(office, []).push(errand)
  }

  @wake(office)
  served: Outcome? = match errand.purpose {
    :submit(_, steps) => @network.submit(errand.application, steps, office)
    :resume(named) => @network.resume(errand.application, office, named)
    :withdraw(_) => @network.withdraw(errand.application, office)
  }

  outcome = served else return @note(wording.turning_away(errand, office))
  @note(wording.serving(errand, office))
  @note_save(outcome.event)
  @send_all(outcome.sent)
}

// Returns none for a resume of a slip that isn't waiting.
fn Simulation.office_for(self, errand: Errand) -> OfficeName? {
  if errand.purpose is :submit(office, _) | :withdraw(office) { return office }
  slip = (try @network.journeys.get(errand.application)).slip
  if slip.status() is :waiting_for_person { slip.holder } else { none }
}

fn Simulation.deliver(edit self, id: MessageId) {
  message = @network.message(id)
  if @outages.is_down(message.to) {
    @network.lose(id)
    return @note(wording.finding_office_down(message))
  }

  if @faults.strike(:on_arrival, message, @agenda.now) is some(:crash_before(downtime)) {
    @network.lose(id)
    return @crash(message.to, downtime, :before_reading(message.application(), message.kind()))
  }

  @wake(message.to)
  verdict = @verdict_on(message)
  outcome = @network.deliver(id, verdict)
  if outcome.has_learned { @note(wording.learning(message)) }
  @note(wording.reaction(message, outcome.event))
  @note_save(outcome.event)
  if @faults.strike(:after_save, message, @agenda.now) is some(:crash_after(downtime)) {
    for unsent in outcome.sent { @network.lose(unsent) }
    return @crash(message.to, downtime, :before_sending(message.application()))
  }

  @send_all(outcome.sent)
}

fn Simulation.crash(edit self, office: Str, downtime: Downtime, point: CrashPoint) {
  @wake(office)
  @backlogs.swap_remove(office)
  @outages.begin(office, @agenda.now, downtime)
  if downtime is :ticks(ticks) { @agenda.add(ticks, :restart(office), :opening) }

  // An earlier outage may outlast this one.
  left = @outages.remaining(office, @agenda.now) else panic("it has just crashed")
  @note(wording.crashing(office, point, left))
}

// The office can't tell which of its requests got out before the crash, so it repeats them all.
fn Simulation.restart(edit self, office: Str) {
  if not @outages.end_if_due(office, @agenda.now) { return }
  @note(wording.restarting(office))
  turns = @network.offices[office].outbox.size()
  now = @agenda.now
  @backlogs[office] = Backlog { beat: @agenda.start_beat(), turns, next_turn: now, wakes_at: now }
  @set_alarm(office, now)
  for errand in @at_door.swap_remove(office) else [] { @run_errand(errand) }
}

// Repeats one request a tick, since a whole backlog at once keeps crash-prone offices knocking each
// other over.
fn Simulation.work_off(edit self, office: Str) {
  @wake(office)
  for turns in reverse 0..@backlogs[office].turns {
    request = @network.take_turn(office) else continue
    @repeat(office, request, first_wait)
    if @endless.has(request) { @network.mute_last(office) }
    @backlogs[office].turns = turns
    @backlogs[office].next_turn += 1
    muted_turns = min(turns, @network.offices[office].outbox.muted_at_front())
    return @set_alarm(office, @agenda.now + 1 + muted_turns)
  }

  @backlogs.swap_remove(office)
}

// Catches up on the office's turns that were slept through, and stays awake for the next. This has
// to come before anything that may add to its outbox, answer a request there, or crash it.
fn Simulation.wake(edit self, office: Str) {
  edit backlog = @backlogs.get(office) else return
  next_turn = @agenda.next_tick_of(backlog.beat)
  passed = next_turn - backlog.next_turn
  if passed > 0 { @network.pass_muted_turns(office, passed) }
  backlog.turns -= passed
  backlog.next_turn = next_turn
  if backlog.wakes_at > next_turn { @set_alarm(office, next_turn) }
}

fn Simulation.set_alarm(edit self, office: Str, tick: Tick) {
  edit backlog = @backlogs[office]
  backlog.wakes_at = tick
  alarm = Alarm { office, crash_count: @outages.crash_count(office) }
  @agenda.add_on_beat(backlog.beat, tick, :alarm(alarm))
}

// A scripted refusal is used up only if the office has something to decide.
fn Simulation.verdict_on(edit self, message: Message) -> Verdict {
  is_needed = @network.offices[message.to].needs_verdict(message)
  if is_needed and @faults.strike(:at_decision, message, @agenda.now) is some(:refuse) {
    :refused
  } else {
    :accepted
  }
}

fn Simulation.send_all(edit self, ids: [MessageId]) {
  for id in ids { @send(id, first_wait, is_repeat: false) }
}

fn Simulation.repeat(edit self, office: Str, request: Request, wait: Tick) {
  for id in @network.repeat(office, request) {
    message = @network.message(id)
    if @outages.is_down_for_good(message.to) {
      // The office can't know that, and would go on for ever. The simulation has to end.
      @network.lose(id)
      if @endless.has(request) { continue }
      @endless.add(request)
      @note(wording.sending_for_ever(message))
    } else {
      @send(id, wait, is_repeat: true)
    }
  }
}

// If the message is an offer or a notice, its sender waits `wait` ticks for the answer.
fn Simulation.send(edit self, id: MessageId, wait: Tick, is_repeat: Bool) {
  message = @network.message(id)
  if message.request() is some(request) {
    @note(wording.sending(message, is_repeat))
    @set_timer(message.from, request, wait)
  }

  // What an office sends to itself never leaves the building.
  if message.to == message.from { @agenda.add(0, :arrival(id)) } else { @transmit(id, message) }
}

fn Simulation.set_timer(edit self, office: Str, request: Request, wait: Tick) {
  crash_count = @outages.crash_count(office)
  @agenda.add(wait, :timeout(Timer { office, request, next_wait: next_wait(wait), crash_count }))
}

fn Simulation.transmit(edit self, id: MessageId, message: Message) {
  effect = @faults.strike(:in_transit, message, @agenda.now)
    else return @agenda.add(travel_ticks, :arrival(id))

  @note(wording.mishap_in_transit(message, effect))
  match effect {
    :lose => @network.lose(id)
    :delay(ticks) => @agenda.add(travel_ticks + ticks, :arrival(id))
    :duplicate(ticks) => {
      @agenda.add(travel_ticks, :arrival(id))
      @agenda.add(travel_ticks + ticks, :arrival(@network.duplicate(id)))
    }
    else => panic("that fault doesn't strike in transit")
  }
}

fn Simulation.note_save(edit self, event: Event) {
  if event is :took_in(slip) | :accepted(_, slip) | :heard_refusal(slip) | :resumed(slip) {
    @note(wording.saving(slip))
  }
}

fn Simulation.note(edit self, entry: Entry) { @trace.add(@agenda.now, entry) }
