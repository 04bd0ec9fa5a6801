// Plays a script on the network, and traces what happens. It decides when messages arrive, but
// never where a slip goes.
import ./agenda { Agenda }
import ./faults { Faults }
import ./network { MessageId, Network }
import ./office { Event, Message, OfferId, Verdict, first_wait, next_wait }
import ./script { Cue, Script, Tick }
import ./slip { OfficeName, Step }
import ./wording

const travel_ticks = 1

// An office's wait for the answer to an offer.
data Timer { office: OfficeName, offer: OfferId, wait: Tick }

type Job = cue(Cue) | arrival(MessageId) | timeout(Timer)

type Simulation {
  network: Network,
  faults: Faults,
  agenda: Agenda<Job> = Agenda(),
  application_width: Int,
  office_width: Int,
  unprinted: Text = "",
}

// Runs until nothing more can happen. `print` gets the output a few whole lines at a time.
pub fn run<E>(script: Script, print: fn(Str) fails E) {
  var simulation = Simulation(script)
  while simulation.agenda.next() is some(job) {
    simulation.perform(job)
    print(simulation.unprinted)
    simulation.unprinted.clear()
  }

  for application in script.applications {
    print("\n" + wording.summary(simulation.network.journeys[application]))
  }

  for line in simulation.faults.unused_lines() {
    print("\nThe fault on line {line} never struck.\n")
  }
}

fn widest(names: Set<Text>) -> Int { names.map(name => name.char_count()).max() else 0 }

fn Simulation.new(script: Script) -> Simulation {
  var simulation = Simulation {
    network: Network(script.offices.keys()),
    faults: Faults(script.faults),
    application_width: widest(script.applications),
    office_width: widest(script.offices),
  }

  for (tick, cue) in script.cues { simulation.agenda.add(tick, :cue(cue)) }
  simulation
}

fn Simulation.perform(edit self, job: Job) {
  match job {
    :cue(:submit(application, office, steps)) => @submit(application, office, steps)
    :cue(:resume(application)) => @resume(application)
    :arrival(id) => @deliver(id)
    :timeout(timer) => @repeat_offer(timer.office, timer.offer, next_wait(timer.wait))
  }
}

fn Simulation.submit(edit self, application: Str, office: Str, steps: [Step]) {
  outcome = @network.submit(application, steps, office)
  @note(application, office, "takes in the application")
  @note_save(outcome.event)
  @send_all(outcome.sent)
}

fn Simulation.resume(edit self, application: Str) {
  office = @waiting_at(application)
    else return @note(application, "", "(a person finds nothing to resume)")

  outcome = @network.resume(application, office) else panic("the holder has the newest slip")
  @note(application, office, "is told by a person to try again")
  @note_save(outcome.event)
  @send_all(outcome.sent)
}

fn Simulation.waiting_at(self, application: Str) -> OfficeName? {
  slip = (try @network.journeys.get(application)).slip
  if slip.status() is :waiting_for_person { slip.holder } else { none }
}

fn Simulation.deliver(edit self, id: MessageId) {
  message = @network.message(id)
  application = message.offer().application
  verdict = @verdict_on(message)
  outcome = @network.deliver(id, verdict)
  @note(application, message.to, wording.receipt(message, outcome.event))
  @note_save(outcome.event)
  @send_all(outcome.sent)
}

// An office only decides on a new offer, so no other message uses up a scripted refusal.
fn Simulation.verdict_on(edit self, message: Message) -> Verdict {
  is_new =
    message.body is :offer(_) and not @network.offices[message.to].answers.has(message.offer())
  if is_new and @faults.strike(:at_decision, message, @agenda.now) is some(:refuse) {
    :refused
  } else {
    :accepted
  }
}

fn Simulation.send_all(edit self, ids: [MessageId]) {
  for id in ids { @send(id, first_wait, is_repeat: false) }
}

fn Simulation.repeat_offer(edit self, office: Str, offer: OfferId, wait: Tick) {
  for id in @network.repeat_offer(office, offer) { @send(id, wait, is_repeat: true) }
}

// If the message is an offer, its sender waits `wait` ticks for the answer.
fn Simulation.send(edit self, id: MessageId, wait: Tick, is_repeat: Bool) {
  message = @network.message(id)
  if message.body is :offer(slip) {
    @note(slip.application, message.from, wording.offering(slip, is_repeat))
    @agenda.add(wait, :timeout(Timer { office: message.from, offer: message.offer(), wait }))
  }

  // What an office sends to itself never leaves the building.
  if message.to == message.from { @agenda.add(0, :arrival(id)) } else { @transmit(id, message) }
}

fn Simulation.transmit(edit self, id: MessageId, message: Message) {
  fate = match @faults.strike(:in_transit, message, @agenda.now) {
    none => return @agenda.add(travel_ticks, :arrival(id))
    some(:lose) => {
      @network.lose(id)
      "is lost"
    }
    some(:delay(ticks)) => {
      @agenda.add(travel_ticks + ticks, :arrival(id))
      "is delayed by {ticks.with_noun("tick", "ticks")}"
    }
    some(:duplicate(ticks)) => {
      @agenda.add(travel_ticks, :arrival(id))
      @agenda.add(travel_ticks + ticks, :arrival(@network.duplicate(id)))
      "will arrive twice, {ticks.with_noun("tick", "ticks")} apart"
    }
    else => panic("that fault doesn't strike in transit")
  }

  @note(message.offer().application, "", "!! {wording.name(message)} {fate}")
}

fn Simulation.note_save(edit self, event: Event) {
  if event is :took_in(slip) | :accepted(_, slip) | :heard_refusal(slip) | :resumed(slip) {
    @note(slip.application, slip.holder, wording.saving(slip))
  }
}

fn Simulation.note(edit self, application: Str, office: Str, text: Str) {
  tick = "{@agenda.now}".pad_start(4)
  @unprinted.add("{tick}  {application.pad_end(@application_width)}  ")
  @unprinted.add("{office.pad_end(@office_width)}  {text}\n")
}
