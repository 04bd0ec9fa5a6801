// Plays a script on the network, and traces what happens. It decides when messages arrive, but
// never where a slip goes.
import ./agenda { Agenda }
import ./network { MessageId, Network }
import ./office { Event }
import ./script { Cue, Script }
import ./wording

const travel_ticks = 1

type Job = cue(Cue) | arrival(MessageId)

type Simulation {
  network: Network,
  agenda: Agenda<Job> = Agenda(),
  application_width: Int,
  office_width: Int,
  unprinted: Text = "",
}

// Runs until nothing more can happen. `print` gets the output a few whole lines at a time.
pub fn run<E>(script: Script, print: fn(Str) fails E) {
  var simulation = Simulation(script)
  while simulation.agenda.next() is some(job) {
    simulation.perform(job)
    print(simulation.unprinted)
    simulation.unprinted.clear()
  }

  for application in script.applications {
    print("\n" + wording.summary(simulation.network.journeys[application]))
  }
}

fn widest(names: Set<Text>) -> Int { names.map(name => name.char_count()).max() else 0 }

fn Simulation.new(script: Script) -> Simulation {
  var simulation = Simulation {
    network: Network(script.offices.keys()),
    application_width: widest(script.applications),
    office_width: widest(script.offices),
  }

  for (tick, cue) in script.cues { simulation.agenda.add(tick, :cue(cue)) }
  simulation
}

fn Simulation.perform(edit self, job: Job) {
  match job {
    :cue(:submit(application, office, steps)) => {
      outcome = @network.submit(application, steps, office)
      @note(application, office, "takes in the application")
      @note_save(outcome.event)
      @send_all(outcome.sent)
    }
    :arrival(id) => @deliver(id)
  }
}

fn Simulation.deliver(edit self, id: MessageId) {
  message = @network.message(id)
  application = message.offer().application
  outcome = @network.deliver(id, :accepted)
  @note(application, message.to, wording.receipt(message, outcome.event))
  @note_save(outcome.event)
  @send_all(outcome.sent)
}

fn Simulation.send_all(edit self, ids: [MessageId]) {
  for id in ids { @send(id) }
}

fn Simulation.send(edit self, id: MessageId) {
  message = @network.message(id)
  if message.body is :offer(slip) {
    @note(slip.application, message.from, wording.offering(slip))
  }

  @agenda.add(if message.to == message.from { 0 } else { travel_ticks }, :arrival(id))
}

fn Simulation.note_save(edit self, event: Event) {
  if event is :took_in(slip) | :accepted(_, slip) | :heard_refusal(slip) | :resumed(slip) {
    @note(slip.application, slip.holder, wording.saving(slip))
  }
}

fn Simulation.note(edit self, application: Str, office: Str, text: Str) {
  tick = "{@agenda.now}".pad_start(4)
  @unprinted.add("{tick}  {application.pad_end(@application_width)}  ")
  @unprinted.add("{office.pad_end(@office_width)}  {text}\n")
}
