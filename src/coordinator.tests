// What a central coordinator on a perfect network would report. It shares no code with the offices.

// The step's undo, if it has one, is its name after "un".
pub data Step { name: Text, offices: List<Text>, is_reversible: Bool }

// An office turns an action down each time, or else just the first few times for each application.
pub data Refusal { action: Text, office: Text, times: Int? }

// A person comes to resume an application, and may name the office to ask.
pub data Resume { round: Int, named: Text? }

// Time passes in rounds, each long enough for a slip to go as far as it can. An application is
// handed in during round 0, and a person comes to resume it at the start of some later rounds.
pub data Application {
  name: Text,
  desk: Text,
  resumes: List<Resume>,
  // An office that stays shut until after the application has been withdrawn.
  withdrawn_before: Text? = none,
}

// The offices that go down for good, each at the very start of a round.
pub type Closings = Map<Text, Int>

type Coordinator {
  application: Application,
  refusals: List<Refusal>,
  closings: Closings,
  holder: Text,
  round: Int = 0,
  work: Text = "",
}

// The application can go no further.
data Halt { ending: Text }

// The application's part of the summary, without its name.
pub fn summary(
  application: Application,
  steps: [Step],
  refusals: [Refusal],
  closings: Closings,
) -> Text {
  var coordinator = Coordinator { application, refusals, closings, holder: application.desk }
  ending = coordinator.carry_out(steps) catch halt { halt.ending }
  "{ending}\n{coordinator.work}"
}

fn Coordinator.carry_out(edit self, steps: [Step]) -> Text {
  if @is_closed(@holder) { return "never taken in" }
  var done = List<(Step, Text)>()
  for step in steps.filter(step => step.is_reversible)
      + steps.filter(step => not step.is_reversible) {
    can_go_back = done.all(((earlier, _)) => earlier.is_reversible)

    // A withdrawal stops the step at the office that was shut, unless it's too late.
    stop = if can_go_back {
      step.offices.find_where(office => office == @application.withdrawn_before)
    } else {
      none
    }

    var start = 0
    while not @ask_in_turn(step.name, step.offices[start..stop else step.offices.size]) {
      if can_go_back {
        @unwind(done)
        return if stop is none { "unwound, since {step.name} was refused" } else { "withdrawn" }
      }

      start = @wait_for_person(step.name, step.offices)
    }

    done.push((step, @holder))
  }

  "completed"
}

fn Coordinator.unwind(edit self, done: [(Step, Text)]) {
  for (step, office) in reverse done {
    while not @ask("un{step.name}", office) {
      _ = @wait_for_person("undoing {step.name}", [office])
    }
  }
}

// Returns whether any of the offices did the step.
fn Coordinator.ask_in_turn(edit self, step: Str, offices: [Text]) -> Bool {
  for office in offices {
    if @ask(step, office) { return true }
  }

  false
}

// Returns whether the office did it.
fn Coordinator.ask(edit self, action: Str, office: Str) -> Bool {
  if @is_closed(office) {
    fail Halt { ending: "stuck at {@holder}, on its way to {office} for {action}" }
  }

  for edit refusal in @refusals {
    if refusal.action == action and refusal.office == office and refusal.times != 0 {
      refusal.times = refusal.times.map(times => times - 1)
      return false
    }
  }

  @work.add("  {action} by {office}\n")
  @holder = office
  true
}

// Returns which of the offices to ask first. A person who names any other is turned away.
fn Coordinator.wait_for_person(edit self, refused: Str, offices: [Text]) -> Int {
  waiting = Halt { ending: "waiting for a person at {@holder}, since {refused} was refused" }
  for resume in @application.resumes {
    if resume.round <= @round { continue }
    @round = resume.round
    if @is_closed(@holder) { fail waiting }
    named = resume.named else return 0
    if offices.find(named) is some(start) { return start }
  }

  fail waiting
}

fn Coordinator.is_closed(self, office: Str) -> Bool {
  @closings.get(office) is some(round) and round <= @round
}
