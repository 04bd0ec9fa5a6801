// Plays generated scripts, and judges them only by what they print.
import random
import ./audit { audit, audit_withdrawal_remarks }
import ./coordinator { Application, Closings, Refusal, Resume, Step }
import ./plays { play }
import ./reader { Printout, read_printout }
import ./repeats
import ./timekeeper

const offices: List<Text> = ["north", "south", "east", "west"]
const application_names: List<Text> = ["bakery", "cafe", "dairy"]
const kinds: List<Text> = ["offer", "acceptance", "refusal", "message"]
const withdrawal_kinds: List<Text> = ["notice", "receipt", "notice", "message"]

// A round is far longer than all the mishaps of a script can hold a slip up.
const round_ticks = 100_000
const last_round = 4

// Long enough for a slip to go as far as it can, and short enough that its repeats are few.
const hold_up_ticks = 5_000

// All the applications need the same steps, so they're in the same offices at the same time.
data Town { steps: List<Step>, applications: List<Application>, lines: Text }

fn draw_town(edit rng: random.Rng, reversible_chance: F64 = 0.7) -> Town {
  var steps = List<Step>(), applications = List<Application>(), lines = ""
  for number in 0..=rng.below(5) {
    step = Step {
      name: "step{number}",
      offices: rng.sample(offices, 1 + rng.below(3)),
      is_reversible: rng.chance(reversible_chance),
    }

    ending = if step.is_reversible { "undo un{step.name}" } else { "irreversible" }
    lines.add("step {step.name} by {step.offices.join(" or ")} {ending}\n")
    steps.push(step)
  }

  names = steps.map(step => step.name[..]).join(" ")
  for name in application_names {
    var application = Application { name, desk: offices[rng.below(4)], resumes: [] }
    lines.add("submit {name} to {application.desk} at {rng.below(5)} for {names}\n")
    for round in 1..=last_round {
      if rng.chance(0.5) {
        named = draw_named(edit rng)
        application.resumes.push(Resume { round, named })
        lines.add(resume_line(name, round * round_ticks, named))
      }
    }

    applications.push(application)
  }

  Town { steps, applications, lines }
}

// The office that a resume names, if any. The refused step may well not list it.
fn draw_named(edit rng: random.Rng) -> Text? {
  if rng.chance(0.4) { none } else { offices[rng.below(4)] }
}

fn resume_line(application: Str, tick: Int, named: Text?) -> Text {
  ending = if named is some(office) { " with {office}" } else { "" }
  "resume {application} at {tick}{ending}\n"
}

// Refusals of steps and of undos, and the lines that inject them.
fn draw_refusals(
  edit rng: random.Rng,
  steps: [Step],
  chances: [F64] = [0.35, 0.6],
) -> (List<Refusal>, Text) {
  var refusals = List<Refusal>(), lines = ""
  chance = chances[rng.below(chances.size)]
  for step in steps {
    var actions: List<Text> = [step.name]
    if step.is_reversible { actions.push("un{step.name}") }
    for action in actions {
      for office in step.offices {
        if not rng.chance(chance) { continue }
        times: Int? = if rng.chance(0.4) { none } else { 1 + rng.below(2) }
        refusals.push(Refusal { action, office, times })
        line = "refuse {action} by {office}"
        lines.add(match times {
          none => "{line}\n"
          some(count) => application_names.map(name => "{line} for {name} times {count}\n").join("")
        })
      }
    }
  }

  (refusals, lines)
}

// Faults of every kind except refusals and permanent crashes.
fn draw_mishaps(edit rng: random.Rng, targets: [Text] = kinds) -> Text {
  var text = ""
  for _ in 0..rng.below(20) {
    office = offices[rng.below(4)]
    kind = targets[rng.below(4)]
    ticks = 1 + rng.below(30)
    filter = "since {rng.below(30)} times {1 + rng.below(4)}"
    text.add(match rng.below(6) {
      0 => "lose {kind} {filter}\n"
      1 => "delay {kind} by {ticks} {filter}\n"
      2 => "duplicate {kind} after {ticks} {filter}\n"
      3 => "crash {office} before {kind} down {ticks} {filter}\n"
      4 => "crash {office} after {kind} down {ticks} {filter}\n"
      else => "crash {office} at {rng.below(30)} down {ticks}\n"
    })
  }

  text
}

// Withdrawals that may come before the submission, while the slip travels or after it has ended.
fn draw_withdrawals(edit rng: random.Rng) -> Text {
  var text = draw_mishaps(edit rng, withdrawal_kinds)
  for name in application_names {
    for _ in 0..rng.below(4) {
      text.add("withdraw {name} at {rng.below([8, 30, 200][rng.below(3)])}\n")
    }
  }

  text
}

// Returns what was printed, once its timing and its remarks on withdrawals have been checked.
fn play_and_judge(lines: Str, seed: Int) -> Printout {
  printout = read_printout(play("offices {offices.join(" ")}\n{lines}", seed), offices)
  timekeeper.check(printout)
  repeats.check(printout)
  audit_withdrawal_remarks(lines, printout)
  printout
}

fn compare_with_coordinator(edit rng: random.Rng, closings: Closings) {
  town = draw_town(edit rng)
  (refusals, refusal_lines) = draw_refusals(edit rng, town.steps)

  // These lines come first, so that an office closes before a person of the same tick gets in.
  closing_lines = closings
    .map((office, round) => "crash {office} at {round * round_ticks} down forever\n")
    .join("")
  printout = play_and_judge(closing_lines + town.lines + refusal_lines + draw_mishaps(edit rng), 0)
  for application in town.applications {
    expect printout.summaries[application.name]
      == coordinator.summary(application, town.steps, refusals, closings)
  }
}

test "crashes and a bad network don't change what a coordinator would have done" (seed: u32) {
  var rng = random.new(seed)
  compare_with_coordinator(edit rng, Map())
}

test "an office that's down for good stops just the slips that need it" (seed: u32) {
  var rng = random.new(seed)
  var closings: Closings = Map()
  for office in rng.sample(offices, 1 + rng.below(2)) { closings[office] = rng.below(last_round) }
  compare_with_coordinator(edit rng, closings)
}

// Nothing can be undone, and most offices refuse at first, so slips often wait for a person. The
// first step is never refused, and the person often has to wait at the holder's door.
test "a slip that's resumed at a named office goes where a coordinator would have sent it" (
  seed: u32,
) {
  var rng = random.new(seed)
  town = draw_town(edit rng, reversible_chance: 0.0)
  (refusals, refusal_lines) = draw_refusals(edit rng, town.steps[1..], chances: [0.9])
  var lines = town.lines + refusal_lines + draw_mishaps(edit rng)
  for round in 1..=last_round {
    for office in rng.sample(offices, 2) {
      lines.add("crash {office} at {round * round_ticks - 1} down 5\n")
    }
  }

  printout = play_and_judge(lines, 0)
  for application in town.applications {
    expect printout.summaries[application.name]
      == coordinator.summary(application, town.steps, refusals, Map())
    audit(printout, offices, application, town.steps)
  }
}

// The office opens partway through round 0, so a slip that needs it is held up until it's
// withdrawn.
test "a withdrawal stops a slip where a coordinator would have stopped it" (seed: u32) {
  var rng = random.new(seed), town = draw_town(edit rng)
  (refusals, refusal_lines) = draw_refusals(edit rng, town.steps)
  shut = offices[rng.below(4)]
  var lines = "crash {shut} at 0 down {2 * hold_up_ticks}\n{town.lines}{refusal_lines}"
  for edit application in town.applications {
    if application.desk != shut and rng.chance(0.8) {
      application.withdrawn_before = shut
      lines.add("withdraw {application.name} at {hold_up_ticks}\n")
    }
  }

  printout =
    play_and_judge(lines + draw_mishaps(edit rng) + draw_mishaps(edit rng, withdrawal_kinds), 0)
  for application in town.applications {
    expect printout.summaries[application.name]
      == coordinator.summary(application, town.steps, refusals, Map())
  }
}

fn audit_chaos(
  edit rng: random.Rng,
  seed: Int,
  more_lines: Str,
  has_withdrawals: Bool,
) -> Printout {
  town = draw_town(edit rng)
  var text = "{more_lines}{town.lines}chaos {rng.below(40)} percent until 1000\n"
  if has_withdrawals { text.add(draw_withdrawals(edit rng)) }
  for name in application_names {
    for _ in 0..8 {
      text.add(resume_line(name, rng.below(1200), draw_named(edit rng)))
    }
  }

  printout = play_and_judge(text, seed)
  for application in town.applications { audit(printout, offices, application, town.steps) }

  printout
}

test "every trace of chaos keeps the rules, and every slip comes to rest" (seed: u32) {
  var rng = random.new(seed)
  printout = audit_chaos(edit rng, seed, "", has_withdrawals: each(false, true))
  expect printout.lines.all(line => line.event is not :crashes(none))
  expect offices.all(office => not printout.calls_closed(office))
}

test "an office can go down for good at any moment, and the rules still hold" (seed: u32) {
  var rng = random.new(seed), crashes = ""
  for office in rng.sample(offices, 1 + rng.below(2)) {
    kind = kinds[rng.below(4)]
    tick = rng.below([5, 30, 200][rng.below(3)])
    crashes.add(match rng.below(3) {
      0 => "crash {office} before {kind} down forever since {tick}\n"
      1 => "crash {office} after {kind} down forever since {tick}\n"
      else => "crash {office} at {tick} down forever\n"
    })
  }

  _ = audit_chaos(edit rng, seed, crashes, has_withdrawals: each(false, true))
}

// Everything happens within a few ticks, so outages overlap, and end as people and messages arrive.
test "a crowd of short outages keeps time" (seed: u32) {
  var rng = random.new(seed), lines = draw_town(edit rng).lines
  for number in 0..12 {
    lines.add("crash {offices[rng.below(4)]} at {rng.below(20)} down {1 + rng.below(8)}\n")
    lines.add("submit shop{number} to {offices[rng.below(4)]} at {rng.below(20)} for step0\n")
    lines.add(resume_line(application_names[rng.below(3)], rng.below(60), draw_named(edit rng)))
  }

  if each(false, true) { lines.add(draw_withdrawals(edit rng)) }
  _ = play_and_judge("{lines}{draw_mishaps(edit rng)}chaos {rng.below(30)} percent until 60", seed)
}

// The crash hides the first offer of the undo, and the holder learns before that undo is refused.
test "a slip that turned back just before a crash and a withdrawal stays unwound" {
  printout = play_and_judge(
    """
      step step0 by north undo unstep0
      step step1 by east undo unstep1
      submit cafe to north for step0 step1
      refuse step1
      crash north after refusal down 5
      withdraw cafe at 4
      refuse unstep0 times 1
      resume cafe at 50
      """,
    0,
  )
  steps = [
    Step { name: "step0", offices: ["north"], is_reversible: true },
    Step { name: "step1", offices: ["east"], is_reversible: true },
  ]
  expect printout.summaries["cafe"].starts_with("unwound")
  audit(printout, offices, Application { name: "cafe", desk: "north", resumes: [] }, steps)
}
