// Plays generated scripts, and judges them only by what they print.
import random
import ./script
import ./simulation

const offices: List<Text> = ["north", "south", "east", "west"]
const applications: List<Text> = ["bakery", "cafe", "dairy"]

// The step's undo, if it has one, is its name after "un".
data Step { name: Text, offices: List<Text>, is_reversible: Bool }

// All the applications need the same steps, so they're in the same offices at the same time.
fn draw_town(edit rng: random.Rng) -> (List<Step>, Text) {
  var steps = List<Step>(), text = "offices {offices.join(" ")}\n"
  for number in 0..=rng.below(5) {
    step = Step {
      name: "step{number}",
      offices: rng.sample(offices, 1 + rng.below(3)),
      is_reversible: rng.chance(0.7),
    }

    ending = if step.is_reversible { "undo un{step.name}" } else { "irreversible" }
    text.add("step {step.name} by {step.offices.join(" or ")} {ending}\n")
    steps.push(step)
  }

  names = steps.map(step => step.name[..]).join(" ")
  for name in applications {
    text.add("submit {name} to {offices[rng.below(4)]} at {rng.below(5)} for {names}\n")
  }

  (steps, text)
}

// Faults of every kind except refusals and permanent crashes.
fn draw_mishaps(edit rng: random.Rng) -> Text {
  var text = ""
  for _ in 0..rng.below(20) {
    office = offices[rng.below(4)]
    kind = ["offer", "acceptance", "refusal", "message"][rng.below(4)]
    ticks = 1 + rng.below(30)
    filter = "since {rng.below(30)} times {1 + rng.below(4)}"
    text.add(match rng.below(6) {
      0 => "lose {kind} {filter}\n"
      1 => "delay {kind} by {ticks} {filter}\n"
      2 => "duplicate {kind} after {ticks} {filter}\n"
      3 => "crash {office} before {kind} down {ticks} {filter}\n"
      4 => "crash {office} after {kind} down {ticks} {filter}\n"
      else => "crash {office} at {rng.below(30)} down {ticks}\n"
    })
  }

  text
}

fn play(text: Str, seed: Int) -> Text {
  var output = ""
  simulation.run(script.parse(text), seed, lines => output.add(lines))
  output
}

// What a central coordinator on a perfect network would report. `refusals` has "STEP by OFFICE".
fn coordinated(steps: [Step], refusals: [Text]) -> Text {
  var work = "", way_back = "", can_go_back = true
  for step in steps.filter(step => step.is_reversible)
      + steps.filter(step => not step.is_reversible) {
    office = step.offices.first_where(office => not refusals.has("{step.name} by {office}")) else {
      if can_go_back {
        return "unwound, since {step.name} was refused\n{work}{way_back}"
      }

      last_office = work.words().last() else panic("a step was done")
      return "waiting for a person at {last_office}, since {step.name} was refused\n{work}"
    }

    work.add("  {step.name} by {office}\n")
    way_back = "  un{step.name} by {office}\n{way_back}"
    can_go_back = can_go_back and step.is_reversible
  }

  "completed\n{work}"
}

test "crashes and a bad network don't change what a coordinator would have done" (seed: u32) {
  var rng = random.new(seed)
  (steps, town) = draw_town(edit rng)
  var refusals = List<Text>()
  for step in steps {
    for office in step.offices {
      if rng.chance(0.35) { refusals.push("{step.name} by {office}") }
    }
  }

  text = town + refusals.map(refusal => "refuse {refusal}\n").join("") + draw_mishaps(edit rng)
  output = play(text, 0) + "\n"
  for name in applications {
    expect output.contains("\n{name}: {coordinated(steps, refusals)}\n")
  }
}

// Follows one application through a trace, and expects each line to keep the spec's rules.
fn audit(output: Str, application: Str, steps: [Step]) {
  var standing = List<Text>(), done = Set<Text>(), refusals = Set<Text>(), accepted = Set<Text>()
  var is_unwinding = false, can_go_back = true
  for line in output.lines() {
    words = line.words().list()
    if words.get(1) != application { continue }
    match words[2..] {
      [office, "refuses", "slip", _, "for", action] => refusals.add("{action} by {office}")
      [sender, "offers", "slip", _, "to", recipient, "for", action] => {
        step = steps.first_where(step => step.name == action) else continue
        office = if recipient == "itself" { sender } else { recipient }
        choice = step.offices.find_where(name => name == office) else panic("not its office")
        expect step.offices[..choice].all(earlier => refusals.has("{action} by {earlier}"))
      }
      [office, "accepts", "slip", serial, "and", "does", name] => {
        expect not is_unwinding and not done.has(name)
        if steps.any(step => step.name == name and not step.is_reversible) {
          expect steps.all(step => done.has(step.name) or not step.is_reversible)
          can_go_back = false
        }

        done.add(name)
        standing.push("{name} by {office}")
        accepted.add("{office} {serial},")
      }
      [office, "accepts", "slip", serial, "and", "undoes", name, ..] => {
        expect can_go_back and standing.pop() == "{name} by {office}"
        is_unwinding = true
        accepted.add("{office} {serial},")
      }
      [_, "hears", "that", office, "accepted", "slip", serial, "and", "drops", ..] =>
        expect accepted.has("{office} {serial}")
      [_, "is", "told", "by", "a", "person", ..] => refusals.clear()
      else => {}
    }
  }

  if standing.size == steps.size {
    expect output.contains("\n{application}: completed")
  } else if standing.is_empty() {
    expect output.contains("\n{application}: unwound")
  } else {
    expect output.contains("\n{application}: waiting for a person")
    expect not can_go_back or refusals.has("un{standing[standing.size - 1]}")
  }
}

test "every trace of chaos keeps the rules, and every slip comes to rest" (seed: u32) {
  var rng = random.new(seed)
  (steps, town) = draw_town(edit rng)
  var text = "{town}chaos {rng.below(40)} percent until 1000\n"
  for name in applications {
    for _ in 0..3 { text.add("resume {name} at {rng.below(1200)}\n") }
  }

  output = play(text, seed)
  for name in applications { audit(output, name, steps) }
}
