// Follows a trace line by line, and expects it to keep the spec's rules.
import ./coordinator { Application, Step }

// What the trace has said of one application so far.
type Audit {
  steps: List<Step>,
  holder: Text? = none,  // the office that saved the slip last
  work: Text = "",       // as the summary lists it
  done: Set<Text> = Set(),
  standing: List<Text> = [],    // "STEP by OFFICE", for each that's done and not undone
  refusals: Set<Text> = Set(),  // "ACTION by OFFICE", unless a person has said to ask again
  accepted: Set<Text> = Set(),  // "OFFICE SERIAL,"
  refused: Set<Text> = Set(),   // "OFFICE SERIAL"
  is_unwinding: Bool = false,
  can_go_back: Bool = true,
}

// `summary` is the application's part of the summary, without its name.
pub fn audit(output: Str, application: Application, steps: [Step], summary: Str) {
  var seen = Audit { steps }
  for line in output.lines() {
    words = line.words().list()
    if words.get(1) == application.name { seen.read(words[2..]) }
  }

  (ending, work) = summary.cut('\n')
  expect work == seen.work
  seen.check_ending(ending, application.desk, offices_down_at_end(output))
}

// Also expects that no office does anything while it's down.
fn offices_down_at_end(output: Str) -> Set<Text> {
  var down = Set<Text>()
  for line in output.lines() {
    match line.words().list()[..] {
      [_, office, "!!", "crashes,", ..] | [_, _, office, "!!", "crashes", ..] => down.add(office)
      [_, office, "restarts"] => down.swap_remove(office)
      [_, _, _, "is", "down,", ..] => {}
      [_, _, office, _, ..] if line.trim_start()[0].is_digit() => expect not down.has(office)
      else => {}
    }
  }

  expect down.all(office => output.contains("The office {office} is down for good."))
  down
}

fn Audit.read(edit self, words: [Str]) {
  match words {
    [office, "saves", ..] => @holder = office
    [office, "refuses", "slip", serial, "for", action] => {
      @refusals.add("{action} by {office}")
      @refused.add("{office} {serial}")
    }
    [sender, "offers", "slip", _, "to", recipient, "for", action] => {
      expect @holder == sender
      step = @steps.first_where(step => step.name == action) else {
        expect @is_next_step_refused()
        return
      }

      office = if recipient == "itself" { sender } else { recipient }
      choice = step.offices.find_where(name => name == office) else panic("not its office")
      expect step.offices[..choice].all(earlier => @refusals.has("{action} by {earlier}"))
    }
    [office, "accepts", "slip", serial, "and", "does", name] => {
      expect not @is_unwinding and not @done.has(name)
      expect @next_step() is some(step) and step.name == name
      if @steps.any(step => step.name == name and not step.is_reversible) {
        expect @steps.all(step => @done.has(step.name) or not step.is_reversible)
        @can_go_back = false
      }

      @done.add(name)
      @standing.push("{name} by {office}")
      @accepted.add("{office} {serial},")
      @work.add("  {name} by {office}\n")
    }
    [office, "accepts", "slip", serial, "and", "undoes", name, "with", undo] => {
      expect @can_go_back and @standing.pop() == "{name} by {office}"
      @is_unwinding = true
      @accepted.add("{office} {serial},")
      @work.add("  {undo} by {office}\n")
    }
    [sender, "hears", "that", office, "refused", "slip", serial] =>
      expect @holder == sender and @refused.has("{office} {serial}")
    [_, "hears", "that", office, "accepted", "slip", serial, "and", "drops", ..] =>
      expect @accepted.has("{office} {serial}")
    // A slip that can go back was waiting for an undo, and its step stays refused.
    [_, "is", "told", "by", "a", "person", ..] => {
      can_go_back = @can_go_back
      @refusals.retain(refusal => can_go_back and not refusal.starts_with("un"))
    }
    else => {}
  }
}

fn Audit.next_step(self) -> Step? {
  left = @steps.filter(step => not @done.has(step.name))
  left.first_where(step => step.is_reversible) else left.first()
}

fn Audit.is_next_step_refused(self) -> Bool {
  @next_step() is some(step)
    and step.offices.all(office => @refusals.has("{step.name} by {office}"))
}

fn Audit.check_ending(self, ending: Str, desk: Str, gone: Set<Text>) {
  holder = @holder else {
    expect ending == "never taken in" and gone.has(desk)
    return
  }

  if @standing.size == @steps.size {
    expect ending == "completed"
  } else if ending.strip_prefix("stuck at {holder}, on its way to ") is some(errand) {
    expect gone.has(holder) or gone.has(errand.cut(' ').0)
  } else if @standing.last() is some(last) {
    expect ending.starts_with("waiting for a person at {holder},") and @is_next_step_refused()
    expect not @can_go_back or @refusals.has("un{last}")
  } else {
    expect ending.starts_with("unwound") and @is_next_step_refused()
  }
}
