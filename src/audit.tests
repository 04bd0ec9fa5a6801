// Follows a trace line by line, and expects it to keep the spec's rules.
import ./coordinator { Application, Step }

// What the trace has said of one application so far.
type Audit {
  steps: List<Step>,
  holder: Text? = none,  // the office that saved the slip last
  work: Text = "",       // as the summary lists it
  done: Set<Text> = Set(),
  standing: List<Text> = [],    // "STEP by OFFICE", for each that's done and not undone
  refusals: Set<Text> = Set(),  // "ACTION by OFFICE", unless a person has said to ask again
  accepted: Set<Text> = Set(),  // "OFFICE SERIAL,"
  refused: Set<Text> = Set(),   // "OFFICE SERIAL"
  is_unwinding: Bool = false,
  can_go_back: Bool = true,
  knowing: List<Text> = [],  // the offices that know of a withdrawal, in the order they learned
  notified: List<Text> = [],  // those that have been sent a notice, in order
  is_offering_step: Bool = false,  // by the last save, since a crash can hide the first offer
  is_withdrawn: Bool = false,  // whether a holder that knew has had to turn the slip back
}

// `summary` is the application's part of the summary, without its name.
pub fn audit(output: Str, offices: [Text], application: Application, steps: [Step], summary: Str) {
  var seen = Audit { steps }
  for line in output.lines() {
    words = line.words().list()
    if words.get(1) == application.name { seen.read(words[2..]) }
  }

  (ending, work) = summary.cut('\n')
  expect work == seen.work
  gone = offices_down_at_end(output)
  seen.check_ending(ending, application.desk, gone)
  seen.check_news(offices, application.desk, gone)
  expect output.contains("The withdrawal of {application.name} came too late.")
    == (not seen.knowing.is_empty() and (ending == "completed" or not seen.can_go_back))
}

// The remarks on withdrawals come first. After any late ones, they name each application that the
// script withdraws and whose withdrawal the trace doesn't take in, in the order of submit lines.
pub fn audit_withdrawal_remarks(script: Str, output: Str) {
  commands = script.lines().map(line => line.words().list())
  events = output.lines().map(line => line.words().list())
  var expected = List<Text>()
  for command in commands {
    ["submit", name, ..] = command[..] else continue
    has_tried = commands.any(words => words[..] is ["withdraw", who, ..] and who == name)
    was_taken_in = events.any(
      words => words[..] is [_, who, _, "takes", "in", "the", "withdrawal"] and who == name
    )
    if has_tried and not was_taken_in {
      expected.push("The withdrawal of {name} was never taken in.")
    }
  }

  remarks = output.lines().filter(line => line.starts_with("The ")).map(line => "{line}")
  late = remarks.count(remark => remark.ends_with("came too late."))
  expect remarks.filter(remark => remark.ends_with("never taken in.")) == expected
  expect remarks[late..late + expected.size] == expected
}

// Also expects that no office does anything while it's down.
fn offices_down_at_end(output: Str) -> Set<Text> {
  var down = Set<Text>()
  for line in output.lines() {
    match line.words().list()[..] {
      [_, office, "!!", "crashes,", ..] | [_, _, office, "!!", "crashes", ..] => down.add(office)
      [_, office, "restarts"] => down.swap_remove(office)
      [_, _, _, "is", "down,", ..] => {}
      [_, _, office, _, ..] if line.trim_start()[0].is_digit() => expect not down.has(office)
      else => {}
    }
  }

  expect down.all(office => output.contains("The office {office} is down for good."))
  down
}

fn Audit.read(edit self, words: [Str]) {
  match words {
    [office, "saves", "slip", _, contents, ..] => {
      @holder = office
      @is_offering_step = contents == "[to"
    }
    [office, "takes", "in", "the", "withdrawal"] => {
      expect @holder is not none and @knowing.is_empty()
      @knowing.push(office)
    }
    [office, "learns", "of", "the", "withdrawal", "from", sender] => {
      expect @knows(sender) and not @knows(office)
      @knowing.push(office)
    }
    [_, "sends", "a", "notice", "to", office] => @notified.push(office)
    [office, "answers", "the", "notice", ..] | [_, "hears", "that", office, "has", ..] =>
      expect @knows(office)
    [office, "refuses", "slip", serial, "for", action, "since", "it's", "withdrawn"] => {
      expect @must_stop(office) and not action.starts_with("un")
      @refused.add("{office} {serial}")
    }
    [office, "refuses", "slip", serial, "for", action] => {
      expect not @must_stop(office) or action.starts_with("un")
      @refusals.add("{action} by {office}")
      @refused.add("{office} {serial}")
    }
    [sender, "offers", "slip", _, "to", recipient, "for", action] => {
      expect @holder == sender
      office = if recipient == "itself" { sender } else { recipient }
      expect not @refusals.has("{action} by {office}")
      step = @steps.first_where(step => step.name == action) else {
        expect @has_halted() and @standing.last() == "{action.trim_prefix("un")} by {office}"
        return
      }

      expect not @is_withdrawn
      choice = step.offices.find_where(name => name == office) else panic("not its office")
      expect step.offices[..choice].all(earlier => @refusals.has("{action} by {earlier}"))
    }
    [office, "accepts", "slip", serial, "and", "does", name] => {
      expect not @is_unwinding and not @done.has(name) and not @must_stop(office)
      expect @next_step() is some(step) and step.name == name
      if @steps.any(step => step.name == name and not step.is_reversible) {
        expect @steps.all(step => @done.has(step.name) or not step.is_reversible)
        @can_go_back = false
      }

      @done.add(name)
      @standing.push("{name} by {office}")
      @accepted.add("{office} {serial},")
      @work.add("  {name} by {office}\n")
    }
    [office, "accepts", "slip", serial, "and", "undoes", name, "with", undo] => {
      expect @can_go_back and @standing.pop() == "{name} by {office}"
      @is_unwinding = true
      @accepted.add("{office} {serial},")
      @work.add("  {undo} by {office}\n")
    }
    [sender, "hears", "that", office, "refused", "slip", serial] => {
      expect @holder == sender and @refused.has("{office} {serial}")
      if @is_offering_step and @must_stop(sender) { @is_withdrawn = true }
    }
    [_, "hears", "that", office, "accepted", "slip", serial, "and", "drops", ..] =>
      expect @accepted.has("{office} {serial}")
    [office, "is", "told", "by", "a", "person", "to", "try", named] => {
      expect @holder == office
      (action, offices) = @refused_work()
      start = if named == "again" {
        0
      } else {
        offices.find_where(name => name == named) else panic("not its office")
      }

      for asked in offices[start..] { expect @refusals.swap_remove("{action} by {asked}") }
    }
    [office, "can't", "send", "the", "slip", "to", named, ..] =>
      expect @holder == office and @refused_work().1.all(name => "{name}," != named)
    else => {}
  }
}

fn Audit.knows(self, office: Str) -> Bool { @knowing.any(name => name == office) }
fn Audit.must_stop(self, office: Str) -> Bool { @knows(office) and @can_go_back }
fn Audit.has_halted(self) -> Bool { @is_withdrawn or @is_next_step_refused() }

fn Audit.next_step(self) -> Step? {
  left = @steps.filter(step => not @done.has(step.name))
  left.first_where(step => step.is_reversible) else left.first()
}

fn Audit.is_next_step_refused(self) -> Bool {
  @next_step() is some(step)
    and step.offices.all(office => @refusals.has("{step.name} by {office}"))
}

// What a waiting slip waits for, and the offices that could do it. If it can go back, that's an
// undo.
fn Audit.refused_work(self) -> (Text, List<Text>) {
  expect @has_halted()
  if not @can_go_back {
    step = @next_step() else panic("a completed slip doesn't wait")
    return (step.name, step.offices)
  }

  [name, "by", office] =
    @standing[@standing.size - 1].words().list()[..] else panic("it's STEP by OFFICE")
  ("un{name}", [office])
}

fn Audit.check_ending(self, ending: Str, desk: Str, gone: Set<Text>) {
  holder = @holder else {
    expect ending == "never taken in" and gone.has(desk)
    return
  }

  if @standing.size == @steps.size {
    expect ending == "completed"
  } else if ending.strip_prefix("stuck at {holder}, on its way to ") is some(errand) {
    expect gone.has(holder) or gone.has(errand.cut(' ').0)
  } else if @standing.last() is some(last) {
    expect ending.starts_with("waiting for a person at {holder},") and @has_halted()
    expect not @can_go_back or @refusals.has("un{last}")
  } else if @is_withdrawn {
    expect ending == "withdrawn"
  } else {
    expect ending.starts_with("unwound") and @is_next_step_refused()
  }
}

// Each listed office is sent a notice, and learns unless it or the desk is down for good.
fn Audit.check_news(self, offices: [Text], desk: Str, gone: Set<Text>) {
  first = @knowing.first() else {
    expect @notified.is_empty()
    return
  }

  listed = offices.filter(office => @steps.any(step => step.offices.has(office)))
  expect first == desk and @notified == listed.filter(office => office != desk)
  expect gone.has(desk) or listed.all(office => @knows(office) or gone.has(office))
}
