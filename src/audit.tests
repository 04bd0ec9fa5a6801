// Follows a trace line by line, and expects it to keep the spec's rules.
import ./coordinator { Application, Step }
import ./reader { Line, Printout }

// A step or an undo at one office. As in the coordinator, an undo's name is its step's after "un".
data Work { action: Text, office: Text }

fn undo_of(done: Work) -> Work { Work { action: "un{done.action}", office: done.office } }

// An office's answer to the offer of one slip.
data Answer { office: Text, serial: Int }

// What the trace has said of one application so far.
type Audit {
  steps: List<Step>,
  holder: Text? = none,  // the office that saved the slip last
  work: List<Work> = [],
  done: Set<Text> = Set(),
  standing: List<Work> = [],        // the steps that are done and not undone
  refused_work: Set<Work> = Set(),  // unless a person has said to ask again
  acceptances: Set<Answer> = Set(),
  refusals: Set<Answer> = Set(),
  is_unwinding: Bool = false,
  can_go_back: Bool = true,
  knowing: List<Text> = [],  // the offices that know of a withdrawal, in the order they learned
  notified: List<Text> = [],  // those that have been sent a notice, in order
  is_offering_step: Bool = false,  // by the last save, since a crash can hide the first offer
  is_withdrawn: Bool = false,  // whether a holder that knew has had to turn the slip back
}

pub fn audit(printout: Printout, offices: [Text], application: Application, steps: [Step]) {
  var seen = Audit { steps }
  for line in printout.lines {
    if line.application == application.name and line.office is not none { seen.read(line) }
  }

  (ending, work) = printout.summaries[application.name].cut('\n')
  expect work == seen.work.map(piece => "  {piece.action} by {piece.office}\n").join("")
  gone = offices_down_at_end(printout)
  seen.check_ending(ending, application.desk, gone)
  seen.check_news(offices, application.desk, gone)
  expect printout.remarks.has("The withdrawal of {application.name} came too late.")
    == (not seen.knowing.is_empty() and (ending == "completed" or not seen.can_go_back))
}

// The remarks on withdrawals come first. After any late ones, they name each application that the
// script withdraws and whose withdrawal the trace doesn't take in, in the order of submit lines.
pub fn audit_withdrawal_remarks(script: Str, printout: Printout) {
  commands = script.lines().map(line => line.words().list())
  var expected = List<Text>()
  for command in commands {
    ["submit", name, ..] = command[..] else continue
    has_tried = commands.any(words => words[..] is ["withdraw", who, ..] and who == name)
    was_taken_in =
      printout.lines.any(line => line.event is :takes_in_withdrawal and line.subject() == name)
    if has_tried and not was_taken_in {
      expected.push("The withdrawal of {name} was never taken in.")
    }
  }

  remarks = printout.remarks
  late = remarks.count(remark => remark.ends_with("came too late."))
  expect remarks.filter(remark => remark.ends_with("never taken in.")) == expected
  expect remarks[late..late + expected.size] == expected
}

// Also expects that no office does anything while it's down.
fn offices_down_at_end(printout: Printout) -> Set<Text> {
  var down = Set<Text>()
  for line in printout.lines {
    office = line.office else continue
    match line.event {
      :crashes(_) => down.add(office)
      :restarts => down.swap_remove(office)
      :waits_at_door => {}
      else => expect not down.has(office)
    }
  }

  expect down.all(office => printout.calls_closed(office))
  down
}

fn Audit.read(edit self, line: Line) {
  office = line.actor()
  match line.event {
    :saves(_, heading) => {
      @holder = office
      @is_offering_step = heading is :to_step
    }
    :takes_in_withdrawal => {
      expect @holder is not none and @knowing.is_empty()
      @knowing.push(office)
    }
    :learns(from) => {
      expect @knows(from) and not @knows(office)
      @knowing.push(office)
    }
    :sends_notice(to) => @notified.push(to)
    :answers_notice => expect @knows(office)
    :hears_receipt(from) => expect @knows(from)
    :refuses_as_withdrawn(serial, action) => {
      expect @must_stop(office) and not action.starts_with("un")
      @refusals.add(Answer { office, serial })
    }
    :refuses(serial, action) => {
      expect not @must_stop(office) or action.starts_with("un")
      @refused_work.add(Work { action, office })
      @refusals.add(Answer { office, serial })
    }
    :offers(_, to, action) => {
      expect @holder == office
      @check_offer(Work { action, office: to else office })
    }
    :does(serial, name) => {
      expect not @is_unwinding and not @done.has(name) and not @must_stop(office)
      expect @next_step() is some(step) and step.name == name
      if @steps.any(step => step.name == name and not step.is_reversible) {
        expect @steps.all(step => @done.has(step.name) or not step.is_reversible)
        @can_go_back = false
      }

      @done.add(name)
      @standing.push(Work { action: name, office })
      @acceptances.add(Answer { office, serial })
      @work.push(Work { action: name, office })
    }
    :undoes(serial, name, undo) => {
      expect @can_go_back and @standing.pop() == Work { action: name, office }
      @is_unwinding = true
      @acceptances.add(Answer { office, serial })
      @work.push(Work { action: undo, office })
    }
    :hears_refusal(from, serial) => {
      expect @holder == office and @refusals.has(Answer { office: from, serial })
      if @is_offering_step and @must_stop(office) { @is_withdrawn = true }
    }
    :hears_acceptance(from, serial) => expect @acceptances.has(Answer { office: from, serial })
    :is_told_to_try(named) => {
      expect @holder == office
      choices = @ways_to_resume()
      start = if named is none {
        0
      } else {
        choices.find_where(work => work.office == named) else panic("not its office")
      }

      for work in choices[start..] { expect @refused_work.swap_remove(work) }
    }
    :cannot_send(to) =>
      expect @holder == office and @ways_to_resume().all(work => work.office != to)
    else => {}
  }
}

fn Audit.check_offer(self, asked: Work) {
  expect not @refused_work.has(asked)
  step = @steps.first_where(step => step.name == asked.action) else {
    expect @has_halted() and @standing.last() is some(last) and undo_of(last) == asked
    return
  }

  expect not @is_withdrawn
  choices = choices_for(step)
  choice = choices.find(asked) else panic("not its office")
  expect choices[..choice].all(earlier => @refused_work.has(earlier))
}

fn choices_for(step: Step) -> List<Work> {
  step.offices.map(office => Work { action: step.name, office })
}

fn Audit.knows(self, office: Str) -> Bool { @knowing.any(name => name == office) }
fn Audit.must_stop(self, office: Str) -> Bool { @knows(office) and @can_go_back }
fn Audit.has_halted(self) -> Bool { @is_withdrawn or @is_next_step_refused() }

fn Audit.next_step(self) -> Step? {
  left = @steps.filter(step => not @done.has(step.name))
  left.first_where(step => step.is_reversible) else left.first()
}

fn Audit.is_next_step_refused(self) -> Bool {
  @next_step() is some(step) and choices_for(step).all(work => @refused_work.has(work))
}

// What a waiting slip waits for, at each office that could do it. If it can go back, that's an
// undo.
fn Audit.ways_to_resume(self) -> List<Work> {
  expect @has_halted()
  if @can_go_back {
    return [undo_of(@standing.last() else panic("an unwound slip doesn't wait"))]
  }

  choices_for(@next_step() else panic("a completed slip doesn't wait"))
}

fn Audit.check_ending(self, ending: Str, desk: Str, gone: Set<Text>) {
  holder = @holder else {
    expect ending == "never taken in" and gone.has(desk)
    return
  }

  if @standing.size == @steps.size {
    expect ending == "completed"
  } else if ending.strip_prefix("stuck at {holder}, on its way to ") is some(errand) {
    expect gone.has(holder) or gone.has(errand.cut(' ').0)
  } else if @standing.last() is some(last) {
    expect ending.starts_with("waiting for a person at {holder},") and @has_halted()
    expect not @can_go_back or @refused_work.has(undo_of(last))
  } else if @is_withdrawn {
    expect ending == "withdrawn"
  } else {
    expect ending.starts_with("unwound") and @is_next_step_refused()
  }
}

// Each listed office is sent a notice, and learns unless it or the desk is down for good.
fn Audit.check_news(self, offices: [Text], desk: Str, gone: Set<Text>) {
  first = @knowing.first() else {
    expect @notified.is_empty()
    return
  }

  listed = offices.filter(office => @steps.any(step => step.offices.has(office)))
  expect first == desk and @notified == listed.filter(office => office != desk)
  expect gone.has(desk) or listed.all(office => @knows(office) or gone.has(office))
}
