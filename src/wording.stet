// Every sentence of the trace, and whose line it goes on. One about a fault begins with "!!".
import ./faults { Effect }
import ./office { Event, Kind, Message }
import ./outages { Downtime }
import ./script { Errand }
import ./slip { ApplicationName, Direction, Slip }
import ./trace { Entry }

pub fn waiting_at_door(errand: Errand, office: Str) -> Entry {
  Entry { application: errand.application, office, text: "is down, so a person waits at the door" }
}

pub fn serving(errand: Errand, office: Str) -> Entry {
  text = match errand.purpose {
    :submit(_, _) => "takes in the application"
    :resume(named) => "is told by a person to try {named else "again"}"
    :withdraw(_) => "takes in the withdrawal"
  }

  Entry { application: errand.application, office, text }
}

pub fn nothing_to_resume(application: Str) -> Entry {
  Entry { application, text: "(a person finds nothing to resume)" }
}

// A person has got in at the office, and it can't do what they came for.
pub fn turning_away(errand: Errand, office: Str) -> Entry {
  application = errand.application[..]
  match errand.purpose {
    :resume(some(to)) => Entry {
      application,
      office,
      text: "can't send the slip to {to}, so it goes on waiting",
    }
    :withdraw(_) => Entry { application, text: "(a person finds nothing to withdraw)" }
    :resume(none) => panic("the holder has the newest slip, and can always ask again")
    :submit(_, _) => panic("an office takes in every application")
  }
}

pub fn learning(message: Message) -> Entry {
  by_recipient(message, "learns of the withdrawal from {message.from}")
}

// What an office did about a message.
pub fn reaction(message: Message, event: Event) -> Entry {
  text = match event {
    :answered_notice => "answers the notice from {message.from}"
    :heard_receipt => "hears that {message.from} has the notice"
    :ignored_receipt => "ignores a late receipt from {message.from}"
    else => reaction_about_slip(message, event)
  }

  by_recipient(message, text)
}

fn reaction_about_slip(message: Message, event: Event) -> Text {
  serial = message.serial() else panic("that event comes from an offer or its answer")
  match (message.body, event) {
    (_, :accepted(task, slip)) => {
      step = slip.steps[task.step].name
      match task.direction {
        :perform => "accepts slip {serial} and does {step}"
        :undo => "accepts slip {serial} and undoes {step} with {slip.action(task)}"
      }
    }
    (:offer(slip), :refused(task)) => "refuses slip {serial} for {slip.action(task)}"
    (:offer(slip), :refused_as_withdrawn(task)) =>
      "refuses slip {serial} for {slip.action(task)}, since it's withdrawn"
    (_, :answered_again(verdict)) => "has already {verdict.name} slip {serial}, and says so again"
    (_, :dropped_copy) => "hears that {message.from} accepted slip {serial}, and drops its copy"
    (_, :heard_refusal(_)) => "hears that {message.from} refused slip {serial}"
    (_, :ignored_answer) => "ignores a late answer from {message.from} about slip {serial}"
    else => panic("that event doesn't come from that kind of message")
  }
}

// What an office says as it sends an offer or a notice.
pub fn sending(message: Message, is_repeat: Bool) -> Entry {
  if message.body is :offer(slip) { return by_sender(message, offering(slip, is_repeat)) }
  notice = "sends a notice to {message.to}"
  by_sender(message, if is_repeat { "has no receipt, and {notice} again" } else { notice })
}

// What stands for all the repeats of an offer or a notice that will never be answered.
pub fn sending_for_ever(message: Message) -> Entry {
  what = if message.body is :offer(slip) {
    "offering slip {slip.serial}"
  } else {
    "sending a notice"
  }

  by_sender(message, "keeps {what} to {message.to} (not shown)")
}

fn offering(slip: Slip, is_repeat: Bool) -> Text {
  :traveling(task) = slip.status() else panic("only a traveling slip is offered")
  recipient = if task.office == slip.holder { "itself" } else { task.office[..] }
  if is_repeat {
    return "has no answer, and offers slip {slip.serial} to {recipient} again"
  }

  "offers slip {slip.serial} to {recipient} for {slip.action(task)}"
}

pub fn saving(slip: Slip) -> Entry {
  contents = match slip.status() {
    :completed => "completed"
    :unwound => "unwound"
    :withdrawn => "withdrawn"
    :traveling(task) => route(slip, task.direction)
    :waiting_for_person =>
      "waiting for a person; " + route(slip, if slip.is_undo_refused { :undo } else { :perform })
  }

  text = "saves slip {slip.serial} [{contents}]"
  Entry { application: slip.application, office: slip.holder, text }
}

// The remaining steps, and how to undo those that stand.
fn route(slip: Slip, direction: Direction) -> Text {
  remaining = slip.steps[slip.done_by.size..].map(step => step.name[..]).join(", ")
  var undos = List<Text>()
  for step in reverse 0..slip.done_by.size - slip.undone {
    undo = slip.steps[step].undo else return "to do: {remaining}; no way back"
    undos.push("{undo} at {slip.done_by[step]}")
  }

  way_back = undos.join(", ")
  if direction is :undo { return "unwinding: {way_back}" }
  if undos.is_empty() { "to do: {remaining}" } else { "to do: {remaining}; way back: {way_back}" }
}

pub fn mishap_in_transit(message: Message, effect: Effect) -> Entry {
  fate = match effect {
    :lose => "is lost"
    :delay(count) => "is delayed by {ticks(count)}"
    :duplicate(count) => "will arrive twice, {ticks(count)} apart"
    else => panic("that fault doesn't strike in transit")
  }

  mishap(message, fate)
}

pub fn finding_office_down(message: Message) -> Entry { mishap(message, "finds the office down") }

fn mishap(message: Message, fate: Str) -> Entry {
  from message

  of_slip = if message.serial() is some(serial) { " of slip {serial}" } else { "" }
  text = "!! the {message.kind().name}{of_slip} from {message.from} to {message.to} {fate}"
  Entry { application: message.application(), text }
}

// When an office crashes: at a tick that the script gives, or as it handles a message.
pub type CrashPoint =
  | set_time
  | before_reading(ApplicationName, Kind)
  | before_sending(ApplicationName)

pub fn crashing(office: Str, point: CrashPoint, downtime: Downtime) -> Entry {
  outage = match downtime {
    :ticks(count) => "and is down for {ticks(count)}"
    :forever => "and is down for good"
  }

  match point {
    :set_time => Entry { office, text: "!! crashes, {outage}" }
    :before_reading(application, kind) => Entry {
      application,
      office,
      text: "!! crashes before it reads the {kind.name}, {outage}",
    }
    :before_sending(application) => Entry {
      application,
      office,
      text: "!! crashes before it sends anything, {outage}",
    }
  }
}

pub fn restarting(office: Str) -> Entry { Entry { office, text: "restarts" } }

fn ticks(count: Int) -> Text { count.with_noun("tick", "ticks") }

fn by_sender(message: Message, take text: Text) -> Entry {
  Entry { application: message.application(), office: message.from, text }
}

fn by_recipient(message: Message, take text: Text) -> Entry {
  Entry { application: message.application(), office: message.to, text }
}
