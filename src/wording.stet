// The words of the trace.
import ./office { Event, Message }
import ./outages { Downtime }
import ./script { Errand }
import ./slip { Direction, OfficeName, Slip }

pub fn ticks(count: Int) -> Text { count.with_noun("tick", "ticks") }

pub fn length(downtime: Downtime) -> Text {
  match downtime {
    :ticks(count) => "for {ticks(count)}"
    :forever => "for good"
  }
}

pub fn name(message: Message) -> Text {
  of_slip = if message.serial() is some(serial) { " of slip {serial}" } else { "" }
  "the {message.kind().name}{of_slip} from {message.from} to {message.to}"
}

// What an office did for a person.
pub fn serving(errand: Errand) -> Text {
  match errand.purpose {
    :submit(_, _) => "takes in the application"
    :resume(named) => "is told by a person to try {named else "again"}"
    :withdraw(_) => "takes in the withdrawal"
  }
}

pub fn finding_nothing(errand: Errand) -> Text {
  match errand.purpose {
    :submit(_, _) => panic("an office that's up takes in every application")
    :resume(_) => "(a person finds nothing to resume)"
    :withdraw(_) => "(a person finds nothing to withdraw)"
  }
}

pub fn cannot_send(named: OfficeName?) -> Text {
  to = named else panic("the holder has the newest slip, and can always ask again")
  "can't send the slip to {to}, so it goes on waiting"
}

// What an office did about a message.
pub fn reaction(message: Message, event: Event) -> Text {
  match event {
    :answered_notice => "answers the notice from {message.from}"
    :heard_receipt => "hears that {message.from} has the notice"
    :ignored_receipt => "ignores a late receipt from {message.from}"
    else => reaction_about_slip(message, event)
  }
}

fn reaction_about_slip(message: Message, event: Event) -> Text {
  serial = message.serial() else panic("that event comes from an offer or its answer")
  match (message.body, event) {
    (_, :accepted(task, slip)) => {
      step = slip.steps[task.step].name
      match task.direction {
        :perform => "accepts slip {serial} and does {step}"
        :undo => "accepts slip {serial} and undoes {step} with {slip.action(task)}"
      }
    }
    (:offer(slip), :refused(task)) => "refuses slip {serial} for {slip.action(task)}"
    (:offer(slip), :refused_as_withdrawn(task)) =>
      "refuses slip {serial} for {slip.action(task)}, since it's withdrawn"
    (_, :answered_again(verdict)) => "has already {verdict.name} slip {serial}, and says so again"
    (_, :dropped_copy) => "hears that {message.from} accepted slip {serial}, and drops its copy"
    (_, :heard_refusal(_)) => "hears that {message.from} refused slip {serial}"
    (_, :ignored_answer) => "ignores a late answer from {message.from} about slip {serial}"
    else => panic("that event doesn't come from that kind of message")
  }
}

// What an office says as it sends an offer or a notice.
pub fn sending(message: Message, is_repeat: Bool) -> Text {
  if message.body is :offer(slip) { return offering(slip, is_repeat) }
  notice = "sends a notice to {message.to}"
  if is_repeat { "has no receipt, and {notice} again" } else { notice }
}

// What stands for all the repeats of an offer or a notice that will never be answered.
pub fn sending_for_ever(message: Message) -> Text {
  what = if message.body is :offer(slip) {
    "offering slip {slip.serial}"
  } else {
    "sending a notice"
  }

  "keeps {what} to {message.to} (not shown)"
}

fn offering(slip: Slip, is_repeat: Bool) -> Text {
  :traveling(task) = slip.status() else panic("only a traveling slip is offered")
  recipient = if task.office == slip.holder { "itself" } else { task.office[..] }
  if is_repeat {
    return "has no answer, and offers slip {slip.serial} to {recipient} again"
  }

  "offers slip {slip.serial} to {recipient} for {slip.action(task)}"
}

pub fn saving(slip: Slip) -> Text {
  contents = match slip.status() {
    :completed => "completed"
    :unwound => "unwound"
    :withdrawn => "withdrawn"
    :traveling(task) => route(slip, task.direction)
    :waiting_for_person =>
      "waiting for a person; " + route(slip, if slip.is_undo_refused { :undo } else { :perform })
  }

  "saves slip {slip.serial} [{contents}]"
}

// The remaining steps, and how to undo those that stand.
fn route(slip: Slip, direction: Direction) -> Text {
  remaining = slip.steps[slip.done_by.size..].map(step => step.name[..]).join(", ")
  var undos = List<Text>()
  for step in reverse 0..slip.done_by.size - slip.undone {
    undo = slip.steps[step].undo else return "to do: {remaining}; no way back"
    undos.push("{undo} at {slip.done_by[step]}")
  }

  way_back = undos.join(", ")
  if direction is :undo { return "unwinding: {way_back}" }
  if undos.is_empty() { "to do: {remaining}" } else { "to do: {remaining}; way back: {way_back}" }
}
