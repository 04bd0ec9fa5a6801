// The rules that every office follows. An office knows only its own records and the messages that
// reach it. Each method is one save: a crash comes before it or after it, and never in the middle.
import ./slip { ApplicationName, OfficeName, Slip, Step, Task }

// How many ticks an office waits for an answer. The wait doubles with each repeat of the offer.
pub const first_wait = 4
const longest_wait = 64

pub type Verdict = accepted | refused

// Names one offer, however many times it's sent.
pub data OfferId { application: ApplicationName, serial: Int }

pub type Body = offer(Slip) | answer(OfferId, Verdict)
pub data Message { from: OfficeName, to: OfficeName, body: Body }
pub type Kind = offer | acceptance | refusal

// What an office did. A case that holds a slip holds the new one that the office saved.
pub type Event =
  | took_in(Slip)
  | accepted(Task, Slip)
  | refused(Task)
  | answered_again(Verdict)
  | dropped_copy
  | heard_refusal(Slip)
  | ignored_answer
  | resumed(Slip)

pub data Reaction { event: Event, messages: List<Message> = [] }

pub type Office {
  pub readonly name: OfficeName,
  // The slips that no other office is known to have accepted, and those that ended here.
  pub readonly copies: Map<ApplicationName, Slip> = Map(),
  // These are never forgotten, since a repeat of an offer can arrive at any later time.
  pub readonly answers: Map<OfferId, Verdict> = Map(),
}
  claim every application, slip in @copies {
    slip.application == application and slip.holder == @name
  }

pub fn offer_id(slip: Slip) -> OfferId {
  OfferId { application: slip.application, serial: slip.serial }
}

// The offer that a message makes or answers.
pub fn Message.offer(self) -> OfferId {
  match @body {
    :offer(slip) => offer_id(slip)
    :answer(id, _) => id
  }
}

pub fn Message.kind(self) -> Kind {
  match @body {
    :offer(_) => :offer
    :answer(_, :accepted) => :acceptance
    :answer(_, :refused) => :refusal
  }
}

pub fn next_wait(wait: Int) -> Int { min(2 * wait, longest_wait) }

// The offer that passes a slip on, if it has somewhere to go.
fn onward_offers(slip: Slip) -> List<Message> {
  :traveling(task) = slip.status() else return []
  [Message { from: slip.holder, to: task.office, body: :offer(slip) }]
}

pub fn Office.new(name: Str) -> Office { Office { name } }

pub fn Office.take_in(edit self, application: Str, steps: [Step]) -> Reaction {
  slip = Slip(application, steps, @name)
  @copies[slip.application] = slip
  Reaction { messages: onward_offers(slip), event: :took_in(slip) }
}

// `verdict` is what the office thinks of the task today. It only counts if the offer is new.
pub fn Office.receive_offer(edit self, slip: Slip, verdict: Verdict) -> Reaction {
  proved require slip.status() is :traveling(asked) and asked.office == @name

  :traveling(task) = slip.status() else panic("only a traveling slip is offered")
  id = offer_id(slip)

  // A refusal has to stand even if the office would now agree, since an alternate may have the
  // slip.
  if @answers.get(id) is some(earlier) {
    return Reaction { event: :answered_again(earlier), messages: [@answer(slip, earlier)] }
  }

  @answers[id] = verdict
  if verdict is :refused {
    return Reaction { event: :refused(task), messages: [@answer(slip, :refused)] }
  }

  // Any copy that this replaces is from an earlier visit, so it has been accepted since.
  next = slip.after_acceptance()
  @copies[next.application] = next
  receipts: List<Message> = if slip.holder == @name { [] } else { [@answer(slip, :accepted)] }
  Reaction { messages: receipts + onward_offers(next), event: :accepted(task, next) }
}

fn Office.answer(self, slip: Slip, verdict: Verdict) -> Message {
  Message { from: @name, to: slip.holder, body: :answer(offer_id(slip), verdict) }
}

pub fn Office.receive_answer(edit self, id: OfferId, verdict: Verdict) -> Reaction {
  slip = @unanswered(id) else return Reaction { event: :ignored_answer }
  if verdict is :accepted {
    @copies.swap_remove(id.application)
    return Reaction { event: :dropped_copy }
  }

  next = slip.after_refusal()
  @copies[next.application] = next
  Reaction { messages: onward_offers(next), event: :heard_refusal(next) }
}

// The copy that went out in this offer, unless the office has moved on from it.
fn Office.unanswered(self, id: OfferId) -> read Slip? {
  slip = try @copies.get(id.application)
  if slip.serial == id.serial { slip } else { none }
}

pub fn Office.open_offers(self) -> List<OfferId> {
  claim every _, slip in @copies {
    if slip.status() is :traveling(_) { result.has(offer_id(slip)) }
  }

  @copies.filter_map((_, slip) => if slip.status() is :traveling(_) {
    offer_id(slip)
  } else {
    none
  })
}

// All that an office does about silence is to send the same offer to the same office.
pub fn Office.repeat_offer(self, id: OfferId) -> List<Message> {
  onward_offers(@unanswered(id) else return [])
}

// Returns none if the application isn't waiting for a person here.
pub fn Office.resume(edit self, application: Str) -> Reaction? {
  slip = try @copies.get(application)
  if slip.status() is not :waiting_for_person { return none }
  next = slip.after_resuming()
  @copies[next.application] = next
  Reaction { messages: onward_offers(next), event: :resumed(next) }
}
