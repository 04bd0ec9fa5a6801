// The rules that every office follows. An office knows only its own records and the messages that
// reach it. Each method is one save: a crash comes before it or after it, and never in the middle.
part duties

import ./outbox { Outbox }
import ./slip { ApplicationName, OfficeName, Slip, Step, Task }

// How many ticks an office waits for an answer. The wait doubles with each repeat of the request.
pub const first_wait = 4
const longest_wait = 64

pub type Verdict = accepted | refused

// Names one offer, however many times it's sent.
pub data OfferId { application: ApplicationName, serial: Int }

// Names the notice that tells one office of a withdrawal, however many times it's sent.
pub data NoticeId { application: ApplicationName, to: OfficeName }

// What an office repeats until it's answered.
pub type Request = offer(OfferId) | notice(NoticeId)

pub type Body =
  | offer(Slip)
  | answer(OfferId, Verdict)
  | notice(ApplicationName)
  | receipt(ApplicationName)

pub data Message {
  from: OfficeName,
  to: OfficeName,
  body: Body,
  has_news: Bool = false,  // whether the sender knew that the application is withdrawn
}

pub type Kind = offer | acceptance | refusal | notice | receipt

// What an office did. A case that holds a slip holds the new one that the office saved.
pub type Event =
  | took_in(Slip)
  | accepted(Task, Slip)
  | refused(Task)
  | refused_as_withdrawn(Task)
  | answered_again(Verdict)
  | dropped_copy
  | heard_refusal(Slip)
  | ignored_answer
  | resumed(Slip)
  | took_withdrawal
  | answered_notice
  | heard_receipt
  | ignored_receipt

pub data Reaction {
  event: Event,
  messages: List<Message> = [],
  has_learned: Bool = false,  // whether the office first learned of a withdrawal
}

pub type Office {
  pub readonly name: OfficeName,
  // The slips that no other office is known to have accepted, and those that ended here.
  pub readonly copies: Map<ApplicationName, Slip> = Map(),
  // These are never forgotten, since a repeat of an offer can arrive at any later time.
  pub readonly answers: Map<OfferId, Verdict> = Map(),
  // The requests to go through after a restart. One that's been answered is dropped on its turn.
  pub readonly outbox: Outbox = Outbox(),
  // For each application that was handed in here, the offices that its steps list.
  pub readonly taken_in: Map<ApplicationName, List<OfficeName>> = Map(),
  // The applications that the office knows to be withdrawn. It never forgets one.
  pub readonly withdrawals: Set<ApplicationName> = Set(),
  // The notices that it has sent, and has no receipt for.
  pub readonly notices: Set<NoticeId> = Set(),
}
  claim every application, slip in @copies {
    slip.application == application and slip.holder == @name
  }
  claim every _, slip in @copies {
    if slip.status() is :traveling(_) { @outbox.has(:offer(offer_id(slip))) }
  }
  claim every id in @notices { @taken_in.has(id.application) and @outbox.has(:notice(id)) }
  claim every id in @notices { @withdrawals.has(id.application) }

pub fn offer_id(slip: Slip) -> OfferId {
  OfferId { application: slip.application, serial: slip.serial }
}

pub fn Message.application(self) -> Str {
  match @body {
    :offer(slip) => slip.application
    :answer(id, _) => id.application
    :notice(application) | :receipt(application) => application
  }
}

// The number of the slip that a message offers or answers.
pub fn Message.serial(self) -> Int? {
  match @body {
    :offer(slip) => slip.serial
    :answer(id, _) => id.serial
    :notice(_) | :receipt(_) => none
  }
}

// Returns none if the message needs no answer.
pub fn Message.request(self) -> Request? {
  match @body {
    :offer(slip) => :offer(offer_id(slip))
    :notice(application) => :notice(NoticeId { application, to: @to })
    :answer(_, _) | :receipt(_) => none
  }
}

pub fn Message.kind(self) -> Kind {
  match @body {
    :offer(_) => :offer
    :answer(_, :accepted) => :acceptance
    :answer(_, :refused) => :refusal
    :notice(_) => :notice
    :receipt(_) => :receipt
  }
}

pub fn next_wait(wait: Int) -> Int { min(2 * wait, longest_wait) }

pub fn Office.new(name: Str) -> Office { Office { name } }

// Every message is made here, as it's sent, so that even a repeat carries the news.
fn Office.message(self, to: Str, take body: Body) -> Message {
  var message = Message { from: @name, to, body }
  message.has_news = @withdrawals.has(message.application())
  message
}

// The offer that passes a slip on, if it has somewhere to go.
fn Office.onward_offers(self, slip: Slip) -> List<Message> {
  :traveling(task) = slip.status() else return []
  [@message(task.office, :offer(slip))]
}

// Saves a new slip, and returns the offer that passes it on.
fn Office.keep(edit self, slip: Slip) -> List<Message> {
  proved require slip.holder == @name

  @copies[slip.application] = slip
  if slip.status() is :traveling(_) { @outbox.push_back(:offer(offer_id(slip))) }
  @onward_offers(slip)
}

pub fn Office.take_in(edit self, application: Str, steps: [Step]) -> Reaction {
  slip = Slip(application, steps, @name)
  @taken_in[application] = slip.steps.flat_map(step => step.offices)
  Reaction { messages: @keep(slip), event: :took_in(slip) }
}

// Whether the message is an offer that's new, and that no withdrawal stops.
pub fn Office.needs_verdict(self, message: Message) -> Bool {
  :offer(slip) = message.body else return false
  will_know = message.has_news or @withdrawals.has(slip.application)
  not @answers.has(offer_id(slip)) and not (will_know and slip.can_be_stopped())
}

// Learns any news, and then acts on the message. `verdict` only counts if it needs one.
pub fn Office.receive(edit self, message: Message, verdict: Verdict) -> Reaction {
  proved require if message.body is :offer(slip) {
    slip.status() is :traveling(asked) and asked.office == @name
  }

  has_learned = message.has_news and @withdrawals.add(message.application())
  reaction = match message.body {
    :offer(slip) => @receive_offer(slip, verdict)
    :answer(id, answer) => @receive_answer(id, answer)
    :notice(application) => @receive_notice(application, message.from)
    :receipt(application) => @receive_receipt(NoticeId { application, to: message.from })
  }

  Reaction { ..reaction, has_learned }
}

// `verdict` is what the office thinks of the task today.
fn Office.receive_offer(edit self, slip: Slip, verdict: Verdict) -> Reaction {
  proved require slip.status() is :traveling(asked) and asked.office == @name

  :traveling(task) = slip.status() else panic("only a traveling slip is offered")
  id = offer_id(slip)

  // A refusal has to stand even if the office would now agree, since an alternate may have the
  // slip.
  if @answers.get(id) is some(earlier) {
    return Reaction { event: :answered_again(earlier), messages: [@answer(slip, earlier)] }
  }

  if @withdrawals.has(slip.application) and slip.can_be_stopped() {
    @answers[id] = :refused
    return Reaction { event: :refused_as_withdrawn(task), messages: [@answer(slip, :refused)] }
  }

  @answers[id] = verdict
  if verdict is :refused {
    return Reaction { event: :refused(task), messages: [@answer(slip, :refused)] }
  }

  // Any copy that this replaces is from an earlier visit, so it has been accepted since.
  next = slip.after_acceptance()
  offers = @keep(next)
  answers: List<Message> = if slip.holder == @name { [] } else { [@answer(slip, :accepted)] }
  Reaction { messages: answers + offers, event: :accepted(task, next) }
}

fn Office.answer(self, slip: Slip, verdict: Verdict) -> Message {
  @message(slip.holder, :answer(offer_id(slip), verdict))
}

fn Office.receive_answer(edit self, id: OfferId, verdict: Verdict) -> Reaction {
  slip = @unanswered(id) else return Reaction { event: :ignored_answer }
  if verdict is :accepted {
    @copies.swap_remove(id.application)
    return Reaction { event: :dropped_copy }
  }

  next = slip.after_refusal(@withdrawals.has(id.application))
  Reaction { messages: @keep(next), event: :heard_refusal(next) }
}

// The copy that went out in this offer, unless the office has moved on from it.
fn Office.unanswered(self, id: OfferId) -> read Slip? {
  slip = try @copies.get(id.application)
  if slip.serial == id.serial { slip } else { none }
}

fn Office.receive_notice(self, application: Str, sender: Str) -> Reaction {
  Reaction { event: :answered_notice, messages: [@message(sender, :receipt(application))] }
}

fn Office.receive_receipt(edit self, id: NoticeId) -> Reaction {
  Reaction { event: if @notices.swap_remove(id) { :heard_receipt } else { :ignored_receipt } }
}

pub fn Office.is_answered(self, request: Request) -> Bool {
  match request {
    :offer(id) => @unanswered(id) is none
    :notice(id) => not @notices.has(id)
  }
}

// Gives the request at the front of the outbox its turn. If it's still unanswered, it's returned,
// and goes to the back. So a restart carries on from where the last one was cut short.
pub fn Office.take_turn(edit self) -> Request? {
  spec waiting = (old @outbox).items()
  claim @outbox.items() == if result is some(kept) { waiting[1..] + [kept] } else { waiting[1..] }
  claim if result is some(kept) { kept == waiting[0] }

  request = @outbox.first()
  is_answered = @is_answered(request)
  @outbox.pop_front()
  if is_answered { return none }
  @outbox.push_back(request)
  request
}

// Has the same effect as `count` turns, if none of those requests has been answered.
pub fn Office.skip_turns(edit self, count: Size) { @outbox.rotate(count) }

// All that an office does about silence is to send the same request to the same office.
pub fn Office.repeat(self, request: Request) -> List<Message> {
  match request {
    :offer(id) => @onward_offers(@unanswered(id) else return [])
    :notice(id) => if @notices.has(id) { [@message(id.to, :notice(id.application))] } else { [] }
  }
}

// Returns none if the application isn't waiting for a person here, or can't go to the named office.
pub fn Office.resume(edit self, application: Str, named: OfficeName?) -> Reaction? {
  slip = try @copies.get(application)
  if slip.status() is not :waiting_for_person { return none }
  next = try slip.after_resuming(named)
  Reaction { messages: @keep(next), event: :resumed(next) }
}

// Returns none if the application wasn't taken in here, or has already been withdrawn. Notices go
// out in the order of `directory`, which names all the offices.
pub fn Office.withdraw(edit self, application: Str, directory: Set<OfficeName>) -> Reaction? {
  claim (result is not none)
    == (@taken_in.has(application) and not (old @withdrawals).has(application))
  claim if result is some(reaction) {
    every message in reaction.messages { message.body == :notice(application) and message.has_news }
  }

  claim @notices.has_all(old @notices)
  claim if result is not none {
    @taken_in.get(application) is some(listed)
      and every to in listed { to == @name or @notices.has(NoticeId { application, to }) }
  }

  if @withdrawals.has(application) { return none }
  recipients = in_order(try @taken_in.get(application), directory)
  @withdrawals.add(application)
  var messages = List<Message>()
  for at, to in recipients {
    invariant @notices.has_all(old @notices)
    invariant every told in recipients[..at] {
      told == @name or @notices.has(NoticeId { application, to: told })
    }

    invariant every message in messages {
      message.body == :notice(application) and message.has_news
    }

    if to == @name { continue }
    id = NoticeId { application, to }
    @notices.add(id)
    @outbox.push_back(:notice(id))
    messages.push(@message(to, :notice(application)))
  }

  Reaction { event: :took_withdrawal, messages }
}

// Each of the offices once, in the directory's order.
fn in_order(names: [OfficeName], directory: Set<OfficeName>) -> List<OfficeName> {
  claim every name in names { result.has(name) }

  Set.of(names).keys().sorted_by(name => directory.position(name) else panic("no such office"))
}
