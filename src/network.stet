// The offices and the messages between them, with no clock. The caller may deliver, lose or
// duplicate any message, in any order, and chooses each office's verdict. To the network, a crash
// is just the loss of some messages, since an office saves before it sends.
part invariants, guarantees, progress, news

import ./office { Body, Event, Message, NoticeId, OfferId, Office, Request, Verdict, offer_id }
import ./slip { ApplicationName, Direction, OfficeName, Slip, Step, Task, keeps_submitted_order }

pub type MessageId = Int

// What an onlooker has seen of one application. No office can read it.
pub data Journey {
  slip: Slip,             // the newest that any office has saved
  work: List<Task> = [],  // all that any office has done or undone, in order
}

pub data Outcome { event: Event, sent: List<MessageId>, has_learned: Bool = false }

type Mail { in_flight: Map<MessageId, Message> = Map(), next_id: MessageId = 0 }

pub type Network {
  pub readonly offices: Map<OfficeName, Office>,
  pub readonly journeys: Map<ApplicationName, Journey> = Map(),
  // The office at which the onlooker saw each withdrawal taken in.
  pub readonly withdrawn_at: Map<ApplicationName, OfficeName> = Map(),
  directory: Set<OfficeName>,  // the offices' names, in the order in which they were declared
  mail: Mail = Mail {},
}
  // No application is lost.
  claim every application, journey in @journeys { is_kept(application, journey.slip, @offices) }

  // There may be several copies, but only the newest can move, so an application never forks.
  claim every name, office in @offices { office.name == name }
  claim every _, office in @offices {
    every _, slip in office.copies { is_newest_or_accepted(slip, @offices, @journeys) }
  }
  claim every name, office in @offices {
    every id, verdict in office.answers { is_past_or_refusal(id, verdict, name, @journeys) }
  }
  claim has_one_answer_per_offer(@offices)
  claim every _, message in @mail.in_flight { is_genuine(message, @offices, @journeys) }

  // The slip tells the truth about what the offices have done, and about who has refused.
  claim every _, journey in @journeys { lists_work(journey.slip, journey.work) }
  claim every _, journey in @journeys { has_real_refusals(journey.slip, @offices) }
  claim every _, office in @offices {
    every _, slip in office.copies { has_real_refusals(slip, @offices) }
  }
  claim every _, message in @mail.in_flight {
    if message.body is :offer(slip) { has_real_refusals(slip, @offices) }
  }

  // The office that took an application in knows which offices its steps list.
  claim every _, office in @offices {
    every application, names in office.taken_in {
      @journeys.get(application) is some(journey)
        and names == journey.slip.steps.flat_map(step => step.offices)
    }
  }

  // Every word of a withdrawal is true, and only an applicant can start one.
  claim every _, office in @offices {
    every application in office.withdrawals { @withdrawn_at.has(application) }
  }
  claim every _, message in @mail.in_flight {
    if message.has_news { @withdrawn_at.has(message.application()) }
  }
  claim every application, journey in @journeys {
    if journey.slip.is_withdrawn { @withdrawn_at.has(application) }
  }
  claim every method except [withdraw] { @withdrawn_at == old @withdrawn_at }

  // Each office that a withdrawn application lists either knows, or has a notice that's unanswered.
  claim every application, desk in @withdrawn_at { is_spreading(application, desk, @offices) }
  claim every _, message in @mail.in_flight {
    if message.body is :receipt(application) { knows(@offices, message.from, application) }
  }
  claim every _, message in @mail.in_flight {
    if message.body is :notice(_) { message.has_news }
  }

  // No office forgets a withdrawal, or does a step that it should have stopped.
  claim every method { keeps_news(old @offices, @offices) }
  claim every method { heeds_withdrawals(old @journeys, @journeys, @offices) }

  // No application is forgotten, has its steps changed, or loses part of its history.
  claim every method { keeps_history(old @journeys, @journeys) }

  // An answer is definite: no office ever changes or forgets one.
  claim every method { keeps_answers(old @offices, @offices) }

  // Silence never moves a slip, and only a saved refusal turns it back or stops it.
  claim every method { follows_answers(old @journeys, @journeys, @offices) }

  // Unless a person steps in, a slip only ever gets nearer to rest, and then stays as it is.
  claim every method except [resume] { only_gets_nearer(old @journeys, @journeys) }

pub fn Network.new(office_names: [OfficeName]) -> Network {
  var offices = Map<OfficeName, Office>()
  for name in office_names { offices[name] = Office(name) }
  Network { offices, directory: Set.of(office_names) }
}

pub fn Network.message(self, id: MessageId) -> read Message { @mail.in_flight[id] }

pub fn Network.submit(edit self, application: Str, steps: [Step], office: Str) -> Outcome {
  require not @journeys.has(application)
  claim @journeys.get(application) is some(journey) and is_permutation(journey.slip.steps, steps)
  claim keeps_submitted_order(@journeys[application].slip.steps, steps)

  reaction = @offices[office].take_in(application, steps)
  observe(edit @journeys, reaction.event)
  Outcome { event: reaction.event, sent: @mail.post_all(reaction.messages) }
}

// `verdict` is the recipient's, if the message is an offer that needs one.
pub fn Network.deliver(edit self, id: MessageId, verdict: Verdict) -> Outcome {
  spec arrived = (old @mail).in_flight[id]

  // An offer of the newest slip gets an answer. An acceptance moves the slip on at once, and a
  // refusal is sent to the holder, where it moves the slip on.
  claim if arrived.body is :offer(slip) and is_newest(slip, old @journeys) {
    is_stopped = (arrived.has_news or knows(old @offices, arrived.to, slip.application))
      and slip.can_be_stopped()
    decision: Verdict = if is_stopped { :refused } else { verdict }
    match saved_answer(old @offices, arrived.to, offer_id(slip)) else decision {
      :accepted => result.event is :accepted(_, _) and is_past(offer_id(slip), @journeys)
      :refused => result.event is not :accepted(_, _)
        and is_newest(slip, @journeys)
        and @mail.has_only(result.sent, arrived.to, slip.holder, :answer(offer_id(slip), :refused))
    }
  }

  claim if arrived.body is :answer(offer, :refused)
      and (old @journeys).get(offer.application) is some(journey)
      and arrived.to == journey.slip.holder {
    is_past(offer, @journeys)
  }

  claim if arrived.has_news { knows(@offices, arrived.to, arrived.application()) }

  message = @mail.remove(id)

  // An acceptance is never about the newest slip, so it can't make an office drop that one.
  prove is_genuine(message, @offices, @journeys)
  prove if message.body is :answer(offer, :accepted) { is_past(offer, @journeys) }

  // An outdated copy has been accepted, so one that a refusal matches is the newest.
  prove if message.body is :answer(offer, :refused)
      and @offices.get(message.to) is some(office)
      and office.copies.get(offer.application) is some(slip)
      and slip.serial == offer.serial {
    is_newest(slip, @journeys)
  }

  reaction = @offices[message.to].receive(message, verdict)

  // Whatever the office saved follows from the newest slip of the message's application.
  spec application = message.application()
  spec has_heard = knows(@offices, message.to, application)
  spec newest = @journeys[application].slip
  prove if reaction.event is :accepted(_, next) | :heard_refusal(next) {
    next.application == application and next.serial == newest.serial + 1
  }

  prove reaction.event is not :took_in(_) | :resumed(_)

  // Both answers keep the slip's record of the work true.
  spec work = @journeys[application].work
  prove if reaction.event is :accepted(task, next) { lists_work(next, work + [task]) }
  prove if reaction.event is :heard_refusal(next) { lists_work(next, work) }

  observe(edit @journeys, reaction.event)
  prove moves_at_most(application, old @journeys, @journeys)

  // The work grows by just what the new slip records.
  prove every _, journey in @journeys { lists_work(journey.slip, journey.work) }

  // The one new answer that there can be is the recipient's, to the offer that was newest.
  prove every name, office in @offices {
    every offer, answer in office.answers { is_past_or_refusal(offer, answer, name, @journeys) }
  }

  // A copy that this delivery outdated has been replaced, or else accepted.
  prove keeps_answers(old @offices, @offices)
  prove if reaction.event is :accepted(task, _) {
    newest.status() == :traveling(task)
      and saved_answer(@offices, task.office, offer_id(newest)) == :accepted
  }

  prove if reaction.event is :heard_refusal(_) { message.to == newest.holder }
  prove every name, office in @offices {
    every key, slip in office.copies {
      is_newest(slip, @journeys) or (old @offices)[name].copies.get(key) == slip
    }
  }

  prove every _, office in @offices {
    every _, slip in office.copies { is_newest_or_accepted(slip, @offices, @journeys) }
  }

  // Any refusal that a slip counts was saved before this delivery, and still stands.
  prove if reaction.event is :heard_refusal(next) { has_real_refusals(next, old @offices) } by {
    one_more_refusal(newest, has_heard, old @offices)
  }

  prove if reaction.event is :accepted(_, next) { has_real_refusals(next, old @offices) }
  prove every _, journey in @journeys { has_real_refusals(journey.slip, old @offices) }

  // If this delivery outdated an offer that's still in flight, that offer has a saved answer.
  prove follows_answers(old @journeys, @journeys, @offices)
  prove every _, other in @mail.in_flight { is_genuine(other, old @offices, old @journeys) }
  prove every _, other in @mail.in_flight { is_genuine(other, @offices, @journeys) } by {
    stays_genuine(other, old @offices, @offices, old @journeys, @journeys)
  }

  prove every reply in reaction.messages { is_genuine(reply, @offices, @journeys) }

  // Either answer to the newest slip leaves fewer offers to make.
  prove only_gets_nearer(old @journeys, @journeys) by {
    an_answer_brings_rest_nearer(newest, has_heard)
  }

  sent = @mail.post_all(reaction.messages)
  Outcome { event: reaction.event, sent, has_learned: reaction.has_learned }
}

// Returns none if the application isn't waiting for a person at that office, or can't be sent to
// the one that the person named.
pub fn Network.resume(edit self, application: Str, office: Str, named: OfficeName?) -> Outcome? {
  // A waiting slip can always be set going again where it is, unless the person names an office
  // that can't do the work. No other slip changes.
  claim (result is not none)
    == ((old @journeys).get(application) is some(journey)
      and journey.slip.status() is :waiting_for_person
      and journey.slip.holder == office
      and if named is some(to) { can_be_sent(journey.slip, to) })
  claim if result is not none {
    @journeys[application].slip.status() is :traveling(task)
      and (named is none or named == task.office)
  }

  claim every name, journey in old @journeys {
    (name == application and result is not none) or @journeys.get(name) == journey
  }

  // If it isn't set going, nothing is saved or sent, so it can still be resumed.
  claim if result is none { identical(self, old self) }

  reaction = try @offices[office].resume(application, named)

  // The new offer carries the news only if its office knows, and so only if it's true.
  prove every offer in reaction.messages {
    if offer.has_news { @withdrawn_at.has(offer.application()) }
  }

  observe(edit @journeys, reaction.event)
  Outcome { event: reaction.event, sent: @mail.post_all(reaction.messages) }
}

// Returns none if that office has nothing to withdraw.
pub fn Network.withdraw(edit self, application: Str, office: Str) -> Outcome? {
  claim every name, _ in @withdrawn_at { name == application or (old @withdrawn_at).has(name) }

  reaction = try @offices[office].withdraw(application, @directory)
  @withdrawn_at[application] = office
  Outcome { event: reaction.event, sent: @mail.post_all(reaction.messages) }
}

pub fn Network.repeat(edit self, office: Str, request: Request) -> List<MessageId> {
  // The holder of a traveling slip can always offer it again.
  claim if request is :offer(offer)
      and @journeys.get(offer.application) is some(journey)
      and offer == offer_id(journey.slip)
      and office == journey.slip.holder
      and journey.slip.status() is :traveling(task) {
    @mail.has_only(result, office, task.office, :offer(journey.slip))
  }

  // So can an office whose notice has had no receipt.
  claim if request is :notice(notice)
      and (old @offices).get(office) is some(sender)
      and sender.notices.has(notice) {
    @mail.has_only(result, office, notice.to, :notice(notice.application))
  }

  @mail.post_all(@offices[office].repeat(request))
}

pub fn Network.take_turn(edit self, office: Str) -> Request? { @offices[office].take_turn() }

pub fn Network.skip_turns(edit self, office: Str, count: Size) {
  @offices[office].skip_turns(count)
}

pub fn Network.lose(edit self, id: MessageId) { _ = @mail.remove(id) }

pub fn Network.duplicate(edit self, id: MessageId) -> MessageId { @mail.post(@mail.in_flight[id]) }

fn observe(edit journeys: Map<ApplicationName, Journey>, event: Event) {
  match event {
    :took_in(slip) => journeys[slip.application] = Journey { slip }
    :accepted(task, slip) => {
      edit journey = journeys[slip.application]
      journey.slip = slip
      journey.work.push(task)
    }
    :heard_refusal(slip) | :resumed(slip) => journeys[slip.application].slip = slip
    :refused(_)
      | :refused_as_withdrawn(_)
      | :answered_again(_)
      | :dropped_copy
      | :ignored_answer => {}
    :took_withdrawal | :answered_notice | :heard_receipt | :ignored_receipt => {}
  }
}

fn Mail.post(edit self, take message: Message) -> MessageId {
  id = @next_id
  @next_id += 1
  @in_flight[id] = message
  id
}

fn Mail.post_all(edit self, messages: [Message]) -> List<MessageId> {
  claim every id, message in @in_flight {
    (old @in_flight).get(id) == message or messages.has(message)
  }

  claim result.size == messages.size
  claim every at, id in result { @in_flight.get(id) == messages[at] }

  var ids = List<MessageId>()
  for count, message in messages {
    invariant ids.size == count
    invariant every at, id in ids { id < @next_id and @in_flight.get(id) == messages[at] }

    ids.push(@post(message))
  }

  ids
}

fn Mail.remove(edit self, id: MessageId) -> Message {
  @in_flight.swap_remove(id) else panic("a message leaves the network only once")
}
