// What any office sends and drops. A claim can't edit an office, so each of these makes one call,
// and only the proof uses them. As claims of the methods, they'd swamp the proof of a delivery.
part of office

spec fn sends(reaction: Reaction, from: OfficeName, to: OfficeName, body: Body) -> Bool {
  any message in reaction.messages {
    message.from == from and message.to == to and message.body == body
  }
}

// If the office has saved a slip that has somewhere to go, it sends the offer.
spec fn passes_on(reaction: Reaction) -> Bool {
  if reaction.event is :took_in(slip) | :accepted(_, slip) | :heard_refusal(slip) | :resumed(slip)
      and slip.status() is :traveling(task) {
    sends(reaction, slip.holder, task.office, :offer(slip))
  } else {
    true
  }
}

pub fn a_new_slip_is_offered(edit office: Office, application: Str, steps: [Step]) -> Reaction {
  claim result.event is :took_in(_) and passes_on(result)

  office.take_in(application, steps)
}

pub fn an_offer_is_always_answered(
  edit office: Office,
  message: Message,
  verdict: Verdict,
) -> Reaction {
  require message.body is :offer(offered)
    and offered.status() is :traveling(task)
    and task.office == office.name
  claim passes_on(result)
  claim if message.body is :offer(slip) and slip.holder != office.name {
    office.answers.get(offer_id(slip)) is some(saved)
      and sends(result, office.name, slip.holder, :answer(offer_id(slip), saved))
  }

  office.receive(message, verdict)
}

pub fn an_accepted_copy_is_dropped(
  edit office: Office,
  message: Message,
  verdict: Verdict,
) -> Reaction {
  require message.body is :answer(_, _)
  claim passes_on(result)
  claim if message.body is :answer(id, :accepted)
      and office.copies.get(id.application) is some(kept) {
    kept.serial != id.serial
  }

  office.receive(message, verdict)
}

// What was refused is asked for again, at the office that's named. If there's none, a step goes
// back to its first office, and an undo to the one that did the step.
pub fn resuming_asks_again(edit office: Office, application: Str, named: OfficeName?) -> Reaction? {
  claim if result is some(reaction) {
    passes_on(reaction)
      and tells_news(office, reaction.messages)
      and reaction.event is :resumed(next)
      and (old office).copies.get(application) is some(waiting)
      and next.status() == :traveling(Task {
        ..refused_task(waiting),
        office: named else refused_task(waiting).office,
      })
  }

  office.resume(application, named)
}

spec fn refused_task(slip: Slip) -> Task {
  done = slip.done_by.size
  if not slip.is_undo_refused {
    return Task { direction: :perform, step: done, office: slip.steps[done].offices[0] }
  }

  last = done - slip.undone - 1
  Task { direction: :undo, step: last, office: slip.done_by[last] }
}

// Each message carries the news just if the office knows it.
spec fn tells_news(office: Office, messages: [Message]) -> Bool {
  every message in messages {
    message.has_news == office.withdrawals.has(message.application())
  }
}

pub fn a_reply_tells_the_news(edit office: Office, message: Message, verdict: Verdict) -> Reaction {
  require if message.body is :offer(slip) {
    slip.status() is :traveling(task) and task.office == office.name
  }

  claim tells_news(office, result.messages)
  claim if message.body is :notice(application) {
    sends(result, office.name, message.from, :receipt(application))
  }

  office.receive(message, verdict)
}

pub fn a_repeat_tells_the_news(office: Office, request: Request) -> List<Message> {
  claim tells_news(office, result)

  office.repeat(request)
}

// A refused step makes the slip a withdrawn one just if the holder knows, and it isn't too late.
pub fn a_holder_that_knows_turns_back(
  edit office: Office,
  message: Message,
  verdict: Verdict,
) -> Reaction {
  require message.body is :answer(_, :refused)
  claim if result.event is :heard_refusal(next) {
    (old office).copies.get(next.application) is some(refused)
      and next.is_withdrawn
        == (refused.is_withdrawn
          or (office.withdrawals.has(next.application) and refused.can_be_stopped()))
  }

  office.receive(message, verdict)
}
