// What any office sends and drops. A claim can't edit an office, so each of these makes one call,
// and only the proof uses them. As claims of the methods, they'd swamp the proof of a delivery.
part of office

// If the office has saved a slip that has somewhere to go, it sends the offer.
spec fn passes_on(reaction: Reaction) -> Bool {
  if reaction.event is :took_in(slip) | :accepted(_, slip) | :heard_refusal(slip) | :resumed(slip)
      and slip.status() is :traveling(task) {
    reaction.messages.has(Message { from: slip.holder, to: task.office, body: :offer(slip) })
  } else {
    true
  }
}

pub fn a_new_slip_is_offered(edit office: Office, application: Str, steps: [Step]) -> Reaction {
  claim result.event is :took_in(_) and passes_on(result)

  office.take_in(application, steps)
}

pub fn an_offer_is_always_answered(edit office: Office, slip: Slip, verdict: Verdict) -> Reaction {
  require slip.status() is :traveling(task) and task.office == office.name
  claim passes_on(result)
  claim if slip.holder != office.name {
    office.answers.get(offer_id(slip)) is some(saved) and result.messages.has(Message {
      from: office.name,
      to: slip.holder,
      body: :answer(offer_id(slip), saved),
    })
  }

  office.receive_offer(slip, verdict)
}

pub fn an_accepted_copy_is_dropped(edit office: Office, id: OfferId, verdict: Verdict) -> Reaction {
  claim passes_on(result)
  claim if verdict is :accepted and office.copies.get(id.application) is some(kept) {
    kept.serial != id.serial
  }

  office.receive_answer(id, verdict)
}

// A refused undo is asked for again, and a refused step goes back to its first office.
pub fn resuming_asks_again(edit office: Office, application: Str) -> Reaction? {
  claim if result is some(reaction) {
    passes_on(reaction)
      and reaction.event is :resumed(next)
      and (old office).copies.get(application) is some(waiting)
      and next.status() == :traveling(refused_task(waiting))
  }

  office.resume(application)
}

spec fn refused_task(slip: Slip) -> Task {
  done = slip.done_by.size
  if not slip.is_undo_refused {
    return Task { direction: :perform, step: done, office: slip.steps[done].offices[0] }
  }

  last = done - slip.undone - 1
  Task { direction: :undo, step: last, office: slip.done_by[last] }
}
