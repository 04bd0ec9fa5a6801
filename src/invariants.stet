// The terms in which the network's claims are stated.
part of network

type Offices = Map<OfficeName, Office>
type Journeys = Map<ApplicationName, Journey>

spec fn saved_answer(offices: Offices, name: OfficeName, id: OfferId) -> Verdict? {
  (try offices.get(name)).answers.get(id)
}

spec fn keeps_answers(before: Offices, after: Offices) -> Bool {
  every name, office in before {
    every id, verdict in office.answers { saved_answer(after, name, id) == verdict }
  }
}

spec fn keeps_history(before: Journeys, after: Journeys) -> Bool {
  every application, earlier in before {
    after.get(application) is some(later)
      and later.slip.steps == earlier.slip.steps
      and earlier.work.is_prefix_of(later.work)
  }
}

spec fn is_bound_for(slip: Slip, name: OfficeName) -> Bool {
  slip.status() is :traveling(task) and task.office == name
}

spec fn is_newest(slip: Slip, journeys: Journeys) -> Bool {
  journeys.get(slip.application) is some(journey) and journey.slip == slip
}

spec fn is_kept(application: ApplicationName, slip: Slip, offices: Offices) -> Bool {
  offices.get(slip.holder) is some(office) and office.copies.get(application) == slip
}

spec fn is_past(id: OfferId, journeys: Journeys) -> Bool {
  journeys.get(id.application) is some(journey) and id.serial < journey.slip.serial
}

spec fn is_newest_or_accepted(slip: Slip, offices: Offices, journeys: Journeys) -> Bool {
  if is_newest(slip, journeys) { return true }
  is_past(offer_id(slip), journeys)
    and slip.status() is :traveling(task)
    and saved_answer(offices, task.office, offer_id(slip)) == :accepted
}

// Accepting makes a newer slip, so the only answer that the newest can have is a refusal.
spec fn is_past_or_refusal(
  id: OfferId,
  verdict: Verdict,
  by: OfficeName,
  journeys: Journeys,
) -> Bool {
  if is_past(id, journeys) { return true }
  journey = journeys.get(id.application) else return false
  id.serial == journey.slip.serial and verdict is :refused and is_bound_for(journey.slip, by)
}

spec fn has_one_answer_per_offer(offices: Offices) -> Bool {
  every name, office in offices {
    every other_name, other in offices {
      every id, _ in office.answers { name == other_name or not other.answers.has(id) }
    }
  }
}

// An offer is either current or already answered, and an answer is one that its sender has saved.
spec fn is_genuine(message: Message, offices: Offices, journeys: Journeys) -> Bool {
  match message.body {
    :offer(slip) => is_bound_for(slip, message.to)
      and (is_newest(slip, journeys)
        or saved_answer(offices, message.to, offer_id(slip)) is not none)
    :answer(id, verdict) => saved_answer(offices, message.from, id) == verdict
  }
}

// The work is the slip's finished steps from first to last, and then its undone ones backward.
spec fn lists_work(slip: Slip, work: [Task]) -> Bool {
  done = slip.done_by.size
  work.size == done + slip.undone and every at, task in work {
    (task.direction is :perform) == (at < done)
      and task.step == (if at < done { at } else { 2 * done - 1 - at })
      and slip.done_by.get(task.step) == task.office
  }
}

// Each office that the slip has passed over saved a refusal, in the offers just before this one.
spec fn has_real_refusals(slip: Slip, offices: Offices) -> Bool {
  opaque

  :traveling(task) = slip.status() else return true
  if task.direction is :undo { return true }
  every choice, name in slip.steps[task.step].offices {
    if choice < slip.refusals {
      has_refused(offices, name, slip.application, slip.serial - slip.refusals + choice)
    }
  }
}

spec fn has_refused(
  offices: Offices,
  name: OfficeName,
  application: ApplicationName,
  serial: Int,
) -> Bool {
  0 < serial <= Int.max_value()
    and saved_answer(offices, name, OfferId { application, serial }) == :refused
}

proof fn refusals_stay_real(slip: Slip, before: Offices, after: Offices) {
  require has_real_refusals(slip, before) and keeps_answers(before, after)

  about has_real_refusals(slip, after), keeps_answers(before, after)
  claim has_real_refusals(slip, after)
}

proof fn one_more_refusal(slip: Slip, offices: Offices) {
  require has_real_refusals(slip, offices)
  require slip.status() is :traveling(task)
    and saved_answer(offices, task.office, offer_id(slip)) == :refused
  claim if slip.after_refusal() returns next { has_real_refusals(next, offices) }
}
