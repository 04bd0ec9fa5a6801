// The terms in which the network's claims are stated.
part of network

type Offices = Map<OfficeName, Office>
type Journeys = Map<ApplicationName, Journey>

spec fn saved_answer(offices: Offices, name: OfficeName, id: OfferId) -> Verdict? {
  (try offices.get(name)).answers.get(id)
}

spec fn knows(offices: Offices, name: Str, application: Str) -> Bool {
  offices.get(name) is some(office) and office.withdrawals.has(application)
}

spec fn keeps_answers(before: Offices, after: Offices) -> Bool {
  every name, office in before {
    every id, verdict in office.answers { saved_answer(after, name, id) == verdict }
  }
}

spec fn keeps_history(before: Journeys, after: Journeys) -> Bool {
  every application, earlier in before {
    after.get(application) is some(later)
      and later.slip.steps == earlier.slip.steps
      and earlier.work.is_prefix_of(later.work)
  }
}

// A traveling slip stays as it is until the office that was asked has saved an answer. It turns
// back or stops only if that was a refusal, which passes over just that office. Work is done only
// if it was an acceptance.
spec fn follows_answers(before: Journeys, after: Journeys, offices: Offices) -> Bool {
  every application, earlier in before {
    after.get(application) is some(later) and follows_answer(earlier, later, offices)
  }
}

spec fn follows_answer(earlier: Journey, later: Journey, offices: Offices) -> Bool {
  if later == earlier { return true }
  :traveling(task) = earlier.slip.status() else return later.work == earlier.work
  match saved_answer(offices, task.office, offer_id(earlier.slip)) {
    none => false
    some(:refused) => later.work == earlier.work
      and later.slip.holder == earlier.slip.holder
      and later.slip.refusals <= earlier.slip.refusals + 1
      and later.slip.skipped == earlier.slip.skipped
    some(:accepted) =>
      later.work == earlier.work + [task] and carries_on(later.slip, task.direction)
  }
}

spec fn carries_on(slip: Slip, direction: Direction) -> Bool {
  match slip.status() {
    :traveling(task) => task.direction == direction
    :completed => direction is :perform
    :unwound | :withdrawn => direction is :undo
    :waiting_for_person => false
  }
}

spec fn moves_at_most(application: ApplicationName, before: Journeys, after: Journeys) -> Bool {
  every name, earlier in before {
    after.get(name) is some(later)
      and (later == earlier
        or (name == application and later.slip.serial == earlier.slip.serial + 1))
  }
}

spec fn is_bound_for(slip: Slip, name: OfficeName) -> Bool {
  slip.status() is :traveling(task) and task.office == name
}

// A refused step can go to any office that it lists, and a refused undo to the one that did the
// step.
spec fn can_be_sent(waiting: Slip, to: OfficeName) -> Bool {
  done = waiting.done_by.size
  if waiting.is_undo_refused { return waiting.done_by.get(done - waiting.undone - 1) == to }
  waiting.steps.get(done) is some(step) and step.offices.has(to)
}

spec fn is_newest(slip: Slip, journeys: Journeys) -> Bool {
  journeys.get(slip.application) is some(journey) and journey.slip == slip
}

spec fn is_kept(application: ApplicationName, slip: Slip, offices: Offices) -> Bool {
  offices.get(slip.holder) is some(office) and office.copies.get(application) == slip
}

spec fn is_past(id: OfferId, journeys: Journeys) -> Bool {
  journeys.get(id.application) is some(journey) and id.serial < journey.slip.serial
}

spec fn is_newest_or_accepted(slip: Slip, offices: Offices, journeys: Journeys) -> Bool {
  if is_newest(slip, journeys) { return true }
  is_past(offer_id(slip), journeys)
    and slip.status() is :traveling(task)
    and saved_answer(offices, task.office, offer_id(slip)) == :accepted
}

// Accepting makes a newer slip, so the only answer that the newest can have is a refusal.
spec fn is_past_or_refusal(
  id: OfferId,
  verdict: Verdict,
  by: OfficeName,
  journeys: Journeys,
) -> Bool {
  if is_past(id, journeys) { return true }
  journey = journeys.get(id.application) else return false
  id.serial == journey.slip.serial and verdict is :refused and is_bound_for(journey.slip, by)
}

spec fn has_one_answer_per_offer(offices: Offices) -> Bool {
  every name, office in offices {
    every other_name, other in offices {
      every id, _ in office.answers { name == other_name or not other.answers.has(id) }
    }
  }
}

// An offer is either current or already answered, and an answer is one that its sender has saved.
spec fn is_genuine(message: Message, offices: Offices, journeys: Journeys) -> Bool {
  match message.body {
    :offer(slip) => is_bound_for(slip, message.to)
      and (is_newest(slip, journeys)
        or saved_answer(offices, message.to, offer_id(slip)) is not none)
    :answer(id, verdict) => saved_answer(offices, message.from, id) == verdict
    :notice(application) | :receipt(application) => journeys.has(application)
  }
}

// The work is the slip's finished steps from first to last, and then its undone ones backward.
spec fn lists_work(slip: Slip, work: [Task]) -> Bool {
  done = slip.done_by.size
  work.size == done + slip.undone and every at, task in work {
    (task.direction is :perform) == (at < done)
      and task.step == (if at < done { at } else { 2 * done - 1 - at })
      and slip.done_by.get(task.step) == task.office
  }
}

// Each office that the slip has passed over saved a refusal, and so did one that won't undo a step.
spec fn has_real_refusals(slip: Slip, offices: Offices) -> Bool {
  opaque

  if slip.is_undo_refused and not has_just_been_refused(slip, offices) { return false }

  step = slip.steps.get(slip.done_by.size) else return true
  if has_turned_back(slip) {
    return was_refused_in_turn(slip, offices, slip.first_offer, 0, slip.refusals)
  }

  // The step's refusals were the offers just before this one, apart from those that a person passed
  // over. If a person has stepped in, every office refused when the step first went round.
  latest = slip.serial - slip.refusals
  first_round = if slip.first_offer < latest { step.offices.size } else { slip.refusals }
  was_refused_in_turn(slip, offices, slip.first_offer, 0, first_round)
    and was_refused_in_turn(slip, offices, latest, slip.skipped, slip.refusals)
}

spec fn has_turned_back(slip: Slip) -> Bool {
  slip.is_undo_refused
    or slip.status() is :traveling(Task { direction: :undo, .. }) | :unwound | :withdrawn
}

// The next step's offices in `from..to` refused consecutive offers, in a round in which its first
// office would have had serial `first`.
spec fn was_refused_in_turn(slip: Slip, offices: Offices, first: Int, from: Int, to: Int) -> Bool {
  step = slip.steps.get(slip.done_by.size) else return true
  every choice, name in step.offices {
    if from <= choice < to { has_refused(offices, name, slip.application, first + choice) }
  }
}

// The offer just before this slip was refused by the only office, or the last, that could take it.
spec fn has_just_been_refused(slip: Slip, offices: Offices) -> Bool {
  done = slip.done_by.size
  step = slip.steps.get(done) else return false
  asked = if slip.is_undo_refused {
    slip.done_by.get(done - slip.undone - 1)
  } else {
    step.offices.last()
  }

  asked is some(name) and has_refused(offices, name, slip.application, slip.serial - 1)
}

spec fn has_refused(
  offices: Offices,
  name: OfficeName,
  application: ApplicationName,
  serial: Int,
) -> Bool {
  0 < serial <= Int.max_value()
    and saved_answer(offices, name, OfferId { application, serial }) == :refused
}

proof fn refusals_stay_real(slip: Slip, before: Offices, after: Offices) {
  require has_real_refusals(slip, before) and keeps_answers(before, after)

  about has_real_refusals(slip, after), keeps_answers(before, after)
  claim has_real_refusals(slip, after)
}

proof fn stays_genuine(
  message: Message,
  before: Offices,
  after: Offices,
  earlier: Journeys,
  later: Journeys,
) {
  require is_genuine(message, before, earlier)
  require keeps_answers(before, after) and follows_answers(earlier, later, after)
  claim is_genuine(message, after, later)
}

proof fn one_more_refusal(slip: Slip, has_heard: Bool, offices: Offices) {
  require has_real_refusals(slip, offices)
  require slip.status() is :traveling(task)
    and saved_answer(offices, task.office, offer_id(slip)) == :refused
  claim if slip.after_refusal(has_heard) returns next { has_real_refusals(next, offices) }
}
