// The terms in which the network's claims are stated.
part of network

type Offices = Map<OfficeName, Office>
type Journeys = Map<ApplicationName, Journey>

spec fn saved_answer(offices: Offices, name: OfficeName, id: OfferId) -> Verdict? {
  (try offices.get(name)).answers.get(id)
}

spec fn keeps_answers(before: Offices, after: Offices) -> Bool {
  every name, office in before {
    every id, verdict in office.answers { saved_answer(after, name, id) == verdict }
  }
}

spec fn is_bound_for(slip: Slip, name: OfficeName) -> Bool {
  slip.status() is :traveling(task) and task.office == name
}

spec fn is_newest(slip: Slip, journeys: Journeys) -> Bool {
  journeys.get(slip.application) is some(journey) and journey.slip == slip
}

spec fn is_kept(application: ApplicationName, slip: Slip, offices: Offices) -> Bool {
  offices.get(slip.holder) is some(office) and office.copies.get(application) == slip
}

spec fn is_past(id: OfferId, journeys: Journeys) -> Bool {
  journeys.get(id.application) is some(journey) and id.serial < journey.slip.serial
}

spec fn is_newest_or_accepted(slip: Slip, offices: Offices, journeys: Journeys) -> Bool {
  if is_newest(slip, journeys) { return true }
  is_past(offer_id(slip), journeys)
    and slip.status() is :traveling(task)
    and saved_answer(offices, task.office, offer_id(slip)) == :accepted
}

// Accepting makes a newer slip, so the only answer that the newest can have is a refusal.
spec fn is_past_or_refusal(
  id: OfferId,
  verdict: Verdict,
  by: OfficeName,
  journeys: Journeys,
) -> Bool {
  if is_past(id, journeys) { return true }
  journey = journeys.get(id.application) else return false
  id.serial == journey.slip.serial and verdict is :refused and is_bound_for(journey.slip, by)
}

spec fn has_one_answer_per_offer(offices: Offices) -> Bool {
  every name, office in offices {
    every other_name, other in offices {
      every id, _ in office.answers { name == other_name or not other.answers.has(id) }
    }
  }
}

// An offer is either current or already answered, and an answer is one that its sender has saved.
spec fn is_genuine(message: Message, offices: Offices, journeys: Journeys) -> Bool {
  match message.body {
    :offer(slip) => is_bound_for(slip, message.to)
      and (is_newest(slip, journeys)
        or saved_answer(offices, message.to, offer_id(slip)) is not none)
    :answer(id, verdict) => saved_answer(offices, message.from, id) == verdict
  }
}
