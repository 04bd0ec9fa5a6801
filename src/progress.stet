// Why every slip comes to rest, once offices are up and messages get through.
part of network

// The most offers that can still be answered before the slip comes to rest: one for each office
// that's yet to be asked for a step, and one for each undo.
spec fn offers_left(slip: Slip) -> Int {
  opaque

  claim result >= 0
  claim (result > 0) == (slip.status() is :traveling(_))

  :traveling(task) = slip.status() else return 0
  match task.direction {
    :perform => choices_in(slip.steps[task.step..]) - slip.refusals + slip.steps.size
    :undo => task.step + 1
  }
}

spec fn choices_in(steps: [Step]) -> Int { steps.sum(step => step.offices.size) }

spec fn only_gets_nearer(before: Journeys, after: Journeys) -> Bool {
  every application, earlier in before {
    after.get(application) is some(later)
      and (later == earlier or offers_left(later.slip) < offers_left(earlier.slip))
  }
}

// `sent` names just one message, which is in flight and says this.
spec fn Mail.has_only(self, sent: [MessageId], from: Str, to: Str, body: Body) -> Bool {
  sent.size == 1
    and @in_flight.get(sent[0]) is some(message)
    and message.from == from
    and message.to == to
    and message.body == body
}

proof fn an_answer_brings_rest_nearer(slip: Slip, has_heard: Bool) {
  claim if slip.status() is :traveling(_) and slip.after_acceptance() returns next {
    offers_left(next) < offers_left(slip)
  }

  claim if slip.status() is :traveling(_) and slip.after_refusal(has_heard) returns next {
    offers_left(next) < offers_left(slip)
  }

  done = slip.done_by.size
  prove if done < slip.steps.size {
    choices_in(slip.steps[done..])
      == slip.steps[done].offices.size + choices_in(slip.steps[done + 1..])
  }
}

// A holder that restarts finds the slip's offer among those that it has to repeat.
pub proof fn a_traveling_slip_has_an_open_offer(network: Network, application: Text) {
  require network.journeys.has(application)

  spec slip = network.journeys[application].slip

  require slip.status() is :traveling(_)

  claim network.offices.get(slip.holder) is some(holder)
    and holder.outbox.has(:offer(offer_id(slip)))
}

// What happens when nothing goes wrong: the holder repeats its offer, which arrives, and so does
// any refusal. That moves the slip on, whatever was lost before and whatever is still in flight.
fn exchange(edit network: Network, application: Str, verdict: Verdict) {
  proved require network.journeys.get(application) is some(journey)
    and journey.slip.status() is :traveling(_)
  claim network.journeys.get(application) is some(journey)
    and offers_left(journey.slip) < offers_left((old network).journeys[application].slip)

  slip = copy network.journeys[application].slip
  prove slip.application == application
  offer = network.repeat(slip.holder, :offer(offer_id(slip)))[0]
  prove is_newest(slip, network.journeys)
  outcome = network.deliver(offer, verdict)
  if outcome.event is not :accepted(_, _) {
    prove is_newest(slip, network.journeys)
    _ = network.deliver(outcome.sent[0], verdict)
  }

  prove is_past(offer_id(slip), network.journeys)
}

// However the offices decide, a bounded number of such exchanges brings the slip to rest.
// `verdicts` has a decision for each exchange, and those after it are `:accepted`.
pub fn bring_to_rest(edit network: Network, application: Str, verdicts: [Verdict]) -> Int {
  require network.journeys.has(application)
  claim terminates
  claim network.journeys.get(application) is some(journey)
    and journey.slip.status() is not :traveling(_)
  claim result <= offers_left((old network).journeys[application].slip)

  var exchanges = 0
  while network.journeys[application].slip.status() is :traveling(_) {
    invariant exchanges + offers_left(network.journeys[application].slip)
      <= offers_left((old network).journeys[application].slip)
    decreases offers_left(network.journeys[application].slip)

    exchange(edit network, application, verdicts.get(exchanges) else :accepted)
    exchanges += 1
  }

  exchanges
}
