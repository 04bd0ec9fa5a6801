// Why every slip comes to rest, once offices are up and messages get through.
part of network

// The most offers that can still be answered before the slip comes to rest: one for each office
// that's yet to be asked for a step, and one for each undo.
spec fn offers_left(slip: Slip) -> Int {
  opaque

  claim result >= 0
  claim (result > 0) == (slip.status() is :traveling(_))

  :traveling(task) = slip.status() else return 0
  match task.direction {
    :perform => choices_in(slip.steps[task.step..]) - slip.refusals + slip.steps.size
    :undo => task.step + 1
  }
}

spec fn choices_in(steps: [Step]) -> Int { steps.sum(step => step.offices.size) }

spec fn only_gets_nearer(before: Journeys, after: Journeys) -> Bool {
  every application, earlier in before {
    after.get(application) is some(later)
      and (later == earlier or offers_left(later.slip) < offers_left(earlier.slip))
  }
}

proof fn an_answer_brings_rest_nearer(slip: Slip) {
  claim if slip.status() is :traveling(_) and slip.after_acceptance() returns next {
    offers_left(next) < offers_left(slip)
  }

  claim if slip.status() is :traveling(_) and slip.after_refusal() returns next {
    offers_left(next) < offers_left(slip)
  }

  done = slip.done_by.size
  prove if done < slip.steps.size {
    choices_in(slip.steps[done..])
      == slip.steps[done].offices.size + choices_in(slip.steps[done + 1..])
  }
}
