// What an applicant can rely on, in every state that the network can reach.
part of network

spec fn has_done(work: [Task], before: Int, direction: Direction, step: Int) -> Bool {
  any at, task in work {
    at < before and task.direction == direction and task.step == step
  }
}

spec fn is_irreversible(task: Task, steps: [Step]) -> Bool {
  steps.get(task.step) is some(step) and step.undo is none
}

pub proof fn nothing_is_done_or_undone_twice(
  network: Network,
  application: Text,
  a: Size,
  b: Size,
) {
  require network.journeys.has(application)

  spec work = network.journeys[application].work

  require a < b < work.size

  claim work[a].step != work[b].step or work[a].direction != work[b].direction
}

// An undo is by the office that did the step, and comes after the undo of each later step.
pub proof fn steps_are_undone_in_reverse(network: Network, application: Text, at: Size) {
  require network.journeys.has(application)

  spec work = network.journeys[application].work

  require at < work.size and work[at].direction is :undo

  claim any earlier in 0..at { work[earlier] == Task { ..work[at], direction: :perform } }
  claim every task in work {
    if task.step > work[at].step { has_done(work, at, :undo, task.step) }
  }

  done = network.journeys[application].slip.done_by.size
  prove work[work[at].step] == Task { ..work[at], direction: :perform }
  prove every task in work {
    if task.step > work[at].step { work[2 * done - 1 - task.step].step == task.step }
  }
}

// Every reversible step was done before an irreversible one, and then nothing is ever undone.
pub proof fn an_irreversible_step_is_final(network: Network, application: Text, at: Size) {
  require network.journeys.has(application)

  spec slip = network.journeys[application].slip
  spec work = network.journeys[application].work

  require at < work.size and is_irreversible(work[at], slip.steps)

  claim every position, step in slip.steps {
    if step.undo is not none { has_done(work, at, :perform, position) }
  }

  claim every task in work { task.direction is :perform }
  claim slip.status() is :traveling(Task { direction: :perform, .. })
    | :waiting_for_person
    | :completed
}

// "Completed" means that every step stands, and "unwound" or "withdrawn" that none does.
pub proof fn an_ending_is_true(network: Network, application: Text, step: Size) {
  require network.journeys.has(application)

  spec slip = network.journeys[application].slip
  spec work = network.journeys[application].work

  require step < slip.steps.size

  spec stands =
    has_done(work, work.size, :perform, step) and not has_done(work, work.size, :undo, step)
  claim if slip.status() is :completed { stands }
  claim if slip.status() is :unwound | :withdrawn { not stands }

  done = slip.done_by.size
  prove if step < done { work[step].step == step }
  prove if step < done and slip.undone == done { work[2 * done - 1 - step].step == step }
}

// Whatever a person has said, an offer of a step or of its undo goes to an office that the step
// lists.
pub proof fn only_listed_offices_are_asked(network: Network, id: MessageId) {
  require network.mail.in_flight.has(id)

  spec message = network.mail.in_flight[id]
  claim if message.body is :offer(slip) {
    slip.status() is :traveling(task) and slip.steps[task.step].offices.has(message.to)
  }
}

// After an irreversible step, a refusal leads to the next office that's listed, and after the last
// to a person. So a slip that's resumed at a named office never goes back to those before it.
pub proof fn later_offices_are_asked_in_order(slip: Slip, task: Task, has_heard: Bool) {
  require slip.status() == :traveling(task) and slip.is_too_late_to_withdraw()

  claim if slip.after_refusal(has_heard) returns next {
    match slip.steps[task.step].offices.get(slip.refusals + 1) {
      some(office) => next.status() == :traveling(Task { ..task, office })
      none => next.status() is :waiting_for_person
    }
  }
}

// A step goes to one of its offices only after each office listed before that one has refused it.
// They've only just done so, apart from any that a person passed over.
pub proof fn an_alternate_follows_refusals(network: Network, application: Text, task: Task) {
  require network.journeys.has(application)

  spec slip = network.journeys[application].slip

  require slip.status() == :traveling(task) and task.direction is :perform

  claim slip.steps.get(task.step) is some(step)
    and step.offices.get(slip.refusals) == task.office
    and was_refused_in_turn(slip, network.offices, slip.first_offer, 0, slip.refusals)
    and every choice in slip.skipped..slip.refusals {
      has_refused(
        network.offices,
        step.offices[choice],
        application,
        slip.serial - slip.refusals + choice,
      )
    }
}

// A slip is unwinding, unwound or waiting only if every office of its next step has saved a
// refusal, the last one included. After a withdrawal, one refusal is enough.
pub proof fn only_refusals_halt_a_slip(network: Network, application: Text) {
  require network.journeys.has(application)

  spec slip = network.journeys[application].slip

  require slip.status() is :traveling(Task { direction: :undo, .. })
    | :unwound
    | :withdrawn
    | :waiting_for_person

  claim slip.steps.get(slip.done_by.size) is some(step)
    and if slip.is_withdrawn { slip.refusals > 0 } else { slip.refusals == step.offices.size }
  claim if slip.status() is :unwound { not slip.is_withdrawn }
  claim was_refused_in_turn(slip, network.offices, slip.first_offer, 0, slip.refusals)
}

// A slip waits only if its very last offer was refused, and there's nobody else to ask. That was an
// undo, or else a step at its last office once something irreversible had been done.
pub proof fn a_person_is_the_last_resort(network: Network, application: Text) {
  require network.journeys.has(application)

  spec slip = network.journeys[application].slip
  spec work = network.journeys[application].work

  require slip.status() is :waiting_for_person

  claim has_just_been_refused(slip, network.offices)
  claim slip.is_undo_refused or any task in work { is_irreversible(task, slip.steps) }
}
