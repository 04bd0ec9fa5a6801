// What an applicant who withdraws can rely on.
part of network

spec fn keeps_news(before: Offices, after: Offices) -> Bool {
  every name, office in before {
    every application in office.withdrawals { knows(after, name, application) }
  }
}

// An office that knows of the withdrawal does a step only if an irreversible one was already done.
spec fn heeds_withdrawals(before: Journeys, after: Journeys, offices: Offices) -> Bool {
  every application, earlier in before {
    after.get(application) is some(later) and every at, task in later.work {
      if at >= earlier.work.size
          and task.direction is :perform
          and knows(offices, task.office, application) {
        earlier.work.last() is some(last) and is_irreversible(last, earlier.slip.steps)
      }
    }
  }
}

spec fn is_spreading(application: ApplicationName, desk: OfficeName, offices: Offices) -> Bool {
  offices.get(desk) is some(office)
    and office.taken_in.get(application) is some(listed)
    and every to in listed {
      knows(offices, to, application) or office.notices.has(NoticeId { application, to })
    }
}

pub proof fn only_the_applicant_withdraws(network: Network, application: Text) {
  require network.journeys.has(application)
  require network.journeys[application].slip.status() is :withdrawn

  claim network.withdrawn_at.has(application)
}

pub proof fn a_withdrawn_slip_only_goes_back(slip: Slip) {
  require slip.is_withdrawn

  claim slip.status() is :traveling(Task { direction: :undo, .. })
    | :waiting_for_person
    | :withdrawn
}

// The summary calls a withdrawal late just if every step was done, or an irreversible one was.
pub proof fn too_late_is_true(network: Network, application: Text) {
  require network.journeys.has(application)

  spec slip = network.journeys[application].slip
  spec work = network.journeys[application].work

  claim slip.is_too_late_to_withdraw()
    == (slip.status() is :completed or any task in work { is_irreversible(task, slip.steps) })
}

// Until a listed office knows, its notice is in the outbox of the office that took the withdrawal.
pub proof fn no_listed_office_is_left_out(
  network: Network,
  application: Text,
  step: Step,
  to: Text,
) {
  require network.withdrawn_at.has(application)
  require network.journeys.get(application) is some(journey) and journey.slip.steps.has(step)
  require step.offices.has(to) and not knows(network.offices, to, application)

  spec notice = NoticeId { application, to }
  claim network.offices.get(network.withdrawn_at[application]) is some(desk)
    and desk.notices.has(notice)
    and desk.outbox.has(:notice(notice))
}

// What happens when nothing goes wrong: the notice is repeated, and arrives. Then its office knows,
// whatever was lost before.
pub fn bring_news(edit network: Network, application: Text, step: Step, to: Text) {
  require network.withdrawn_at.has(application)
  require network.journeys.get(application) is some(journey) and journey.slip.steps.has(step)
  require step.offices.has(to)
  claim knows(network.offices, to, application)

  if network.offices[to].withdrawals.has(application) { return }
  proof no_listed_office_is_left_out(network, application, step, to)
  desk = copy network.withdrawn_at[application]
  notice = network.repeat(desk, :notice(NoticeId { application, to }))[0]
  _ = network.deliver(notice, :accepted)
}
