// What an applicant who withdraws can rely on.
part of network

spec fn keeps_news(before: Offices, after: Offices) -> Bool {
  every name, office in before {
    every application in office.withdrawals { knows(after, name, application) }
  }
}

// An office that knows of the withdrawal does a step only if an irreversible one was already done.
spec fn heeds_withdrawals(before: Journeys, after: Journeys, offices: Offices) -> Bool {
  every application, earlier in before {
    after.get(application) is some(later) and every at, task in later.work {
      if at >= earlier.work.size
          and task.direction is :perform
          and knows(offices, task.office, application) {
        earlier.work.last() is some(last) and is_irreversible(last, earlier.slip.steps)
      }
    }
  }
}

pub proof fn only_the_applicant_withdraws(network: Network, application: Text) {
  require network.journeys.has(application)
  require network.journeys[application].slip.status() is :withdrawn

  claim network.withdrawn_at.has(application)
}

// The summary calls a withdrawal late just if every step was done, or an irreversible one was.
pub proof fn too_late_is_true(network: Network, application: Text) {
  require network.journeys.has(application)

  spec slip = network.journeys[application].slip
  spec work = network.journeys[application].work

  claim slip.is_too_late_to_withdraw()
    == (slip.status() is :completed or any task in work { is_irreversible(task, slip.steps) })
}
