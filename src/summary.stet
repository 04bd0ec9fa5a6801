// The summary that follows the trace: how each application ended, and then any remarks.
import ./faults { Faults }
import ./network { Journey, Network }
import ./outages { Outages }
import ./script { Script }
import ./slip { Slip }

pub fn write(script: Script, network: Network, outages: Outages, faults: Faults) -> Text {
  var text = ""
  for application, _ in script.applications {
    text.add(match network.journeys.get(application) {
      some(journey) => "\n" + outcome(journey)
      none => "\n{application}: never taken in\n"
    })
  }

  remarks = remarks_on_withdrawals(script, network) + remarks_on_faults(script, outages, faults)
  if not remarks.is_empty() { text.add("\n{remarks}") }
  text
}

// How an application ended, and then a line for each piece of work that was done on it.
fn outcome(journey: Journey) -> Text {
  slip = journey.slip
  var text = "{slip.application}: {ending(slip)}\n"
  for task in journey.work { text.add("  {slip.action(task)} by {task.office}\n") }
  text
}

fn ending(slip: Slip) -> Text {
  match slip.status() {
    :completed => "completed"
    :unwound => "unwound, since {refused_work(slip)} was refused"
    :withdrawn => "withdrawn"
    :waiting_for_person =>
      "waiting for a person at {slip.holder}, since {refused_work(slip)} was refused"
    :traveling(task) =>
      "stuck at {slip.holder}, on its way to {task.office} for {slip.action(task)}"
  }
}

// What brought a slip to a halt.
fn refused_work(slip: Slip) -> Text {
  if not slip.is_undo_refused { return slip.steps[slip.done_by.size].name }
  "undoing {slip.steps[slip.step_to_undo()].name}"
}

fn remarks_on_withdrawals(script: Script, network: Network) -> Text {
  var late = "", never_taken_in = ""
  for application, scripted in script.applications {
    if network.withdrawn_at.has(application) {
      if network.journeys[application].slip.is_too_late_to_withdraw() {
        late.add("The withdrawal of {application} came too late.\n")
      }
    } else if scripted.has_withdraw_line {
      never_taken_in.add("The withdrawal of {application} was never taken in.\n")
    }
  }

  late + never_taken_in
}

fn remarks_on_faults(script: Script, outages: Outages, faults: Faults) -> Text {
  var remarks = ""
  for office in script.offices {
    if outages.is_down_for_good(office) { remarks.add("The office {office} is down for good.\n") }
  }

  for line in faults.unused_lines() { remarks.add("The fault on line {line} never struck.\n") }
  remarks
}
