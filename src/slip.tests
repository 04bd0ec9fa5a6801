import ./samples { inspect, perform, permit, publish, reserve, undo }

type Change = accept | refuse | resume

fn status_after(changes: [Change]) -> Status {
  var slip = Slip("bakery", [reserve(), inspect(), permit(), publish()], "desk")
  for change in changes {
    slip = match change {
      :accept => slip.after_acceptance()
      :refuse => slip.after_refusal()
      :resume => slip.after_resuming()
    }
  }

  slip.status()
}

test "irreversible steps move to the end, and the order is otherwise kept" {
  slip = Slip("bakery", [publish(), reserve(), permit(), inspect()], "desk")
  expect slip.steps == [reserve(), inspect(), publish(), permit()]
}

test "a slip visits each step's first choice" {
  expect status_after([]) == :traveling(perform(0, "registry"))
  expect status_after([:accept]) == :traveling(perform(1, "fire"))
  expect status_after([:accept, :accept, :accept, :accept]) == :completed
}

test "a refusal leads to the alternate, until there's none" {
  expect status_after([:refuse]) == :traveling(perform(0, "annex"))
  expect status_after([:refuse, :refuse]) == :unwound
}

test "steps are undone backward, by the offices that did them" {
  expect status_after([:refuse, :accept, :accept, :refuse]) == :traveling(undo(1, "fire"))
  expect status_after([:refuse, :accept, :accept, :refuse, :accept]) == :traveling(undo(0, "annex"))
  expect status_after([:refuse, :accept, :accept, :refuse, :accept, :accept]) == :unwound
}

test "a refused undo waits for a person, and isn't skipped" {
  expect status_after([:accept, :accept, :refuse, :refuse]) == :waiting_for_person
  expect status_after([:accept, :accept, :refuse, :refuse, :resume]) == :traveling(undo(1, "fire"))
}

test "after an irreversible step, a slip tries the alternates and then waits for a person" {
  refused: List<Change> = [:accept, :accept, :accept, :refuse]
  expect status_after(refused) == :traveling(perform(3, "annex"))
  expect status_after(refused + [:refuse]) == :waiting_for_person
  expect status_after(refused + [:refuse, :resume]) == :traveling(perform(3, "gazette"))
}
