import ./samples { inspect, perform, permit, publish, reserve, undo }

type Change = accept | refuse | refuse_knowing | resume | resume_with(Text)

// Returns none if a resume names an office that the slip can't be sent to.
fn status_after(changes: [Change]) -> Status? {
  var slip = Slip("bakery", [reserve(), inspect(), permit(), publish()], "desk")
  for change in changes {
    slip = match change {
      :accept => slip.after_acceptance()
      :refuse => slip.after_refusal(knows_of_withdrawal: false)
      :refuse_knowing => slip.after_refusal(knows_of_withdrawal: true)
      :resume => try slip.after_resuming(none)
      :resume_with(office) => try slip.after_resuming(office)
    }
  }

  slip.status()
}

test "irreversible steps move to the end, and the order is otherwise kept" {
  slip = Slip("bakery", [publish(), reserve(), permit(), inspect()], "desk")
  expect slip.steps == [reserve(), inspect(), publish(), permit()]
}

test "a slip visits each step's first choice" {
  expect status_after([]) == :traveling(perform(0, "registry"))
  expect status_after([:accept]) == :traveling(perform(1, "fire"))
  expect status_after([:accept, :accept, :accept, :accept]) == :completed
}

test "a refusal leads to the alternate, until there's none" {
  expect status_after([:refuse]) == :traveling(perform(0, "annex"))
  expect status_after([:refuse, :refuse]) == :unwound
}

test "steps are undone backward, by the offices that did them" {
  expect status_after([:refuse, :accept, :accept, :refuse]) == :traveling(undo(1, "fire"))
  expect status_after([:refuse, :accept, :accept, :refuse, :accept]) == :traveling(undo(0, "annex"))
  expect status_after([:refuse, :accept, :accept, :refuse, :accept, :accept]) == :unwound
}

test "a refused undo waits for a person, and isn't skipped" {
  expect status_after([:accept, :accept, :refuse, :refuse]) == :waiting_for_person
  expect status_after([:accept, :accept, :refuse, :refuse, :resume]) == :traveling(undo(1, "fire"))
}

test "after an irreversible step, a slip tries the alternates and then waits for a person" {
  refused: List<Change> = [:accept, :accept, :accept, :refuse]
  expect status_after(refused) == :traveling(perform(3, "annex"))
  expect status_after(refused + [:refuse]) == :waiting_for_person
  expect status_after(refused + [:refuse, :resume]) == :traveling(perform(3, "gazette"))
}

test "a resumed step goes to the office that's named, and then only to those after it" {
  waiting: List<Change> = [:accept, :accept, :accept, :refuse, :refuse]
  at_gazette = waiting + [:resume_with("gazette")]
  at_annex = waiting + [:resume_with("annex")]
  expect status_after(at_gazette) == :traveling(perform(3, "gazette"))
  expect status_after(at_gazette + [:refuse]) == :traveling(perform(3, "annex"))
  expect status_after(at_annex) == :traveling(perform(3, "annex"))
  expect status_after(at_annex + [:refuse]) == :waiting_for_person
  expect status_after(at_annex + [:refuse, :resume]) == :traveling(perform(3, "gazette"))
  expect status_after(waiting + [:resume_with(each("desk", "registry", "permits"))]) is none
}

test "a resumed undo can go only to the office that did the step" {
  waiting: List<Change> = [:refuse, :accept, each(Change.refuse, Change.refuse_knowing), :refuse]
  expect status_after(waiting + [:resume_with("annex")]) == :traveling(undo(0, "annex"))
  expect status_after(waiting + [:resume_with(each("registry", "fire"))]) is none
}

test "a holder that knows of a withdrawal tries no alternate, and turns the slip back" {
  expect status_after([:refuse_knowing]) == :withdrawn
  expect status_after([:refuse, :refuse_knowing]) == :withdrawn
  expect status_after([:accept, :refuse_knowing]) == :traveling(undo(0, "registry"))
  expect status_after([:accept, :refuse_knowing, :refuse]) == :waiting_for_person
  expect status_after([:accept, :refuse_knowing, :refuse, :resume, :accept]) == :withdrawn
}

test "a withdrawal changes nothing once a slip has turned back, or can't" {
  expect status_after([:accept, :refuse, :refuse_knowing, :resume, :accept]) == :unwound
  refused: List<Change> = [:accept, :accept, :accept, :refuse_knowing]
  expect status_after(refused) == :traveling(perform(3, "annex"))
  expect status_after(refused + [:refuse_knowing]) == :waiting_for_person
}
