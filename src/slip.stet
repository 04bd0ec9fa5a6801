// The slip that travels with an application. It holds the whole workflow, so whichever office has
// it can tell what comes next without asking anyone.

pub type OfficeName = Text
pub type ApplicationName = Text

// The first choice, and then the alternates.
pub type Choices = List<OfficeName> where it.size > 0

pub data Step {
  name: Text,
  offices: Choices,
  undo: Text?,  // The action that takes the step back. An irreversible step has none.
}

pub type Direction = perform | undo

// One piece of work for one office. `step` is a position in the slip's steps.
pub data Task { direction: Direction, step: Size, office: OfficeName }

pub type Status = traveling(Task) | waiting_for_person | completed | unwound | withdrawn

pub type Slip {
  pub readonly application: ApplicationName,
  pub readonly steps: List<Step>,
  pub readonly holder: OfficeName,
  // Goes up with every change, so that a repeated offer can be told from a new one.
  pub readonly serial: Int = 1,
  // The office that did each finished step, which is the only one that can undo it.
  pub readonly done_by: List<OfficeName> = [],
  // How many of the first unfinished step's offices have refused it, and aren't to be asked again.
  pub readonly refusals: Size = 0,
  // How many of those a person passed over, by naming a later office, and the serial with which
  // the step was first offered. Only claims read these, to say which offers were refused.
  pub readonly skipped: Size = 0,
  pub readonly first_offer: Int = 1,
  // How many finished steps have been undone, counting back from the last.
  pub readonly undone: Size = 0,
  pub readonly is_undo_refused: Bool = false,
  // Whether it was turned back by a holder that knew of a withdrawal.
  pub readonly is_withdrawn: Bool = false,
}
  claim @undone <= @done_by.size <= @steps.size
  claim @refusals < @serial
  claim @skipped <= @refusals
  claim 1 <= @first_offer <= @serial - @refusals
  claim if @steps.get(@done_by.size) is some(step) { @refusals <= step.offices.size }
  claim if @steps.get(@done_by.size) is some(step) { @skipped < step.offices.size }
  claim if @is_undo_refused { @undone < @done_by.size }
  claim has_irreversible_last(@steps)
  claim was_done_by_listed_offices(@steps, @done_by)

  // Unwinding begins only once every office has refused a step, or one has after a withdrawal, and
  // if all the steps before it can be undone.
  claim if @undone > 0 or @is_undo_refused or @is_withdrawn {
    @done_by.size < @steps.size
      and @refusals >= (if @is_withdrawn { 1 } else { @steps[@done_by.size].offices.size })
      and every i in 0..@done_by.size { @steps[i].undo is not none }
  }

pub spec fn has_irreversible_last(steps: [Step]) -> Bool {
  every later in 0..steps.size {
    every earlier in 0..later { steps[earlier].undo is not none or steps[later].undo is none }
  }
}

// It's opaque since it would swamp the proof of a delivery, which has no need of it.
pub spec fn was_done_by_listed_offices(steps: [Step], done_by: [OfficeName]) -> Bool {
  opaque

  every at, office in done_by { steps.get(at) is some(step) and step.offices.has(office) }
}

// Two reversible steps are in the order in which they were submitted, and so are two irreversible.
pub spec fn keeps_submitted_order(steps: [Step], submitted: [Step]) -> Bool {
  every later in 0..steps.size {
    every earlier in 0..later {
      if (steps[earlier].undo is none) == (steps[later].undo is none) {
        appears_before(submitted, steps[earlier], steps[later])
      }
    }
  }
}

// Moves the irreversible steps to the end, and otherwise keeps the order.
fn in_safe_order(steps: [Step]) -> List<Step> {
  claim has_irreversible_last(result)
  claim is_permutation(result, steps)
  claim keeps_submitted_order(result, steps)

  steps.sorted_by(step => step.undo is none)
}

pub fn Slip.new(application: Str, steps: [Step], holder: Str) -> Slip {
  claim is_permutation(result.steps, steps)
  claim keeps_submitted_order(result.steps, steps)

  Slip { application, steps: in_safe_order(steps), holder }
}

pub fn Slip.status(self) -> Status {
  // A step is offered to the first of its offices that hasn't refused it.
  claim if result is :traveling(task) and task.direction is :perform {
    @steps.get(task.step) is some(step) and step.offices.get(@refusals) == task.office
  }

  done = @done_by.size
  if done == @steps.size { return :completed }
  if not @is_withdrawn and @steps[done].offices.get(@refusals) is some(office) {
    return :traveling(Task { direction: :perform, step: done, office })
  }

  // No office is left to ask for the next step.
  if @undone == done {
    return if @is_withdrawn { :withdrawn } else { :unwound }
  }

  last = @step_to_undo()
  if @steps[last].undo is none or @is_undo_refused { return :waiting_for_person }
  :traveling(Task { direction: :undo, step: last, office: @done_by[last] })
}

// The position of the last step that stands, which is the next to be undone.
pub fn Slip.step_to_undo(self) -> Size {
  require @undone < @done_by.size

  @done_by.size - @undone - 1
}

// Whether the slip is completed, or an irreversible step has been done. Those come last.
pub fn Slip.is_too_late_to_withdraw(self) -> Bool {
  done = @done_by.size
  done == @steps.size or (done > 0 and @steps[done - 1].undo is none)
}

// Whether the slip is on its way to a step that a withdrawal would stop.
pub fn Slip.can_be_stopped(self) -> Bool {
  @status() is :traveling(Task { direction: :perform, .. }) and not @is_too_late_to_withdraw()
}

// The name of the step, or of what undoes it.
pub fn Slip.action(self, task: Task) -> Str {
  step = @steps[task.step]
  match task.direction {
    :perform => step.name
    :undo => step.undo else panic("an irreversible step is never undone")
  }
}

// The slip once the office that was asked has done its task, and so has become the holder.
pub fn Slip.after_acceptance(self) -> Slip {
  :traveling(task) = @status() else panic("only a traveling slip can be accepted")
  match task.direction {
    :perform => Slip {
      ..self,
      serial: @serial + 1,
      holder: task.office,
      done_by: @done_by + [task.office],
      refusals: 0,
      skipped: 0,
      first_offer: @serial + 1,
    }
    :undo => Slip { ..self, serial: @serial + 1, holder: task.office, undone: @undone + 1 }
  }
}

// The slip once its holder has heard that the office that was asked refuses.
pub fn Slip.after_refusal(self, knows_of_withdrawal: Bool) -> Slip {
  :traveling(task) = @status() else panic("only a traveling slip can be refused")
  match task.direction {
    :perform => Slip {
      ..self,
      serial: @serial + 1,
      refusals: @refusals + 1,
      is_withdrawn: knows_of_withdrawal and @can_be_stopped(),
    }
    :undo => Slip { ..self, serial: @serial + 1, is_undo_refused: true }
  }
}

// The slip once a person has said to ask again for what was refused, at the office that they named
// or else the first. Returns none if the slip can't be sent there.
pub fn Slip.after_resuming(self, named: OfficeName?) -> Slip? {
  require @status() is :waiting_for_person

  if @is_undo_refused {
    // The step may list other offices, but they have nothing to undo.
    if named is some(office) and office != @done_by[@step_to_undo()] { return none }
    return Slip { ..self, serial: @serial + 1, is_undo_refused: false }
  }

  // All the step's offices have refused it, so the refusals of those before the named one stand.
  step = @steps[@done_by.size]
  refusals = if named is some(office) { try step.offices.find(office) } else { 0 }
  Slip { ..self, serial: @serial + 1, refusals, skipped: refusals }
}
