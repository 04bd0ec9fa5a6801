// Steps and tasks that several modules' tests share.
import ./slip { Step, Task }

pub fn reserve() -> Step {
  Step { name: "reserve", offices: ["registry", "annex"], undo: "release" }
}

pub fn inspect() -> Step { Step { name: "inspect", offices: ["fire"], undo: "cancel" } }
pub fn permit() -> Step { Step { name: "permit", offices: ["permits"], undo: none } }

pub fn publish() -> Step {
  Step { name: "publish", offices: ["gazette", "annex"], undo: none }
}

pub fn perform(step: Size, office: Str) -> Task { Task { direction: :perform, step, office } }
pub fn undo(step: Size, office: Str) -> Task { Task { direction: :undo, step, office } }
