// The plan's steps for Undo and Redo.
import extra/undo
import ./plan { Plan }

const max_steps = 100

// The latest step may be open, which means that she's still making it and it may yet come to
// nothing. It's recorded only when something else is done, so until then it costs no other step.
pub type History {
  recorded: undo.History<Plan>,
  pub readonly is_step_open: Bool = false,
  // It's none while the open step has changed nothing.
  before_open_step: Plan? = none,
}

pub fn History.new() -> History { History { recorded: undo.History<Plan>.new(max_steps) } }

pub fn History.can_undo(self) -> Bool { @before_open_step is not none or @recorded.can_undo() }

pub fn History.can_redo(self) -> Bool { @before_open_step is none and @recorded.can_redo() }

// A change that changes nothing makes no step.
pub fn History.record(edit self, take before: Plan, now: Plan) {
  @close_step()
  if before != now { @recorded.record(before) }
}

pub fn History.undo(edit self, edit plan: Plan) -> Bool {
  @close_step()
  @recorded.undo(edit plan)
}

pub fn History.redo(edit self, edit plan: Plan) -> Bool {
  @close_step()
  @recorded.redo(edit plan)
}

// An open step loses what it has done so far, but she can go on with it.
pub fn History.clear(edit self) {
  @recorded.clear()
  @before_open_step = none
}

pub fn History.open_step(edit self) {
  @close_step()
  @is_step_open = true
}

pub fn History.revise_open_step(edit self, take before: Plan, now: Plan) {
  @before_open_step = if before == now { none } else { before }
}

fn History.close_step(edit self) {
  if @before_open_step.take() is some(before) { @recorded.record(before) }
  @is_step_open = false
}
