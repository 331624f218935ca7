// The steps that Undo and Redo go through. They last until a reload, or another tab's edit.
import extra/undo { History }
import ../rules/plan { Plan }

// What made a step, which decides what undoing and redoing it do to the plan in Restore.
pub type Cause = editing | replacing | restoring

// `plan` is the one that the step leads to: the earlier plan, or the later one once it's undone.
// An undone step also remembers what Restore held at that moment.
pub data Step { cause: Cause, plan: Plan, in_restore: Plan? = none }

// History swaps its steps with a current value. Here that value is the step that Redo would take,
// so that it can be looked at first.
var steps = History<Step?>.new(max_steps: 500)
pub var next_redo: Step? = none

pub live can_undo = @steps.can_undo()
pub live can_redo = @next_redo is not none

pub fn record(cause: Cause, before: Plan) {
  @steps.record(Step { cause, plan: before })
  @next_redo = none
}

pub fn clear() {
  @steps.clear()
  @next_redo = none
}

// Returns the step to take back from the plan `now`, if there is one.
pub fn undo(now: Plan, in_restore: Plan?) -> Step? {
  if not @steps.undo(edit @next_redo) { return none }
  step = @next_redo else panic("only steps are recorded")
  @next_redo = Step { cause: step.cause, plan: now, in_restore }
  step
}

// Returns the step to take forward from the plan `now`, if there is one.
pub fn redo(now: Plan) -> Step? {
  step = try @next_redo
  @next_redo = Step { cause: step.cause, plan: now }
  @steps.redo(edit @next_redo)
  step
}
