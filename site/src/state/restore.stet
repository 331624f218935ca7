// Which plan Restore holds. It's the last of hers that was replaced, and unlike the history it
// outlasts a reload.
import ../rules/her_work
import ../rules/plan { Plan }
import ./history { Step }
import ./saved

pub live has_another_plan = saved.in_restore is some(kept) and kept != saved.on_desk

// Redoing a Restore is like pressing it again. So if it now holds another plan than it brought back
// the first time, that's the one to bring back, and the steps after it no longer apply.
pub live overrules_redo = history.next_redo is some(step)
  and step.cause == :restoring
  and @has_another_plan
  and saved.in_restore != step.plan

pub fn keep_if_hers(replaced: Plan, next: Plan) {
  if her_work.goes_to_restore(replaced, next, saved.in_restore) {
    saved.set_in_restore(copy replaced)
  }
}

// Undoing a Restore hands back the plan that it brought, so that neither of the two is lost.
pub fn before_undo(step: Step) {
  if step.cause == :restoring { saved.set_in_restore(saved.on_desk) }
}

pub fn before_redo(step: Step) {
  match step.cause {
    :editing => {}
    // Undoing an earlier Restore may have changed what it holds.
    :replacing => saved.set_in_restore(step.in_restore)
    :restoring => keep_if_hers(saved.on_desk, step.plan)
  }
}
