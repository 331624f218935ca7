// The plan that's being worked on, and all that she can do to it.
import widgets/toasts
import ../rules/advice
import ../rules/block { Place, StringId }
import ../rules/corrections { Correction }
import ../rules/forecast
import ../rules/her_work
import ../rules/panels { PanelId }
import ../rules/plan { Plan }
import ../rules/progress
import ../rules/report
import ../rules/sheet
import ../rules/sheet_lines
import ../rules/storm { storm_count }
import ./history { Cause }
import ./news
import ./restore
import ./saved

pub live current = saved.on_desk
pub live as_found = @current.untouched()
pub live moves = sheet.moves_for(@current.layout)
pub live lines = sheet_lines.lines_of(@current.survey, @moves)
pub live stages = progress.stages(@current.survey, @moves)

// Makes a change as one step. It returns the plan as it was, or none if the change was left out
// because another tab has gone on to a different survey.
fn change(make_change: pure fn(edit Plan), cause: Cause = :editing) -> Plan? {
  before = try saved.change(make_change)

  // An edit that changes nothing leaves no step to undo.
  if before != @current { history.record(cause, before) }
  before
}

pub fn put(panel: PanelId, to: Place) {
  before = change(edited => edited.put(panel, to)) else return
  news.say(forecast.sentences(before, panel, to).join(" "))
}

pub fn toggle_tick(string: StringId) {
  is_ticked = not @current.ticked.has(string)
  _ = change(edited => edited.set_ticked(string, is_ticked)) else return
  news.say(report.of_tick(string, is_ticked))
}

pub fn fill_with_new(string: StringId) {
  _ = change(edited => edited.fill_with_new(string)) else return
  news.say(report.of_filling(string, @current))
}

pub fn finish() {
  before = change(edited => advice.finish(edit edited)) else return
  news.say(report.of_finishing(before, @current))
}

// Returns the reason, if the correction wasn't made.
pub fn correct(correction: Correction) -> Text? {
  before = change(edited => edited.correct(correction)) else return report.survey_changed_elsewhere
  if report.refusal_of(correction, @current) is some(reason) { return reason }
  news.say(report.of_correction(before, correction, @current).join(" "))
  none
}

pub fn suggest() { replace_plan(advice.suggested(@current), report.suggested) }

pub fn start_over() { replace_plan(@current.untouched(), report.started_over) }

pub fn next_storm() {
  number = @current.storm % storm_count + 1
  replace_plan(Plan.for_storm(number), report.of_new_storm(number))
}

pub fn new_survey() {
  replace_plan(Plan.for_new_survey(@current.storm), report.new_survey)
}

pub fn restore_plan() {
  saved.catch_up_on_restore()
  replace_plan(saved.in_restore else return, report.restored, cause: :restoring)
}

fn replace_plan(next: Plan, what_it_is: Str, cause: Cause = :replacing) {
  before = change(edited => edited = copy next, cause: cause) else return
  news.say(what_it_is)
  if before == next { return }

  restore.keep_if_hers(before, next)
  if her_work.deserves_a_warning(before, next) { toasts.show(report.work_replaced) }
}

pub fn undo_edit() {
  saved.catch_up()
  step = history.undo(@current, saved.in_restore) else return
  restore.before_undo(step)
  saved.set_on_desk(step.plan)
  news.say(report.undone)
}

pub fn redo_edit() {
  saved.catch_up()
  if restore.overrules_redo { return restore_plan() }
  step = history.redo(@current) else return
  restore.before_redo(step)
  saved.set_on_desk(step.plan)
  news.say(report.redone)
}
