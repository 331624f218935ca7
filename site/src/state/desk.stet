// The plan that's being worked on, which is saved in the browser, and its history.
import storage
import widgets/toasts
import ../rules/advice
import ../rules/block { Place, StringId }
import ../rules/corrections { Correction }
import ../rules/forecast
import ../rules/her_work
import ../rules/panels { PanelId }
import ../rules/plan { Plan }
import ../rules/progress
import ../rules/report
import ../rules/sheet
import ../rules/sheet_lines
import ../rules/storm { storm_count }
import ./history { Cause }

// What the latest edit did.
pub var news: Text = report.welcome

// Earlier versions saved the plan here, where a browser that's killed loses the latest edits.
live saved_earlier = storage.slot("plan", Plan.for_storm(1))

live saved =
  storage.slot("plan", @saved_earlier.value, area: :unsent, on.outside_change: follow_other_tab())

// The last plan of hers that was replaced. Unlike the history, it outlasts a reload.
live replaced =
  storage.slot<Plan?>("replaced", none, area: :unsent, on.outside_change: follow_other_tab())

pub live current = @saved.value
pub live as_found = @current.untouched()
pub live moves = sheet.moves_for(@current.layout)
pub live lines = sheet_lines.lines_of(@current.survey, @moves)
pub live stages = progress.stages(@current.survey, @moves)

pub live is_unreadable =
  @saved.is_unreadable or (@saved.found is none and @saved_earlier.is_unreadable)

pub live can_restore = @replaced.value is some(work) and work != @current

// Undo would otherwise erase the other tab's work. A tab that was frozen may not have heard of that
// work, so each edit, undo and redo reads the storage again first.
fn follow_other_tab() {
  history.clear()
  @news = report.plan_changed_elsewhere
}

fn catch_up() {
  @saved.read_again()
  @replaced.read_again()
}

// Returns the plan as it was. If another tab has gone on to a different storm or survey, the edit
// was meant for other panels, so this leaves it out and returns none.
fn change(make_change: pure fn(edit Plan), cause: Cause = :editing) -> Plan? {
  shown = copy @current
  catch_up()
  if not @current.has_survey_of(shown) { return none }

  before = @saved.change(edited => {
    original = copy edited
    make_change(edit edited)
    original
  })

  // An edit that changes nothing leaves no step to undo.
  if before != @current { history.record(cause, before) }

  before
}

pub fn undo_edit() {
  catch_up()
  step = history.undo(@current, @replaced.value) else return
  if step.cause == :restoring { @replaced.set(copy @current) }
  @saved.set(step.plan)
  @news = report.undone
}

pub fn redo_edit() {
  catch_up()

  // Restore now holds another plan than it brought back, and that one mustn't be lost.
  if history.next_redo is some(next) and next.cause == :restoring {
    if @can_restore and @replaced.value != next.plan { return restore() }
  }

  step = history.redo(@current) else return
  match step.cause {
    :editing => {}
    // Undoing an earlier Restore may have changed what it holds.
    :replacing => @replaced.set(step.in_restore)
    :restoring => keep_if_hers(copy @current, step.plan)
  }

  @saved.set(step.plan)
  @news = report.redone
}

pub fn put(panel: PanelId, to: Place) {
  before = change(edited => edited.put(panel, to)) else return
  @news = forecast.sentences(before, panel, to).join(" ")
}

pub fn toggle_tick(string: StringId) {
  is_ticked = not @current.ticked.has(string)
  _ = change(edited => edited.set_ticked(string, is_ticked)) else return
  @news = report.of_tick(string, is_ticked)
}

pub fn fill_with_new(string: StringId) {
  _ = change(edited => edited.fill_with_new(string)) else return
  @news = report.of_filling(string, @current)
}

pub fn finish() {
  before = change(edited => advice.finish(edit edited)) else return
  @news = report.of_finishing(before, @current)
}

// Returns the reason, if the correction wasn't made.
pub fn correct(correction: Correction) -> Text? {
  before = change(edited => edited.correct(correction)) else return report.survey_changed_elsewhere
  if report.refusal_of(correction, @current) is some(reason) { return reason }
  @news = report.of_correction(before, correction, @current).join(" ")
  none
}

pub fn suggest() { replace_plan(advice.suggested(@current), report.suggested) }

pub fn start_over() { replace_plan(@current.untouched(), report.started_over) }

pub fn next_storm() {
  number = @current.storm % storm_count + 1
  replace_plan(Plan.for_storm(number), report.of_new_storm(number))
}

pub fn new_survey() {
  replace_plan(Plan.for_new_survey(@current.storm), report.new_survey)
}

pub fn restore() {
  @replaced.read_again()
  replace_plan(@replaced.value else return, report.restored, cause: :restoring)
}

fn replace_plan(next: Plan, what_it_is: Str, cause: Cause = :replacing) {
  before = change(edited => edited = copy next, cause: cause) else return
  @news = what_it_is
  if before == next { return }

  keep_if_hers(before, next)
  if her_work.deserves_a_warning(before, next) { toasts.show(report.work_replaced) }
}

fn keep_if_hers(before: Plan, next: Plan) {
  if her_work.goes_to_restore(before, next, @replaced.value) { @replaced.set(copy before) }
}
