// The plan that's being worked on, which is saved in the browser, and its history.
import storage
import extra/undo { History }
import ../rules/block { Place, StringId, string_name }
import ../rules/forecast
import ../rules/panels { PanelId }
import ../rules/plan { Plan }

var history = History<Plan>.new(max_steps: 500)

// What the latest edit did.
pub var news =
  "A string runs at its weakest panel's level, and counts for nothing with a gap or a broken panel."

live saved = storage.slot("plan", Plan.for_storm(1), on.outside_change: follow_other_tab())

pub live current = @saved.value
pub live is_unreadable = @saved.is_unreadable
pub live can_undo = @history.can_undo()
pub live can_redo = @history.can_redo()

// Undo would otherwise erase the other tab's work.
fn follow_other_tab() {
  @history.clear()
  @news = "The plan was changed in another tab."
}

// An edit that changes nothing leaves no step to undo.
fn change(make_change: pure fn(edit Plan)) {
  before = @saved.change(edited => {
    original = copy edited
    make_change(edit edited)
    original
  })

  if before != @current { @history.record(before) }
}

pub fn undo_edit() {
  var restored = copy @current
  if not @history.undo(edit restored) { return }
  @saved.set(restored)
  @news = "Undone."
}

pub fn redo_edit() {
  var restored = copy @current
  if not @history.redo(edit restored) { return }
  @saved.set(restored)
  @news = "Redone."
}

pub fn put(panel: PanelId, to: Place) {
  said = forecast.sentences(@current, panel, to).join(" ")
  change(edited => edited.put(panel, to))
  @news = said
}

pub fn toggle_stripped(string: StringId) {
  is_stripped = not @current.stripped.has(string)
  change(edited => edited.set_stripped(string, is_stripped))
  @news = if is_stripped {
    "String {string_name(string)} is to be stripped. Drag its survivors onto gaps and broken panels elsewhere."
  } else {
    "String {string_name(string)} is to be kept."
  }
}

pub fn fill_with_new(string: StringId) {
  change(edited => edited.fill_with_new(string))
  @news = "String {string_name(string)} now gives {@current.string_watts(string).with_commas()} W."
}
