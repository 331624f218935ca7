// The two plans that the browser keeps, which all of its tabs share: the one on the desk, and the
// one in Restore.
import storage
import ../rules/plan { Plan }
import ../rules/report
import ./history
import ./news

// Earlier versions saved the plan here, where a browser that's killed loses the latest edits.
live earlier_slot = storage.slot("plan", Plan.for_storm(1))

live desk_slot =
  storage.slot("plan", @earlier_slot.value, area: :unsent, on.outside_change: follow_other_tab())

live restore_slot =
  storage.slot<Plan?>("replaced", none, area: :unsent, on.outside_change: follow_other_tab())

pub live on_desk = @desk_slot.value
pub live in_restore = @restore_slot.value

pub live is_unreadable =
  @desk_slot.is_unreadable or (@desk_slot.found is none and @earlier_slot.is_unreadable)

pub fn set_on_desk(next: Plan) { @desk_slot.set(next) }

pub fn set_in_restore(kept: Plan?) { @restore_slot.set(kept) }

// Returns the plan as it was. If another tab has gone on to a different storm or survey, the edit
// was meant for other panels, so this leaves it out and returns none.
pub fn change(make_change: pure fn(edit Plan)) -> Plan? {
  shown = copy @on_desk
  catch_up()
  if not @on_desk.has_survey_of(shown) { return none }

  @desk_slot.change(edited => {
    original = copy edited
    make_change(edit edited)
    original
  })
}

// A tab that was frozen may not have heard of another's work, so each edit, undo and redo does this
// first.
pub fn catch_up() {
  @desk_slot.read_again()
  catch_up_on_restore()
}

pub fn catch_up_on_restore() { @restore_slot.read_again() }

// Undo would otherwise erase the other tab's work.
fn follow_other_tab() {
  history.clear()
  news.say(report.plan_changed_elsewhere)
}
