// What a press on the Survey tab's map does.
import ../rules/block { Slot }
import ./desk
import ./selection

pub fn press(slot: Slot) {
  selection.focus(slot)

  // Only another tab's edit can stop this, and the note tells her of that.
  _ = desk.correct(:mark(slot, not desk.current.survey[slot].is_broken))
}
