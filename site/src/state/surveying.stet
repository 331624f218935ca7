// What a press on the Survey tab's map does.
import ../rules/block { Slot }
import ./desk
import ./selection

// A panel has to be selected to be rated, and that mustn't mark it.
pub table Tool | label: Str {
  mark         | "Mark broken or sound"
  rate         | "Rate"
}

pub var tool = Tool.mark

pub fn take_up(chosen: Tool) { @tool = chosen }

pub fn press(slot: Slot) {
  selection.focus(slot)
  match @tool {
    // Only another tab's edit can stop this, and the note tells her of that.
    :mark => _ = desk.correct(:mark(slot, not desk.current.survey[slot].is_broken))
    :rate => Window.focus("panel-rating")
  }
}
