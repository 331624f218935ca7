// What a press on the Survey tab's map does, and saving and loading the survey's file.
import browser
import ../rules/block { Slot }
import ../rules/survey_file
import ./desk
import ./selection

// A panel has to be selected to be rated, and that mustn't mark it.
pub table Tool | label: Str {
  mark         | "Mark broken or sound"
  rate         | "Rate"
}

pub var tool = Tool.mark

pub fn take_up(chosen: Tool) { @tool = chosen }

pub fn press(slot: Slot) {
  selection.focus(slot)
  match @tool {
    // Only another tab's edit can stop this, and the note tells her of that.
    :mark => _ = desk.correct(:mark(slot, not desk.current.survey[slot].is_broken))
    :rate => {
      Window.focus("panel-rating")
      Window.scroll_into_view("panel-rating")
    }
  }
}

// Why the latest file wasn't loaded.
pub var file_refusal: Text? = none

task forget_file_refusal {
  restart on desk.current

  @file_refusal = none
}

pub fn save() {
  Files.download(File([survey_file.to_csv(desk.current.survey)], "survey-{desk.current.site}.csv"))
}

pub action load(file: File) {
  queue if running

  // A byte that isn't UTF-8 makes its line a bad one, whose number she's then given.
  bytes = await Files.read_bytes(file)
  reason: Text? = if bytes is some(contents) {
    apply(contents.utf8_lossy())
  } else {
    "It couldn't be read."
  }

  @file_refusal = reason.map(why => "The file wasn't loaded. {why}")
}

fn apply(text: Str) -> Text? {
  listed = survey_file.from_csv(text) catch bad { return "Line {bad.number}: {bad.fault}" }
  desk.correct(:load(listed))
}
