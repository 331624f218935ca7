// Says what a correction did, to the survey and to her plan.
import ./block { Slot, slot_count, string_name }
import ./corrections { Correction }
import ./panels { Panel, serial }
import ./plan { Plan }

// The first sentence says what was corrected. A file's warnings come next, where a long note won't
// hide them, and then a sentence for each panel that went to scrap.
pub fn sentences(before: Plan, correction: Correction, after: Plan) -> List<Text> {
  var said: List<Text> = [what_changed(before, correction, after)]
  if correction is :load(listed) { said += file_warnings(before, listed, after) }
  for panel in 0..slot_count {
    was = before.layout.places[panel]
    if was == after.layout.places[panel] { continue }
    if was == :stock {
      said.push("{serial(panel)} went from stock to scrap.")
    } else {
      said.push("{serial(panel)} went to scrap, and left a gap at {was.label().lower_ascii()}.")
    }
  }

  said
}

fn file_warnings(before: Plan, listed: Map<Slot, Panel>, after: Plan) -> List<Text> {
  var said = List<Text>()
  revived = after.sound_in_scrap().count(panel => before.survey[panel].is_broken)
  if revived > 0 {
    are = revived.with_noun("is", "are")
    said.push("Of the panels that it turned from broken to sound, {are} still in scrap.")
  }

  // The page can't know whether the file is all of her damage, or the rest was invented.
  unlisted = block.strings.flat_map(block.slots_of)
    .count(slot => after.survey[slot].is_broken and not listed.has(slot))
  if unlisted > 0 {
    left_out = unlisted.with_noun("broken panel that isn't", "broken panels that aren't")
    said.push("The survey still has {left_out} in the file.")
    said.push("To start from an undamaged block, press New survey and load the file again.")
  }

  said
}

fn what_changed(before: Plan, correction: Correction, after: Plan) -> Text {
  match correction {
    :mark(slot, true) => "{serial(slot)} is marked broken."
    :mark(slot, false) if after.layout.places[slot] == :scrap => {
      "{serial(slot)} is marked sound, and is still in scrap."
    }
    :mark(slot, false) => "{serial(slot)} is marked sound."
    :rate(slot, watts) => "{serial(slot)} is rated {watts} W."
    :rate_string(string, watts) =>
      "Each panel found in string {string_name(string)} is rated {watts} W."
    :load(listed) => {
      changed = listed.count((slot, found) => found != before.survey[slot])
      "The file lists {listed.size.with_noun("panel", "panels")}, and corrected {changed}."
    }
    :count_pallet(count) => "The pallet has {count.with_noun("new panel", "new panels")}."
    :rate_pallet(watts) => "The new panels are rated {watts} W."
    :name(site) => "The site is named “{site}”."
  }
}
