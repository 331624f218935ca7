// The words for what has just happened. Those for putting a panel are in forecast.stet, since she
// also reads them beforehand.
import ./advice
import ./block { Slot, StringId, slot_count, string_name }
import ./corrections { Correction }
import ./panels { Panel, serial }
import ./plan { Plan }

pub const welcome =
  "A string runs at its weakest panel's level, and counts for nothing with a gap or a broken panel."

pub const undone = "Undone."
pub const redone = "Redone."

pub const plan_changed_elsewhere =
  "The plan was changed in another tab, or recovered after a crash."

pub const survey_changed_elsewhere =
  "The survey was changed in another tab, so check it and try again."

pub const suggested = "This plan comes from a rule of thumb. See if you can beat it."
pub const started_over = "The block is as the storm left it."
pub const new_survey = "This is a new survey, with nothing broken yet."
pub const restored = "This is the last plan of yours that was replaced."
pub const work_replaced = "Your plan was replaced. Undo brings it back."

pub fn of_new_storm(number: Int) -> Text { "This is storm no. {number}." }

pub fn of_tick(string: StringId, is_ticked: Bool) -> Text {
  if is_ticked {
    "String {string_name(string)} is to be stripped. Drag its survivors onto gaps and broken panels elsewhere."
  } else {
    "String {string_name(string)} is to be kept."
  }
}

pub fn of_filling(string: StringId, after: Plan) -> Text {
  if after.slots_without_new(string).is_empty() {
    "String {string_name(string)} now gives {after.string_watts(string).with_commas()} W."
  } else {
    "The stock hasn't enough new panels to fill string {string_name(string)}."
  }
}

// What came of "Do steps 2 and 3 for me".
pub fn of_finishing(before: Plan, after: Plan) -> Text {
  if before.shortfall() > 0 {
    needed = before.new_needed().with_noun("new panel", "new panels")
    return "The ticked strings need {needed}, and the stock has {before.new_in_stock().size}. "
      + "Untick a string, or bring new panels back to stock."
  }

  scattered = advice.new_scattered(before, after)
  if scattered == 0 { return what_is_left(after) }
  strings = if scattered == 1 { "an unticked string" } else { "unticked strings" }
  "{scattered.with_noun("new panel", "new panels")} went into {strings}. {what_is_left(after)}"
}

fn what_is_left(finished: Plan) -> Text {
  holes = advice.holes(finished).size
  if holes == 0 {
    "Every string is whole. Swap or move panels to see if you can do better."
  } else if not finished.sound_in_scrap().is_empty() {
    "The stock ran out with {holes} still to mend. Take the sound panels back out of scrap."
  } else {
    "The stock ran out with {holes} still to mend. There aren't enough sound panels for every string."
  }
}

// Why a correction wasn't made, or none if it was.
pub fn refusal_of(correction: Correction, after: Plan) -> Text? {
  if correction is :count_pallet(count) and count != after.pallet_count() {
    in_use = after.layout.new_in_use()
    return "The count can't be below {in_use}, the number of new panels on racks and in scrap."
  }

  none
}

// The first sentence says what was corrected. A file's warnings come next, where a long note won't
// hide them, and then a sentence for each panel that went to scrap.
pub fn of_correction(before: Plan, correction: Correction, after: Plan) -> List<Text> {
  var said: List<Text> = [what_changed(before, correction, after)]
  if correction is :load(listed) { said += file_warnings(before, listed, after) }
  for panel in 0..slot_count {
    was = before.layout.places[panel]
    if was == after.layout.places[panel] { continue }
    if was == :stock {
      said.push("{serial(panel)} went from stock to scrap.")
    } else {
      said.push("{serial(panel)} went to scrap, and left a gap at {was.label().lower_ascii()}.")
    }
  }

  said
}

fn file_warnings(before: Plan, listed: Map<Slot, Panel>, after: Plan) -> List<Text> {
  var said = List<Text>()
  revived = after.sound_in_scrap().count(panel => before.survey[panel].is_broken)
  if revived > 0 {
    are = revived.with_noun("is", "are")
    said.push("Of the panels that it turned from broken to sound, {are} still in scrap.")
  }

  // The page can't know whether the file is all of her damage, or the rest was invented.
  unlisted = block.strings.flat_map(block.slots_of)
    .count(slot => after.survey[slot].is_broken and not listed.has(slot))
  if unlisted > 0 {
    left_out = unlisted.with_noun("broken panel that isn't", "broken panels that aren't")
    said.push("The survey still has {left_out} in the file.")
    said.push("To start from an undamaged block, press New survey and load the file again.")
  }

  said
}

fn what_changed(before: Plan, correction: Correction, after: Plan) -> Text {
  match correction {
    :mark(slot, true) => "{serial(slot)} is marked broken."
    :mark(slot, false) if after.layout.places[slot] == :scrap => {
      "{serial(slot)} is marked sound, and is still in scrap."
    }
    :mark(slot, false) => "{serial(slot)} is marked sound."
    :rate(slot, watts) => "{serial(slot)} is rated {watts} W."
    :rate_string(string, watts) =>
      "Each panel found in string {string_name(string)} is rated {watts} W."
    :load(listed) => {
      changed = listed.count((slot, found) => found != before.survey[slot])
      "The file lists {listed.size.with_noun("panel", "panels")}, and corrected {changed}."
    }
    :count_pallet(count) => "The pallet has {count.with_noun("new panel", "new panels")}."
    :rate_pallet(watts) => "The new panels are rated {watts} W."
    :name(site) => "The site is named “{site}”."
  }
}
