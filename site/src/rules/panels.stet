// The panels, as the survey after the storm found them.
import json { Json }
import ./block { Place, Slot, slot_count, string_length }

pub const largest_pallet = 96
pub const most_panels = slot_count + largest_pallet
pub const most_watts = 999

// The pallet that a storm or a new survey starts with.
pub const usual_pallet_count = 32
pub const usual_pallet_watts = 410

// An original panel has the number of the slot that it was found in. The new ones come after them.
pub type PanelId = Int where 0 <= it < most_panels

pub type PanelCount = Int where slot_count <= it <= most_panels

pub type Watts = Int where 1 <= it <= most_watts

// A broken panel keeps the rating that it had before the storm.
pub data Panel { watts: Watts, is_broken: Bool = false }
pub Panel is Json

// Every panel, by its id.
pub type Survey = List<Panel> where slot_count <= it.size <= most_panels

pub fn ids(survey: Survey) -> List<PanelId> { List.filled_by(survey.size, panel => PanelId(panel)) }

pub fn is_new(panel: PanelId) -> Bool { panel >= slot_count }

// The pallet came after the storm, so all of it should be sound and have its one rating.
pub fn has_sound_pallet(survey: Survey, watts: Watts) -> Bool {
  claim result == every panel in slot_count..survey.size {
    not survey[panel].is_broken and survey[panel].watts == watts
  }

  survey[slot_count..].all(panel => not panel.is_broken and panel.watts == watts)
}

// Whether an original is rated under 90% of the fourth-highest of the eight found in its string.
pub fn is_weakened(survey: Survey, panel: PanelId) -> Bool {
  if is_new(panel) { return false }
  ratings = block.slots_of(block.string_of(panel)).map(slot => survey[slot].watts).sorted()
  10 * survey[panel].watts < 9 * ratings[string_length - 4]
}

// Where a panel is before the crew starts.
pub fn home_of(panel: PanelId) -> Place {
  if panel < slot_count { :rack(panel) } else { :stock }
}

// The original that the storm left in a slot.
pub fn found_in(slot: Slot) -> PanelId { slot }

pub fn serial(panel: PanelId) -> Text {
  if is_new(panel) {
    "N{(panel - slot_count + 1).zero_pad(2)}"
  } else {
    "P{(panel + 1).zero_pad(3)}"
  }
}

pub fn describe(survey: Survey, panel: PanelId) -> Text {
  state = if survey[panel].is_broken { "broken" } else { "{survey[panel].watts} W" }
  "{serial(panel)}, {state}"
}

expect serial(0) == "P001" and serial(191) == "P192" and serial(192) == "N01"
