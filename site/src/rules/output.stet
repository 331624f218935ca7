// What the strings produce. A string performs at the level of its weakest panel, and one with a gap
// or a broken panel counts for nothing.
import ./block { Slot, StringId, string_count, string_length }
import ./layout { Layout }
import ./panels { Panel, Survey, most_watts }

// What each panel of a string gives, in watts.
pub type Level = Int where 0 <= it <= most_watts

// A gap or a broken panel gives 0.
pub fn slot_level(survey: Survey, layout: Layout, slot: Slot) -> Level {
  require layout.places.size == survey.size
  claim if not layout.places.has(:rack(slot)) { result == 0 }
  claim every panel in 0..survey.size {
    if layout.places[panel] == :rack(slot) {
      result == if survey[panel].is_broken { 0 } else { survey[panel].watts }
    }
  }

  panel = survey[layout.panel_at(slot) else return 0]
  if panel.is_broken { 0 } else { panel.watts }
}

pub fn string_watts(survey: Survey, layout: Layout, string: StringId) -> Int {
  require layout.places.size == survey.size

  // No panel is counted for more than it can give, and the weakest is counted in full.
  spec first = string * string_length
  claim every slot in first..first + string_length {
    0 <= result <= string_length * slot_level(survey, layout, slot)
  }

  claim any slot in first..first + string_length {
    result == string_length * slot_level(survey, layout, slot)
  }

  levels = block.slots_of(string).map(slot => slot_level(survey, layout, slot))
  string_length * (levels.min() else panic("a string has panels"))
}

// A string's output only changes if a panel moves into it, out of it or within it.
pub proof fn strings_are_independent(survey: Survey, a: Layout, b: Layout, string: StringId) {
  require a.places.size == survey.size, b.places.size == survey.size
  require every panel in 0..survey.size {
    a.places[panel] == b.places[panel]
      or (a.places[panel].string() != string and b.places[panel].string() != string)
  }

  claim string_watts(survey, a, string) == string_watts(survey, b, string)
}

pub fn block_watts(survey: Survey, layout: Layout) -> Int {
  require layout.places.size == survey.size

  // Each string is counted once.
  claim result == range_list(0, string_count).sum(string => string_watts(survey, layout, string))
  claim never panics

  block.strings.sum(string => string_watts(survey, layout, string))
}

pub fn watts_if_unbroken(survey: Survey) -> Int {
  block_watts(survey.map(panel => Panel { watts: panel.watts }), Layout.as_found(survey.size))
}
