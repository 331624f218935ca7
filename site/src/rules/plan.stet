// The manager's plan, the rules that it always keeps, and what can be asked of it. Its edits are in
// the parts under plan/.
import json { Json }
import ./block { Place, Slot, StringId, slot_count, string_length }
import ./corrections { Correction, PalletCount, SiteName }
import ./layout { Layout }
import ./output
import ./panels {
  Panel, PanelId, Survey, Watts, has_sound_pallet, home_of, is_new, usual_pallet_count,
  usual_pallet_watts,
}
import ./sheet { Move, can_be_followed, leads_to }
import ./storm { StormNumber, survey_after }

part plan/putting, plan/filling, plan/correcting, plan/replaying

pub type Plan {
  pub readonly storm: StormNumber,
  pub readonly survey: Survey,
  pub readonly layout: Layout,
  // The strings that she has chosen to strip for donors, and then fill with new panels.
  pub readonly ticked: List<StringId> = [],
  // An empty pallet has no panel to keep its rating.
  pub readonly pallet_watts: Watts = usual_pallet_watts,
  pub readonly site: SiteName = "Larkfield Solar, block 7",
  // Her own survey still has a storm's number, for New storm to go on from.
  pub readonly is_own: Bool = false,
}
  // Each panel of the survey has a place, and nothing else has.
  claim @layout.places.size == @survey.size
  // A broken panel is never fitted somewhere else, or put in stock.
  claim every panel in 0..@survey.size {
    not @survey[panel].is_broken
      or @layout.places[panel] == home_of(panel)
      or @layout.places[panel] == :scrap
  }
  claim has_sound_pallet(@survey, @pallet_watts)
  // A string that was listed twice would have its donors counted twice.
  // allow(slow-guard): there are only 24 strings, so a longer list soon repeats one.
  claim every later in 0..@ticked.size {
    every earlier in 0..later { @ticked[earlier] != @ticked[later] }
  }

// Saved plans have their own word for the ticks, and have to go on opening.
pub Plan is Json { ticked as "stripped" }

pub fn Plan.new(storm: StormNumber, take survey: Survey) -> Plan {
  proved require has_sound_pallet(survey, usual_pallet_watts)

  Plan { storm, layout: Layout.as_found(survey.size), survey }
}

pub fn Plan.for_storm(storm: StormNumber) -> Plan { Plan(storm, survey_after(storm)) }

// A block with no damage, for her to enter her own on.
pub fn Plan.for_new_survey(last_storm: StormNumber) -> Plan {
  var survey = List.filled(slot_count, Panel { watts: 330 })
  survey.grow_by(usual_pallet_count, Panel { watts: usual_pallet_watts })
  Plan { ..Plan(last_storm, survey), site: "My block", is_own: true }
}

pub fn Plan.untouched(self) -> Plan {
  claim result.has_survey_of(self)

  Plan { ..self, layout: Layout.as_found(@survey.size), ticked: [] }
}

// How many new panels there are, wherever they've gone.
pub fn Plan.pallet_count(self) -> Int { @survey.size - slot_count }

// How many panels the survey has as broken, whether they're still on the racks or in scrap.
pub fn Plan.broken_count(self) -> Int { @survey.count(panel => panel.is_broken) }

pub fn Plan.string_watts(self, string: StringId) -> Int {
  output.string_watts(@survey, @layout, string)
}

pub fn Plan.block_watts(self) -> Int { output.block_watts(@survey, @layout) }

// The strings that give nothing, in map order.
pub fn Plan.dead_strings(self) -> List<StringId> {
  block.strings.filter(string => @string_watts(string) == 0)
}

// Whether two plans are for the same block, with the same damage, ratings and pallet.
pub fn Plan.has_survey_of(self, other: Plan) -> Bool {
  @storm == other.storm
    and @survey == other.survey
    and @pallet_watts == other.pallet_watts
    and @site == other.site
    and @is_own == other.is_own
}

pub spec fn Plan.differs_only_in_layout(self, other: Plan) -> Bool {
  @has_survey_of(other) and @ticked == other.ticked
}

// Whether a slot is empty or has a broken panel.
pub fn Plan.is_hole(self, slot: Slot) -> Bool { output.slot_level(@survey, @layout, slot) == 0 }

pub fn Plan.holes_in(self, string: StringId) -> Int {
  block.slots_of(string).count(slot => @is_hole(slot))
}

// The part of the pallet that she hasn't fitted or scrapped.
pub fn Plan.new_in_stock(self) -> List<PanelId> {
  claim every panel: PanelId {
    result.has(panel) == (is_new(panel) and @layout.places.get(panel) == :stock)
  }

  claim result.all_distinct(panel => panel)

  @layout.panels_in(:stock).filter(is_new)
}

// Weakened and new panels count as sound.
pub fn Plan.sound_in_scrap(self) -> List<PanelId> {
  claim every panel: PanelId {
    result.has(panel) == (@layout.places.get(panel) == :scrap and not @survey[panel].is_broken)
  }

  claim result.all_distinct(panel => panel)

  @layout.panels_in(:scrap).filter(panel => not @survey[panel].is_broken)
}

// The sheet's warning counts those, so they have to be just the sound panels that its lines scrap.
pub proof fn warning_counts_what_the_sheet_scraps(plan: Plan, panel: PanelId) {
  spec is_scrapped = any move in sheet.moves_for(plan.layout) {
    move.panel == panel and move.to == :scrap
  }

  claim plan.sound_in_scrap().has(panel) == (is_scrapped and not plan.survey[panel].is_broken)
}
