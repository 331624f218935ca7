// Suggestions. They're rules of thumb, and act only through the plan's own edits, so a poor one can
// cost output but can't break a rule.
import ./block { Slot, StringId, slot_count, string_count, string_length }
import ./output
import ./panels { PanelId, home_of, is_new, is_weakened }
import ./plan { Plan }
import ./walking

// A match trades output against walking: the crew goes this much further to save one watt. So
// distance decides among panels that are nearly alike, and the rating decides among the rest.
const meters_per_watt = 2

// The choice of strings to strip trades damage against strength: each hole ranks a string as if it
// ran this much weaker. That's a little over the 15 W between a storm's bins, so one more hole
// outweighs being one bin stronger, but not two.
const watts_per_hole = 20

// The most that a string can run at once its holes are filled, which is its weakest sound panel.
pub fn ceiling(plan: Plan, string: StringId) -> Int {
  levels = block.slots_of(string).map(slot => output.slot_level(plan.survey, plan.layout, slot))
  levels.filter(level => level > 0).min() else plan.pallet_watts
}

// The gaps and broken panels in the strings that are being kept.
pub fn holes(plan: Plan) -> List<Slot> {
  claim every slot in result { not plan.ticked.has(block.string_of(slot)) }

  kept = block.strings.filter(string => not plan.ticked.has(string))
  kept.flat_map(block.slots_of).filter(slot => plan.is_hole(slot))
}

// The survivors that are in a ticked string or in stock.
pub fn donors(plan: Plan) -> List<PanelId> {
  in_strings = plan.ticked.flat_map(block.slots_of).filter_map(slot => plan.layout.panel_at(slot))
  spare = in_strings + plan.layout.panels_in(:stock)
  spare.filter(panel => not is_new(panel) and not plan.survey[panel].is_broken)
}

// The donors, and the next new panel, with the best match for this position first.
pub fn matches(plan: Plan, slot: Slot) -> List<PanelId> {
  // A new panel is only ever offered from the stock.
  claim every panel in result { not is_new(panel) or plan.layout.places.get(panel) == :stock }

  level = ceiling(plan, block.string_of(slot))
  var offered = donors(plan)
  if plan.new_in_stock().first() is some(top) { offered.push(top) }

  offered.sorted_by(panel => {
    lost = watts_lost(plan.survey[panel].watts, level)
    meters_per_watt * lost + walking.meters(home_of(panel), :rack(slot))
  })
}

// A strong panel wastes its own surplus, but a weak one drags the whole string down.
fn watts_lost(watts: Int, level: Int) -> Int {
  if watts >= level { watts - level } else { (level - watts) * string_length }
}

// The obvious repair, which puts a new panel wherever one is broken, row by row, while they last.
pub fn patch_in_place(plan: Plan) -> Plan {
  var repair = plan.untouched()
  for slot in holes(repair) {
    repair.put(repair.new_in_stock().first() else break, :rack(slot))
  }

  repair
}

// Either way runs as many strings as the sound panels allow. Stripping usually recovers more, but
// not if the new panels are no stronger than the old.
pub fn suggested(plan: Plan) -> Plan {
  claim result.has_survey_of(plan)

  // Each string that it ticks has its eight new panels, so the pallet isn't left short.
  claim result.has_only_new_in(result.ticked)

  (with_ticks, without_ticks) = (by_stripping(plan), without_stripping(plan))
  if with_ticks.block_watts() > without_ticks.block_watts() { with_ticks } else { without_ticks }
}

// Strips the strings that are worst hit and weakest, since they have the least to lose.
fn by_stripping(plan: Plan) -> Plan {
  claim result.has_survey_of(plan) and result.has_only_new_in(result.ticked)

  var suggestion = plan.untouched()
  given_up = beyond_mending(suggestion)
  kept = block.strings.filter(string => not given_up.has(string))
  ranked = kept.sorted_by(string => {
    ceiling(suggestion, string) - watts_per_hole * suggestion.holes_in(string)
  })

  // A string is worth stripping if its donors are needed, or if new panels would be stronger.
  for_donors = kept.sum(string => suggestion.holes_in(string)).ceil_div(string_length)
  for_output = kept.count(string => ceiling(suggestion, string) < plan.pallet_watts)
  count = min(max(for_donors, for_output), plan.pallet_count() / string_length)
  for string in ranked[..count] {
    invariant every dead in given_up { not suggestion.ticked.has(dead) }

    suggestion.set_ticked(string, true)
  }

  if not suggestion.fill_ticked() { panic("the pallet has enough for these strings") }
  set_weakened_aside(edit suggestion, kept.size * string_length)
  mend_at_the_cost_of(edit suggestion, given_up)
  suggestion
}

// Patches in place, and mends what that leaves with the survivors of the worst strings. It only
// touches strings that the patch left dead, so it can't recover less than the patch does.
fn without_stripping(plan: Plan) -> Plan {
  var suggestion = patch_in_place(plan)
  mend_at_the_cost_of(edit suggestion, beyond_mending(suggestion))
  suggestion
}

// If there aren't sound panels enough for every string, these are the ones to leave dead.
fn beyond_mending(plan: Plan) -> List<StringId> {
  can_run = min(plan.survey.count(panel => not panel.is_broken) / string_length, string_count)
  ranked = block.strings.sorted_by(string => (-plan.holes_in(string), ceiling(plan, string)))
  ranked[..string_count - can_run]
}

// The strings that are given up lend their survivors. They aren't ticked, since a tick asks for new
// panels, and the crew is spared lifting whatever isn't wanted from them.
fn mend_at_the_cost_of(edit plan: Plan, given_up: [StringId]) {
  proved require every string in given_up { not plan.ticked.has(string) }
  proved require plan.has_only_new_in(plan.ticked)
  claim plan.differs_only_in_layout(old plan) and plan.has_only_new_in(plan.ticked)

  slots = given_up.flat_map(block.slots_of)
  prove every slot in slots { not plan.ticked.has(block.string_of(slot)) }

  // In stock, their sound panels are there for the other strings to choose from.
  for slot in slots {
    if not plan.is_hole(slot) and plan.layout.panel_at(slot) is some(panel) {
      plan.put(panel, :stock)
    }
  }

  mend(edit plan, holes(plan).filter(hole => not slots.has(hole)))

  // The survivors that weren't wanted go back where they were found, and so does any broken panel
  // that the patch had scrapped from these strings.
  for slot in slots {
    invariant plan.differs_only_in_layout(old plan) and plan.has_only_new_in(plan.ticked)

    original = panels.found_in(slot)
    if plan.layout.places[original] is not :rack(_) { plan.put(original, :rack(slot)) }
  }
}

// Fills the ticked strings with new panels, and every other hole with its best match. If the
// pallet is short, she has to choose what to give up, so this does nothing.
pub fn finish(edit plan: Plan) {
  // The ticks are hers.
  claim plan.ticked == old plan.ticked

  // A short pallet changes nothing, and otherwise every ticked string ends with eight new panels.
  spec is_short = (old plan).new_needed() > (old plan).new_in_stock().size
  claim if is_short { identical(plan, old plan) } else { plan.has_only_new_in(plan.ticked) }

  if not plan.fill_ticked() { return }

  set_weakened_aside(edit plan, slot_count)
  mend(edit plan, holes(plan))
}

// Gives each of these holes its best match, for as long as there are any.
fn mend(edit plan: Plan, slots: [Slot]) {
  spec are_kept = every slot in slots { not (old plan).ticked.has(block.string_of(slot)) }
  claim plan.ticked == old plan.ticked
  claim if are_kept and (old plan).has_only_new_in(plan.ticked) {
    plan.has_only_new_in(plan.ticked)
  }

  // The strongest strings choose first, since fewer donors are good enough for them.
  for slot in slots.sorted_by(hole => -ceiling(plan, block.string_of(hole))) {
    plan.put(matches(plan, slot).first() else return, :rack(slot))
  }
}

// How many new panels went from the stock into unticked strings, between these two plans.
pub fn new_scattered(before: Plan, after: Plan) -> Int {
  strings = before.new_in_stock().filter_map(panel => after.layout.places[panel].string())
  strings.count(string => not after.ticked.has(string))
}

// If there are more sound panels than positions, the most weakened needn't stay on the racks.
fn set_weakened_aside(edit plan: Plan, positions: Int) {
  claim plan.ticked == old plan.ticked
  claim every panel: PanelId {
    if is_new(panel) {
      plan.layout.places.get(panel) == (old plan).layout.places.get(panel)
    }
  }

  sound = panels.ids(plan.survey)
    .filter(id => not plan.survey[id].is_broken and plan.layout.places[id] != :scrap)
  surplus = max(sound.size - positions, 0)
  weakened = sound.filter(id => is_weakened(plan.survey, id)).sorted_by(id => plan.survey[id].watts)
  for panel in weakened[..min(surplus, weakened.size)] { plan.put(panel, :stock) }
}
