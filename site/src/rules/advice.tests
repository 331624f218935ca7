import codec
import random
import sha256
import ./block { Place }
import ./corrections { PalletCount }
import ./moves_model { by_panel }
import ./panels { Panel, Watts }
import ./progress { kilowatts }
import ./samples { UsualPanel, sample_survey }
import ./sheet
import ./sheet_lines
import ./storm { StormNumber }

fn watts(plan: Plan) -> Int { output.block_watts(plan.survey, plan.layout) }

test "the best match is the nearest one that doesn't hold the string back" {
  var plan = Plan(1, sample_survey())
  plan.set_ticked(1, true)
  expect holes(plan) == [2] and donors(plan) == [9, 10, 11, 12, 13, 14]
  plan.put(16, :scrap)
  expect matches(plan, 16) == [14, 13, 12, 11, 10, 192, 9]
}

test "patching in place gains nothing from the stronger panels" {
  plan = patch_in_place(Plan(1, sample_survey()))
  expect watts(plan) == output.watts_if_unbroken(sample_survey()) and plan.new_in_stock().size == 29
}

test "finishing waits until she has unticked what the pallet can't fill" {
  var plan = Plan(1, sample_survey())
  plan.correct(:rate(9, 269))
  for string in [5, 4, 3, 2, 1] { plan.set_ticked(string, true) }
  before = plan
  finish(edit plan)
  expect plan == before

  plan.set_ticked(1, false)
  finish(edit plan)
  expect plan.ticked == [5, 4, 3, 2] and plan.layout.places[9] == :stock
  expect watts(plan) == 4 * 3280 + 20 * 2400
}

test "finishing stops when there's nothing left to fit" {
  var plan = Plan(1, sample_survey())
  for panel in plan.new_in_stock()[1..] { plan.put(panel, :scrap) }
  finish(edit plan)
  expect holes(plan) == [8, 15]
}

test "a suggestion mends every string, and beats patching in place" {
  plan = Plan.for_storm(each(1..=40))
  suggestion = suggested(plan)
  expect block.strings.all(string => suggestion.string_watts(string) > 0)
  expect watts(suggestion) > watts(patch_in_place(plan)) + 2000
}

test "whatever she has done, finishing scraps nothing sound, and leaves no hole that it could mend" (
  storm: StormNumber,
  edits: List<(UsualPanel, Place)>,
  ticks: List<StringId>,
) {
  var plan = Plan.for_storm(storm)
  for (panel, to) in edits { plan.put(panel, to) }
  for string in ticks {
    plan.set_ticked(string, true)

    // She heeds the warning. The next test tries plans that are short.
    if plan.shortfall() > 0 { plan.set_ticked(string, false) }
  }

  before = plan
  finish(edit plan)

  sound = panels.ids(plan.survey).filter(id => not plan.survey[id].is_broken)
  usable = sound.filter(id => before.layout.places[id] != :scrap)
  expect usable.all(id => plan.layout.places[id] != :scrap)
  expect sound.count(id => plan.layout.places[id] is :rack(_)) == min(usable.size, 192)
}

type NewPanel = Int where 192 <= it < 224

// Four ticks take the whole pallet, so each new panel that she has moved can tip the balance.
test "finishing keeps her ticks, and fills them all with new panels or else changes nothing" (
  storm: StormNumber,
  edits: List<(NewPanel, Place)>,
  ticks: (StringId, StringId, StringId, StringId, StringId?),
) {
  var plan = Plan.for_storm(storm)
  for (panel, to) in edits { plan.put(panel, to) }
  for string in [ticks.0, ticks.1, ticks.2, ticks.3] { plan.set_ticked(string, true) }
  if ticks.4 is some(fifth) { plan.set_ticked(fifth, true) }
  before = plan
  finish(edit plan)

  expect plan.ticked == before.ticked
  positions = 8 * before.ticked.size
  in_stock = before.layout.places[192..].count(place => place == :stock)
  if positions - new_in_ticked(before) > in_stock {
    expect plan == before
  } else {
    expect new_in_ticked(plan) == positions
  }
}

fn new_in_ticked(plan: Plan) -> Int {
  plan.layout.places[192..].count(place => place is :rack(slot) and plan.ticked.has(slot / 8))
}

// Restore tells a suggestion from her own moves by working it out again, so a saved one would turn
// into her work if these changed. If that's intended, take the new digest from the failure.
test "a storm's number settles its suggestion and its patch, down to their ticks and downloads" {
  set_time_limit(180s)
  var all = sha256.Sha256.new()
  for storm in 1..=999 {
    plan = Plan.for_storm(storm)
    for repair in [suggested(plan), patch_in_place(plan)] {
      moves = sheet.moves_for(repair.layout)
      expect by_panel(moves) == by_panel(moves_model.moves_for(repair.layout))
      all.add(repair.ticked.map(block.string_name).join(" "))
      all.add(sheet_lines.to_csv(sheet_lines.lines_of(plan.survey, moves)))
    }
  }

  expect codec.hex(all.digest())
    == "88f045bcba1f2ef4647d7710b0721fe38c25a37a728a243356f471e0a0f2ebf3"
}

fn running(plan: Plan) -> Int { block.strings.count(string => plan.string_watts(string) > 0) }

fn recovered(plan: Plan) -> Int { watts(plan) - watts(plan.untouched()) }

test "with too few new panels, the suggestion gives up some strings to run the rest" {
  (count, strings, by_patch) =
    each((0, 20, "0.00"), (12, 21, "9.36"), (13, 22, "9.36"), (29, 24, "29.49"))
  var plan = Plan.for_storm(1)
  plan.correct(:count_pallet(PalletCount(count)))
  expect running(suggested(plan)) == strings
  expect kilowatts(recovered(patch_in_place(plan))) == "{by_patch} kW"
  expect recovered(suggested(plan)) >= recovered(patch_in_place(plan))
}

test "patching goes row by row until the pallet runs out" {
  var plan = Plan(1, sample_survey())
  plan.correct(:count_pallet(2))
  expect patch_in_place(plan).layout.places[192..] == [:rack(2), :rack(8)]
}

test "a string that's given up only loses the survivors that are wanted" {
  var plan = Plan(1, sample_survey())
  plan.correct(:count_pallet(0))
  expect sheet.moves_for(suggested(plan).layout).map(move => move.panel) == [2, 10]
}

test "a weaker pallet is only used where it has to be" {
  var plan = Plan.for_new_survey(1)
  plan.correct(:rate_pallet(300))
  expect suggested(plan) == plan
  plan.correct(:mark(0, true))
  expect suggested(plan) == patch_in_place(plan) and recovered(patch_in_place(plan)) == 2400
}

type Damage = Int where 0 <= it <= 192

test "with any survey, the suggestion runs all that it can, isn't short, and is no worse than patching" (
  seed: u16,
  broken: Damage,
  ratings: (Watts, Watts),
  count: PalletCount,
  pallet_watts: Watts,
) {
  set_time_limit(180s)
  var rng = random.new(seed), slots = List.filled_by(192, slot => Slot(slot))
  rng.shuffle(edit slots)
  (low, high) = (min(ratings.0, ratings.1), max(ratings.0, ratings.1))
  var found = Map<Slot, Panel>()
  for order, slot in slots {
    found[slot] = Panel { watts: rng.between(low, high), is_broken: order < broken }
  }

  var plan = Plan.for_storm(1)
  plan.correct(:load(found))
  plan.correct(:count_pallet(count))
  plan.correct(:rate_pallet(pallet_watts))
  suggestion = suggested(plan)
  expect running(suggestion) == min((192 - broken + count) / 8, 24)
  expect suggestion.shortfall() == 0 and new_in_ticked(suggestion) == 8 * suggestion.ticked.size
  expect watts(suggestion) >= watts(patch_in_place(plan))
  expect suggestion.untouched() == plan
  expect suggestion.layout.panels_in(:scrap).all(panel => plan.survey[panel].is_broken)
}
