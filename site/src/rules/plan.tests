import json
import ./panels { Panel, serial }
import ./samples { sample_survey }

fn sample() -> Plan { Plan(1, sample_survey()) }

test "a panel that's in the way is scrapped, swapped or set aside" {
  var plan = sample()
  plan.put(10, :rack(2))
  expect plan.layout.places[10] == :rack(2) and plan.layout.places[2] == :scrap
  plan.put(10, :rack(30))
  expect plan.layout.places[10] == :rack(30) and plan.layout.places[30] == :rack(2)
  plan.put(192, :rack(30))
  expect plan.layout.places[192] == :rack(30) and plan.layout.places[10] == :stock
}

test "a broken panel only goes to scrap, or back where it was found" {
  var plan = sample()
  expect plan.outcome(2, :stock) == :refused and plan.outcome(2, :rack(3)) == :refused
  plan.put(2, :scrap)
  expect plan.outcome(2, :rack(8)) == :refused
  plan.put(2, :rack(2))
  expect plan == sample()
}

test "filling a string scraps what's broken, stocks the survivors and keeps what's new" {
  var plan = sample()
  plan.put(200, :rack(12))
  expect plan.fill_with_new(1)
  expect plan.string_watts(1) == 3280 and plan.layout.panel_at(12) == 200
  expect plan.layout.panels_in(:scrap) == [8, 15]
  expect plan.layout.panels_in(:stock)[..6] == [9, 10, 11, 12, 13, 14]
  expect plan.new_in_stock().size == 24
}

test "a string isn't half filled when the pallet runs short" {
  var plan = sample()
  plan.put(192, :rack(2))
  for string in 1..=3 { expect plan.fill_with_new(string) }
  before = plan
  expect not plan.fill_with_new(4)
  expect plan == before
  expect plan.fill_with_new(0)
}

test "a saved plan isn't read if it has a broken panel in stock" {
  saved = json.encode(sample())
  expect json.try_decode<Plan>(saved) == sample()
  expect json.try_decode<Plan>(saved.replace(`{"rack":1},`, `"stock",`)) is not none
  expect json.try_decode<Plan>(saved.replace(`{"rack":2},`, `"stock",`)) is none
}

test "a saved plan isn't read if a new panel is broken or weak" {
  sound = json.encode(sample_survey())
  var survey: List<Panel> = sample_survey()
  survey[each(192, 223)] = each(Panel { watts: 410, is_broken: true }, Panel { watts: 409 })
  expect json.try_decode<Plan>(json.encode(sample()).replace(sound, json.encode(survey))) is none
}

test "a saved plan isn't read if it ticks a string twice" {
  saved = json.encode(sample())
  expect json.try_decode<Plan>(saved.replace(`"stripped":[]`, `"stripped":[1,2]`)) is not none
  expect json.try_decode<Plan>(saved.replace(`"stripped":[]`, `"stripped":[1,1]`)) is none
}

test "a saved plan isn't read if its map loses a panel, or has one that its survey hasn't" {
  saved = json.encode(sample())
  expect json.try_decode<Plan>(saved.replace(`{"rack":191},`, "")) is none
  expect json.try_decode<Plan>(saved.replace(`{"rack":191},`, `{"rack":191},"stock",`)) is none
}

test "a saved plan that has no pallet's rating or site opens with the usual ones" {
  var plan = Plan.for_storm(7)
  plan.fill_with_new(3)
  plan.set_ticked(3, true)
  (survey, layout) = (json.encode(plan.survey), json.encode(plan.layout))
  saved = `{"storm":7,"survey":` + survey + `,"layout":` + layout + `,"stripped":[3]}`
  expect json.try_decode<Plan>(saved) == plan
  expect plan.pallet_count() == 32 and plan.pallet_watts == 410
}

test "a pallet can have any count from 0 to 96" {
  count = each(0, 7, 8, 96)
  var plan = Plan(1, sample_survey()[..192] + List.filled(count, Panel { watts: 410 }))
  expect plan.new_in_stock().size == count and plan.fill_with_new(1) == (count >= 8)
}

test "a newly broken panel goes to scrap, unless it's where it was found" {
  var plan = sample()
  plan.put(10, :rack(2))
  plan.put(11, :stock)
  for slot in [10, 11, 12] { plan.correct(:mark(slot, true)) }
  expect plan.layout.places[10..13] == [:scrap, :scrap, :rack(12)]
  expect plan.layout.panel_at(2) is none
    and plan.survey[10] == Panel { watts: 300, is_broken: true }

  layout = plan.layout
  for slot in [10, 11, 12] { plan.correct(:mark(slot, false)) }
  expect plan.layout == layout and plan.survey == sample_survey()
}

test "a string is rated as it was found, wherever its panels have gone" {
  var plan = sample()
  plan.put(10, :rack(30))
  plan.correct(:rate_string(1, 550))
  expect plan.survey[7..17].map(panel => panel.watts)
    == [320, 550, 550, 550, 550, 550, 550, 550, 550, 300]
  expect plan.survey[8].is_broken and plan.survey[30].watts == 300
}

test "a smaller pallet comes out of the stock, and the labels close up" {
  var plan = sample()
  plan.put(195, :rack(2))
  plan.put(200, :scrap)
  plan.put(223, :rack(8))
  before = plan
  expect not plan.correct(:count_pallet(2)) and plan == before

  expect plan.correct(:count_pallet(4))
  expect plan.layout.places[192..] == [:stock, :rack(2), :scrap, :rack(8)]
  expect plan.correct(:count_pallet(96))
  expect plan.new_in_stock().size == 93 and plan.new_in_stock().last().map(serial) == "N96"
}

test "an empty pallet keeps its rating" {
  var plan = sample()
  plan.correct(:count_pallet(0))
  plan.correct(:rate_pallet(999))
  plan.correct(:count_pallet(8))
  expect plan.fill_with_new(1) and plan.string_watts(1) == 7992
}

test "a storm becomes her own survey at the first correction that changes something" {
  var plan = sample()
  for same in [Correction.rate(0, 320), :mark(2, true), :count_pallet(32), :load(Map())] {
    expect plan.correct(same) and plan == sample()
  }

  plan.correct(
    each(Correction.rate(0, 321), :mark(2, false), :count_pallet(33), :rate_pallet(1), :name("A"))
  )
  expect plan.is_own and plan.untouched() == plan
  expect json.try_decode<Plan>(json.encode(plan)) == plan
}
