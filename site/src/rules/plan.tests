import json
import ./panels { Panel }
import ./samples { sample_survey }

fn sample() -> Plan { Plan(1, sample_survey()) }

test "a saved plan isn't read if it has a broken panel in stock" {
  saved = json.encode(sample())
  expect json.try_decode<Plan>(saved) == sample()
  expect json.try_decode<Plan>(saved.replace(`{"rack":1},`, `"stock",`)) is not none
  expect json.try_decode<Plan>(saved.replace(`{"rack":2},`, `"stock",`)) is none
}

test "a saved plan isn't read if a new panel is broken or weak" {
  sound = json.encode(sample_survey())
  var survey: List<Panel> = sample_survey()
  survey[each(192, 223)] = each(Panel { watts: 410, is_broken: true }, Panel { watts: 409 })
  expect json.try_decode<Plan>(json.encode(sample()).replace(sound, json.encode(survey))) is none
}

test "a saved plan isn't read if it ticks a string twice" {
  saved = json.encode(sample())
  expect json.try_decode<Plan>(saved.replace(`"stripped":[]`, `"stripped":[1,2]`)) is not none
  expect json.try_decode<Plan>(saved.replace(`"stripped":[]`, `"stripped":[1,1]`)) is none
}

test "a saved plan isn't read if its map loses a panel, or has one that its survey hasn't" {
  saved = json.encode(sample())
  expect json.try_decode<Plan>(saved.replace(`{"rack":191},`, "")) is none
  expect json.try_decode<Plan>(saved.replace(`{"rack":191},`, `{"rack":191},"stock",`)) is none
}

test "a saved plan that has no pallet's rating or site opens with the usual ones" {
  var plan = Plan.for_storm(7)
  plan.fill_with_new(3)
  plan.set_ticked(3, true)
  (survey, layout) = (json.encode(plan.survey), json.encode(plan.layout))
  saved = `{"storm":7,"survey":` + survey + `,"layout":` + layout + `,"stripped":[3]}`
  expect json.try_decode<Plan>(saved) == plan
  expect plan.pallet_count() == 32 and plan.pallet_watts == 410
}
