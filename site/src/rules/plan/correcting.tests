import ../panels { serial }
import ../samples { sample_survey }

test "a newly broken panel goes to scrap, unless it's where it was found" {
  var plan = sample()
  plan.put(10, :rack(2))
  plan.put(11, :stock)
  for slot in [10, 11, 12] { plan.correct(:mark(slot, true)) }
  expect plan.layout.places[10..13] == [:scrap, :scrap, :rack(12)]
  expect plan.layout.panel_at(2) is none
    and plan.survey[10] == Panel { watts: 300, is_broken: true }

  layout = plan.layout
  for slot in [10, 11, 12] { plan.correct(:mark(slot, false)) }
  expect plan.layout == layout and plan.survey == sample_survey()
}

test "a string is rated as it was found, wherever its panels have gone" {
  var plan = sample()
  plan.put(10, :rack(30))
  plan.correct(:rate_string(1, 550))
  expect plan.survey[7..17].map(panel => panel.watts)
    == [320, 550, 550, 550, 550, 550, 550, 550, 550, 300]
  expect plan.survey[8].is_broken and plan.survey[30].watts == 300
}

test "a smaller pallet comes out of the stock, and the labels close up" {
  var plan = sample()
  plan.put(195, :rack(2))
  plan.put(200, :scrap)
  plan.put(223, :rack(8))
  before = plan
  expect not plan.correct(:count_pallet(2)) and plan == before

  expect plan.correct(:count_pallet(4))
  expect plan.layout.places[192..] == [:stock, :rack(2), :scrap, :rack(8)]
  expect plan.correct(:count_pallet(96))
  expect plan.new_in_stock().size == 93 and plan.new_in_stock().last().map(serial) == "N96"
}

test "an empty pallet keeps its rating" {
  var plan = sample()
  plan.correct(:count_pallet(0))
  plan.correct(:rate_pallet(999))
  plan.correct(:count_pallet(8))
  expect plan.fill_with_new(1) and plan.string_watts(1) == 7992
}

test "a storm becomes her own survey at the first correction that changes something" {
  var plan = sample()
  for same in [Correction.rate(0, 320), :mark(2, true), :count_pallet(32), :load(Map())] {
    expect plan.correct(same) and plan == sample()
  }

  plan.correct(
    each(Correction.rate(0, 321), :mark(2, false), :count_pallet(33), :rate_pallet(1), :name("A"))
  )
  expect plan.is_own and plan.untouched() == plan
  expect json.try_decode<Plan>(json.encode(plan)) == plan
}
