import ../samples { sample_survey }

test "filling a string scraps what's broken, stocks the survivors and keeps what's new" {
  var plan = sample()
  plan.put(200, :rack(12))
  expect plan.fill_with_new(1)
  expect plan.string_watts(1) == 3280 and plan.layout.panel_at(12) == 200
  expect plan.layout.panels_in(:scrap) == [8, 15]
  expect plan.layout.panels_in(:stock)[..6] == [9, 10, 11, 12, 13, 14]
  expect plan.new_in_stock().size == 24
}

test "a string isn't half filled when the pallet runs short" {
  var plan = sample()
  plan.put(192, :rack(2))
  for string in 1..=3 { expect plan.fill_with_new(string) }
  before = plan
  expect not plan.fill_with_new(4)
  expect plan == before
  expect plan.fill_with_new(0)
}

test "a pallet can have any count from 0 to 96" {
  count = each(0, 7, 8, 96)
  var plan = Plan(1, sample_survey()[..192] + List.filled(count, Panel { watts: 410 }))
  expect plan.new_in_stock().size == count and plan.fill_with_new(1) == (count >= 8)
}
