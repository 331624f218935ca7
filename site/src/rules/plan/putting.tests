test "a panel that's in the way is scrapped, swapped or set aside" {
  var plan = sample()
  plan.put(10, :rack(2))
  expect plan.layout.places[10] == :rack(2) and plan.layout.places[2] == :scrap
  plan.put(10, :rack(30))
  expect plan.layout.places[10] == :rack(30) and plan.layout.places[30] == :rack(2)
  plan.put(192, :rack(30))
  expect plan.layout.places[192] == :rack(30) and plan.layout.places[10] == :stock
}

test "a broken panel only goes to scrap, or back where it was found" {
  var plan = sample()
  expect plan.outcome(2, :stock) == :refused and plan.outcome(2, :rack(3)) == :refused
  plan.put(2, :scrap)
  expect plan.outcome(2, :rack(8)) == :refused
  plan.put(2, :rack(2))
  expect plan == sample()
}
