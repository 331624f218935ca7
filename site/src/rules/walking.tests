test "a walk along a row counts the aisles that it crosses" {
  expect meters(:rack(0), :rack(7)) == 7
  expect meters(:rack(7), :rack(8)) == 2
  expect meters(:rack(23), :rack(0)) == 25
}

test "a walk to another row goes round the rack by the best aisle" {
  expect meters(:rack(3), :rack(27)) == 4 + 5 + 4
  expect meters(:rack(2), :rack(55)) == 6 + 10 + 1
}

test "the yard is south of the last row" {
  expect meters(:stock, :rack(2)) == 40 + 6
  expect meters(:rack(191), :scrap) == 8 + 5
  expect meters(:stock, :scrap) == 9
}

test "no detour is shorter, and the way back is as long" (a: Place, b: Place, c: Place) {
  expect meters(a, c) <= meters(a, b) + meters(b, c)
  expect meters(a, b) == meters(b, a)
  expect (meters(a, b) == 0) == (a == b)
}
