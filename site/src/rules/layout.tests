import json

test "a panel that's moved leaves a gap behind it" {
  var layout = Layout.as_found(224)
  expect not layout.has_room(:rack(5))
  layout.move(5, :scrap)
  layout.move(6, :rack(5))
  expect layout.panel_at(5) == 6 and layout.panel_at(6) is none
  expect layout.panels_in(:scrap) == [5] and layout.panels_in(:stock).size == 32
}

test "a saved layout isn't read if it doubles up a position or has too few panels for the racks" {
  saved = json.encode(Layout.as_found(224))
  expect json.try_decode<Layout>(saved) == Layout.as_found(224)
  expect json.try_decode<Layout>(saved.replace(`{"rack":1},`, `{"rack":0},`)) is none

  no_pallet = json.encode(Layout.as_found(192))
  expect json.try_decode<Layout>(no_pallet) == Layout.as_found(192)
  expect json.try_decode<Layout>(no_pallet.replace(`{"rack":1},`, "")) is none
}
