import test_tabs { becomes_true, css, open_tab, wait }
import ./crew
import ./helpers { at, figures, held_at, note, open_sample, open_sheet, output }
import ./sheet_reader { shown_lines }

with test_tabs

test "the first visit shows a damaged block" {
  tab = open_tab("/")
  expect tab.count(css(".position")) == 192
  expect 27 <= tab.count(css(".position .tone-broken")) <= 30
}

test "README.md's example runs as shown, from a first visit to a move sheet" {
  set_time_limit(120s)
  tab = open_tab("/")
  expect output(tab) == "12 of 24 strings run, and give 29.12 kW"
  for target in ["Strip 4B", at(1, 23)] { tab.click(target) }
  expect tab.texts(css(".guide small"))[1] == "26 to mend, 5 donors free"
  tab.click("Fit P086, 301 W")
  expect note(tab).ends_with("1C: 0 → 2,376 W.")
  for target in [at(4, 9), "Fill with new"] { tab.click(target) }
  expect note(tab) == "String 4B now gives 3,280 W."
  expect figures(tab) == ["5.66 kW", "17", "500 m"]

  open_sheet(tab)
  lines = shown_lines(tab).map(line => line.text())
  expect lines.size == 17
  expect lines[..4] == [
    "1|1C|Scrap|P023, broken|Row 1, pos 23|Scrap|47",
    "2|1C|Relocate|P086, 301 W|Row 4, pos 14|Row 1, pos 23|25",
    "3|4B|Set aside|P081, 300 W|Row 4, pos 9|Stock|26",
    "4|4B|Fit new|N01, 410 W|Stock|Row 4, pos 9|26",
  ]
  expect tab.texts(css(".unfinished"))
    == ["These strings will still give nothing: 3C, 4C, 5B, 5C, 6A, 6B, 6C, 7A, 7B, 7C."]

  for button in ["Plan", "Suggest a plan"] { tab.click(button) }
  expect figures(tab) == ["33.11 kW", "82", "2,135 m"]
  expect tab.texts(css("li.patched span"))[0].starts_with("29.49 kW")
}

test "the map shows each panel's rating and each string's output" {
  tab = open_sample()
  expect tab.texts(css(".tag"))[..4] == ["1A 0 W", "1B 0 W", "1C 2,400 W", "2A 2,400 W"]
  expect tab.texts(at(1, 1)) == ["320"] and tab.texts(at(1, 10)) == ["280"]
  expect held_at(tab, 1, 3) == "P003, broken" and held_at(tab, 8, 24) == "P192, 300 W"
}

test "the page survives a random session, and its sheet still leads to its map" {
  set_time_limit(180s)
  tab = open_tab("/")
  for round, steps in [60, 15, 15, 15] {
    // Random clicks may leave the sheet empty, so the later rounds start with a long one.
    if round > 0 { tab.click("Suggest a plan") }
    tab.run_random_steps(steps)

    // Leaving the sheet ends any walk-through.
    tab.click("Plan")
    open_sheet(tab)
    crew.expect_sheet_leads_to_map(tab)
  }
}

test "all three tabs fit a phone, where a string is mended by taps" {
  tab = open_sample()
  tab.resize(390, 800)
  tab.tap(at(1, 3))
  tab.tap("Fit N01, 410 W")
  expect held_at(tab, 1, 3) == "N01, 410 W" and not tab.overflows_horizontally(css("html"))
  open_sheet(tab)
  expect not tab.overflows_horizontally(css("html"))
  tab.click("Survey")
  expect not tab.overflows_horizontally(css("html"))
}

test "a drag to the edge of a phone's screen scrolls the map" {
  tab = open_sample()
  tab.resize(390, 800)
  expect tab.bounding_box(at(1, 24)).x > 390.0
  tab.finger_down(css("#map"), 400.0, 131.0)
  wait(1s)
  tab.finger_move(css("#map"), 464.0, 131.0)
  expect becomes_true(3s, () => tab.bounding_box(at(1, 24)).x < 390.0)
}
