import test_tabs { css, open_tab, wait }
import ../crew
import ../helpers {
  at, enter, figures, held_at, note, open_mended_sample, open_sheet, open_suggestion, open_survey,
  output, refusals, tally, ticked, title,
}
import ../sheet_reader { shown_lines }

with test_tabs

test "the Survey tab shows the block as found, whatever she has planned" {
  tab = open_mended_sample()
  tab.click("Survey")
  expect held_at(tab, 1, 3) == "P003, broken" and held_at(tab, 1, 11) == "P011, 300 W"
  expect tally(tab) == ["192", "32", "0"] and tab.count(css(".strip-box, .loose")) == 0
  expect tab.texts(css("#as-found"))
    == ["3 panels are broken. 22 of 24 strings run, and give 52.80 kW."]
}

test "one click, tap or key marks a panel, which keeps its rating" {
  set_time_limit(120s)
  tab = open_survey()
  way = each("click", "tap", "enter", "space")
  for expected in ["P009, broken", "P009, 318 W"] {
    match way {
      "click" => tab.click(at(1, 9))
      "tap" => tab.tap(at(1, 9))
      else => tab.press_in(at(1, 9), way)
    }

    expect held_at(tab, 1, 9) == expected
  }
}

test "the arrow keys mark nothing, and a key that's held down marks once" {
  tab = open_survey()
  tab.press_in(at(1, 1), "down")
  expect tab.is_focused(at(2, 1)) and tab.is_disabled("Undo")
  tab.key_down("space")
  tab.key_repeat("space")
  tab.key_up("space")
  expect note(tab) == "P025 is marked broken."
  tab.reload()
  expect held_at(tab, 2, 1) == "P025, broken"
}

test "a donor that turns out to be broken goes to scrap, and the rest of the plan carries on" {
  set_time_limit(120s)
  tab = open_suggestion()
  expect held_at(tab, 1, 23) == "P081, 300 W"
  tab.click("Survey")
  tab.click(at(4, 9))
  expect note(tab) == "P081 is marked broken. P081 went to scrap, and left a gap at row 1, pos 23."

  tab.click("Plan")
  expect ticked(tab) == "3C, 4B, 5B, 8C"
  expect tab.texts(css(".tag"))[2] == "1C 0 W" and figures(tab) == ["30.74 kW", "82", "2,138 m"]
  open_sheet(tab)
  expect shown_lines(tab)
    .any(line => line.text().contains("|Scrap|P081, broken|Row 4, pos 9|Scrap|"))
  crew.expect_sheet_leads_to_map(tab)

  tab.click("Survey")
  tab.click(at(4, 9))
  expect note(tab) == "P081 is marked sound, and is still in scrap."
  tab.click("Plan")
  expect tab.is_visible("Scrap: P081, 300 W")
  for _ in 0..2 { tab.click("Undo") }
  expect figures(tab)[0] == "33.11 kW"
}

test "a spare that turns out to be broken leaves no gap" {
  tab = open_mended_sample()
  tab.click("Survey")
  tab.click(at(1, 10))
  expect note(tab) == "P010 is marked broken. P010 went from stock to scrap."
}

test "a new survey is whole, and New storm goes on from the last storm" {
  tab = open_survey()
  tab.click("New storm")
  tab.click("New survey")
  expect title(tab) == ["My block", "Own survey"] and tally(tab) == ["192", "32", "0"]
  expect output(tab) == "24 of 24 strings run, and give 63.36 kW"
    and tab.is_visible("Stock: N01, 410 W")
  tab.click("New storm")
  expect title(tab) == ["Larkfield Solar, block 7", "No. 3"]
}

test "the note says what each correction did, and the figures and the file's name follow" {
  set_time_limit(120s)
  tab = open_survey()
  tab.click(at(1, 23))
  expect note(tab) == "P023 is marked sound."

  for button in ["Rate", at(1, 1)] { tab.click(button) }
  for (field, typed, said) in [
    ("Watts of P001", "250", "P001 is rated 250 W."),
    ("Watts of all in 1A", "300", "Each panel found in string 1A is rated 300 W."),
    ("New panels", "1", "The pallet has 1 new panel."),
    ("Watts of each", "450", "The new panels are rated 450 W."),
    ("Site name", "East field", "The site is named “East field”."),
  ] {
    enter(tab, field, typed)
    expect note(tab) == said
  }

  expect tab.texts(css("#as-found"))
    == ["28 panels are broken. 13 of 24 strings run, and give 31.28 kW."]
  tab.click("Save survey")
  expect tab.downloads().map(file => file.name) == ["survey-East field.csv"]
}

test "a rating follows through to the map, and each correction is one step" {
  set_time_limit(180s)
  tab = open_survey()
  for button in ["Rate", at(1, 1)] { tab.click(button) }
  expect tab.is_focused("Watts of P001")
    and tab.value("Watts of P001") == "330"
    and tab.is_disabled("Undo")
  enter(tab, "Watts of P001", "297")
  expect tab.count(css("#slot-0 .tone-weak")) == 0
  enter(tab, "Watts of P001", "296")
  expect tab.count(css("#slot-0 .tone-weak")) == 1 and tab.texts(css(".tag"))[0] == "1A 2,368 W"
  expect tab.texts(css(".ratings h2")) == ["Row 1, pos 1: P001, weakened"]

  for typed in ["0", "1000", "296.5", "abc"] {
    enter(tab, "Watts of P001", typed)
    expect refusals(tab) == ["P001 wasn't changed. A rating is in whole watts, from 1 to 999."]
    expect tab.value("Watts of P001") == "296" and held_at(tab, 1, 1) == "P001, 296 W"
  }

  for button in ["Mark broken or sound", at(1, 9)] { tab.click(button) }
  expect refusals(tab).is_empty()
  expect output(tab) == "11 of 24 strings run, and give 26.38 kW" and figures(tab)[0] == "0.00 kW"
  expect tab.is_visible("Move sheet (0)") and title(tab)[1] == "Own survey"
  for _ in 0..3 { tab.click("Undo") }
  expect title(tab)[1] == "No. 1" and output(tab).ends_with("29.12 kW") and tab.is_disabled("Undo")
}

test "a whole string is rated in one step, broken panels too" {
  set_time_limit(120s)
  tab = open_survey()
  for button in ["Rate", at(1, 23)] { tab.click(button) }
  expect tab.value("Watts of all in 1C") == ""
  enter(tab, "Watts of all in 1C", "550")
  expect tab.value("Watts of P023") == "550" and held_at(tab, 1, 23) == "P023, broken"
  expect tab.count(css("#map [aria-label$='550 W']")) == 7
  tab.click("Undo")
  expect tab.is_disabled("Undo") and tab.value("Watts of P023") == "298"
}

test "a rating that's typed and left goes to the panel that it was typed for" {
  set_time_limit(120s)
  tab = open_survey()
  for button in ["Rate", at(1, 1)] { tab.click(button) }
  tab.type("Watts of P001", "340")
  tab.click(at(1, 2))
  expect held_at(tab, 1, 1) == "P001, 340 W" and held_at(tab, 1, 2) == "P002, 331 W"
  expect tab.is_focused("Watts of P002") and tab.value("Watts of P002") == "331"
}

test "the pallet can't be smaller than what's out of stock, and its labels close up" {
  set_time_limit(180s)
  tab = open_tab("/")
  for button in [at(3, 17), "Fill with new", "To stock", "Survey"] { tab.click(button) }
  enter(tab, "New panels", "6")
  expect refusals(tab) == [
    "The pallet wasn't changed. The count can't be below 7, the number of new panels on racks and in scrap.",
  ]
  expect tab.value("New panels") == "32" and title(tab)[1] == "No. 1"

  enter(tab, "New panels", "7")
  expect refusals(tab).is_empty()
  tab.click("Plan")
  for number in 1..=7 { expect held_at(tab, 3, 17 + number) == "N0{number}, 410 W" }
  expect held_at(tab, 3, 17) == "gap" and tab.texts(css("#stock .count"))[0].starts_with("0 new")

  tab.click("Survey")
  enter(tab, "New panels", "8")
  enter(tab, "Watts of each", "500")
  for button in ["Plan", at(3, 17), "Fill with new"] { tab.click(button) }
  expect note(tab) == "String 3C now gives 4,000 W."
}

test "the suggestion and the patch follow the pallet" {
  set_time_limit(180s)
  tab = open_survey()
  enter(tab, "New panels", "0")
  tab.click("Suggest a plan")
  expect output(tab).starts_with("20 of 24") and tab.count(css(".guide strong")) == 0
  expect tab.texts(css("li.patched span")) == ["0.00 kW, 0 panels, 0 m"]

  for button in ["Survey", "New survey", at(1, 1)] { tab.click(button) }
  enter(tab, "Watts of each", "300")
  tab.click("Plan")
  expect tab.texts(css(".rivals span"))[1..].all(rival => rival.starts_with("2.40 kW"))
}

test "her corrections outlast a suggestion and a fresh start, and come back after a new storm" {
  set_time_limit(180s)
  tab = open_survey()
  enter(tab, "Site name", "East field")
  enter(tab, "New panels", "40")
  for button in [at(1, 9), "Suggest a plan", "Start over"] { tab.click(button) }
  expect title(tab) == ["East field", "Own survey"] and tally(tab) == ["192", "40", "0"]
  expect held_at(tab, 1, 9) == "P009, broken"

  tab.click("New storm")
  expect title(tab) == ["Larkfield Solar, block 7", "No. 2"] and tally(tab) == ["192", "32", "0"]
  tab.reload()
  tab.click("Restore")
  expect title(tab) == ["East field", "Own survey"] and tally(tab) == ["192", "40", "0"]
  expect held_at(tab, 1, 9) == "P009, broken"
}

test "on a phone, each refusal shows just below its field" {
  set_time_limit(180s)
  tab = open_survey()
  tab.resize(390, 800)
  enter(tab, "Site name", "W".repeat(40))
  for button in ["Rate", at(1, 1)] { tab.tap(button) }
  for (field, typed, rule) in [
    ("Watts of P001", "", "A rating is in whole watts, from 1 to 999."),
    ("Watts of all in 1A", "-1", "A rating is in whole watts, from 1 to 999."),
    ("New panels", "97", "The count is a whole number, from 0 to 96."),
    ("Watts of each", "1000", "A rating is in whole watts, from 1 to 999."),
    ("Site name", "W".repeat(41)[..], "A name has 1 to 40 characters."),
  ] {
    enter(tab, field, typed)
    expect refusals(tab).last()?.ends_with("wasn't changed. {rule}") == true
    box = tab.bounding_box(field)
    reason = tab.bounding_boxes(css("p.danger")).last() else panic("there's a reason")
    expect reason.x == box.x and 0.0 <= reason.y - box.y - box.height < 20.0
    expect reason.y + reason.height <= 800.0
  }

  expect not tab.overflows_horizontally(css("html"))
  tab.click("Undo")
  expect tab.is_disabled("Undo")
}

test "a click that leaves a refused entry still lands, and the reason then comes into view" {
  set_time_limit(120s)
  tab = open_survey()
  for button in ["Rate", at(1, 1)] { tab.click(button) }
  tab.type("Watts of P001", "x")
  tab.point_at("Mark broken or sound", 10.0, 10.0)
  tab.pointer_down()
  wait(200ms)
  tab.pointer_up()
  wait(200ms)
  expect tab.attribute("Mark broken or sound", "aria-pressed") == "true"
  reason = tab.bounding_box(css("p.danger"))
  expect reason.y + reason.height <= tab.bounding_box(css(".note")).y
}

test "undoing a larger pallet lets go of a panel that it brought" {
  set_time_limit(120s)
  tab = open_survey()
  for count in ["0", "1"] { enter(tab, "New panels", count) }
  tab.click("Plan")
  tab.press_in("Stock: N01, 410 W", "enter")
  tab.focus(at(1, 23))
  tab.press("ctrl+z")
  expect note(tab) == "Undone." and tally(tab) == ["192", "0", "0"]
}

test "on a phone, the note doesn't cover the field of a panel that's tapped to be rated" {
  set_time_limit(120s)
  tab = open_survey()
  tab.resize(390, each(700, 800))
  for button in ["Rate", at(1, 1)] { tab.tap(button) }
  field = tab.bounding_box("Watts of P001")
  expect field.y + field.height <= tab.bounding_box(css(".note")).y
}

test "her own survey's title block and a full pallet fit a narrow drawing" {
  set_time_limit(120s)
  tab = open_survey()
  enter(tab, "New panels", "96")
  enter(tab, "Site name", "W".repeat(40))
  tab.resize(1001, 800)
  open_sheet(tab)
  expect not tab.overflows_horizontally(css(".title-block"))
  expect not tab.overflows_horizontally(css("#stock .pile"))
}
