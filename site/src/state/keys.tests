import test_tabs { BrowserTab, css }
import ../helpers { at, enter, held_at, open_survey, tally, title }

with test_tabs

// Only a real browser has an undo of its own for fields, and asking for a box moves a test there.
fn open_survey_in_chromium() -> BrowserTab {
  tab = open_survey()
  _ = tab.bounding_box(css("#map"))
  tab
}

fn string_outputs(tab: BrowserTab) -> List<Text> { tab.texts(css(".tag"))[..2] }

test "Ctrl+Z in the next panel's field undoes the last rating, and leaves that panel alone" {
  set_time_limit(120s)
  tab = open_survey_in_chromium()
  for button in ["Rate", at(1, 17)] { tab.click(button) }
  enter(tab, "Watts of P017", "330")
  tab.click(at(1, 1))
  tab.press("ctrl+z")
  expect held_at(tab, 1, 17) == "P017, 297 W" and held_at(tab, 1, 1) == "P001, 330 W"
  expect tab.value("Watts of P001") == "330" and title(tab)[1] == "No. 1"

  tab.press("ctrl+shift+z")
  tab.click("Plan")
  tab.reload()
  expect held_at(tab, 1, 17) == "P017, 330 W" and held_at(tab, 1, 1) == "P001, 330 W"
  expect string_outputs(tab)[0] == "1A 2,616 W"
}

test "Ctrl+Z in a panel's field undoes the last string's rating, and not another's" {
  set_time_limit(120s)
  tab = open_survey_in_chromium()
  for button in ["New survey", "Rate", at(1, 1)] { tab.click(button) }
  enter(tab, "Watts of all in 1A", "280")
  tab.click(at(1, 9))
  enter(tab, "Watts of all in 1B", "280")
  tab.click(at(1, 1))
  tab.press("ctrl+z")
  tab.click("Plan")
  expect string_outputs(tab) == ["1A 2,240 W", "1B 2,640 W"]
}

test "Ctrl+Z in a panel's field undoes the last mark, and not the pallet or the name" {
  set_time_limit(120s)
  (field, typed) = each(("New panels", "40"), ("Watts of each", "450"), ("Site name", "East field"))
  tab = open_survey_in_chromium()
  enter(tab, field, typed)
  for button in [at(1, 4), at(1, 5), "Rate", at(1, 1)] { tab.click(button) }
  tab.press("ctrl+z")
  tab.click("Plan")
  expect held_at(tab, 1, 5) == "P005, 328 W" and held_at(tab, 1, 4) == "P004, broken"
  expect tally(tab)[1] == if field == "New panels" { "40" } else { "32" }
  tab.click("Survey")
  expect tab.value(field) == typed
}

test "Ctrl+Z first drops typing that hasn't been taken, and then undoes" {
  set_time_limit(120s)
  tab = open_survey_in_chromium()
  for button in ["Rate", at(1, 1)] { tab.click(button) }
  enter(tab, "Watts of P001", "250")
  tab.press("9")
  expect tab.value("Watts of P001") == "2509"

  tab.press("ctrl+z")
  expect tab.value("Watts of P001") == "250" and held_at(tab, 1, 1) == "P001, 250 W"
  tab.press("ctrl+z")
  expect tab.value("Watts of P001") == "330" and held_at(tab, 1, 1) == "P001, 330 W"
  expect tab.is_disabled("Undo")
  tab.press("ctrl+y")
  expect tab.value("Watts of P001") == "250" and held_at(tab, 1, 1) == "P001, 250 W"
  expect string_outputs(tab)[0] == "1A 2,000 W"
}
