// Undo and Redo. The long sessions of them are in session.tests, keys.tests and restore.tests.
import test_tabs { css }
import ../helpers { at, held_at, open_sample, tally }

with test_tabs

test "filling a string is one step, which can be undone, redone and reloaded" {
  tab = open_sample()
  expect tab.is_disabled("Undo") and tab.is_disabled("Redo")
  tab.click(at(1, 10))
  tab.click("Fill with new")
  expect tab.texts(css(".count")) == ["24 new, 6 survivors", "2 broken"]
  expect tally(tab) == ["192", "30", "2"] and tab.is_disabled("Fill with new")
  expect tab.is_visible("String 1B now gives 3,280 W.")

  tab.press("ctrl+z")
  expect tally(tab) == ["192", "32", "0"] and held_at(tab, 1, 9) == "P009, broken"
  tab.click("Redo")
  tab.reload()
  expect held_at(tab, 1, 9) == "N01, 410 W"
}

test "whatever replaces the plan, Undo brings it back" {
  tab = open_sample()
  tab.click(at(8, 1))
  tab.click("To stock")
  tab.click(each("Suggest a plan", "Start over", "New storm"))
  expect held_at(tab, 8, 1) != "gap"
  expect tab.is_visible("Your plan was replaced. Undo brings it back.")
  tab.click("Undo")
  expect held_at(tab, 8, 1) == "gap" and tally(tab) == ["191", "33", "0"]
  expect tab.texts(css("#storm")) == ["No. 1"]
}
