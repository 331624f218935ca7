// The edits that she makes at the desk, and what the note says of them.
import test_tabs
import ../helpers { at, open_sample, tally }

with test_tabs

test "a string is stripped from the map or the inspector, and nothing moves yet" {
  tab = open_sample()
  tab.click("Strip 1B")
  expect tab.is_checked("Strip 1B") and not tab.is_checked("Strip 1A")
  expect tally(tab) == ["192", "32", "0"]
  tab.click(at(1, 10))
  tab.click("Keep string")
  expect not tab.is_checked("Strip 1B")
}

test "a fifth string can't be filled, and the inspector says why" {
  tab = open_sample()
  for row in 1..=4 {
    tab.click(at(row, 1))
    tab.click("Fill with new")
  }

  tab.click(at(5, 1))
  tab.click("Strip for donors")
  expect tab.is_disabled("Fill with new")
  expect tab.is_visible("Filling it takes 8 new, and the stock has 0.")
}
