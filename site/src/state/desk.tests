// The edits that she makes at the desk, and what the note says of them.
import test_tabs { open_tab }
import ../helpers { at, note, open_plan, open_sample, output, tally, title }
import ../rules/plan { Plan }

with test_tabs

test "a string is ticked from the map or the inspector, and nothing moves yet" {
  tab = open_sample()
  tab.click("Strip 1B")
  expect tab.is_checked("Strip 1B") and not tab.is_checked("Strip 1A")
  expect tally(tab) == ["192", "32", "0"]
  tab.click(at(1, 10))
  tab.click("Keep string")
  expect not tab.is_checked("Strip 1B")
}

test "a fifth string can't be filled, and the inspector says why" {
  tab = open_sample()
  for row in 1..=4 {
    tab.click(at(row, 1))
    tab.click("Fill with new")
  }

  tab.click(at(5, 1))
  tab.click("Strip for donors")
  expect tab.is_disabled("Fill with new")
  expect tab.is_visible("Filling it takes 8 new, and the stock has 0.")
}

test "the note says what each button did" {
  set_time_limit(120s)
  tab = open_tab("/")
  for (button, said) in [
    (
      "Strip 1B",
      "String 1B is to be stripped. Drag its survivors onto gaps and broken panels elsewhere.",
    ),
    ("Undo", "Undone."),
    ("Redo", "Redone."),
    ("Suggest a plan", "This plan comes from a rule of thumb. See if you can beat it."),
    ("Start over", "The block is as the storm left it."),
    ("New storm", "This is storm no. 2."),
    ("Restore", "This is the last plan of yours that was replaced."),
    ("Strip 1B", "String 1B is to be kept."),
  ] {
    tab.click(button)
    expect note(tab) == said
  }

  for button in ["Survey", "New survey"] { tab.click(button) }
  expect note(tab) == "This is a new survey, with nothing broken yet."
}

test "after storm no. 999, New storm goes back to no. 1" {
  tab = open_plan(Plan.for_storm(999))
  expect title(tab)[1] == "No. 999"
  tab.click("New storm")
  expect title(tab)[1] == "No. 1" and output(tab) == "12 of 24 strings run, and give 29.12 kW"
}
