import test_tabs { css, open_tab }
import ../helpers { at, held_at, open_plan, open_sample, open_sheet }
import ../rules/plan { Plan }
import ../rules/samples { sample_survey }
import ../sheet_reader { shown_lines }

with test_tabs

test "a gap is offered its best matches" {
  tab = open_sample()
  tab.click("Strip 1B")
  tab.click(at(1, 17))
  tab.click("To scrap")
  expect tab.texts(css(".matches span")) == ["Fit P015 3 m", "Fit P014 4 m", "Fit P013 5 m"]
  tab.click("Fit P014, 300 W")
  expect held_at(tab, 1, 17) == "P014, 300 W" and held_at(tab, 1, 14) == "gap"
}

test "with no donors, the one match is a new panel, and the inspector says how to free some" {
  set_time_limit(120s)
  hint = "Strip a string to free some donors."
  tab = open_tab("/")
  tab.click(at(1, 23))
  expect tab.texts(css(".matches span")) == ["Fit N01 56 m"] and tab.is_visible(hint)

  // P081 is further than P082, but is the closer match.
  tab.click("Strip 4B")
  expect tab.texts(css(".matches span")) == ["Fit P086 25 m", "Fit P081 30 m", "Fit P082 29 m"]
  expect not tab.is_visible(hint)
}

test "a match that's in stock is measured from where it was found, as the sheet carries it" {
  set_time_limit(120s)
  tab = open_tab("/")
  tab.click(at(2, 1))
  tab.click("To stock")
  tab.click(at(1, 23))
  expect tab.texts(css(".matches span")) == ["Fit P025 29 m", "Fit N01 56 m"]

  tab.click(css(".matches button", showing: "Fit P025"))
  open_sheet(tab)
  [_, fitting] = shown_lines(tab) else panic("there are two lines")
  expect fitting.serial() == "P025" and fitting.meters == "29"
  expect fitting.from == "Row 2, pos 1" and fitting.to == "Row 1, pos 23"
  expect not tab.has_text(css(".move-sheet"), "new panel")
}

test "a match that she has moved along the rack is ranked and measured from where it was found" {
  set_time_limit(120s)
  var plan = Plan(1, sample_survey())
  plan.set_ticked(1, true)
  plan.put(16, :scrap)
  plan.put(14, :rack(10))
  tab = open_plan(plan)
  tab.click(at(1, 17))
  expect tab.texts(css(".matches span")) == ["Fit P015 3 m", "Fit P014 4 m", "Fit P013 5 m"]
}
