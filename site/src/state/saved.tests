// The plan is saved in the browser, and is opened again after a reload.
import json
import test_tabs { css, open_blank_tab, open_tab }
import ../helpers { at, open_sample, saved_plan, tally, ticked }
import ../rules/plan { Plan }
import ../rules/samples { sample_survey }

with test_tabs

test "a new storm has the next number, and is still there after a reload" {
  tab = open_sample()
  tab.click("New storm")
  tab.reload()
  expect tab.texts(css("#storm")) == ["No. 2"] and tab.count(css("#map .tone-broken")) >= 27
}

test "planning goes on when the browser can't save" {
  tab = open_sample()
  tab.set_storage_full(true)
  for name in ["1A", "1B", "1C"] { tab.click("Strip {name}") }
  tab.click("Undo")
  expect ticked(tab) == "1A, 1B"
}

test "a saved plan that can't be read is reported" {
  tab = open_tab("/")
  tab.store(:unsent, "plan", "nonsense")
  tab.reload()
  expect tab.is_visible("The saved plan couldn't be read, so this is a fresh one.")
  expect tally(tab) == ["192", "32", "0"]
}

test "a saved plan with a broken new panel gives way to a fresh one, whose strings can be filled" {
  tab = open_sample()
  stored = saved_plan(tab) else panic("the plan is saved")
  tab.store(:unsent, "plan", stored.replace(`410,"is_broken":false`, `410,"is_broken":true`))
  tab.reload()
  expect tab.is_visible("The saved plan couldn't be read, so this is a fresh one.")
  tab.click(at(1, 1))
  tab.click("Fill with new")
  expect tab.is_visible("String 1A now gives 3,280 W.")
}

test "a plan that an earlier version left in local storage opens, and can be edited" {
  tab = open_blank_tab()
  var plan = Plan(1, sample_survey())
  plan.set_ticked(0, true)
  tab.store(:local, "plan", json.encode(plan))
  tab.visit("/")
  tab.click("Strip 1B")
  tab.reload()
  expect ticked(tab) == "1A, 1B"
}

test "an earlier version's plan that can't be read is reported, until there's a new one" {
  tab = open_blank_tab()
  tab.store(:local, "plan", "nonsense")
  tab.visit("/")
  expect tab.is_visible("The saved plan couldn't be read, so this is a fresh one.")
  tab.click("Strip 1B")
  expect tab.count(css(".alert")) == 0 and tab.stored(:local, "plan") == "nonsense"
}
