// Two of the browser's tabs share one plan, even if one of them was frozen and missed an edit.
import json
import test_tabs { BrowserTab, css, open_tab }
import ../helpers {
  at, carry, enter, held_at, note, open_mended_sample, open_sample, open_survey, refusals,
  save_unheard, saved_plan, title,
}
import ../rules/plan { Plan }
import ../rules/samples { sample_survey }

with test_tabs

test "two tabs share the plan, and neither can undo the other's work" {
  (first, second) = (open_sample(), open_tab("/"))
  first.click("Strip 1A")
  second.click("Strip 1B")
  expect first.is_checked("Strip 1B") and second.is_checked("Strip 1A")
  expect first.is_disabled("Undo") and second.is_enabled("Undo")
}

test "two tabs share her corrections" {
  (first, second) = (open_survey(), open_survey())
  first.click(at(1, 1))
  second.click(at(1, 2))
  expect held_at(first, 1, 2) == "P002, broken" and held_at(second, 1, 1) == "P001, broken"
  expect first.is_disabled("Undo") and title(first)[1] == "Own survey"
}

test "a tab that missed another's edit doesn't undo over it" {
  tab = open_sample()
  tab.click("Strip 1A")
  stored = saved_plan(tab) else panic("the plan is saved")
  tab.store(:unsent, "plan", stored.replace(`"stripped":[0]`, `"stripped":[0,5]`), is_heard: false)
  tab.click("Undo")
  expect tab.is_checked("Strip 1A") and tab.is_checked("Strip 2C")
}

// Another tab has put N01 in row 1, position 3, and scrapped the rest of the pallet.
fn edit_unheard(tab: BrowserTab) {
  var plan = Plan(1, sample_survey())
  plan.put(192, :rack(2))
  for panel in plan.new_in_stock() { plan.put(panel, :scrap) }
  save_unheard(tab, plan)
}

test "a tab that missed another's edit doesn't redo over it" {
  tab = open_sample()
  tab.click("Strip 1A")
  tab.click("Undo")
  edit_unheard(tab)
  tab.click("Redo")
  expect held_at(tab, 1, 3) == "N01, 410 W" and not tab.is_checked("Strip 1A")
}

test "a tab that missed another's edit says what its drop really did" {
  tab = open_sample()
  edit_unheard(tab)
  carry(tab, at(1, 11), at(1, 3))
  expect held_at(tab, 1, 11) == "N01, 410 W"
  expect note(tab) == "P011 swaps with N01. 1A: 2,560 → 2,400 W."
}

test "a tab that missed another's edit says that the pallet is too short to fill a string" {
  tab = open_sample()
  tab.click(at(1, 10))
  edit_unheard(tab)
  tab.click("Fill with new")
  expect held_at(tab, 1, 10) == "P010, 280 W"
  expect note(tab) == "The stock hasn't enough new panels to fill string 1B."
}

test "a tab that missed another's edit counts the newest plan's pallet before it finishes" {
  tab = open_sample()
  tab.click("Strip 1B")
  var plan = Plan(1, sample_survey())
  plan.set_ticked(1, true)
  plan.fill_with_new(1)
  for panel in plan.new_in_stock() + [192] { plan.put(panel, :scrap) }
  save_unheard(tab, plan)

  tab.click("Do steps 2 and 3 for me")
  expect saved_plan(tab) == json.encode(plan)
  expect note(tab).starts_with("The ticked strings need 1 new panel, and the stock has 0. ")
}

test "a tab that missed another's edit warns when it replaces that work" {
  tab = open_sample()
  edit_unheard(tab)
  tab.click("New storm")
  expect tab.is_visible("Your plan was replaced. Undo brings it back.")
  tab.click("Undo")
  expect held_at(tab, 1, 3) == "N01, 410 W"
}

// Another tab has gone on to storm no. 5, in which P003 is sound, and has begun to plan.
fn change_storm_unheard(tab: BrowserTab) {
  var plan = Plan.for_storm(5)
  plan.put(0, :stock)
  save_unheard(tab, plan)
}

test "a tab that missed a new storm doesn't scrap a panel that's sound there" {
  tab = open_sample()
  tab.click(at(1, 3))
  change_storm_unheard(tab)
  tab.click("To scrap")
  expect tab.texts(css("#scrap .count")) == ["0 broken"]
}

test "whatever is pressed in a tab that missed a new storm, it only catches up" {
  set_time_limit(120s)
  tab = open_mended_sample()
  tab.click("Strip 3A")
  tab.click(at(2, 1))
  change_storm_unheard(tab)
  stored = saved_plan(tab)
  tab.click(
    each(
      "To stock",
      "Strip 2A",
      "Fill with new",
      "Do steps 2 and 3 for me",
      "Suggest a plan",
      "Start over",
      "New storm",
      "Undo",
    )
  )
  expect saved_plan(tab) == stored and tab.texts(css("#storm")) == ["No. 5"]
  expect note(tab) == "The plan was changed in another tab, or recovered after a crash."
}

test "a tab that missed a correction or a new survey only catches up" {
  set_time_limit(180s)
  tab = open_sample()
  tab.click(at(1, 3))
  var plan = Plan(1, sample_survey())
  if each(true, false) { plan.correct(:mark(2, false)) } else { plan = Plan.for_new_survey(1) }
  save_unheard(tab, plan)
  match each(0..3) {
    0 => tab.click("To scrap")
    1 => tab.click("Suggest a plan")
    else => for button in ["Survey", at(1, 1)] { tab.click(button) }
  }

  expect saved_plan(tab) == json.encode(plan) and title(tab)[1] == "Own survey"
  expect note(tab) == "The plan was changed in another tab, or recovered after a crash."
}

test "a field says why, when it's tried in a tab that missed a new storm" {
  set_time_limit(120s)
  tab = open_survey()
  change_storm_unheard(tab)
  enter(tab, "New panels", "40")
  expect refusals(tab) == [
    "The pallet wasn't changed. The survey was changed in another tab, so check it and try again.",
  ]
  expect tab.value("New panels") == "32" and title(tab)[1] == "No. 5"
}
