import json
import test_tabs { BrowserTab, css, open_blank_tab, open_tab }
import ../helpers {
  at, carry, enter, held_at, note, open_mended_sample, open_sample, open_survey, refusals,
  save_unheard, saved_plan, tally, ticked, title,
}
import ../rules/plan { Plan }
import ../rules/samples { sample_survey }

with test_tabs

test "a string is stripped from the map or the inspector, and nothing moves yet" {
  tab = open_sample()
  tab.click("Strip 1B")
  expect tab.is_checked("Strip 1B") and not tab.is_checked("Strip 1A")
  expect tally(tab) == ["192", "32", "0"]
  tab.click(at(1, 10))
  tab.click("Keep string")
  expect not tab.is_checked("Strip 1B")
}

test "filling a string is one step, which can be undone, redone and reloaded" {
  tab = open_sample()
  expect tab.is_disabled("Undo") and tab.is_disabled("Redo")
  tab.click(at(1, 10))
  tab.click("Fill with new")
  expect tab.texts(css(".count")) == ["24 new, 6 survivors", "2 broken"]
  expect tally(tab) == ["192", "30", "2"] and tab.is_disabled("Fill with new")
  expect tab.is_visible("String 1B now gives 3,280 W.")

  tab.press("ctrl+z")
  expect tally(tab) == ["192", "32", "0"] and held_at(tab, 1, 9) == "P009, broken"
  tab.click("Redo")
  tab.reload()
  expect held_at(tab, 1, 9) == "N01, 410 W"
}

test "a fifth string can't be filled, and the inspector says why" {
  tab = open_sample()
  for row in 1..=4 {
    tab.click(at(row, 1))
    tab.click("Fill with new")
  }

  tab.click(at(5, 1))
  tab.click("Strip for donors")
  expect tab.is_disabled("Fill with new")
  expect tab.is_visible("Filling it takes 8 new, and the stock has 0.")
}

test "two tabs share the plan, and neither can undo the other's work" {
  (first, second) = (open_sample(), open_tab("/"))
  first.click("Strip 1A")
  second.click("Strip 1B")
  expect first.is_checked("Strip 1B") and second.is_checked("Strip 1A")
  expect first.is_disabled("Undo") and second.is_enabled("Undo")
}

test "a saved plan that can't be read is reported" {
  tab = open_tab("/")
  tab.store(:unsent, "plan", "nonsense")
  tab.reload()
  expect tab.is_visible("The saved plan couldn't be read, so this is a fresh one.")
  expect tally(tab) == ["192", "32", "0"]
}

test "a saved plan with a broken new panel gives way to a fresh one, whose strings can be filled" {
  tab = open_sample()
  stored = saved_plan(tab) else panic("the plan is saved")
  tab.store(:unsent, "plan", stored.replace(`410,"is_broken":false`, `410,"is_broken":true`))
  tab.reload()
  expect tab.is_visible("The saved plan couldn't be read, so this is a fresh one.")
  tab.click(at(1, 1))
  tab.click("Fill with new")
  expect tab.is_visible("String 1A now gives 3,280 W.")
}

test "a tab that missed another's edit doesn't undo over it" {
  tab = open_sample()
  tab.click("Strip 1A")
  stored = saved_plan(tab) else panic("the plan is saved")
  tab.store(:unsent, "plan", stored.replace(`"stripped":[0]`, `"stripped":[0,5]`), is_heard: false)
  tab.click("Undo")
  expect tab.is_checked("Strip 1A") and tab.is_checked("Strip 2C")
}

// Another tab has put N01 in row 1, position 3, and scrapped the rest of the pallet.
fn edit_unheard(tab: BrowserTab) {
  var plan = Plan(1, sample_survey())
  plan.put(192, :rack(2))
  for panel in plan.pallet() { plan.put(panel, :scrap) }
  save_unheard(tab, plan)
}

test "a tab that missed another's edit doesn't redo over it" {
  tab = open_sample()
  tab.click("Strip 1A")
  tab.click("Undo")
  edit_unheard(tab)
  tab.click("Redo")
  expect held_at(tab, 1, 3) == "N01, 410 W" and not tab.is_checked("Strip 1A")
}

test "a tab that missed another's edit says what its drop really did" {
  tab = open_sample()
  edit_unheard(tab)
  carry(tab, at(1, 11), at(1, 3))
  expect held_at(tab, 1, 11) == "N01, 410 W"
  expect note(tab) == "P011 swaps with N01. 1A: 2,560 → 2,400 W."
}

test "a tab that missed another's edit says that the pallet is too short to fill a string" {
  tab = open_sample()
  tab.click(at(1, 10))
  edit_unheard(tab)
  tab.click("Fill with new")
  expect held_at(tab, 1, 10) == "P010, 280 W"
  expect note(tab) == "The stock hasn't enough new panels to fill string 1B."
}

test "a tab that missed another's edit counts the newest plan's pallet before it finishes" {
  tab = open_sample()
  tab.click("Strip 1B")
  var plan = Plan(1, sample_survey())
  plan.set_stripped(1, true)
  plan.fill_with_new(1)
  for panel in plan.pallet() + [192] { plan.put(panel, :scrap) }
  save_unheard(tab, plan)

  tab.click("Do steps 2 and 3 for me")
  expect saved_plan(tab) == json.encode(plan)
  expect note(tab).starts_with("The ticked strings need 1 new panel, and the stock has 0. ")
}

test "a tab that missed another's edit warns when it replaces that work" {
  tab = open_sample()
  edit_unheard(tab)
  tab.click("New storm")
  expect tab.is_visible("Your plan was replaced. Undo brings it back.")
  tab.click("Undo")
  expect held_at(tab, 1, 3) == "N01, 410 W"
}

test "a new storm has the next number, and is still there after a reload" {
  tab = open_sample()
  tab.click("New storm")
  tab.reload()
  expect tab.texts(css("#storm")) == ["No. 2"] and tab.count(css("#map .tone-broken")) >= 27
}

test "planning goes on when the browser can't save" {
  tab = open_sample()
  tab.set_storage_full(true)
  for name in ["1A", "1B", "1C"] { tab.click("Strip {name}") }
  tab.click("Undo")
  expect ticked(tab) == "1A, 1B"
}

// Another tab has gone on to storm no. 5, in which P003 is sound, and has begun to plan.
fn change_storm_unheard(tab: BrowserTab) {
  var plan = Plan.for_storm(5)
  plan.put(0, :stock)
  save_unheard(tab, plan)
}

test "a tab that missed a new storm doesn't scrap a panel that's sound there" {
  tab = open_sample()
  tab.click(at(1, 3))
  change_storm_unheard(tab)
  tab.click("To scrap")
  expect tab.texts(css("#scrap .count")) == ["0 broken"]
}

test "whatever is pressed in a tab that missed a new storm, it only catches up" {
  set_time_limit(120s)
  tab = open_mended_sample()
  tab.click("Strip 3A")
  tab.click(at(2, 1))
  change_storm_unheard(tab)
  stored = saved_plan(tab)
  tab.click(
    each(
      "To stock",
      "Strip 2A",
      "Fill with new",
      "Do steps 2 and 3 for me",
      "Suggest a plan",
      "Start over",
      "New storm",
      "Undo",
    )
  )
  expect saved_plan(tab) == stored and tab.texts(css("#storm")) == ["No. 5"]
  expect note(tab) == "The plan was changed in another tab, or recovered after a crash."
}

test "a plan that an earlier version saved is carried on with" {
  tab = open_blank_tab()
  var plan = Plan(1, sample_survey())
  plan.set_stripped(0, true)
  tab.store(:local, "plan", json.encode(plan))
  tab.visit("/")
  tab.click("Strip 1B")
  tab.reload()
  expect ticked(tab) == "1A, 1B"
}

test "an earlier version's plan that can't be read is reported, until there's a new one" {
  tab = open_blank_tab()
  tab.store(:local, "plan", "nonsense")
  tab.visit("/")
  expect tab.is_visible("The saved plan couldn't be read, so this is a fresh one.")
  tab.click("Strip 1B")
  expect tab.count(css(".alert")) == 0 and tab.stored(:local, "plan") == "nonsense"
}

test "a plan that New storm replaced is still saved after a reload" {
  tab = open_mended_sample()
  work = saved_plan(tab)
  tab.click("New storm")
  tab.reload()
  expect tab.stored_keys(:unsent).any(key => tab.stored(:unsent, key) == work)
}

test "whatever replaces her plan, and whatever clears the history, she can get it back" {
  set_time_limit(180s)
  tab = open_mended_sample()
  work = saved_plan(tab)
  tab.click(each("New storm", "Start over", "Suggest a plan"))

  // The page's own plans don't take the place of hers.
  for button in ["New storm", "Suggest a plan", "Start over"] { tab.click(button) }
  if each(true, false) { tab.reload() } else { open_tab("/").click("Strip 1A") }
  expect tab.is_disabled("Undo")
  tab.click("Restore")
  expect saved_plan(tab) == work
}

test "Restore keeps the work that it replaces, and can be undone" {
  tab = open_mended_sample()
  expect tab.is_disabled("Restore")
  for button in ["New storm", "Strip 3A", "Restore"] { tab.click(button) }
  expect held_at(tab, 1, 3) == "P011, 300 W" and not tab.is_checked("Strip 3A")
  tab.click(each("Restore", "Undo"))
  expect tab.texts(css("#storm")) == ["No. 2"] and tab.is_checked("Strip 3A")
}

// East field has been brought back in place of storm no. 2, and that has been undone.
fn open_with_restore_undone() -> BrowserTab {
  tab = open_survey()
  tab.click("New survey")
  enter(tab, "Site name", "East field")
  for button in [at(1, 6), "Plan", "New storm", "Strip 1A", "Restore", "Undo"] { tab.click(button) }
  expect title(tab)[1] == "No. 2" and tab.is_checked("Strip 1A")
  tab
}

test "undoing a Restore leaves its plan in Restore, even after an edit and a reload" {
  set_time_limit(120s)
  tab = open_with_restore_undone()
  tab.click("Strip 1B")
  tab.reload()
  tab.click("Restore")
  expect title(tab)[0] == "East field" and held_at(tab, 1, 6) == "P006, broken"
}

test "redoing a Restore is like pressing it again" {
  set_time_limit(120s)
  tab = open_with_restore_undone()
  tab.click("Redo")
  expect title(tab)[0] == "East field"
  tab.click("Restore")
  expect title(tab)[1] == "No. 2" and tab.is_checked("Strip 1A")
}

test "redoing a Restore and what came after it keeps the plan that was replaced last" {
  set_time_limit(120s)
  tab = open_with_restore_undone()
  for button in ["Redo", "Strip 2A", "New storm"] { tab.click(button) }
  for button in ["Undo", "Redo"] {
    for _ in 0..3 { tab.click(button) }
  }

  tab.reload()
  tab.click("Restore")
  expect title(tab)[0] == "East field" and tab.is_checked("Strip 2A")
}

test "redoing a Restore swaps her two plans, even if it first brought back a third" {
  set_time_limit(120s)
  tab = open_with_restore_undone()
  for button in ["Redo", "Strip 2A", "New storm", "Undo", "Undo", "Restore"] { tab.click(button) }
  expect title(tab)[0] == "East field" and tab.is_checked("Strip 2A")
  for button in ["Undo", "Undo", "Redo", "Redo"] { tab.click(button) }
  expect title(tab)[1] == "No. 2" and tab.is_checked("Strip 1A")
  tab.click("Restore")
  expect title(tab)[0] == "East field" and not tab.is_checked("Strip 2A")
}

test "a tab that missed another's replaced plan doesn't undo or redo over it" {
  set_time_limit(120s)
  tab = open_with_restore_undone()
  button = each("Undo", "Redo")
  if button == "Undo" { tab.click("Redo") }
  work = json.encode(Plan(1, sample_survey()))
  tab.store(:unsent, "replaced", work, is_heard: false)
  tab.click(button)
  expect tab.stored(:unsent, "replaced") == work
  expect tab.is_disabled("Undo") and tab.is_disabled("Redo")
}

test "Restore brings back the plan that was replaced last, even if this tab didn't hear of it" {
  first = open_tab("/")
  for button in ["Strip 1A", "Start over"] { first.click(button) }

  // A test can't freeze a tab, so the second works apart, and what it saves is copied over unheard.
  second = open_tab("/", browser: "apart")
  for button in ["Strip 2B", "Start over"] { second.click(button) }
  for key in second.stored_keys(:unsent) {
    first.store(:unsent, key, second.stored(:unsent, key), is_heard: false)
  }

  first.click("Restore")
  expect first.is_checked("Strip 2B") and not first.is_checked("Strip 1A")
}

test "her survey is her own work, even with no moves or only the suggested ones" {
  set_time_limit(180s)
  tab = open_survey()
  tab.click(at(1, 9))
  if each(true, false) { tab.click("Suggest a plan") }
  work = saved_plan(tab)
  tab.click(each("New storm", "New survey"))
  expect tab.is_visible("Your plan was replaced. Undo brings it back.")
  tab.reload()
  tab.click("Restore")
  expect saved_plan(tab) == work
}

// She has moved a panel on storm no. 1, and then pressed New survey.
fn open_blank_survey() -> BrowserTab {
  tab = open_tab("/")
  carry(tab, at(1, 1), at(1, 23))
  for button in ["Survey", "New survey"] { tab.click(button) }
  tab
}

fn restore_after_new_storm(tab: BrowserTab) {
  tab.click("New storm")
  tab.reload()
  tab.click("Restore")
}

test "neither a blank survey nor the suggestion for it pushes her plan out of Restore" {
  set_time_limit(120s)
  tab = open_blank_survey()
  if each(false, true) { tab.click("Suggest a plan") }
  restore_after_new_storm(tab)
  expect title(tab)[1] == "No. 1" and tab.is_visible("Move sheet (2)")
}

test "a new survey is her work once it has a correction, a tick or a move of her own" {
  set_time_limit(120s)
  tab = open_blank_survey()
  match each(0..3) {
    0 => tab.click(at(1, 6))
    1 => for button in ["Plan", "Strip 1A"] { tab.click(button) }
    else => for button in ["Plan", at(1, 6), "To stock"] { tab.click(button) }
  }

  work = saved_plan(tab)
  restore_after_new_storm(tab)
  expect title(tab)[0] == "My block" and saved_plan(tab) == work
}

test "Restore brings back the suggested moves on her own survey" {
  tab = open_survey()
  for button in [at(1, 9), "Suggest a plan"] { tab.click(button) }
  work = saved_plan(tab)
  for button in ["Start over", "Restore"] { tab.click(button) }
  expect saved_plan(tab) == work
}

test "the page's own plans for her survey don't push out the moves that she made on it" {
  tab = open_survey()
  for button in [at(1, 9), "Plan", "Strip 1B"] { tab.click(button) }
  work = saved_plan(tab)
  for button in ["Suggest a plan", "Start over", "Suggest a plan", "Restore"] { tab.click(button) }
  expect saved_plan(tab) == work
}

test "two tabs share her corrections" {
  (first, second) = (open_survey(), open_survey())
  first.click(at(1, 1))
  second.click(at(1, 2))
  expect held_at(first, 1, 2) == "P002, broken" and held_at(second, 1, 1) == "P001, broken"
  expect first.is_disabled("Undo") and title(first)[1] == "Own survey"
}

test "a tab that missed a correction or a new survey only catches up" {
  set_time_limit(180s)
  tab = open_sample()
  tab.click(at(1, 3))
  var plan = Plan(1, sample_survey())
  if each(true, false) { plan.correct(:mark(2, false)) } else { plan = Plan.for_new_survey(1) }
  save_unheard(tab, plan)
  match each(0..3) {
    0 => tab.click("To scrap")
    1 => tab.click("Suggest a plan")
    else => for button in ["Survey", at(1, 1)] { tab.click(button) }
  }

  expect saved_plan(tab) == json.encode(plan) and title(tab)[1] == "Own survey"
  expect note(tab) == "The plan was changed in another tab, or recovered after a crash."
}

test "a field says why, when it's tried in a tab that missed a new storm" {
  set_time_limit(120s)
  tab = open_survey()
  change_storm_unheard(tab)
  enter(tab, "New panels", "40")
  expect refusals(tab) == [
    "The pallet wasn't changed. The survey was changed in another tab, so check it and try again.",
  ]
  expect tab.value("New panels") == "32" and title(tab)[1] == "No. 5"
}
