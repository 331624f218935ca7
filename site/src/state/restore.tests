// Which plan Restore holds and brings back, by example and then in random sessions.
import json
import random { Rng }
import test_tabs { BrowserTab, css, open_tab }
import ../helpers {
  at, carry, enter, held_at, open_mended_sample, open_survey, saved_plan, ticked, title,
}
import ../rules/advice
import ../rules/plan { Plan }
import ../rules/samples { sample_survey }

with test_tabs

test "a plan that New storm replaced is still saved after a reload" {
  tab = open_mended_sample()
  work = saved_plan(tab)
  tab.click("New storm")
  tab.reload()
  expect tab.stored_keys(:unsent).any(key => tab.stored(:unsent, key) == work)
}

test "whatever replaces her plan, and whatever clears the history, she can get it back" {
  set_time_limit(180s)
  tab = open_mended_sample()
  work = saved_plan(tab)
  tab.click(each("New storm", "Start over", "Suggest a plan"))

  // The page's own plans don't take the place of hers.
  for button in ["New storm", "Suggest a plan", "Start over"] { tab.click(button) }
  if each(true, false) { tab.reload() } else { open_tab("/").click("Strip 1A") }
  expect tab.is_disabled("Undo")
  tab.click("Restore")
  expect saved_plan(tab) == work
}

test "Restore keeps the work that it replaces, and can be undone" {
  tab = open_mended_sample()
  expect tab.is_disabled("Restore")
  for button in ["New storm", "Strip 3A", "Restore"] { tab.click(button) }
  expect held_at(tab, 1, 3) == "P011, 300 W" and not tab.is_checked("Strip 3A")
  tab.click(each("Restore", "Undo"))
  expect tab.texts(css("#storm")) == ["No. 2"] and tab.is_checked("Strip 3A")
}

// East field has been brought back in place of storm no. 2, and that has been undone.
fn open_with_restore_undone() -> BrowserTab {
  tab = open_survey()
  tab.click("New survey")
  enter(tab, "Site name", "East field")
  for button in [at(1, 6), "Plan", "New storm", "Strip 1A", "Restore", "Undo"] { tab.click(button) }
  expect title(tab)[1] == "No. 2" and tab.is_checked("Strip 1A")
  tab
}

test "undoing a Restore leaves its plan in Restore, even after an edit and a reload" {
  set_time_limit(120s)
  tab = open_with_restore_undone()
  tab.click("Strip 1B")
  tab.reload()
  tab.click("Restore")
  expect title(tab)[0] == "East field" and held_at(tab, 1, 6) == "P006, broken"
}

test "redoing a Restore is like pressing it again" {
  set_time_limit(120s)
  tab = open_with_restore_undone()
  tab.click("Redo")
  expect title(tab)[0] == "East field"
  tab.click("Restore")
  expect title(tab)[1] == "No. 2" and tab.is_checked("Strip 1A")
}

test "redoing a Restore and what came after it keeps the plan that was replaced last" {
  set_time_limit(120s)
  tab = open_with_restore_undone()
  for button in ["Redo", "Strip 2A", "New storm"] { tab.click(button) }
  for button in ["Undo", "Redo"] {
    for _ in 0..3 { tab.click(button) }
  }

  tab.reload()
  tab.click("Restore")
  expect title(tab)[0] == "East field" and tab.is_checked("Strip 2A")
}

test "undoing back through a Restore leaves its plan in Restore as it was brought back" {
  set_time_limit(120s)
  tab = open_survey()
  tab.click("New survey")
  enter(tab, "Site name", "East field")
  for button in ["Plan", "New storm", "Strip 1A", "Restore", "Strip 2A", "New storm"] {
    tab.click(button)
  }

  for _ in 0..3 { tab.click("Undo") }
  expect title(tab)[1] == "No. 2" and ticked(tab) == "1A"
  tab.reload()
  tab.click("Restore")
  expect title(tab)[0] == "East field" and ticked(tab) == "None yet"
}

test "redoing a Restore swaps her two plans, even if it first brought back a third" {
  set_time_limit(120s)
  tab = open_with_restore_undone()
  for button in ["Redo", "Strip 2A", "New storm", "Undo", "Undo", "Restore"] { tab.click(button) }
  expect title(tab)[0] == "East field" and tab.is_checked("Strip 2A")
  for button in ["Undo", "Undo", "Redo", "Redo"] { tab.click(button) }
  expect title(tab)[1] == "No. 2" and tab.is_checked("Strip 1A")
  tab.click("Restore")
  expect title(tab)[0] == "East field" and not tab.is_checked("Strip 2A")
}

test "a tab that missed another's replaced plan doesn't undo or redo over it" {
  set_time_limit(120s)
  tab = open_with_restore_undone()
  button = each("Undo", "Redo")
  if button == "Undo" { tab.click("Redo") }
  work = json.encode(Plan(1, sample_survey()))
  tab.store(:unsent, "replaced", work, is_heard: false)
  tab.click(button)
  expect tab.stored(:unsent, "replaced") == work
  expect tab.is_disabled("Undo") and tab.is_disabled("Redo")
}

test "Restore brings back the plan that was replaced last, even if this tab didn't hear of it" {
  first = open_tab("/")
  for button in ["Strip 1A", "Start over"] { first.click(button) }

  // A test can't freeze a tab, so the second works apart, and what it saves is copied over unheard.
  second = open_tab("/", browser: "apart")
  for button in ["Strip 2B", "Start over"] { second.click(button) }
  for key in second.stored_keys(:unsent) {
    first.store(:unsent, key, second.stored(:unsent, key), is_heard: false)
  }

  first.click("Restore")
  expect first.is_checked("Strip 2B") and not first.is_checked("Strip 1A")
}

test "her survey is her own work, even with no moves or only the suggested ones" {
  set_time_limit(180s)
  tab = open_survey()
  tab.click(at(1, 9))
  if each(true, false) { tab.click("Suggest a plan") }
  work = saved_plan(tab)
  tab.click(each("New storm", "New survey"))
  expect tab.is_visible("Your plan was replaced. Undo brings it back.")
  tab.reload()
  tab.click("Restore")
  expect saved_plan(tab) == work
}

// She has moved a panel on storm no. 1, and then pressed New survey.
fn open_blank_survey() -> BrowserTab {
  tab = open_tab("/")
  carry(tab, at(1, 1), at(1, 23))
  for button in ["Survey", "New survey"] { tab.click(button) }
  tab
}

fn restore_after_new_storm(tab: BrowserTab) {
  tab.click("New storm")
  tab.reload()
  tab.click("Restore")
}

test "neither a blank survey nor the suggestion for it pushes her plan out of Restore" {
  set_time_limit(120s)
  tab = open_blank_survey()
  if each(false, true) { tab.click("Suggest a plan") }
  restore_after_new_storm(tab)
  expect title(tab)[1] == "No. 1" and tab.is_visible("Move sheet (2)")
}

test "a new survey that's corrected back is blank again, but a storm stays her own survey" {
  set_time_limit(120s)
  (button, restored, sheet_tab) =
    each(("New survey", "No. 1", "Move sheet (2)"), ("Start over", "Own survey", "Move sheet (0)"))
  tab = open_tab("/")
  carry(tab, at(1, 1), at(1, 23))
  for target in ["Survey", button, at(1, 6), at(1, 6)] { tab.click(target) }
  restore_after_new_storm(tab)
  expect title(tab) == ["Larkfield Solar, block 7", restored] and tab.is_visible(sheet_tab)
}

test "a new survey is her work once it has a correction, a tick or a move of her own" {
  set_time_limit(120s)
  tab = open_blank_survey()
  match each(0..3) {
    0 => tab.click(at(1, 6))
    1 => for button in ["Plan", "Strip 1A"] { tab.click(button) }
    else => for button in ["Plan", at(1, 6), "To stock"] { tab.click(button) }
  }

  work = saved_plan(tab)
  restore_after_new_storm(tab)
  expect title(tab)[0] == "My block" and saved_plan(tab) == work
}

test "Restore brings back the suggested moves on her own survey" {
  tab = open_survey()
  for button in [at(1, 9), "Suggest a plan"] { tab.click(button) }
  work = saved_plan(tab)
  for button in ["Start over", "Restore"] { tab.click(button) }
  expect saved_plan(tab) == work
}

test "the page's own plans for her survey don't push out the moves that she made on it" {
  tab = open_survey()
  for button in [at(1, 9), "Plan", "Strip 1B"] { tab.click(button) }
  work = saved_plan(tab)
  for button in ["Suggest a plan", "Start over", "Suggest a plan", "Restore"] { tab.click(button) }
  expect saved_plan(tab) == work
}

test "a new name makes it another survey, whose suggestion pushes out her earlier moves" {
  set_time_limit(120s)
  tab = open_survey()
  for button in [at(1, 6), "Plan", "Strip 1B", "Suggest a plan", "Survey"] { tab.click(button) }
  enter(tab, "Site name", "East field")
  for button in ["Start over", "Restore", "Plan"] { tab.click(button) }
  expect title(tab)[0] == "East field" and ticked(tab) == "3C, 4B, 5B, 8C"
}

// The rest of this file holds random sessions to what README.md says about Restore.

// The two plans that a reload would leave her.
data Saved { on_desk: Plan, in_restore: Plan? }

fn saved_in(tab: BrowserTab) -> Saved {
  Saved {
    on_desk: saved_plan(tab).map(json.decode<Plan>) else Plan.for_storm(1),
    in_restore: json.decode<Plan?>(tab.stored(:unsent, "replaced") else "null"),
  }
}

// `other_side` is what was saved before a press that can be undone, or after one that can be
// redone.
data Press { button: Text, other_side: Saved }

data Session { now: Saved, past: List<Press> = [], future: List<Press> = [] }

// Whether Start over or Suggest a plan would give her this plan, from that survey.
fn is_a_press_from(plan: Plan, survey: Plan) -> Bool {
  plan == survey.untouched() or plan == advice.suggested(survey)
}

fn is_her_work(plan: Plan) -> Bool {
  not is_a_press_from(plan, Plan.for_storm(plan.storm))
    and not is_a_press_from(plan, Plan.for_new_survey(plan.storm))
}

// Her work is kept, unless it's still only a press away, and nothing else takes its place.
fn expect_work_kept(before: Saved, after: Saved) {
  replaced = before.on_desk
  if not is_her_work(replaced) {
    expect after.in_restore == before.in_restore
  } else if is_a_press_from(replaced, after.on_desk) {
    expect after.in_restore == replaced or after.in_restore == before.in_restore
  } else {
    expect after.in_restore == replaced
  }
}

fn Session.press(edit self, tab: BrowserTab, button: Str) {
  if tab.is_disabled(button) { return }
  tab.click(button)
  before = replace(edit @now, saved_in(tab))
  if @now.on_desk == before.on_desk {
    expect @now == before
    return
  }

  if button == "Restore" { expect @now.on_desk == before.in_restore }
  if is_replacement(button) {
    expect_work_kept(before, @now)
  } else {
    expect @now.in_restore == before.in_restore
  }

  @past.push(Press { button, other_side: before })
  @future = []
}

fn is_replacement(button: Str) -> Bool {
  button is "Restore" | "New storm" | "New survey" | "Start over" | "Suggest a plan"
}

fn Session.undo(edit self, tab: BrowserTab) {
  step = @past.pop() else return
  tab.click("Undo")
  before = replace(edit @now, saved_in(tab))
  expect @now.on_desk == step.other_side.on_desk
  expect @now.in_restore
    == if step.button == "Restore" { some(before.on_desk) } else { before.in_restore }
  @future.push(Press { button: step.button, other_side: before })
}

fn Session.redo(edit self, tab: BrowserTab) {
  step = @future.pop() else return
  can_restore = tab.is_enabled("Restore")
  tab.click("Redo")
  before = replace(edit @now, saved_in(tab))
  if step.button == "Restore" and can_restore {
    expect @now.on_desk == before.in_restore
    expect_work_kept(before, @now)

    // The later steps were made on the plan that it brought back the first time.
    if @now.on_desk != step.other_side.on_desk { @future = [] }
  } else if is_replacement(step.button) and step.button != "Restore" {
    expect @now == step.other_side
  } else {
    expect @now.on_desk == step.other_side.on_desk and @now.in_restore == before.in_restore
  }

  @past.push(Press { button: step.button, other_side: before })
}

fn Session.take_step(edit self, tab: BrowserTab, edit rng: Rng) {
  match rng.below(23) {
    0..=3 => @press(tab, "Restore")
    4..=7 => @press(tab, ["New storm", "Start over", "Suggest a plan"][rng.below(3)])
    8..=10 => {
      tab.click("Plan")
      @press(tab, "Strip 1A")
    }
    11 | 12 => {
      tab.click("Survey")
      @press(tab, at(1, 1))
    }
    13..=15 => {
      tab.click("Survey")
      @press(tab, "New survey")
    }
    16 => {
      tab.reload()
      expect saved_in(tab) == @now
      (@past, @future) = ([], [])
    }
    else => {
      steps = rng.between(1, 4)
      for _ in 0..steps { @undo(tab) }
      for _ in 0..rng.between(0, steps) { @redo(tab) }
    }
  }
}

test "in a random session, Restore, Undo and Redo never lose a plan of hers" {
  set_time_limit(5m)
  tab = open_survey()
  var rng = random.new(each(1..=3)), session = Session { now: saved_in(tab) }
  for _ in 0..40 {
    session.take_step(tab, edit rng)
    expect tab.is_disabled("Undo") == session.past.is_empty()
    expect tab.is_disabled("Redo") == session.future.is_empty()
  }
}
