// Random sessions of the buttons that replace a plan, held to what README.md says about Restore.
import json
import random { Rng }
import test_tabs { BrowserTab }
import ./helpers { at, open_survey, saved_plan }
import ./rules/advice
import ./rules/plan { Plan }

with test_tabs

// The two plans that a reload would leave her.
data Saved { on_desk: Plan, in_restore: Plan? }

fn saved_in(tab: BrowserTab) -> Saved {
  Saved {
    on_desk: saved_plan(tab).map(json.decode<Plan>) else Plan.for_storm(1),
    in_restore: json.decode<Plan?>(tab.stored(:unsent, "replaced") else "null"),
  }
}

// `other_side` is what was saved before a step that can be undone, or after one that can be redone.
data Step { button: Text, other_side: Saved }

data Session { now: Saved, past: List<Step> = [], future: List<Step> = [] }

// Whether Start over or Suggest a plan would give her this plan, from that survey.
fn is_a_press_from(plan: Plan, survey: Plan) -> Bool {
  plan == survey.untouched() or plan == advice.suggested(survey)
}

fn is_her_work(plan: Plan) -> Bool {
  not is_a_press_from(plan, Plan.for_storm(plan.storm))
    and not is_a_press_from(plan, Plan.for_new_survey(plan.storm))
}

// Her work is kept, unless it's still only a press away, and nothing else takes its place.
fn expect_work_kept(before: Saved, after: Saved) {
  replaced = before.on_desk
  if not is_her_work(replaced) {
    expect after.in_restore == before.in_restore
  } else if is_a_press_from(replaced, after.on_desk) {
    expect after.in_restore == replaced or after.in_restore == before.in_restore
  } else {
    expect after.in_restore == replaced
  }
}

fn Session.press(edit self, tab: BrowserTab, button: Str) {
  if tab.is_disabled(button) { return }
  tab.click(button)
  before = replace(edit @now, saved_in(tab))
  if @now.on_desk == before.on_desk {
    expect @now == before
    return
  }

  if button == "Restore" { expect @now.on_desk == before.in_restore }
  if is_replacement(button) {
    expect_work_kept(before, @now)
  } else {
    expect @now.in_restore == before.in_restore
  }

  @past.push(Step { button, other_side: before })
  @future = []
}

fn is_replacement(button: Str) -> Bool {
  button is "Restore" | "New storm" | "New survey" | "Start over" | "Suggest a plan"
}

fn Session.undo(edit self, tab: BrowserTab) {
  step = @past.pop() else return
  tab.click("Undo")
  before = replace(edit @now, saved_in(tab))
  expect @now.on_desk == step.other_side.on_desk
  expect @now.in_restore
    == if step.button == "Restore" { some(before.on_desk) } else { before.in_restore }
  @future.push(Step { button: step.button, other_side: before })
}

fn Session.redo(edit self, tab: BrowserTab) {
  step = @future.pop() else return
  can_restore = tab.is_enabled("Restore")
  tab.click("Redo")
  before = replace(edit @now, saved_in(tab))
  if step.button == "Restore" and can_restore {
    expect @now.on_desk == before.in_restore
    expect_work_kept(before, @now)

    // The later steps were made on the plan that it brought back the first time.
    if @now.on_desk != step.other_side.on_desk { @future = [] }
  } else if is_replacement(step.button) and step.button != "Restore" {
    expect @now == step.other_side
  } else {
    expect @now.on_desk == step.other_side.on_desk and @now.in_restore == before.in_restore
  }

  @past.push(Step { button: step.button, other_side: before })
}

fn Session.take_step(edit self, tab: BrowserTab, edit rng: Rng) {
  match rng.below(23) {
    0..=3 => @press(tab, "Restore")
    4..=7 => @press(tab, ["New storm", "Start over", "Suggest a plan"][rng.below(3)])
    8..=10 => {
      tab.click("Plan")
      @press(tab, "Strip 1A")
    }
    11 | 12 => {
      tab.click("Survey")
      @press(tab, at(1, 1))
    }
    13..=15 => {
      tab.click("Survey")
      @press(tab, "New survey")
    }
    16 => {
      tab.reload()
      expect saved_in(tab) == @now
      (@past, @future) = ([], [])
    }
    else => {
      steps = rng.between(1, 4)
      for _ in 0..steps { @undo(tab) }
      for _ in 0..rng.between(0, steps) { @redo(tab) }
    }
  }
}

test "in a random session, Restore, Undo and Redo never lose a plan of hers" {
  set_time_limit(5m)
  tab = open_survey()
  var rng = random.new(each(1..=3)), session = Session { now: saved_in(tab) }
  for _ in 0..40 {
    session.take_step(tab, edit rng)
    expect tab.is_disabled("Undo") == session.past.is_empty()
    expect tab.is_disabled("Redo") == session.future.is_empty()
  }
}
