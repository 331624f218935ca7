import json
import random { Rng }
import test_tabs { BrowserTab, css }
import ../helpers { at, enter, held_at, open_survey, saved_plan, tally, title }
import ../rules/block { Slot }
import ../rules/corrections { Correction }
import ../rules/plan { Plan }

with test_tabs

// Only a real browser has an undo of its own for fields, and asking for a box moves a test there.
fn open_survey_in_chromium() -> BrowserTab {
  tab = open_survey()
  _ = tab.bounding_box(css("#map"))
  tab
}

fn string_outputs(tab: BrowserTab) -> List<Text> { tab.texts(css(".tag"))[..2] }

test "Ctrl+Z in the next panel's field undoes the last rating, and leaves that panel alone" {
  set_time_limit(120s)
  tab = open_survey_in_chromium()
  for button in ["Rate", at(1, 17)] { tab.click(button) }
  enter(tab, "Watts of P017", "330")
  tab.click(at(1, 1))
  tab.press("ctrl+z")
  expect held_at(tab, 1, 17) == "P017, 297 W" and held_at(tab, 1, 1) == "P001, 330 W"
  expect tab.value("Watts of P001") == "330" and title(tab)[1] == "No. 1"

  tab.press("ctrl+shift+z")
  tab.click("Plan")
  tab.reload()
  expect held_at(tab, 1, 17) == "P017, 330 W" and held_at(tab, 1, 1) == "P001, 330 W"
  expect string_outputs(tab)[0] == "1A 2,616 W"
}

test "Ctrl+Z in a panel's field undoes the last string's rating, and not another's" {
  set_time_limit(120s)
  tab = open_survey_in_chromium()
  for button in ["New survey", "Rate", at(1, 1)] { tab.click(button) }
  enter(tab, "Watts of all in 1A", "280")
  tab.click(at(1, 9))
  enter(tab, "Watts of all in 1B", "280")
  tab.click(at(1, 1))
  tab.press("ctrl+z")
  tab.click("Plan")
  expect string_outputs(tab) == ["1A 2,240 W", "1B 2,640 W"]
}

test "Ctrl+Z in a panel's field undoes the last mark, and not the pallet or the name" {
  set_time_limit(120s)
  (field, typed) = each(("New panels", "40"), ("Watts of each", "450"), ("Site name", "East field"))
  tab = open_survey_in_chromium()
  enter(tab, field, typed)
  for button in [at(1, 4), at(1, 5), "Rate", at(1, 1)] { tab.click(button) }
  tab.press("ctrl+z")
  tab.click("Plan")
  expect held_at(tab, 1, 5) == "P005, 328 W" and held_at(tab, 1, 4) == "P004, broken"
  expect tally(tab)[1] == if field == "New panels" { "40" } else { "32" }
  tab.click("Survey")
  expect tab.value(field) == typed
}

test "Ctrl+Z first drops typing that hasn't been taken, and then undoes" {
  set_time_limit(120s)
  tab = open_survey_in_chromium()
  for button in ["Rate", at(1, 1)] { tab.click(button) }
  enter(tab, "Watts of P001", "250")
  tab.press("9")
  expect tab.value("Watts of P001") == "2509"

  tab.press("ctrl+z")
  expect tab.value("Watts of P001") == "250" and held_at(tab, 1, 1) == "P001, 250 W"
  tab.press("ctrl+z")
  expect tab.value("Watts of P001") == "330" and held_at(tab, 1, 1) == "P001, 330 W"
  expect tab.is_disabled("Undo")
  tab.press("ctrl+y")
  expect tab.value("Watts of P001") == "250" and held_at(tab, 1, 1) == "P001, 250 W"
  expect string_outputs(tab)[0] == "1A 2,000 W"
}

test "typing that leaves a field as it's saved doesn't hold up Ctrl+Z" {
  set_time_limit(120s)
  tab = open_survey_in_chromium()
  enter(tab, "New panels", "40")
  for key in ["9", "backspace", "ctrl+z"] { tab.press(key) }
  expect tab.value("New panels") == "32"
  tab.click("Plan")
  expect tally(tab)[1] == "32" and tab.is_enabled("Redo")
}

test "Escape closes a panel's fields, and takes none of their typing" {
  set_time_limit(120s)
  tab = open_survey_in_chromium()
  for button in ["Rate", at(1, 1)] { tab.click(button) }
  tab.type("Watts of P001", "250")
  tab.press("escape")
  expect tab.count(css("#panel-rating")) == 0 and held_at(tab, 1, 1) == "P001, 330 W"
}

table Field | id: Str {
  panel     | "panel-rating"
  string    | "string-rating"
  count     | "pallet-count"
  watts     | "pallet-rating"
  name      | "site-name"
}

fn Field.target(self) -> Text { css("#{@id}") }

// What the Survey tab should have saved and should show, by the rules in README.md.
data Model {
  now: Plan,
  past: List<Plan> = [],
  future: List<Plan> = [],
  slot: Slot = 0,
  field: Field? = :panel,
  typing: Text? = none,
}

fn Model.saved_in(self, field: Field) -> Text {
  watts = @now.survey[@slot].watts
  in_string = @now.survey[@slot / 8 * 8..][..8]
  match field {
    :panel => "{watts}"
    :string => if in_string.all(panel => panel.watts == watts) { "{watts}" } else { "" }
    :count => "{@now.pallet_count()}"
    :watts => "{@now.pallet_watts}"
    :name => @now.site
  }
}

fn Model.correct(edit self, correction: Correction) {
  before = copy @now
  @now.correct(correction)
  if @now == before { return }
  @past.push(before)
  @future = []
}

// She presses Enter, or leaves the field.
fn Model.take_typing(edit self) {
  typed = @typing.take() else return
  correction = match @field else panic("she typed in a field") {
    :panel => corrections.panel_rating(@slot, typed)
    :string => corrections.string_rating(@slot / 8, typed)
    :count => corrections.pallet_count(typed)
    :watts => corrections.pallet_rating(typed)
    :name => corrections.site_name(typed)
  }

  @correct(correction else return)
}

fn Model.leave_field(edit self) {
  @take_typing()
  @field = none
}

fn Model.undo(edit self) { @future.push(replace(edit @now, @past.pop() else return)) }

fn Model.redo(edit self) { @past.push(replace(edit @now, @future.pop() else return)) }

// With so few values, a field often gets one that it or another has had. Some are refused.
const typed_values: List<Text> = ["40", "32", "330", "040", "0", "x"]

fn take_step(tab: BrowserTab, edit model: Model, edit rng: Rng) {
  match rng.below(16) {
    0..=4 => {
      (field, typed) = (Field.all[rng.below(5)], typed_values[rng.below(typed_values.size)])
      if model.field != field { model.leave_field() }
      tab.type(field.target(), typed)
      model.field = field
      model.typing = if typed == model.saved_in(field) { none } else { typed }
      if rng.below(2) == 0 {
        tab.press("enter")
        model.take_typing()
      }
    }
    5..=7 => {
      model.leave_field()
      model.slot = [0, 1, 8][rng.below(3)]
      is_marking = rng.below(3) == 0
      tab.click(if is_marking { "Mark broken or sound" } else { "Rate" })
      tab.click(at(1, model.slot + 1))
      if is_marking {
        model.correct(:mark(model.slot, not model.now.survey[model.slot].is_broken))
      } else {
        model.field = :panel
      }
    }
    8 | 9 => {
      button = if rng.below(2) == 0 { "Undo" } else { "Redo" }
      tab.click("Rate")
      model.leave_field()
      if tab.is_enabled(button) { tab.click(button) }
      if button == "Undo" { model.undo() } else { model.redo() }
    }
    else => {
      key = ["ctrl+z", "ctrl+z", "ctrl+shift+z", "ctrl+y"][rng.below(4)]
      tab.press(key)
      if model.typing.take() is not none { return }
      if key == "ctrl+z" { model.undo() } else { model.redo() }
    }
  }
}

test "in a random session of typing, undo and redo only step through her own corrections" {
  set_time_limit(5m)
  var rng = random.new(each(1..=3)), model = Model { now: Plan.for_new_survey(1) }
  tab = open_survey_in_chromium()
  tab.click("New survey")
  tab.reload()
  for button in ["Survey", "Rate", at(1, 1)] { tab.click(button) }
  for _ in 0..50 {
    take_step(tab, edit model, edit rng)
    expect saved_plan(tab) == json.encode(model.now)
    expect tab.is_disabled("Undo") == model.past.is_empty()
    expect tab.is_disabled("Redo") == model.future.is_empty()
    for field in Field.all {
      typing = if model.field == field { model.typing } else { none }
      expect tab.value(field.target()) == (typing else model.saved_in(field))
    }
  }
}
