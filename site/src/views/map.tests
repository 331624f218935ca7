import test_tabs { css, open_tab }
import ../helpers { at, mended_sample, note, open_plan, open_sample }
import ../rules/plan { Plan }

with test_tabs

test "the numbers along the edges line up with their positions" {
  tab = open_sample()
  panel = tab.bounding_box(at(6, 17))
  column = tab.bounding_box(css(".grid text", text: "17"))
  row = tab.bounding_box(css(".row-number", text: "6"))
  expect panel.x < column.x < panel.x + panel.width
  expect panel.y < row.y < panel.y + panel.height
}

test "each panel is drawn as the key says" {
  var plan = mended_sample()
  plan.correct(:rate(9, 269))
  tab = open_plan(plan)
  expect tab.count(css("#map .moved")) == 1 and tab.count(css("#slot-2 .moved")) == 1
  expect tab.count(css("#map .tone-new")) == 8 and tab.count(css("#map .tone-middle")) == 7
  expect tab.count(css("#map .tone-low")) == 177
  expect tab.texts(css("#stock .tone-weak")) == ["269"] and tab.count(css(".pallet .taken")) == 8
}

test "the shades and the key follow her ratings" {
  expect open_tab("/").texts(css(".key text")) == ["300", "330", "260", "315", "410"]

  var plan = Plan.for_new_survey(1)
  for string in 0..24 {
    plan.correct(:rate_string(string, [535, 550, 565][string % 3]))
  }

  plan.correct(:rate(0, 481))
  plan.correct(:rate_pallet(600))
  tab = open_plan(plan)
  expect tab.texts(css("#map .tone-weak")) == ["481"]
  expect tab.texts(css("#map .tone-low")) == List.filled(63, "535")
  expect tab.texts(css("#map .tone-middle")) == List.filled(64, "550")
  expect tab.texts(css("#map .tone-high")) == List.filled(64, "565")
  expect tab.texts(css(".key text")) == ["535", "565", "463", "550", "600"]
}

test "holding Enter down doesn't put the panel straight back" {
  tab = open_sample()
  tab.click(at(1, 1))
  tab.key_down("enter")
  tab.key_repeat("enter")
  tab.key_up("enter")
  expect note(tab) == "P001, 320 W. Choose where it goes."
}

test "holding Space down ticks a string once" {
  tab = open_sample()
  tab.focus("Strip 1A")
  tab.key_down("space")
  for _ in 0..each(1..=2) { tab.key_repeat("space") }
  tab.key_up("space")
  expect tab.is_checked("Strip 1A")
  tab.click("Undo")
  expect tab.is_disabled("Undo")
}
