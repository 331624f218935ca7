import test_tabs { css }
import ../helpers { at, carry, figures, open_mended_sample, open_plan, open_sample }
import ../rules/plan { Plan }

with test_tabs

test "the figures start at nothing, beside the cost of patching in place" {
  tab = open_sample()
  expect figures(tab) == ["0.00 kW", "0", "0 m"]
  expect tab.texts(css("#block-output")) == [
    "22 of 24 strings run, and give 52.80 kW. With nothing broken, the block would give 57.60 kW.",
  ]

  // The broken panels go 55, 48 and 41 m, and the new ones come 46, 41 and 48 m.
  expect tab.texts(css("li.patched")) == ["Patch in place 4.80 kW, 6 panels, 279 m"]
}

test "the figures add up a whole repair" {
  // The broken panels go 144 m, the donor 9 m, the five spares 224 m and the new ones 356 m.
  expect figures(open_mended_sample()) == ["5.68 kW", "17", "733 m"]
}

test "a panel that's moved twice on the map is only carried once" {
  tab = open_sample()
  carry(tab, at(1, 17), at(1, 3))
  carry(tab, at(1, 3), at(1, 16))
  expect figures(tab) == ["-2.40 kW", "3", "{55 + 41 + 2} m"]
}

test "the suggested plan comes to the figures that were promised" {
  tab = open_sample()
  tab.click("Suggest a plan")
  [recovered, handled, carried] = figures(tab) else panic("there are three figures")
  expect recovered == "8.32 kW"
  expect tab.texts(css("li.suggested span")) == ["{recovered}, {handled} panels, {carried}"]
}

test "each chart's dot is where its axes say that it should be" {
  tab = open_mended_sample()
  (chart, cost) = each(("#chart-handled", 17.0), ("#chart-meters", 733.0))
  ticks = tab.texts(css("{chart} .tick"))
  expect ticks[..2] == ["0", "10"]

  [zero, ten, _] =
    tab.bounding_boxes(css("{chart} line")) else panic("there are two levels and an axis")
  dot = tab.bounding_box(css("{chart} .yours circle"))
  most_cost = ticks[2].replace(",", "").to_float() else panic("the axis ends in a number")
  expect (dot.x + dot.width / 2.0 - zero.x - zero.width * cost / most_cost).abs() < 1.0
  expect (dot.y + dot.height / 2.0 - zero.y - (ten.y - zero.y) * 0.568).abs() < 1.0
}

test "a chart's numbers don't crowd each other when there's much more to recover" {
  var plan = Plan.for_new_survey(1)
  for string in 0..24 {
    plan.correct(:rate_string(string, 999))
    plan.correct(:mark(8 * string, true))
  }

  plan.correct(:rate_pallet(999))
  tab = open_plan(plan)
  expect tab.texts(css("li.patched span"))[0].starts_with("191.81 kW, 48 panels")
  expect tab.texts(css("#chart-handled .tick"))[..7] == ["0", "30", "60", "90", "120", "150", "180"]
}
