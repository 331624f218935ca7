import test_tabs { css }
import ../helpers { at, held_at, open_mended_sample, open_plan, open_sample }
import ../rules/plan { Plan }

with test_tabs

test "selecting any panel outlines its whole string, and no other" {
  tab = open_sample()
  expect tab.count(css(".outline")) == 0
  tab.click(at(3, 12))
  outline = tab.bounding_box(css(".outline"))
  for slot, box in tab.bounding_boxes(css(".position")) {
    expect outline.overlaps(box) == (56 <= slot < 64)
  }
}

test "the inspector says why a string gives what it does" {
  tab = open_sample()
  tab.click(at(1, 10))
  expect tab.texts(css(".inspector strong")) == ["0 W", "P010, 280 W"]
  expect tab.texts(css(".bar")) == ["0", "280", "300", "300", "300", "300", "300", "0"]
  expect tab.is_visible("It counts for nothing until it has 2 more sound panels.")
  tab.click(at(1, 17))
  expect tab.texts(css(".inspector strong")) == ["2,400 W", "P017, 300 W"]
  expect tab.is_visible("It's perfectly matched, and wastes nothing.")
}

test "the arrow keys move the selection, and stop at the edges" {
  tab = open_sample()
  tab.click(at(1, 24))
  for key in ["right", "up", "down", "left"] { tab.press(key) }
  expect tab.is_focused(at(2, 23)) and tab.is_visible("P047, 300 W")
}

test "a double click on To stock moves one panel, and Ctrl+Z still works after it" {
  tab = open_sample()
  tab.click("Strip 1B")
  tab.click(at(2, 1))
  tab.point_at("To stock", 20.0, 10.0)
  tab.double_click("To stock")
  expect held_at(tab, 2, 1) == "gap"
  tab.press("ctrl+z")
  expect held_at(tab, 2, 1) == "P025, 300 W"
}

test "the line across the bars rests on the weakest one" {
  tab = open_mended_sample()
  tab.click(at(1, 1))
  (line, bars) = (tab.bounding_box(css(".level")), tab.bounding_boxes(css(".bar")))
  expect (line.y + line.height - bars[2].y).abs() < 0.5
  expect (bars[2].height / bars[0].height - 300.0 / 320.0).abs() < 0.01
}

test "the bars stay inside their frame when the originals are stronger than the pallet" {
  var plan = Plan.for_new_survey(1)
  plan.correct(:rate_string(0, 999))
  tab = open_plan(plan)
  tab.click(at(1, 1))
  expect tab.bounding_boxes(css(".bar"))[0].height <= tab.bounding_box(css(".bars")).height
}
