import test_tabs { BrowserTab, css, open_tab }
import ../crew
import ../helpers {
  at, figures, held_at, note, open_mended_sample, open_sheet, open_survey, tally, title,
}

with test_tabs

// How many strings her plan runs, and what they give.
fn output(tab: BrowserTab) -> Text {
  tab.click("Plan")
  tab.texts(css("#block-output"))[0].cut_text(". With").0
}

test "the Survey tab shows the block as found, whatever she has planned" {
  tab = open_mended_sample()
  tab.click("Survey")
  expect held_at(tab, 1, 3) == "P003, broken" and held_at(tab, 1, 11) == "P011, 300 W"
  expect tally(tab) == ["192", "32", "0"] and tab.count(css(".strip-box, .loose")) == 0
  expect tab.texts(css("#as-found"))
    == ["3 panels are broken. 22 of 24 strings run, and give 52.80 kW."]
}

test "one click, tap or key marks a panel, which keeps its rating" {
  set_time_limit(120s)
  tab = open_survey()
  way = each("click", "tap", "enter", "space")
  for expected in ["P009, broken", "P009, 318 W"] {
    match way {
      "click" => tab.click(at(1, 9))
      "tap" => tab.tap(at(1, 9))
      else => tab.press_in(at(1, 9), way)
    }

    expect held_at(tab, 1, 9) == expected
  }
}

test "the arrow keys mark nothing, and a key that's held down marks once" {
  tab = open_survey()
  tab.press_in(at(1, 1), "down")
  expect tab.is_focused(at(2, 1)) and tab.is_disabled("Undo")
  tab.key_down("space")
  tab.key_repeat("space")
  tab.key_up("space")
  expect note(tab) == "P025 is marked broken."
  tab.reload()
  expect held_at(tab, 2, 1) == "P025, broken"
}

test "a donor that turns out to be broken goes to scrap, and the rest of the plan carries on" {
  set_time_limit(120s)
  tab = open_tab("/")
  tab.click("Suggest a plan")
  expect held_at(tab, 1, 23) == "P081, 300 W"
  tab.click("Survey")
  tab.click(at(4, 9))
  expect note(tab) == "P081 is marked broken. P081 went to scrap, and left a gap at row 1, pos 23."

  tab.click("Plan")
  expect tab.texts(css(".guide small"))[0] == "3C, 4B, 5B, 8C"
  expect tab.texts(css(".tag"))[2] == "1C 0 W" and figures(tab) == ["30.74 kW", "82", "2,138 m"]
  open_sheet(tab)
  expect tab.texts(css(".lines tr"))
    .any(line => line.contains("Scrap P081, broken Row 4, pos 9 Scrap"))
  crew.expect_map(tab, crew.follow_sheet(tab).last() else panic("there's always a start"))

  tab.click("Survey")
  tab.click(at(4, 9))
  expect note(tab) == "P081 is marked sound, and is still in scrap."
  tab.click("Plan")
  expect tab.is_visible("Scrap: P081, 300 W")
  for _ in 0..2 { tab.click("Undo") }
  expect figures(tab)[0] == "33.11 kW"
}

test "a spare that turns out to be broken leaves no gap" {
  tab = open_mended_sample()
  tab.click("Survey")
  tab.click(at(1, 10))
  expect note(tab) == "P010 is marked broken. P010 went from stock to scrap."
}

test "a new survey is whole, and New storm goes on from the last storm" {
  tab = open_survey()
  tab.click("New storm")
  tab.click("New survey")
  expect title(tab) == ["My block", "Own survey"] and tally(tab) == ["192", "32", "0"]
  expect output(tab) == "24 of 24 strings run, and give 63.36 kW"
    and tab.is_visible("Stock: N01, 410 W")
  tab.click("New storm")
  expect title(tab) == ["Larkfield Solar, block 7", "No. 3"]
}
