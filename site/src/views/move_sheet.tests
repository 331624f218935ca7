import random
import test_tabs { css }
import ../crew
import ../helpers {
  at, carry, open_mended_sample, open_plan, open_sample, open_sheet, open_suggestion,
  scrap_warnings,
}
import ../rules/panels { Panel, PanelId }
import ../rules/plan { Plan }
import ../rules/samples { sample_survey }
import ../sheet_reader { lines_in_csv, shown_lines }

with test_tabs

test "an empty sheet says what to do, and can't be printed" {
  tab = open_sample()
  open_sheet(tab)
  expect tab.has_text(css(".move-sheet"), "nothing for the crew to do yet")
  expect tab.is_disabled("Print") and tab.is_disabled("CSV")
}

test "the sheet clears a position before filling it, and leaves out what was undone" {
  tab = open_sample()
  carry(tab, at(1, 11), at(1, 3))
  carry(tab, at(5, 5), at(1, 11))
  tab.click("Undo")
  tab.click("Stock: N01, 410 W")
  tab.click(at(1, 11))
  open_sheet(tab)
  expect shown_lines(tab).map(line => line.text()) == [
    "1|1A|Scrap|P003, broken|Row 1, pos 3|Scrap|55",
    "2|1A|Relocate|P011, 300 W|Row 1, pos 11|Row 1, pos 3|9",
    "3|1B|Fit new|N01, 410 W|Stock|Row 1, pos 11|43",
  ]
  expect tab.has_text(css("#sheet-summary"), "3 panels, carried 107 m in all, to recover 2.40 kW.")
  expect tab.is_visible("These strings will still give nothing: 1B.")
}

test "a crew that follows the words on the sheet ends up with the map" {
  set_time_limit(120s)
  tab = open_suggestion()
  carry(tab, at(1, 1), at(2, 9))
  carry(tab, at(2, 9), at(3, 17))
  carry(tab, at(8, 1), at(8, 9))
  carry(tab, at(7, 7), at(1, 2))
  tab.click("Undo")
  open_sheet(tab)

  crew.expect_sheet_leads_to_map(tab)
}

test "the download has the same lines as the screen" {
  tab = open_mended_sample()
  open_sheet(tab)
  tab.click("CSV")
  [file] = tab.downloads() else panic("there's one download")
  downloaded = lines_in_csv(file.text())
  expect downloaded.size == 17 and downloaded == shown_lines(tab)
}

test "a printout has the map and every line, and no buttons" {
  tab = open_mended_sample()
  open_sheet(tab)
  expect tab.is_visible("Print") and tab.is_visible("Undo")
  tab.set_printing(true)
  expect tab.is_visible(css("#map")) and tab.is_visible(css(".key")) and shown_lines(tab).size == 17
  expect not tab.is_visible("Print") and not tab.is_visible("Undo")
}

test "the String column follows No. on paper and at every width, and no column is cut off" {
  set_time_limit(120s)
  tab = open_suggestion()
  open_sheet(tab)
  for width in [320, 360, 390, 501, 1001, 1280] {
    tab.resize(width, 800)
    expect tab.texts(css(".lines th")).join(" ")
      == if width <= 500 { "No. String Panel From To m" } else { "No. String Job Panel From To m" }
    expect tab.texts(css(".lines td"))[..2] == ["1", "1C"]
    expect not tab.overflows_horizontally(css("html, .lines, .lines td, .lines th"))
  }

  tab.resize(390, 800)
  tab.set_printing(true)
  expect tab.texts(css(".lines th")).join(" ") == "No. String Job Panel From To m"
  expect shown_lines(tab)[0].text() == "1|1C|Scrap|P023, broken|Row 1, pos 23|Scrap|47"
}

test "the longest sheet is shown, printed and downloaded in full" {
  set_time_limit(120s)

  // Each of 96 swaps takes three moves, and each of the 96 new panels takes one.
  var plan = Plan(1, sample_survey().map(panel => Panel { ..panel, is_broken: false }))
  plan.correct(:count_pallet(96))
  for panel in 0..192 by 2 { plan.put(panel, :rack(panel + 1)) }
  for panel in plan.new_in_stock() { plan.put(panel, :scrap) }

  tab = open_plan(plan)
  open_sheet(tab)
  on_screen = shown_lines(tab)
  expect on_screen.size == 384
  expect on_screen[287].text() == "288|8C|Relocate|P191, 300 W|Stock|Row 8, pos 24|22"
  expect on_screen[383].text() == "384||Scrap|N96, 410 W|Stock|Scrap|9"

  tab.click("CSV")
  expect lines_in_csv(tab.downloads()[0].text()) == on_screen

  // On paper, the table has to be tall enough for its last line, since it can't be scrolled.
  tab.set_printing(true)
  expect shown_lines(tab) == on_screen
  expect tab.bounding_box(css(".lines"))
    .overlaps(tab.bounding_box(css(".lines tbody tr:last-child")))
}

const any_will_do = "Any new panel will do, since the N numbers are only the map's labels."
const suggested_sheet: Str = embed "suggested_sheet.csv"

test "the suggested sheet says once that any new panel will do, but not in its lines or download" {
  set_time_limit(120s)
  tab = open_suggestion()
  open_sheet(tab)
  tab.click("CSV")
  expect tab.downloads()[0].text() == suggested_sheet

  for is_on_paper in [false, true] {
    tab.set_printing(is_on_paper)
    expect tab.is_visible(any_will_do) and tab.count(css("p", text: any_will_do)) == 1
    expect shown_lines(tab) == lines_in_csv(suggested_sheet)
  }
}

test "only a sheet that fits a new panel says that any will do" {
  var plan = Plan(1, sample_survey())
  plan.put(10, :rack(2))
  plan.put(192, each(:stock, :scrap, :rack(10)))
  tab = open_plan(plan)
  open_sheet(tab)
  expect tab.is_visible(any_will_do) == (plan.layout.places[192] == :rack(10))
}

test "any sheet says how many of its lines scrap a panel that isn't broken, if any" {
  set_time_limit(180s)
  var rng = random.new(each(1..=12)), plan = Plan(1, sample_survey())

  // Three of these are broken, and two are new. P010 is weakened.
  plan.correct(:rate(9, 200))
  busy: List<PanelId> = [0, 2, 8, 9, 15, 192, 193]
  for _ in 0..rng.between(1, 12) {
    panel = busy[rng.below(busy.size)]
    match rng.below(4) {
      0 if panel < 192 => plan.correct(:mark(panel, not plan.survey[panel].is_broken))
      1 => plan.put(panel, :rack(busy[rng.below(5)]))
      else => plan.put(panel, :scrap)
    }
  }

  tab = open_plan(plan)
  open_sheet(tab)
  sound = shown_lines(tab).count(line => line.to == "Scrap" and not line.panel.ends_with("broken"))
  said = scrap_warnings(tab)
  expect if sound == 0 {
    said.is_empty()
  } else {
    said == ["This sheet scraps {sound.with_noun("sound panel", "sound panels")}."]
  }
}

test "the title block and the sheet name the site, and say whose survey it is" {
  is_own = each(false, true)
  var plan = Plan(1, sample_survey())
  plan.put(10, :rack(2))
  if is_own { plan.correct(:name("East field")) }
  tab = open_plan(plan)
  open_sheet(tab)
  tab.click("CSV")
  expect tab.texts(css("#site, #storm, .move-sheet h2, .move-sheet .site"))
      + [tab.downloads()[0].name]
    == if is_own {
      [
        "East field",
        "Own survey",
        "Move sheet, Own survey",
        "East field",
        "move-sheet-East field.csv",
      ]
    } else {
      [
        "Larkfield Solar, block 7",
        "No. 1",
        "Move sheet, storm no. 1",
        "Larkfield Solar, block 7",
        "move-sheet-storm-1.csv",
      ]
    }
}
