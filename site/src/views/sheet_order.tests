// The sheet goes one string at a time. Each of these starts from storm 1, untouched.
import test_tabs { BrowserTab, css, open_tab }
import ../crew
import ../helpers { at, carry, figures, note, open_plan, open_sheet, open_suggestion }
import ../rules/plan { Plan }
import ../sheet_reader { Line, lines_in_csv, shown_lines }

with test_tabs

// This comes back to the Plan tab, for the next edit.
fn look_at_sheet(tab: BrowserTab) -> List<Line> {
  open_sheet(tab)
  shown = shown_lines(tab)
  tab.click("Plan")
  shown
}

fn scrap(tab: BrowserTab, target: Str) {
  tab.click(target)
  tab.click("To scrap")
}

fn fit(tab: BrowserTab, serial: Str, to: Str) {
  tab.click("Stock: {serial}, 410 W")
  tab.click(to)
}

test "the suggestion takes the quick strings first, and recovers 33.11 kW" {
  set_time_limit(120s)
  tab = open_suggestion()
  sheet = look_at_sheet(tab)
  var strings = List<Text>()
  for line in sheet {
    if strings.last() != line.string { strings.push(line.string) }
  }

  expect sheet.size == 82 and strings.join(" ") == "1C 4A 6B 6C 7B 7C 7A 4C 6A 5C 8C 4B 3C 5B"
  expect sheet[..2].map(line => line.text()) == [
    "1|1C|Scrap|P023, broken|Row 1, pos 23|Scrap|47",
    "2|1C|Relocate|P081, 300 W|Row 4, pos 9|Row 1, pos 23|30",
  ]
  expect figures(tab) == ["33.11 kW", "82", "2,135 m"]
}

test "the walk-through brings back one string at a time" {
  set_time_limit(120s)
  tab = open_suggestion()
  open_sheet(tab)
  for (made, tag) in [(1, "1C 0 W"), (2, "1C 2,376 W"), (35, "5C 0 W"), (36, "5C 2,544 W")] {
    tab.click("Show move {made}")
    expect tab.texts(css(".tag")).has(tag)
  }
}

fn curve(tab: BrowserTab, chart: Str, plan: Str) -> List<Text> {
  points = tab.attribute(css("#chart-{chart} .{plan} polyline"), "points") else panic("it's drawn")
  points.words().list().map(point => "{point}")
}

// The plot is 136 wide from x = 20, for 100 panels or 2,500 m, and 86 high from y = 106.
fn point(cost: F64, most_cost: F64, kilowatts: F64) -> Text {
  "{(20.0 + 136.0 * cost / most_cost).to_fixed(1)},{(106.0 - 86.0 * kilowatts / 33.112).to_fixed(1)}"
}

test "the charts follow the sheet, for all three plans" {
  set_time_limit(120s)
  tab = open_suggestion()
  (handled, meters) = (curve(tab, "handled", "yours"), curve(tab, "meters", "yours"))
  expect handled[0] == "20.0,106.0"
  expect handled[2] == point(2.0, 100.0, 2.38) and meters[2] == point(77.0, 2500.0, 2.38)
  expect handled[41] == point(41.0, 100.0, 19.99)
  expect curve(tab, "handled", "suggested") == handled
    and curve(tab, "meters", "suggested") == meters

  // Patching starts with 1C too.
  expect curve(tab, "handled", "patched")[2] == point(2.0, 100.0, 2.38)
}

test "the download names each line's string" {
  set_time_limit(120s)
  tab = open_suggestion()
  open_sheet(tab)
  tab.click("CSV")
  rows = tab.downloads()[0].text().lines()
  expect rows.size == 83 and rows[0] == "No.,String,Job,Panel,From,To,Meters"
  expect rows[1] == `1,1C,Scrap,"P023, broken","Row 1, pos 23",Scrap,47`
  expect rows[82] == `82,5B,Fit new,"N16, 410 W",Stock,"Row 5, pos 16",28`
}

test "a short string goes before a long one, whose positions are cleared and filled in turn" {
  set_time_limit(120s)
  tab = open_tab("/")
  tab.click(at(3, 17))
  tab.click("Fill with new")
  fit(tab, "N09", at(7, 24))
  sheet = look_at_sheet(tab)
  expect sheet.size == 18
    and sheet[..2].map(line => line.text()) == [
      "1|7C|Scrap|P168, broken|Row 7, pos 24|Scrap|18",
      "2|7C|Fit new|N09, 410 W|Stock|Row 7, pos 24|27",
    ]
  for i, pair in sheet[2..].chunks(2) {
    (clearing, filling, place) = (pair[0], pair[1], "Row 3, pos {17 + i}")
    expect clearing.number == "{3 + 2 * i}" and clearing.string == "3C"
    expect clearing.from == place and clearing.to is "Stock" | "Scrap"
    expect filling.text() == "{4 + 2 * i}|3C|Fit new|N0{i + 1}, 410 W|Stock|{place}|{40 + i}"
  }

  expect sheet[6].text() == "7|3C|Set aside|P067, 317 W|Row 3, pos 19|Stock|42"

  tab.click("Undo")
  undone = look_at_sheet(tab)
  expect undone.size == 16 and undone[0].text() == "1|3C|Scrap|P065, broken|Row 3, pos 17|Scrap|31"
}

fn serials(tab: BrowserTab) -> List<Text> { look_at_sheet(tab).map(line => line.serial()) }

test "a tie goes in map order, until one of the strings has more to do" {
  set_time_limit(120s)
  tab = open_tab("/")
  scrap(tab, at(7, 24))
  scrap(tab, at(1, 23))
  expect serials(tab) == ["P023", "P168"]
  fit(tab, "N01", at(1, 23))
  expect serials(tab) == ["P168", "P023", "N01"]
}

test "a relocated panel's line belongs to the string that it goes into" {
  set_time_limit(120s)
  tab = open_tab("/")
  carry(tab, at(1, 1), at(1, 23))
  expect look_at_sheet(tab).map(line => line.text()) == [
    "1|1C|Scrap|P023, broken|Row 1, pos 23|Scrap|47",
    "2|1C|Relocate|P001, 330 W|Row 1, pos 1|Row 1, pos 23|24",
  ]
  open_sheet(tab)
  expect tab.has_text(css(".unfinished"), "These strings will still give nothing: 1A, ")
}

test "a line from stock to scrap comes last, and has no string" {
  set_time_limit(120s)
  tab = open_tab("/")
  fit(tab, "N01", "Put in scrap")
  fit(tab, "N02", at(1, 23))
  expect look_at_sheet(tab).map(line => line.text()) == [
    "1|1C|Scrap|P023, broken|Row 1, pos 23|Scrap|47",
    "2|1C|Fit new|N02, 410 W|Stock|Row 1, pos 23|56",
    "3||Scrap|N01, 410 W|Stock|Scrap|9",
  ]
  open_sheet(tab)
  tab.click("CSV")
  expect tab.downloads()[0].text().lines()[3] == `3,,Scrap,"N01, 410 W",Stock,Scrap,9`
}

test "where the order gives way, the screen, paper, download and walk-through still agree" {
  set_time_limit(120s)

  // This saved plan has a swap between 1A and 2A, and one between 2A and 2B.
  var plan = Plan.for_storm(1)
  plan.put(0, :rack(24))
  plan.put(25, :rack(32))
  plan.put(192, :rack(22))
  tab = open_plan(plan)
  expect serials(tab) == ["P001", "P025", "P023", "N01", "P001", "P026", "P033", "P026"]

  open_sheet(tab)
  (on_screen, grounds) = (shown_lines(tab), crew.follow_sheet(tab))
  for i, line in on_screen {
    tab.click("Show move {i + 1}")
    expect note(tab) == "After move {i + 1} of 8: {line.serial()}, {line.from} → {line.to}."
    crew.expect_map(tab, grounds[i + 1])
  }

  tab.click("CSV")
  expect lines_in_csv(tab.downloads()[0].text()) == on_screen
  tab.set_printing(true)
  expect shown_lines(tab) == on_screen
}
