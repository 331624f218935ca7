import test_tabs { BrowserTab, css, wait }
import ../crew
import ../helpers { at, carry, held_at, note, open_mended_sample, open_sample, open_sheet, tally }
import ../sheet_reader { shown_lines }

with test_tabs

// This sheet mends string 1A in two moves, and then fills 1B with new panels in fifteen.
fn open_mended_sheet() -> BrowserTab {
  tab = open_mended_sample()
  open_sheet(tab)
  tab
}

// This sheet has every job, and a ring of three.
fn open_ring_sheet() -> BrowserTab {
  tab = open_sample()
  carry(tab, at(1, 11), at(1, 3))
  carry(tab, at(2, 1), at(2, 2))
  carry(tab, at(2, 2), at(3, 9))
  tab.click("Stock: N01, 410 W")
  tab.click(at(1, 10))
  open_sheet(tab)
  tab
}

test "a line of the sheet shows the block after that move, and the walk that it takes" {
  tab = open_mended_sheet()
  tab.click("Show move 2")
  expect note(tab) == "After move 2 of 17: P011, Row 1, pos 11 → Row 1, pos 3."
  expect held_at(tab, 1, 3) == "P011, 300 W" and held_at(tab, 1, 11) == "gap"
  expect tally(tab) == ["191", "32", "1"]
  expect tab.attribute(css(".route .line"), "points") == "432,77 432,92 144,92 144,77"
  tab.click("Previous move")
  expect held_at(tab, 1, 3) == "gap" and tab.texts(css(".lines [aria-current]")) == ["1"]
  tab.click("Show move 8")
  expect held_at(tab, 1, 12) == "gap" and tally(tab) == ["191", "31", "2"]
}

test "the walk-through shows the crew's ground after every line, even part way round a ring" {
  set_time_limit(120s)
  tab = open_ring_sheet()
  grounds = crew.follow_sheet(tab)
  expect grounds.size == 9
  for made, ground in grounds {
    tab.type("Moves made", "{made}")
    crew.expect_map(tab, ground)
  }
}

test "a selection shows where its string's survivors went, and how its panel gets there" {
  tab = open_mended_sample()
  tab.click(at(2, 9))
  expect tab.count(css(".trails path, .route")) == 0
  tab.click(at(1, 9))
  expect tab.attribute(css(".trails path"), "d") == "M432 52Q268 16 133 52"
  expect tab.attribute(css(".route .line"), "points")
    == "336,564 336,555 336,555 336,92 368,92 368,77"
}

test "the walk-through plays from the start, pauses, and stops at the end" {
  tab = open_mended_sheet()
  tab.click("Walk through")
  expect note(tab) == "Before the first move." and held_at(tab, 1, 3) == "P003, broken"
  wait(1500ms)
  tab.click("Pause")
  wait(5s)
  expect tab.value("Moves made") == "2"
  tab.click("Walk through")
  wait(15s)
  expect tab.value("Moves made") == "17" and tab.is_visible("Walk through")
}

test "the map can't be edited part way through" {
  tab = open_mended_sheet()
  tab.type("Moves made", "3")
  tab.press_in(at(2, 1), "enter")
  tab.press_in(at(1, 3), "enter")
  expect tab.is_disabled("Undo") and not tab.is_visible("Strip 1A")
  tab.click("Back to editing")
  expect held_at(tab, 1, 3) == "P011, 300 W" and tab.is_visible("Strip 1A")
}

test "leaving the sheet, changing the plan or printing ends the walk-through" {
  tab = open_mended_sheet()
  tab.click("Walk through")
  expect tab.count(css("#map .tone-broken")) == 3
  match each(0..3) {
    0 => tab.click("Plan")
    1 => tab.click("Suggest a plan")
    else => tab.set_printing(true)
  }

  wait(1s)
  expect tab.count(css("#map .tone-broken")) == 0
}

test "a panel in hand doesn't cover the printed yard" {
  tab = open_mended_sheet()
  tab.click("Stock: P010, 280 W")
  expect tab.is_visible("Put in stock")
  tab.set_printing(true)
  expect not tab.is_visible("Put in stock") and not tab.is_visible("Put in scrap")
}

test "a selected panel that waits in stock is shown going there and back" {
  tab = open_sample()
  carry(tab, at(2, 1), at(2, 2))
  expect tab.count(css(".route .line[points$='336,564']")) == 1
  expect tab.count(css(".route .line[points^='336,564']")) == 1
}

test "the walks that are drawn for a selected panel are those of its lines on the sheet" {
  set_time_limit(120s)
  tab = open_ring_sheet()
  var walks = Map<Text, List<Text>>()
  for line in shown_lines(tab) {
    tab.click("Show move {line.number}")
    edit so_far = walks.get_or_insert(line.panel, [])
    so_far.push(tab.attribute(css(".route .line"), "points") else panic("a move has a walk"))
    if line.to is "Stock" | "Scrap" { continue }

    // The line's own walk stays on the map.
    tab.click("{line.to}: {line.panel}")
    expect tab.count(css(".route")) == so_far.size + 1
    for points in so_far {
      expect tab.count(css(".line[points='{points}']"))
        == if points == so_far.last() { 2 } else { 1 }
    }
  }
}

test "at the end of a walk-through, a drop says what it did, even if that's nothing" {
  tab = open_mended_sheet()
  tab.click("Show move 17")
  tab.click("Scrap: P003, broken")
  (target, said) = each(
    (
      "Row 4, pos 4: P076, 300 W",
      "A broken panel can only go to scrap, or back where it was found.",
    ),
    ("Put in scrap", "P003 stays where it is."),
  )
  tab.click(target)
  expect note(tab) == said
}
