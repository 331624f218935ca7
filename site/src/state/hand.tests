import random
import test_tabs { BrowserTab, css, open_tab, wait }
import ../helpers { at, carry, held_at, note, open_sample, tally }

with test_tabs

// Lifts P011 from row 1, position 11, and holds it over the broken panel in position 3.
fn begin_drag(tab: BrowserTab) {
  tab.hover(at(1, 11))
  tab.pointer_down()
  tab.point_at(css("#map"), 300.0, 70.0)
  tab.point_at(css("#map"), 144.0, 66.0)
}

test "a drag says what it will do, and then does it" {
  tab = open_sample()
  begin_drag(tab)
  expect tab.texts(css(".preview p"))
    == ["P011 goes to row 1, pos 3, and broken P003 to scrap.", "1A: 0 → 2,400 W."]
  expect held_at(tab, 1, 3) == "P003, broken"
  tab.pointer_up()
  expect held_at(tab, 1, 3) == "P011, 300 W" and held_at(tab, 1, 11) == "gap"
  expect tally(tab) == ["191", "32", "1"]
  expect tab.is_visible("It runs at its weakest, 300 W, and wastes 140 W.")
}

test "panels are dragged to and from the yard" {
  tab = open_sample()
  tab.drag("Stock: N01, 410 W", at(1, 3))
  expect tab.is_visible("It runs at its weakest, 320 W, and wastes 90 W.")
  tab.drag(at(1, 10), css("#stock"))
  tab.drag(at(8, 24), css("#scrap"))
  expect tab.texts(css(".count")) == ["31 new, 1 survivor", "1 broken, 1 sound"]
  tab.drag("Scrap: P192, 300 W", at(1, 10))
  expect held_at(tab, 1, 10) == "P192, 300 W"
}

test "a drag that's escaped, or dropped in an aisle, changes nothing" {
  tab = open_sample()
  begin_drag(tab)
  if each(true, false) { tab.press("escape") } else { tab.point_at(css("#map"), 336.0, 66.0) }
  tab.pointer_up()
  expect tab.count(css(".dragged, .held")) == 0 and tab.is_disabled("Undo")
}

test "a panel that's dragged out of stock and straight back isn't left in hand" {
  tab = open_sample()
  tab.point_at(css("#stock"), 24.0, 48.0)
  tab.pointer_down()
  tab.point_at(css("#stock"), 90.0, 48.0)
  expect tab.count(css(".held")) == 1
  tab.point_at(css("#stock"), 24.0, 48.0)
  tab.pointer_up()
  expect tab.count(css(".held")) == 0 and tab.is_disabled("Undo")
}

test "a finger lifts a panel by resting on it, and an interrupted touch drops nothing" {
  tab = open_sample()
  is_interrupted = each(true, false)
  tab.finger_down(css("#map"), 432.0, 66.0)
  wait(1s)
  tab.finger_move(css("#map"), 144.0, 66.0)
  if is_interrupted { tab.cancel_touch() } else { tab.finger_up() }
  expect held_at(tab, 1, 3) == if is_interrupted { "P003, broken" } else { "P011, 300 W" }
  expect tab.count(css(".dragged, .held")) == 0
}

test "the keys pick a panel up and swap it with another" {
  tab = open_sample()
  tab.click(at(1, 10))
  for key in ["enter", "down", "enter"] { tab.press(key) }
  expect held_at(tab, 2, 10) == "P010, 280 W" and held_at(tab, 1, 10) == "P034, 300 W"
  expect note(tab) == "P010 swaps with P034. 2B: 2,400 → 2,240 W."
}

test "a broken panel is refused by the racks and the stock" {
  tab = open_sample()
  tab.press_in(at(1, 3), "enter")
  tab.click(if each(true, false) { at(2, 1) } else { "Put in stock" })
  expect note(tab) == "A broken panel can only go to scrap, or back where it was found."
  expect tab.is_disabled("Undo")
}

test "a panel in hand is let go by Cancel, an undo or another tab's edit" {
  tab = open_sample()
  carry(tab, at(1, 11), at(1, 3))
  tab.click("Pick up")
  expect note(tab) == "P011, 300 W. Choose where it goes."
  match each(0..3) {
    0 => tab.click("Cancel")
    1 => tab.press("ctrl+z")
    else => open_tab("/").click("Strip 1A")
  }

  tab.click(at(2, 1))
  expect held_at(tab, 2, 1) == "P025, 300 W"
}

test "tabbing to the scrap says that the panel would be scrapped" {
  tab = open_sample()
  tab.click(at(2, 1))
  for key in ["enter", "right", "tab", "tab", "tab"] { tab.press(key) }
  expect tab.is_focused("Put in scrap")
  expect note(tab) == "P025 goes to scrap. 2A: 2,400 → 0 W."
}

test "Enter puts a panel where the map shows it landing, even if the mouse chose that" {
  tab = open_sample()
  tab.click(at(2, 1))
  for key in ["enter", "right"] { tab.press(key) }
  tab.hover(at(5, 5))
  expect note(tab) == "P025 swaps with P101."
  tab.press("enter")
  expect held_at(tab, 5, 5) == "P025, 300 W"
}

test "however the keys and the mouse wander, a key that puts a panel down does what was forecast" {
  set_time_limit(180s)
  var rng = random.new(1)
  tab = open_sample()
  for row in 2..=8 {
    for position in [1, 9, 17] {
      tab.press_in(if position == 1 { css(".pallet button") } else { at(row, position) }, "enter")
      tab.focus(at(1, 1))
      for _ in 0..=rng.below(4) {
        match rng.below(7) {
          0 => tab.hover(at(1, 1 + rng.below(24)))
          1 => tab.hover(["Put in stock", "Put in scrap"][rng.below(2)])
          2 => tab.focus(["Put in stock", "Put in scrap"][rng.below(2)])
          3 => tab.focus(at(1, 1 + rng.below(24)))
          else => tab.press(["left", "right"][rng.below(2)])
        }
      }

      forecast = note(tab)
      tab.press(["enter", "space"][rng.below(2)])
      expect note(tab) == forecast and tab.count(css(".held")) == 0
    }
  }
}
