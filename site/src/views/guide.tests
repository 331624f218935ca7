import test_tabs { BrowserTab, css, open_tab }
import ../helpers { at, figures, note, open_plan, open_sample, ticked }
import ../rules/plan { Plan }
import ../rules/samples { sample_survey }

with test_tabs

test "the guide follows the work, and can finish it" {
  tab = open_sample()
  progress = css(".guide small")
  expect tab.texts(progress) == ["None yet", "3 to mend, 0 donors free", "0 of 0 filled"]
  expect tab.is_disabled("Do steps 2 and 3 for me")
  tab.click("Strip 1B")
  expect tab.texts(progress) == ["1B", "1 to mend, 6 donors free", "0 of 1 filled"]
  tab.click("Do steps 2 and 3 for me")
  expect tab.texts(progress) == ["1B", "0 to mend, 6 donors free", "1 of 1 filled"]
  expect tab.texts(css(".tag"))[..2] == ["1A 2,560 W", "1B 3,280 W"]
  expect tab.count(css(".guide .done")) == 3
}

fn put_first_new(tab: BrowserTab, to: Str) {
  tab.press_in("Stock: N01, 410 W", "enter")
  tab.press_in(to, "enter")
}

// On storm 1, these take the whole pallet.
fn tick_four(tab: BrowserTab) {
  for name in ["3C", "4B", "5B", "5C"] { tab.click("Strip {name}") }
}

fn refill_warnings(tab: BrowserTab) -> List<Text> { tab.texts(css(".guide li:last-child strong")) }

const all_whole = "Every string is whole. Swap or move panels to see if you can do better."

fn refusal(needed: Int, in_stock: Int) -> Text {
  "The ticked strings need {needed} new panels, and the stock has {in_stock}. "
    + "Untick a string, or bring new panels back to stock."
}

test "a pallet that's one short leaves her ticks and her map alone" {
  tab = open_tab("/")
  put_first_new(tab, at(1, 23))
  tick_four(tab)
  expect refill_warnings(tab) == ["The pallet is 1 short."] and tab.is_visible("Move sheet (2)")

  // The inspector is open, which hides the steps' explanations.
  expect tab.is_visible(css(".inspector")) and tab.is_visible("The pallet is 1 short.")
  tab.click("Do steps 2 and 3 for me")
  expect ticked(tab) == "3C, 4B, 5B, 5C" and tab.is_visible("Move sheet (2)")
  expect note(tab) == refusal(32, 31)

  tab.click("Strip 5C")
  expect refill_warnings(tab).is_empty()
  tab.click("Do steps 2 and 3 for me")
  expect figures(tab) == ["32.42 kW", "73", "1,937 m"]

  // She put N01 in an unticked string herself, so it isn't counted.
  expect note(tab) == "6 new panels went into unticked strings. {all_whole}"
}

test "a press with five strings ticked leaves no step to undo" {
  tab = open_tab("/")
  tick_four(tab)
  tab.click("Strip 6A")
  expect refill_warnings(tab) == ["The pallet is 8 short."]
  tab.click("Do steps 2 and 3 for me")
  expect note(tab) == refusal(40, 32) and tab.is_visible("Move sheet (0)")
  tab.click("Undo")
  expect ticked(tab) == "3C, 4B, 5B, 5C"
}

test "a new panel that's already in a ticked string isn't needed again" {
  tab = open_tab("/")
  put_first_new(tab, at(3, 17))
  tick_four(tab)
  expect refill_warnings(tab).is_empty()
  tab.click("Do steps 2 and 3 for me")
  expect figures(tab) == ["33.49 kW", "79", "2,213 m"]
  expect note(tab) == all_whole
}

test "a new panel in scrap isn't in stock, and stays where it is" {
  tab = open_tab("/")
  put_first_new(tab, "Put in scrap")
  tick_four(tab)
  tab.click("Do steps 2 and 3 for me")
  expect note(tab) == refusal(32, 31) and tab.is_visible("Scrap: N01, 410 W")
}

test "bringing a new panel back to stock lets her fill all four strings" {
  tab = open_tab("/")
  put_first_new(tab, at(1, 23))
  tick_four(tab)
  tab.click("To stock")
  expect refill_warnings(tab).is_empty()
  tab.click("Do steps 2 and 3 for me")
  expect figures(tab)[0] == "33.49 kW"
}

test "the note says why nothing was done, whatever it was showing" {
  set_time_limit(120s)
  tab = open_tab("/")
  tick_four(tab)
  tab.click("Strip 6A")
  match each(0..4) {
    0 => tab.press_in(at(1, 1), "enter")
    1 => {
      tab.press_in("Stock: N01, 410 W", "enter")
      tab.focus(at(1, 23))
    }
    2 => for button in ["Undo", "Redo"] { tab.click(button) }
    else => {
      for button in ["Suggest a plan", "Move sheet (82)", "Show move 3", "Plan", "Undo"] {
        tab.click(button)
      }
    }
  }

  tab.click("Do steps 2 and 3 for me")
  expect note(tab) == refusal(40, 32) and tab.is_visible("Move sheet (0)")
}

test "a new panel that went into an unticked string is reported when the stock runs out, too" {
  // String 1B has no survivors to give, and 1A has three holes. The pallet has nine panels.
  var plan = Plan(1, sample_survey())
  plan.set_ticked(1, true)
  for panel in [0, 1, 9, 10, 11, 12, 13, 14] { plan.put(panel, :scrap) }
  for panel in plan.new_in_stock()[9..] { plan.put(panel, :scrap) }

  tab = open_plan(plan)
  tab.click("Do steps 2 and 3 for me")
  expect note(tab)
    == "1 new panel went into an unticked string. The stock ran out with 2 still to mend. "
      + "Take the sound panels back out of scrap."
}

test "with every string ticked, the pallet is 160 short" {
  var plan = Plan.for_storm(1)
  for string in 0..24 { plan.set_ticked(string, true) }
  tab = open_plan(plan)
  tab.click("Do steps 2 and 3 for me")
  expect refill_warnings(tab) == ["The pallet is 160 short."]
  expect note(tab) == refusal(192, 32) and tab.is_disabled("Undo")
}

test "the guide's words follow her pallet and her damage" {
  (count, watts, broken, advice, strip) = each(
    (
      15,
      500,
      1,
      "Hail has broken 1 panel in this block. A new 500 W panel is wasted among weaker ones, so give the new ones strings of their own.",
      "15 new panels, enough to refill 1 string",
    ),
    (
      96,
      300,
      2,
      "Hail has broken 2 panels in this block. A new 300 W panel holds back any that are stronger, so fit the new ones where they match.",
      "96 new panels, enough to refill 12 strings",
    ),
    (
      0,
      410,
      0,
      "Nothing in this block is broken. There are no new panels, so a string can only be mended with another's survivors.",
      "0 new panels, enough to refill 0 strings",
    ),
  )
  var plan = Plan.for_new_survey(1)
  plan.correct(:count_pallet(count))
  plan.correct(:rate_pallet(watts))
  for slot in 0..broken { plan.correct(:mark(slot, true)) }

  // The Strip step speaks of the whole pallet, even once some of it is fitted.
  plan.fill_with_new(5)
  expect open_plan(plan).texts(css(".guide p"))[..2]
    == [advice, "Tick the worst strings on the map. The pallet has {strip}."]
}

test "when a small pallet runs out, she isn't sent to a scrap heap that has nothing sound" {
  var plan = Plan.for_storm(1)
  plan.correct(:count_pallet(8))
  plan.set_ticked(8, true)
  tab = open_plan(plan)
  tab.click("Do steps 2 and 3 for me")
  expect note(tab)
    == "The stock ran out with 21 still to mend. There aren't enough sound panels for every string."
}

test "a pallet of fewer than eight is refused when it's short, like any other" {
  var plan = Plan.for_storm(1)
  plan.correct(:count_pallet(7))
  plan.set_ticked(8, true)
  tab = open_plan(plan)
  tab.click("Do steps 2 and 3 for me")
  expect note(tab) == refusal(8, 7) and tab.is_visible("Move sheet (0)")
}
