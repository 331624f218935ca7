import test_tabs { css }
import ../crew
import ../helpers {
  figures, held_at, load_survey, note, open_plan, open_sheet, open_suggestion, open_survey, output,
  refusals, scrap_warnings, tally, title,
}
import ../rules/advice
import ../rules/plan { Plan }
import ../sheet_reader { shown_lines }

with test_tabs

test "a file is loaded as one step, and a saved one brings the survey back" {
  set_time_limit(180s)
  tab = open_survey()
  tab.click("Save survey")
  [saved] = tab.downloads() else panic("there's one download")
  expect saved.text().lines().size == 193 and saved.text().lines()[1] == "1,1,330,sound"

  load_survey(
    tab,
    ["row,pos,watts,state", "1, 9, 318, BROKEN", "", `"1","1","296","sound"`].join("\n"),
  )
  expect note(tab)
    == "The file lists 2 panels, and corrected 2. "
      + "The survey still has 29 broken panels that aren't in the file. "
      + "To start from an undamaged block, press New survey and load the file again."
  expect output(tab).ends_with("26.38 kW") and held_at(tab, 1, 1) == "P001, 296 W"
  tab.click("Undo")
  expect output(tab).ends_with("29.12 kW") and tab.is_disabled("Undo")

  for button in ["Redo", "Survey"] { tab.click(button) }
  load_survey(tab, saved.text())
  expect output(tab).ends_with("29.12 kW") and held_at(tab, 1, 1) == "P001, 330 W"
}

test "one bad line refuses the whole file" {
  set_time_limit(180s)
  tab = open_survey()
  for line in [
    "1,1,260,sound", "9,1,300,sound", "1,25,300,sound", "1,2,300,cracked", "1,2,,broken", "1,2,300",
  ] {
    load_survey(tab, "Row,Pos,Watts,State\n1,1,250,sound\n\n{line}\n")
    [reason] = refusals(tab) else panic("there's one reason")
    expect reason.starts_with("The file wasn't loaded. Line 4: ")
    expect held_at(tab, 1, 1) == "P001, 330 W" and tab.is_disabled("Undo")
  }

  load_survey(tab, concat(["Row,Pos,Watts,State\n1,1,250,s", [0xf6], "und"]))
  expect refusals(tab) == ["The file wasn't loaded. Line 2: State has to be sound or broken."]
  load_survey(tab, "Row,Pos,Watts,State\n1,1,330,sound")
  expect refusals(tab).is_empty() and tab.is_disabled("Undo") and title(tab)[1] == "No. 1"
}

test "on a phone, the reason for refusing a file is just below the button" {
  set_time_limit(120s)
  tab = open_survey()
  tab.resize(390, 800)
  load_survey(tab, "1,1,250,sound")
  (button, reason) = (tab.bounding_box("Load survey"), tab.bounding_box(css("p.danger")))
  expect 0.0 <= reason.y - button.y - button.height < 20.0 and reason.y + reason.height < 700.0
  expect not tab.overflows_horizontally(css("html"))
}

test "a file that breaks every panel leaves the pallet and the name, and each loss is named" {
  set_time_limit(180s)
  var plan = Plan.for_storm(1)
  plan.correct(:name("East field"))
  plan.correct(:count_pallet(96))
  plan = advice.suggested(plan)
  moved = crew.as_found().keys()[..192].filter(serial => {
    slot = (serial[1..].to_int() else panic("a serial has a number")) - 1
    plan.layout.places[slot] != :rack(slot) and not plan.survey[slot].is_broken
  })

  tab = open_plan(plan)
  tab.click("Survey")
  lines = List.filled_by(192, slot => "{slot / 24 + 1},{slot % 24 + 1},999,broken")
  load_survey(tab, "Row,Pos,Watts,State\n{lines.join("\n")}")
  said = note(tab)
  expect moved.size > 20 and said.split_text(" went ").list().size == moved.size + 1
  expect moved.all(serial => said.contains("{serial} went"))
  expect title(tab) == ["East field", "Own survey"] and tally(tab) == ["192", "96", "0"]
  expect output(tab) == "12 of 24 strings run, and give 39.36 kW"
}

test "the note and the sheet say how many sound panels a loaded file has left in scrap" {
  set_time_limit(180s)
  tab = open_suggestion()
  open_sheet(tab)
  expect scrap_warnings(tab).is_empty()

  tab.click("Survey")
  lines = List.filled_by(192, slot => {
    "{slot / 24 + 1},{slot % 24 + 1},330,{if slot == 5 { "broken" } else { "sound" }}"
  })

  load_survey(tab, "Row,Pos,Watts,State\n{lines.join("\n")}")
  expect note(tab)
    == "The file lists 192 panels, and corrected 185. "
      + "Of the panels that it turned from broken to sound, 29 are still in scrap."

  open_sheet(tab)
  for is_on_paper in [true, false] {
    tab.set_printing(is_on_paper)
    expect shown_lines(tab).size == 82
    expect scrap_warnings(tab) == ["This sheet scraps 29 sound panels."]
    warning = tab.bounding_box(css(".move-sheet p", showing: "sound panel"))
    expect warning.y + warning.height <= tab.bounding_box(css(".lines")).y
  }

  tab.click("Undo")
  expect scrap_warnings(tab).is_empty()
  for button in ["Start over", "Plan", "Stock: N01, 410 W", "Put in scrap"] { tab.click(button) }
  open_sheet(tab)
  expect scrap_warnings(tab) == ["This sheet scraps 1 sound panel."]
}

test "the note says how many broken panels a file left out, and how to start without them" {
  set_time_limit(180s)
  file = "Row,Pos,Watts,State\n1,6,330,broken\n2,2,330,broken\n"
  tab = open_survey()
  load_survey(tab, file)
  expect tab.texts(css("#as-found"))[0].starts_with("31 panels are broken.")
  expect note(tab)
    == "The file lists 2 panels, and corrected 2. "
      + "The survey still has 29 broken panels that aren't in the file. "
      + "To start from an undamaged block, press New survey and load the file again."

  tab.click("New survey")
  load_survey(tab, file)
  expect tab.texts(css("#as-found"))
    == ["2 panels are broken. 22 of 24 strings run, and give 58.08 kW."]
  expect note(tab) == "The file lists 2 panels, and corrected 2."
}

test "a file's warnings come before the panels that it scrapped, and the plan carries on" {
  set_time_limit(120s)
  tab = open_suggestion()
  tab.click("Survey")
  load_survey(tab, "Row,Pos,Watts,State\n1,23,330,sound\n4,9,300,broken\n2,2,330,broken\n")
  expect note(tab)
    == "The file lists 3 panels, and corrected 3. "
      + "Of the panels that it turned from broken to sound, 1 is still in scrap. "
      + "The survey still has 28 broken panels that aren't in the file. "
      + "To start from an undamaged block, press New survey and load the file again. "
      + "P081 went to scrap, and left a gap at row 1, pos 23."

  tab.click("Plan")
  expect figures(tab) == ["28.36 kW", "82", "2,138 m"]
  expect tab.texts(css("#scrap .count")) == ["29 broken, 1 sound"]
  open_sheet(tab)
  expect scrap_warnings(tab) == ["This sheet scraps 1 sound panel."]
  expect tab.is_visible("These strings will still give nothing: 1C, 2A.")
}
