// Steps and questions that the page tests share. Rows and positions count from 1, as on the map.
import json
import test_tabs { BrowserTab, css, open_tab }
import ./rules/plan { Plan }
import ./rules/samples { sample_survey }

pub fn open_sample() -> BrowserTab { open_plan(Plan(1, sample_survey())) }

pub fn open_plan(saved: Plan) -> BrowserTab {
  tab = open_tab("/")
  save_unheard(tab, saved)
  tab.reload()
  tab
}

// The suggestion for storm no. 1.
pub fn open_suggestion() -> BrowserTab {
  tab = open_tab("/")
  tab.click("Suggest a plan")
  tab
}

// Saves a plan as another tab would, while this one is frozen and doesn't hear of it.
pub fn save_unheard(tab: BrowserTab, saved: Plan) {
  tab.store(:unsent, "plan", json.encode(saved), is_heard: false)
}

// The JSON of the plan that a reload would open.
pub fn saved_plan(tab: BrowserTab) -> Text? { tab.stored(:unsent, "plan") }

pub fn at(row: Int, position: Int) -> Text { css("#slot-{(row - 1) * 24 + position - 1}") }

// What the map says is in a position, such as "P001, 320 W" or "gap".
pub fn held_at(tab: BrowserTab, row: Int, position: Int) -> Text {
  name = tab.name_of(at(row, position))
  name.strip_prefix("Row {row}, pos {position}: ") else panic("the position is mislabeled")
}

// How many strings her plan runs, and what they give.
pub fn output(tab: BrowserTab) -> Text {
  tab.click("Plan")
  tab.texts(css("#block-output"))[0].cut_text(". With").0
}

// How many panels are on racks, in stock and in scrap.
pub fn tally(tab: BrowserTab) -> List<Text> { tab.texts(css(".tally")) }

pub fn note(tab: BrowserTab) -> Text { tab.texts(css("#news")).join("") }

// The ticked strings, as the guide on the Plan tab lists them.
pub fn ticked(tab: BrowserTab) -> Text { tab.texts(css(".guide small"))[0] }

// Moves a panel by clicks, which needs no layout.
pub fn carry(tab: BrowserTab, from: Str, to: Str) {
  tab.click(from)
  tab.click("Pick up")
  tab.click(to)
}

// The output recovered, the panels handled and the distance carried.
pub fn figures(tab: BrowserTab) -> List<Text> { tab.texts(css(".figures dd")) }

// String 1B has given P011 to string 1A, and has been filled with new panels.
pub fn mended_sample() -> Plan {
  var mended = Plan(1, sample_survey())
  mended.put(10, :rack(2))
  mended.fill_with_new(1)
  mended
}

pub fn open_mended_sample() -> BrowserTab { open_plan(mended_sample()) }

pub fn open_sheet(tab: BrowserTab) { tab.click(css("[role=tab]", showing: "Move sheet")) }

// What the open sheet says about sound panels.
pub fn scrap_warnings(tab: BrowserTab) -> List<Text> {
  tab.texts(css(".move-sheet p", showing: "sound panel"))
}

pub fn open_survey() -> BrowserTab {
  tab = open_tab("/")
  tab.click("Survey")
  tab
}

// The site and the storm, as the title block gives them.
pub fn title(tab: BrowserTab) -> List<Text> { tab.texts(css("#site, #storm")) }

pub fn enter(tab: BrowserTab, field: Str, text: Str) {
  tab.type(field, text)
  tab.press_in(field, "enter")
}

// The reasons that show beside the Survey tab's controls.
pub fn refusals(tab: BrowserTab) -> List<Text> { tab.texts(css("p.danger")) }

pub fn load_survey(tab: BrowserTab, contents: [u8]) {
  tab.add_file("survey.csv", "text/csv", contents)
  tab.type(css("input[type=file]"), "survey.csv")
}
