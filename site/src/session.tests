// Long sessions on the sample block, beside a plain model of the rules in README.md.
import random { Rng }
import test_tabs { BrowserTab, css }
import ./crew { Ground, panels_in, position }
import ./helpers { figures, open_sample, open_sheet }

with test_tabs

data Model { ground: Ground, past: List<Ground> = [], future: List<Ground> = [] }

fn Model.record(edit self, next: Ground) {
  if next == @ground { return }
  @past.push(@ground)
  (@ground, @future) = (next, [])
}

// A broken panel gives 0.
table watts(serial: Str) -> Int {
  "P003" or "P009" or "P016" => 0
  "P001" or "P002" or "P004" or "P005" or "P006" or "P007" or "P008" => 320
  "P010"                     => 280
  else                       => if serial.starts_with("N") { 410 } else { 300 }
}

fn output(ground: Ground) -> Int {
  var levels = Map<Text, Int>()
  for serial, place in ground { levels[place] = watts(serial) }
  strings = List.filled_by(
    24,
    string => List.filled_by(8, i => levels.get(position(8 * string + i)) else 0),
  )
  strings.sum(string => 8 * string.sorted()[0])
}

fn put(edit ground: Ground, serial: Str, to: Str) {
  from: Text = ground.get(serial) else panic("there's no such panel")
  if from == to { return }
  if watts(serial) == 0 and to != "Scrap" and crew.as_found().get(serial) != to { return }

  if to.starts_with("Row") and panels_in(ground, to).first() is some(other) {
    ground[other] = if watts(other) == 0 {
      "Scrap"
    } else if from.starts_with("Row") {
      from
    } else {
      "Stock"
    }
  }

  ground[serial] = to
}

// Moves a panel by the keys, on the page and in the model.
fn carry(tab: BrowserTab, edit model: Model, serial: Str, to: Str) {
  tab.press_in(css(".record [aria-label*=': {serial},']"), "enter")
  tab.press_in(
    if to.starts_with("Row") {
      css("#map [aria-label^='{to}:']")
    } else {
      "Put in {to.lower_ascii()}"
    },
    "enter",
  )

  var next = copy model.ground
  put(edit next, serial, to)
  model.record(next)
}

fn fill(tab: BrowserTab, edit model: Model, string: Int) {
  pallet = panels_in(model.ground, "Stock").filter(serial => serial.starts_with("N"))
  wanting = List
    .filled_by(8, i => position(8 * string + i))
    .filter(place => not panels_in(model.ground, place).any(serial => serial.starts_with("N")))

  tab.click(css("#slot-{8 * string}"))
  can_fill = 0 < wanting.size <= pallet.size
  expect tab.is_enabled("Fill with new") == can_fill
  if not can_fill { return }

  tab.click("Fill with new")
  var next = copy model.ground
  for i, place in wanting { put(edit next, pallet[i], place) }
  model.record(next)
}

fn undo(tab: BrowserTab, edit model: Model) {
  tab.press("ctrl+z")
  model.future.push(replace(edit model.ground, model.past.pop() else return))
}

fn redo(tab: BrowserTab, edit model: Model) {
  tab.press("ctrl+shift+z")
  model.past.push(replace(edit model.ground, model.future.pop() else return))
}

// The figures and the map are the model's, and so is the ground that the sheet's words lead to.
fn expect_model(tab: BrowserTab, model: Model) {
  found = crew.as_found()
  recovered = F64(output(model.ground) - output(found)) / 1000.0
  handled = model.ground.count((serial, place) => found.get(serial) != place)
  expect figures(tab)[..2] == ["{recovered.to_fixed(2)} kW", "{handled}"]
  expect tab.is_disabled("Undo") == model.past.is_empty()
  expect tab.is_disabled("Redo") == model.future.is_empty()
  crew.expect_map(tab, model.ground)

  open_sheet(tab)
  expect crew.follow_sheet(tab).last() == model.ground
  tab.click("Plan")
}

// With so few panels and places, the steps often meet. Two of the panels are broken.
const busy_panels: List<Text> = ["P002", "P003", "P009", "P010", "P017", "P025", "N01", "N02"]

const busy_places: List<Text> = [
  position(1), position(2), position(8), position(9), position(16), position(24), "Stock", "Scrap",
]

fn take_step(tab: BrowserTab, edit model: Model, edit rng: Rng) {
  match rng.below(20) {
    0..=3 => undo(tab, edit model)
    4 | 5 => {
      for _ in 0..3 { undo(tab, edit model) }
      redo(tab, edit model)
    }
    6 => redo(tab, edit model)
    7 => fill(tab, edit model, rng.below(4))
    else => {
      serial = busy_panels[rng.below(busy_panels.size)]

      // Only the pallet's top panel can be picked up, and the new ones sort first.
      is_on_pallet = serial.starts_with("N") and model.ground.get(serial) == "Stock"
      lifted: Text = if is_on_pallet { panels_in(model.ground, "Stock")[0] } else { serial }
      carry(tab, edit model, lifted, busy_places[rng.below(busy_places.size)])
    }
  }
}

test "the sheet leads to the map after every edit, undo and redo of a random session" {
  set_time_limit(180s)
  var rng = random.new(each(1..=3)), model = Model { ground: crew.as_found() }
  tab = open_sample()
  tab.click("Plan")
  for _ in 0..30 {
    take_step(tab, edit model, edit rng)
    expect_model(tab, model)
  }

  tab.reload()
  expect_model(tab, Model { ground: model.ground })
}

test "undo goes back 500 steps and no further, and redo comes all the way forward" {
  set_time_limit(10m)
  var model = Model { ground: crew.as_found() }
  tab = open_sample()

  // P017 swaps its way round seven positions, so a map only comes back after 42 steps.
  for step in 1..=502 { carry(tab, edit model, "P017", position(16 + step % 7)) }
  model.past.remove_range(0, 2)

  for _ in 0..499 { undo(tab, edit model) }
  expect_model(tab, model)
  for _ in 0..2 { undo(tab, edit model) }
  expect_model(tab, model)
  expect model.ground.get("P017") == "Row 1, pos 19"

  for _ in 0..500 { redo(tab, edit model) }
  expect_model(tab, model)
}
