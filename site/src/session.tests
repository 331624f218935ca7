// Long sessions on the sample block, beside a plain model of the rules in README.md.
import random { Rng }
import test_tabs { BrowserTab, css }
import ./crew { Ground, panels_in, place_name }
import ./helpers { enter, figures, refusals, open_sample, open_sheet }

with test_tabs

// `ratings` and `broken` are of the originals, by their serials.
data State { ground: Ground, ratings: Map<Text, Int>, broken: List<Text>, pallet_watts: Int = 410 }

data Model { now: State, past: List<State> = [], future: List<State> = [] }

fn Model.record(edit self, next: State) {
  if next == @now { return }
  @past.push(@now)
  (@now, @future) = (next, [])
}

table sample_rating(serial: Str) -> Int {
  "P001" or "P002" or "P003" or "P004" or "P005" or "P006" or "P007" or "P008" => 320
  "P010" => 280
  else   => 300
}

fn sample_model() -> Model {
  ground = crew.as_found()
  ratings = Map.of(ground.keys()[..192], serial => (serial, sample_rating(serial)))
  Model { now: State { ground, ratings, broken: ["P003", "P009", "P016"] } }
}

// A broken panel gives 0.
fn State.watts(self, serial: Str) -> Int {
  if @broken.has(serial) { 0 } else { @ratings.get(serial) else @pallet_watts }
}

fn State.pallet_count(self) -> Int { @ground.size - 192 }

fn State.output(self, ground: Ground) -> Int {
  var levels = Map<Text, Int>()
  for serial, place in ground { levels[place] = @watts(serial) }
  strings = List.filled_by(
    24,
    string => List.filled_by(8, i => levels.get(place_name(8 * string + i)) else 0),
  )
  strings.sum(string => 8 * string.sorted()[0])
}

fn State.put(edit self, serial: Str, to: Str) {
  from: Text = @ground.get(serial) else panic("there's no such panel")
  if from == to { return }
  if @watts(serial) == 0 and to != "Scrap" and crew.as_found().get(serial) != to { return }

  if to.starts_with("Row") and panels_in(@ground, to).first() is some(other) {
    @ground[other] = if @watts(other) == 0 {
      "Scrap"
    } else if from.starts_with("Row") {
      from
    } else {
      "Stock"
    }
  }

  @ground[serial] = to
}

// Moves a panel on the page and in the model.
fn put_by_keys(tab: BrowserTab, edit model: Model, serial: Str, to: Str) {
  tab.press_in(css(".record [aria-label*=': {serial},']"), "enter")
  tab.press_in(
    if to.starts_with("Row") {
      css("#map [aria-label^='{to}:']")
    } else {
      "Put in {to.lower_ascii()}"
    },
    "enter",
  )

  var next = copy model.now
  next.put(serial, to)
  model.record(next)
}

fn fill(tab: BrowserTab, edit model: Model, string: Int) {
  in_stock = panels_in(model.now.ground, "Stock").filter(serial => serial.starts_with("N"))
  wanting = List
    .filled_by(8, i => place_name(8 * string + i))
    .filter(place => not panels_in(model.now.ground, place).any(serial => serial.starts_with("N")))

  tab.click(css("#slot-{8 * string}"))
  can_fill = 0 < wanting.size <= in_stock.size
  expect tab.is_enabled("Fill with new") == can_fill
  if not can_fill { return }

  tab.click("Fill with new")
  var next = copy model.now
  for i, place in wanting { next.put(in_stock[i], place) }
  model.record(next)
}

fn undo(tab: BrowserTab, edit model: Model) {
  tab.press("ctrl+z")
  model.future.push(replace(edit model.now, model.past.pop() else return))
}

fn redo(tab: BrowserTab, edit model: Model) {
  tab.press("ctrl+shift+z")
  model.past.push(replace(edit model.now, model.future.pop() else return))
}

// The figures and the map are the model's, and so is the ground that the sheet's words lead to.
fn expect_model(tab: BrowserTab, model: Model) {
  found = crew.as_found(pallet: model.now.pallet_count())
  recovered = F64(model.now.output(model.now.ground) - model.now.output(found)) / 1000.0
  handled = model.now.ground.count((serial, place) => found.get(serial) != place)
  expect figures(tab)[..2] == ["{recovered.to_fixed(2)} kW", "{handled}"]
  expect tab.is_disabled("Undo") == model.past.is_empty()
  expect tab.is_disabled("Redo") == model.future.is_empty()
  crew.expect_map(tab, model.now.ground)

  open_sheet(tab)
  expect crew.follow_sheet(tab, pallet: model.now.pallet_count()).last() == model.now.ground
  tab.click("Plan")
}

// With so few panels and places, the steps often meet. Two of the panels are broken.
const busy_panels: List<Text> = ["P002", "P003", "P009", "P010", "P017", "P025", "N01", "N02"]

const busy_places: List<Text> = [
  place_name(1), place_name(2), place_name(8), place_name(9), place_name(16), place_name(24),
  "Stock", "Scrap",
]

fn take_step(tab: BrowserTab, edit model: Model, edit rng: Rng) {
  match rng.below(20) {
    0..=3 => undo(tab, edit model)
    4 | 5 => {
      for _ in 0..3 { undo(tab, edit model) }
      redo(tab, edit model)
    }
    6 => redo(tab, edit model)
    7 => fill(tab, edit model, rng.below(4))
    else => {
      serial = busy_panels[rng.below(busy_panels.size)]

      if not model.now.ground.has(serial) { return }

      // Only the pallet's top panel can be picked up, and the new ones sort first.
      is_on_pallet = serial.starts_with("N") and model.now.ground.get(serial) == "Stock"
      lifted: Text = if is_on_pallet { panels_in(model.now.ground, "Stock")[0] } else { serial }
      put_by_keys(tab, edit model, lifted, busy_places[rng.below(busy_places.size)])
    }
  }
}

test "the sheet leads to the map after every edit, undo and redo of a random session" {
  set_time_limit(180s)
  var rng = random.new(each(1..=3)), model = sample_model()
  tab = open_sample()
  tab.click("Plan")
  for _ in 0..30 {
    take_step(tab, edit model, edit rng)
    expect_model(tab, model)
  }

  tab.reload()
  expect_model(tab, Model { now: model.now })
}

fn mark(tab: BrowserTab, edit model: Model, serial: Str) {
  tab.click("Mark broken or sound")
  tab.click(css("#map [aria-label*=': {serial},']"))

  var next = copy model.now
  if next.broken.has(serial) {
    next.broken.retain(other => other != serial)
  } else {
    next.broken.push(serial)
    if next.ground.get(serial) != crew.as_found().get(serial) { next.ground[serial] = "Scrap" }
  }

  model.record(next)
}

fn rate(tab: BrowserTab, edit model: Model, serial: Str, watts: Int) {
  tab.click("Rate")
  tab.click(css("#map [aria-label*=': {serial},']"))
  enter(tab, "Watts of {serial}", "{watts}")

  var next = copy model.now
  next.ratings[serial] = watts
  model.record(next)
}

fn count_pallet(tab: BrowserTab, edit model: Model, count: Int) {
  enter(tab, "New panels", "{count}")
  places = model.now.ground.values()[192..]
  var spares = count - places.count(place => place != "Stock")
  expect refusals(tab).is_empty() == (spares >= 0)
  if spares < 0 { return }

  // The new panels keep their order, and are labeled afresh.
  var next = copy model.now
  next.ground.retain((serial, _) => serial.starts_with("P"))
  for place in places + List.filled_by(count, _ => "Stock") {
    if place == "Stock" { spares -= 1 }
    if place != "Stock" or spares >= 0 {
      next.ground["N{(next.pallet_count() + 1).zero_pad(2)}"] = place
    }
  }

  model.record(next)
}

fn correct(tab: BrowserTab, edit model: Model, edit rng: Rng) {
  tab.click("Survey")
  serial = busy_panels[rng.below(6)]
  match rng.below(8) {
    0..=2 => mark(tab, edit model, serial)
    3 => rate(tab, edit model, serial, rng.between(1, 999))
    4 => {
      pallet_watts = rng.between(1, 999)
      enter(tab, "Watts of each", "{pallet_watts}")
      model.record(State { ..model.now, pallet_watts })
    }
    else => count_pallet(tab, edit model, [0, 1, 2, 9, 96][rng.below(5)])
  }

  tab.click("Plan")
}

test "the sheet leads to the map after every correction, edit and undo of a random session" {
  set_time_limit(10m)
  var rng = random.new(each(1..=3)), model = sample_model()
  tab = open_sample()
  tab.click("Plan")
  for _ in 0..20 {
    for _ in 0..2 { take_step(tab, edit model, edit rng) }
    expect_model(tab, model)
    correct(tab, edit model, edit rng)
    expect_model(tab, model)
  }

  tab.reload()
  expect_model(tab, Model { now: model.now })
}

test "undo goes back 500 steps and no further, and redo comes all the way forward" {
  set_time_limit(10m)
  var model = sample_model()
  tab = open_sample()

  // P017 swaps its way round seven positions, so a map only comes back after 42 steps.
  for step in 1..=502 {
    put_by_keys(tab, edit model, "P017", place_name(16 + step % 7))
  }

  model.past.remove_range(0, 2)

  for _ in 0..499 { undo(tab, edit model) }
  expect_model(tab, model)
  for _ in 0..2 { undo(tab, edit model) }
  expect_model(tab, model)
  expect model.now.ground.get("P017") == "Row 1, pos 19"

  for _ in 0..500 { redo(tab, edit model) }
  expect_model(tab, model)
}
