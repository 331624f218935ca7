// A crew that knows only the words on the page. It shares no code with the rules.
import test_tabs { BrowserTab, css }
import ./helpers { tally }
import ./sheet_reader { shown_lines }

// Where each panel is, such as "Row 1, pos 3" for "P003", or "Stock" for "N01".
pub type Ground = Map<Text, Text>

pub fn place_name(slot: Int) -> Text { "Row {slot / 24 + 1}, pos {slot % 24 + 1}" }

pub fn as_found(pallet: Int = 32) -> Ground {
  var ground = Map<Text, Text>()
  for slot in 0..192 { ground["P{(slot + 1).zero_pad(3)}"] = place_name(slot) }
  for number in 1..=pallet { ground["N{number.zero_pad(2)}"] = "Stock" }
  ground
}

// Follows the sheet that's open, and gives the ground at the start and after each line. The test
// fails if a line doesn't find its panel, or sends it to an occupied position.
pub fn follow_sheet(tab: BrowserTab, pallet: Int = 32) -> List<Ground> {
  var ground = as_found(pallet: pallet)
  var grounds: List<Ground> = [ground]
  for line in shown_lines(tab) {
    expect line.number == "{grounds.size}" and ground.get(line.serial()) == line.from
    expect line.to is "Stock" | "Scrap" or not ground.values().has(line.to)
    ground[line.serial()] = line.to
    grounds.push(ground)
  }

  grounds
}

// The sheet has to be open.
pub fn expect_sheet_leads_to_map(tab: BrowserTab) {
  expect_map(tab, follow_sheet(tab).last() else panic("there's always a start"))
}

// Reads back every position, the stock and the scrap.
pub fn expect_map(tab: BrowserTab, ground: Ground) {
  var serial_at = Map<Text, Text>()
  for serial, place in ground { serial_at[place] = serial }
  labels = List.filled_by(192, slot => {
    held = serial_at.get(place_name(slot)) else "gap"
    "#slot-{slot}[aria-label^='{place_name(slot)}: {held}']"
  })

  // Asking the browser about a row at a time keeps a long session quick.
  for row in labels.chunks(24) { expect tab.count(css(row.join(", "))) == 24 }

  // The pallet only shows its top panel.
  (stock, scrap) = (panels_in(ground, "Stock"), panels_in(ground, "Scrap"))
  top = stock.first_where(serial => serial.starts_with("N"))
  expect pile(tab, "stock") == stock.filter(serial => serial == top or serial.starts_with("P"))
  expect pile(tab, "scrap") == scrap
  expect tally(tab) == ["{ground.size - stock.size - scrap.size}", "{stock.size}", "{scrap.size}"]
}

pub fn panels_in(ground: Ground, place: Str) -> List<Text> {
  ground.keys().filter(serial => ground.get(serial) == place).sorted()
}

fn pile(tab: BrowserTab, bay: Str) -> List<Text> {
  var serials = List<Text>()
  for loose in ["#{bay} .pallet > button", "#{bay} .pile > button"] {
    for number in 1..=tab.count(css(loose)) {
      name = tab.name_of(css("{loose}:nth-of-type({number})"))
      serials.push(name.cut(',').0.cut(' ').1 else panic("the panel is mislabeled"))
    }
  }

  serials.sorted()
}
