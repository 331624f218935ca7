// Where things go on the map, in the units of its viewBox. The rows are drawn closer together than
// they really are.
import ./block { Place, Slot, StringId, string_length }
import ./walking { Spot }

pub const width = 940
pub const height = 566
pub const panel_width = 30
pub const panel_height = 36

const west_edge = 48
const first_row = 66
const units_per_meter_east = 32
const units_per_meter_south = 13

pub const string_width = string_length * units_per_meter_east

pub data Point { x: Int, y: Int }

pub fn point_of(spot: Spot) -> Point {
  Point {
    x: west_edge + spot.east * units_per_meter_east,
    y: min(first_row + spot.south * units_per_meter_south, height),
  }
}

pub fn center_of(place: Place) -> Point { point_of(walking.spot_of(place)) }

// The top left corner of a string's panels.
pub fn corner_of(string: StringId) -> Point {
  first = center_of(:rack(block.first_slot(string)))
  Point { x: first.x - units_per_meter_east / 2, y: first.y - panel_height / 2 }
}

// The corners of a walk. It keeps to the lane in front of each row, so that it hides no rating.
pub fn walk(from: Place, to: Place) -> List<Point> {
  lanes = walking.route(from, to).map(spot => {
    center = point_of(spot)
    Point { ..center, y: min(center.y + panel_height / 2 + 8, height - 11) }
  })

  [front_of(from)] + lanes + [front_of(to)]
}

fn front_of(place: Place) -> Point {
  center = center_of(place)
  Point { ..center, y: min(center.y + 11, height - 2) }
}

// An SVG path from the top of one position to the corner of another, which bows northward.
pub fn arc(from: Place, to: Place) -> Text {
  (start, end) = (center_of(from), center_of(to))
  bow = Point { x: (start.x + end.x) / 2 - 20, y: (start.y + end.y) / 2 - 50 }
  "M{start.x} {start.y - 14}Q{bow.x} {bow.y} {end.x - 11} {end.y - 14}"
}

// The position at a point, allowing a little slack above and below each panel.
pub fn slot_at(x: F64, y: F64) -> Slot? {
  for slot in 0..block.slot_count {
    center = center_of(:rack(slot))
    is_in_column = (x - F64(center.x)).abs() <= F64(units_per_meter_east / 2)
    if is_in_column and (y - F64(center.y)).abs() <= F64(panel_height / 2 + 8) { return slot }
  }

  none
}

test "each position is found where it's drawn" {
  for slot in 0..block.slot_count {
    center = center_of(:rack(slot))
    expect slot_at(F64(center.x - 15), F64(center.y + 18)) == slot
    expect slot_at(F64(center.x + 15), F64(center.y - 18)) == slot
  }
}
