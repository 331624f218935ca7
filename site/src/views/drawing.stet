// Where things go on the map, in the units of its viewBox. The rows are drawn closer together than
// they really are.
import ../rules/block { Place, StringId, string_length }
import ../rules/walking { Spot }

pub const width = 940
pub const height = 566
pub const panel_width = 30
pub const panel_height = 36

const west_edge = 48
const first_row = 66
const units_per_meter_east = 32
const units_per_meter_south = 13

pub const string_width = string_length * units_per_meter_east

pub data Point { x: Int, y: Int }

pub fn point_of(spot: Spot) -> Point {
  Point {
    x: west_edge + spot.east * units_per_meter_east,
    y: min(first_row + spot.south * units_per_meter_south, height),
  }
}

pub fn center_of(place: Place) -> Point { point_of(walking.spot_of(place)) }

// The top left corner of a string's panels.
pub fn corner_of(string: StringId) -> Point {
  first = center_of(:rack(block.first_slot(string)))
  Point { x: first.x - units_per_meter_east / 2, y: first.y - panel_height / 2 }
}
