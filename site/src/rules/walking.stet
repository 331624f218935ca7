// How far a panel is carried. Nobody can walk through a rack, so the crew goes along a row to an
// aisle, and along that to another row. There's an aisle at each end of each string.
import ./block { Place, row_count, string_length, strings_per_row }

// A panel and an aisle each take up a meter of a row.
pub const row_spacing = 5
pub const aisle_spacing = string_length + 1

pub const aisles = List.filled_by(strings_per_row + 1, aisle => aisle * aisle_spacing)

// The stock and the scrap are in a yard, where a further row would be.
const yard_south = row_count * row_spacing

// A spot on the ground, in meters from the west end of the first row.
pub data Spot { east: Int, south: Int }

pub fn spot_of(place: Place) -> Spot {
  match place {
    :rack(slot) => {
      column = block.column_of(slot)
      Spot { east: 1 + column + column / string_length, south: block.row_of(slot) * row_spacing }
    }
    :stock => Spot { east: aisle_spacing, south: yard_south }
    :scrap => Spot { east: 2 * aisle_spacing, south: yard_south }
  }
}

// The corners of the shortest walk, including both of its ends.
pub fn route(from: Place, to: Place) -> List<Spot> {
  (start, end) = (spot_of(from), spot_of(to))
  if start.south == end.south { return [start, end] }

  east = aisles.min_by(aisle => (start.east - aisle).abs() + (end.east - aisle).abs())
    else panic("the block has aisles")
  [start, Spot { east, south: start.south }, Spot { east, south: end.south }, end]
}

pub fn meters(from: Place, to: Place) -> Int {
  corners = route(from, to)
  var total = 0
  for i in 1..corners.size {
    (a, b) = (corners[i - 1], corners[i])
    total += (a.east - b.east).abs() + (a.south - b.south).abs()
  }

  total
}
