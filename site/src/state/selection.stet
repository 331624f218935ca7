// The position that's selected on the map.
import ../rules/block { Slot, row_count, row_length }

pub var slot: Slot? = none

pub live string = @slot.map(block.string_of)

pub fn clear() { @slot = none }

pub fn focus(chosen: Slot) {
  @slot = chosen
  Window.focus("slot-{chosen}")
}

// Where an arrow key leads, which stops at the edge of the block. Any other key gives none.
pub fn neighbor(from: Slot, key: Str) -> Slot? {
  (east, south) = match key {
    "ArrowLeft" => (-1, 0)
    "ArrowRight" => (1, 0)
    "ArrowUp" => (0, -1)
    "ArrowDown" => (0, 1)
    else => return none
  }

  row = (block.row_of(from) + south).clamp(0, row_count - 1)
  column = (block.column_of(from) + east).clamp(0, row_length - 1)
  Slot(row * row_length + column)
}
