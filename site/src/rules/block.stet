// The shape of the block, and the places where a panel can be.
import json { Json }

pub const row_count = 8
pub const strings_per_row = 3
pub const string_length = 8
pub const row_length = strings_per_row * string_length
pub const string_count = row_count * strings_per_row
pub const slot_count = row_count * row_length

// A position on a rack. Slots count from 0, along each row in turn.
pub type Slot = Int where 0 <= it < slot_count

// Strings count from 0 in the same order, and each is wired through neighboring slots.
pub type StringId = Int where 0 <= it < string_count

pub const strings = List.filled_by(string_count, string => StringId(string))

pub type Place = rack(Slot) | stock | scrap
pub Place is Json

pub fn row_of(slot: Slot) -> Int { slot / row_length }

pub fn column_of(slot: Slot) -> Int { slot % row_length }

pub fn string_of(slot: Slot) -> StringId { slot / string_length }

pub fn first_slot(string: StringId) -> Slot { string * string_length }

pub fn slots_of(string: StringId) -> List<Slot> {
  claim result.size == string_length
  claim every i, slot in result {
    slot == string * string_length + i and string_of(slot) == string
  }

  List.filled_by(string_length, i => Slot(first_slot(string) + i))
}

// A string is named by its row and a letter, so "3B" is the middle of the third row.
pub fn string_name(string: StringId) -> Text {
  letters = ["A", "B", "C"]
  "{string / strings_per_row + 1}{letters[string % strings_per_row]}"
}

pub fn Place.slot(self) -> Slot? {
  if self is :rack(slot) { slot } else { none }
}

pub fn Place.string(self) -> StringId? { string_of(try @slot()) }

// The crew counts rows and positions from 1.
pub fn Place.label(self) -> Text {
  match self {
    :rack(slot) => "Row {row_of(slot) + 1}, pos {column_of(slot) + 1}"
    :stock => "Stock"
    :scrap => "Scrap"
  }
}

expect Place.rack(0).label() == "Row 1, pos 1"
expect Place.rack(47).label() == "Row 2, pos 24"
expect Place.rack(48).label() == "Row 3, pos 1"
expect string_name(string_of(56)) == "3B" and string_name(string_of(191)) == "8C"
expect slots_of(1) == [8, 9, 10, 11, 12, 13, 14, 15]
