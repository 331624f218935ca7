// Where every panel is.
import json { Json }
import ./block { Place, Slot, slot_count }
import ./panels { PanelCount, PanelId, home_of, most_panels }

// There's one entry for each panel, so none can be lost or be in two places at once.
pub type Layout { pub readonly places: List<Place> } where slot_count <= places.size <= most_panels
  // No two panels share a position on a rack.
  claim every a in 0..@places.size {
    every b in 0..@places.size {
      if @places[a] is :rack(_) and @places[a] == @places[b] { a == b }
    }
  }

pub Layout is Json

// The block as the storm left it, with the pallet in stock.
pub fn Layout.as_found(count: PanelCount) -> Layout {
  claim result.places.size == count
  claim every panel in 0..count { result.places[panel] == home_of(panel) }

  Layout { places: List.filled_by(count, panel => home_of(panel)) }
}

pub fn Layout.panel_at(self, slot: Slot) -> PanelId? {
  claim every panel in 0..@places.size {
    (result == some(panel)) == (@places[panel] == :rack(slot))
  }

  PanelId(try @places.find_where(place => place is :rack(other) and other == slot))
}

pub fn Layout.panels_in(self, place: Place) -> List<PanelId> {
  claim every panel: PanelId { result.has(panel) == (@places.get(panel) == place) }
  claim result.all_distinct(panel => panel)

  var found = List<PanelId>()
  for panel in 0..@places.size {
    if @places[panel] == place { found.push(panel) }
  }

  found
}

// Stock and scrap always have room.
pub fn Layout.has_room(self, place: Place) -> Bool {
  claim result == (place is not :rack(_) or not @places.has(place))

  if place is :rack(slot) { @panel_at(slot) is none } else { true }
}

pub fn Layout.move(edit self, panel: PanelId, to: Place) {
  require panel < @places.size
  claim @places.size == old @places.size
  claim @places[panel] == to
  claim every other in 0..@places.size { other == panel or @places[other] == old @places[other] }

  if not @has_room(to) { panic("a position has to be cleared before it's filled") }
  @places[panel] = to
}

pub fn Layout.swap(edit self, a: PanelId, b: PanelId) {
  require a < @places.size, b < @places.size
  claim @places.size == old @places.size
  claim @places[a] == old @places[b] and @places[b] == old @places[a]
  claim every other in 0..@places.size {
    other == a or other == b or @places[other] == old @places[other]
  }

  @places.swap(a, b)
}

// How many new panels are on racks and in scrap.
pub fn Layout.new_in_use(self) -> Int { @places[slot_count..].count(place => place != :stock) }

// Adds new panels to the stock, or takes away the last that are there, until there are this many
// panels. Those that are left keep their order, so their ids close up.
pub fn Layout.resize(edit self, count: PanelCount) {
  require count >= slot_count + @new_in_use()
  claim @places.size == count
  claim every panel in 0..slot_count { @places[panel] == old @places[panel] }
  claim @new_in_use() == (old self).new_in_use()
  claim every slot: Slot { @has_new_at(slot) == (old self).has_new_at(slot) }

  while @places.size < count { @places.push(:stock) }
  while @places.size > count {
    prove @places[slot_count..].count(place => place != :stock) < @places[slot_count..].size
    spare = @places[slot_count..].find_last_where(place => place == :stock)
      else panic("the rest of the pallet is in stock")
    @places.remove(slot_count + spare)
  }
}

pub spec fn Layout.has_new_at(self, slot: Slot) -> Bool {
  @panel_at(slot) is some(panel) and panel >= slot_count
}
