// Panels that wait on each other in a ring, as in a swap.
import ./layout { Layout }
import ./panels { PanelId }

// Whether a panel that has to move is the lowest of a ring, which is the one that waits in stock.
pub fn starts_ring(drawn: Layout, panel: PanelId) -> Bool {
  var ahead = panel
  for _ in 0..drawn.places.size {
    ahead = drawn.places[ahead].slot() else return false
    if ahead <= panel { return ahead == panel }
  }

  false
}

// The panel that was found in the position where this one is drawn.
spec fn in_the_way_of(drawn: Layout, panel: PanelId) -> PanelId? {
  if drawn.places.get(panel) is some(:rack(slot)) { slot } else { none }
}

// The panel that's in the way of the one that's in the way, and so on, for this many steps.
spec fn ahead_of(drawn: Layout, panel: PanelId, steps: Int) -> PanelId? {
  if steps <= 0 { return panel }
  in_the_way_of(drawn, try ahead_of(drawn, panel, steps - 1))
}

// A panel that has to move and waits on itself is in a ring, with all the others that it waits on.
pub spec fn waits_on(drawn: Layout, panel: PanelId, other: PanelId) -> Bool {
  any steps in 1..=drawn.places.size { ahead_of(drawn, panel, steps) == other }
}

// Whether a panel has to move, and is still on the rack where it was found.
pub spec fn is_yet_to_leave(ground: Layout, drawn: Layout, panel: PanelId) -> Bool {
  ground.places.get(panel) is some(:rack(slot))
    and slot == panel
    and drawn.places[panel] != :rack(slot)
}

// Whether each panel that's out of place is held up by one that's yet to leave.
pub spec fn is_jammed(ground: Layout, drawn: Layout) -> Bool {
  every panel in 0..drawn.places.size {
    if ground.places.get(panel) != drawn.places[panel] {
      in_the_way_of(drawn, panel) is some(other) and is_yet_to_leave(ground, drawn, other)
    }
  }
}

// In a jam, each panel that's out of place is in a ring, of which none has been lifted yet.
pub proof fn jam_is_made_of_rings(ground: Layout, drawn: Layout, panel: PanelId) {
  require ground.places.size == drawn.places.size, panel < drawn.places.size
  require is_jammed(ground, drawn), ground.places[panel] != drawn.places[panel]
  claim waits_on(drawn, panel, panel)
  claim every other in 0..drawn.places.size {
    if waits_on(drawn, panel, other) { is_yet_to_leave(ground, drawn, other) }
  }

  // The queue ahead of this panel never ends.
  prove every steps in 1..=drawn.places.size {
    ahead_of(drawn, panel, steps) is some(other) and is_yet_to_leave(ground, drawn, other)
  }

  // If the queue never came back to this panel, it would have more panels in it than there are.
  if not waits_on(drawn, panel, panel) {
    prove every far in 0..=drawn.places.size {
      every near in 0..far { ahead_of(drawn, panel, near) != ahead_of(drawn, panel, far) }
    } by {
      first_repeat_is_the_start(drawn, panel, near, far)
    }

    pigeonhole_in_range(
      range_list(0, drawn.places.size + 1),
      steps => ahead_of(drawn, panel, steps) else 0,
      0,
      drawn.places.size,
    )
  }
}

// No two panels are drawn in one position, so a queue can't join itself part way along.
proof fn first_repeat_is_the_start(drawn: Layout, panel: PanelId, near: Int, far: Int) {
  require 0 <= near < far
  claim if ahead_of(drawn, panel, near) is some(other) and ahead_of(drawn, panel, far) == other {
    ahead_of(drawn, panel, far - near) == panel
  }

  if near > 0 { first_repeat_is_the_start(drawn, panel, near - 1, far - 1) }
}
