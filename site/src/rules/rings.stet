// Panels that wait on each other in a ring, as in a swap.
import ./block { slot_count }
import ./layout { Layout }
import ./panels { PanelId }

// Whether a panel that has to move is the lowest of a ring, which is the one that waits in stock.
pub fn starts_ring(drawn: Layout, panel: PanelId) -> Bool {
  require panel < drawn.places.size
  claim result == is_lowest_of_ring(drawn, panel)

  var ahead = panel
  for steps in 0..drawn.places.size {
    invariant ahead_of(drawn, panel, steps) == ahead
    invariant every near in 1..=steps {
      ahead_of(drawn, panel, near) is some(other) and other > panel
    }

    prove every far in steps + 1..=drawn.places.size {
      if ahead_of(drawn, panel, steps + 1) is none { ahead_of(drawn, panel, far) is none }
    }

    ahead = drawn.places[ahead].slot() else return false
    prove every far in 1..=drawn.places.size {
      if ahead == panel {
        ahead_of(drawn, panel, far) is some(other) and other >= panel
      }
    } by {
      queue_repeats(drawn, panel, steps + 1, far)
    }

    prove waits_on(drawn, panel, ahead)
    if ahead <= panel { return ahead == panel }
  }

  false
}

// The panel that was found in the position where this one is drawn.
spec fn in_the_way_of(drawn: Layout, panel: PanelId) -> PanelId? {
  if drawn.places.get(panel) is some(:rack(slot)) { slot } else { none }
}

// The panel that's in the way of the one that's in the way, and so on, for this many steps.
spec fn ahead_of(drawn: Layout, panel: PanelId, steps: Int) -> PanelId? {
  if steps <= 0 { return panel }
  in_the_way_of(drawn, try ahead_of(drawn, panel, steps - 1))
}

// A panel that has to move and waits on itself is in a ring, with all the others that it waits on.
pub spec fn waits_on(drawn: Layout, panel: PanelId, other: PanelId) -> Bool {
  any steps in 1..=drawn.places.size { ahead_of(drawn, panel, steps) == other }
}

pub spec fn is_lowest_of_ring(drawn: Layout, panel: PanelId) -> Bool {
  waits_on(drawn, panel, panel) and every other in 0..panel { not waits_on(drawn, panel, other) }
}

// Whether a panel has to move, and is still on the rack where it was found.
pub spec fn is_yet_to_leave(ground: Layout, drawn: Layout, panel: PanelId) -> Bool {
  ground.places.get(panel) is some(:rack(slot))
    and slot == panel
    and drawn.places[panel] != :rack(slot)
}

// Whether each panel that's out of place is held up by one that's yet to leave.
pub spec fn is_jammed(ground: Layout, drawn: Layout) -> Bool {
  every panel in 0..drawn.places.size {
    if ground.places.get(panel) != drawn.places[panel] {
      in_the_way_of(drawn, panel) is some(other) and is_yet_to_leave(ground, drawn, other)
    }
  }
}

// In a jam, each panel that's out of place is in a ring, of which none has been lifted yet.
pub proof fn jam_is_made_of_rings(ground: Layout, drawn: Layout, panel: PanelId) {
  require ground.places.size == drawn.places.size, panel < drawn.places.size
  require is_jammed(ground, drawn), ground.places[panel] != drawn.places[panel]
  claim waits_on(drawn, panel, panel)
  claim every other in 0..drawn.places.size {
    if waits_on(drawn, panel, other) { is_yet_to_leave(ground, drawn, other) }
  }

  // The queue ahead of this panel never ends.
  prove every steps in 1..=drawn.places.size {
    ahead_of(drawn, panel, steps) is some(other) and is_yet_to_leave(ground, drawn, other)
  }

  // If the queue never came back to this panel, it would have more panels in it than there are.
  if not waits_on(drawn, panel, panel) {
    prove every far in 0..=drawn.places.size {
      every near in 0..far { ahead_of(drawn, panel, near) != ahead_of(drawn, panel, far) }
    } by {
      first_repeat_is_the_start(drawn, panel, near, far)
    }

    pigeonhole_in_range(
      range_list(0, drawn.places.size + 1),
      steps => ahead_of(drawn, panel, steps) else 0,
      0,
      drawn.places.size,
    )
  }
}

// No two panels are drawn in one position, so a queue can't join itself part way along.
proof fn first_repeat_is_the_start(drawn: Layout, panel: PanelId, near: Int, far: Int) {
  require 0 <= near < far
  claim if ahead_of(drawn, panel, near) is some(other) and ahead_of(drawn, panel, far) == other {
    ahead_of(drawn, panel, far - near) == panel
  }

  if near > 0 { first_repeat_is_the_start(drawn, panel, near - 1, far - 1) }
}

// There's no jam unless the lowest panel of some ring is yet to leave.
pub proof fn jam_needs_a_lowest(ground: Layout, drawn: Layout, count: Int) {
  require ground.places.size == drawn.places.size, 0 <= count <= drawn.places.size
  require is_jammed(ground, drawn)
  require every panel in 0..drawn.places.size {
    if is_yet_to_leave(ground, drawn, panel) { not is_lowest_of_ring(drawn, panel) }
  }

  claim every panel in 0..count { not is_yet_to_leave(ground, drawn, panel) }

  if count > 0 {
    jam_needs_a_lowest(ground, drawn, count - 1)
    if is_yet_to_leave(ground, drawn, count - 1) { jam_is_made_of_rings(ground, drawn, count - 1) }
  }
}

// A queue goes on as the queue of any panel that's in it.
proof fn queues_join(drawn: Layout, panel: PanelId, near: Int, further: Int) {
  require near >= 0, further >= 0
  claim if ahead_of(drawn, panel, near) is some(other) {
    ahead_of(drawn, other, further) == ahead_of(drawn, panel, near + further)
  }

  if further > 0 { queues_join(drawn, panel, near, further - 1) }
}

// Once a queue has come back to its start, it has nobody new in it.
proof fn queue_repeats(drawn: Layout, panel: PanelId, length: Int, far: Int) {
  require length > 0, far >= 0
  claim if ahead_of(drawn, panel, length) == panel {
    any near in 0..length { ahead_of(drawn, panel, near) == ahead_of(drawn, panel, far) }
  }

  if far >= length {
    queue_repeats(drawn, panel, length, far - length)
    queues_join(drawn, panel, length, far - length)
  }
}

// Each panel of a ring waits on all the others, so only one of them goes by way of the stock.
pub proof fn ring_has_one_lowest(drawn: Layout, panel: PanelId, other: PanelId) {
  claim if is_lowest_of_ring(drawn, panel)
      and is_lowest_of_ring(drawn, other)
      and waits_on(drawn, panel, other) {
    panel == other
  }

  prove every length in 1..=drawn.places.size {
    every near in 0..length {
      if ahead_of(drawn, panel, length) == panel and ahead_of(drawn, panel, near) == other {
        ahead_of(drawn, other, length - near) == panel
      }
    }
  } by {
    queues_join(drawn, panel, near, length - near)
  }

  prove every length in 1..=drawn.places.size {
    every far in 1..=drawn.places.size {
      if ahead_of(drawn, panel, length) == panel and ahead_of(drawn, panel, far) == other {
        waits_on(drawn, other, panel)
      }
    }
  } by {
    queue_repeats(drawn, panel, length, far)
  }
}

pub proof fn ring_is_on_the_racks(drawn: Layout, panel: PanelId) {
  require waits_on(drawn, panel, panel)
  claim panel < slot_count and drawn.places.get(panel) is some(:rack(_))

  prove every steps in 1..=drawn.places.size {
    if in_the_way_of(drawn, panel) is none { ahead_of(drawn, panel, steps) is none }
  }
}
