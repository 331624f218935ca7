// The crew's move sheet. It's worked out from the map alone, and not from the edits that led to it,
// so an undone or roundabout edit leaves no trace here.
import ./block { Place, Slot, StringId, slot_count }
import ./layout { Layout }
import ./panels { PanelId, home_of, most_panels }
import ./rings { waits_on }
import ./walking

// No panel is lifted more than twice, so no sheet is longer than this.
pub const most_moves = 2 * most_panels

pub data Move { panel: PanelId, from: Place, to: Place }

// The crew does these in order, as far as there's room to.
pub table Job | label: Str {
  scrap       | "Scrap"
  set_aside   | "Set aside"
  relocate    | "Relocate"
  fit_new     | "Fit new"
}

pub fn Move.job(self) -> Job {
  match @to {
    :scrap => :scrap
    :stock => :set_aside
    :rack(_) => if panels.is_new(@panel) { :fit_new } else { :relocate }
  }
}

// A line belongs to the position that it fills, or else to the one that it clears.
pub fn Move.slot(self) -> Slot? { @to.slot() else @from.slot() }

pub fn Move.string(self) -> StringId? { block.string_of(try @slot()) }

pub fn Move.meters(self) -> Int { walking.meters(@from, @to) }

// Where a panel is once the crew has made these moves.
spec fn place_after(moves: [Move], panel: PanelId) -> Place {
  last = moves.last() else return home_of(panel)
  if last.panel == panel { last.to } else { place_after(moves[..moves.size - 1], panel) }
}

// Whether these moves leave every panel where this layout has it.
pub spec fn leads_to(moves: [Move], ground: Layout) -> Bool {
  every panel in 0..ground.places.size { place_after(moves, panel) == ground.places[panel] }
}

// Whether each move, in its turn, finds its panel where it says, and finds no panel in its way.
pub spec fn can_be_followed(moves: [Move]) -> Bool {
  last = moves.last() else return true
  earlier = moves[..moves.size - 1]
  is_vacant = every panel in 0..most_panels { place_after(earlier, panel) != last.to }

  can_be_followed(earlier)
    and place_after(earlier, last.panel) == last.from
    and (last.to is not :rack(_) or is_vacant)
}

pub proof fn can_be_followed_part_way(moves: [Move], made: Int) {
  require can_be_followed(moves), 0 <= made <= moves.size
  claim can_be_followed(moves[..made])

  if made < moves.size { can_be_followed_part_way(moves[..moves.size - 1], made) }
}

pub spec fn lifts(moves: [Move], panel: Int) -> Bool {
  any move in moves { move.panel == panel }
}

spec fn times_lifted(moves: [Move], panel: Int) -> Int { moves.count(move => move.panel == panel) }

spec fn Move.is_detour(self, drawn: Layout) -> Bool { @to != drawn.places.get(@panel) }

// Whether each detour breaks a ring, and one that no earlier detour has broken.
spec fn has_one_detour_a_ring(moves: [Move], drawn: Layout) -> Bool {
  every i, move in moves {
    if move.is_detour(drawn) {
      waits_on(drawn, move.panel, move.panel) and every earlier in 0..i {
        not (moves[earlier].is_detour(drawn) and waits_on(drawn, move.panel, moves[earlier].panel))
      }
    }
  }
}

pub fn moves_for(drawn: Layout) -> List<Move> {
  claim terminates
  claim never panics
  claim can_be_followed(result)
  claim leads_to(result, drawn)
  claim every move in result { move.panel < drawn.places.size }

  // The crew lifts just the panels that have to move, and never scraps one that's still wanted.
  claim every panel in 0..drawn.places.size {
    lifts(result, panel) == (drawn.places[panel] != home_of(panel))
  }

  claim every move in result {
    if move.to == :scrap { drawn.places[move.panel] == :scrap }
  }

  // A panel goes straight to its last place, or else straight to stock, to wait for a position.
  claim every move in result {
    if move.is_detour(drawn) {
      move.from == home_of(move.panel)
        and move.to == :stock
        and drawn.places[move.panel] is :rack(_)
    }
  }

  // No move is idle, and a panel that has arrived is left alone.
  claim every move in result {
    move.from != move.to and move.from != drawn.places[move.panel]
  }

  claim every panel in 0..drawn.places.size { times_lifted(result, panel) <= 2 }
  claim result.size <= most_moves
  claim has_one_detour_a_ring(result, drawn)

  var ground = Layout.as_found(drawn.places.size), moves = List<Move>()
  loop {
    // The moves so far can be followed, and `ground` is where they leave the panels.
    invariant can_be_followed(moves)
    invariant ground.places.size == drawn.places.size
    invariant every made in moves { made.panel < drawn.places.size }
    invariant leads_to(moves, ground)
    invariant every panel in 0..drawn.places.size {
      if drawn.places[panel] == home_of(panel) { ground.places[panel] == home_of(panel) }
    }

    // Each panel has yet to move, is waiting in stock or has arrived.
    invariant every panel in 0..drawn.places.size {
      now = ground.places[panel]
      now == home_of(panel) or now == :stock or now == drawn.places[panel]
    }

    invariant every panel in 0..drawn.places.size {
      lifts(moves, panel) or ground.places[panel] == home_of(panel)
    }

    invariant every made in moves { drawn.places[made.panel] != home_of(made.panel) }

    // A ring that's been broken can't jam again, since a lifted panel never goes back.
    invariant has_one_detour_a_ring(moves, drawn)
    invariant every made in moves { not rings.is_yet_to_leave(ground, drawn, made.panel) }

    // Each move uses up a lift.
    invariant every panel in 0..drawn.places.size {
      times_lifted(moves, panel) + lifts_left(ground, drawn, panel) <= 2
    }

    invariant moves.size
        + range_list(0, drawn.places.size).sum(panel => lifts_left(ground, drawn, panel))
      <= most_moves
    decreases range_list(0, drawn.places.size).sum(panel => lifts_left(ground, drawn, panel))

    move = next_move(ground, drawn) else return moves
    prove if move.is_detour(drawn) { rings.is_jammed(ground, drawn) }
    prove if move.is_detour(drawn) {
      waits_on(drawn, move.panel, move.panel)
        and every made in moves { not waits_on(drawn, move.panel, made.panel) }
    } by {
      rings.jam_is_made_of_rings(ground, drawn, move.panel)
    }

    ground.move(move.panel, move.to)
    moves.push(move)
  }
}

// The most times that a panel may yet be lifted.
spec fn lifts_left(ground: Layout, drawn: Layout, panel: Int) -> Int {
  now = ground.places.get(panel)
  if now == drawn.places.get(panel) { 0 } else if now is some(:rack(_)) { 2 } else { 1 }
}

// The first move that has room, or none once the ground matches the map.
fn next_move(ground: Layout, drawn: Layout) -> Move? {
  require ground.places.size == drawn.places.size
  claim if result is some(move) {
    move.panel < drawn.places.size
      and move.from == ground.places[move.panel]
      and ground.has_room(move.to)
      and move.from != drawn.places[move.panel]
      and (move.to == drawn.places[move.panel] or (move.from is :rack(_) and move.to == :stock))
  } else {
    every panel in 0..drawn.places.size { ground.places[panel] == drawn.places[panel] }
  }

  // A detour is the last resort.
  claim if result is some(move) and move.is_detour(drawn) {
    every panel in 0..drawn.places.size {
      ground.places[panel] == drawn.places[panel] or not ground.has_room(drawn.places[panel])
    }
  }

  var best: Move? = none, blocked: Move? = none
  for panel in 0..drawn.places.size {
    // Until there's a move to make, the only panels out of place are waiting off the racks.
    invariant every seen in 0..panel {
      if best is none and blocked is none and ground.places[seen] != drawn.places[seen] {
        ground.places[seen] is not :rack(_)
          and drawn.places[seen] is :rack(_)
          and ground.places.has(drawn.places[seen])
      }
    }

    invariant every seen in 0..panel {
      if best is none and ground.places[seen] != drawn.places[seen] {
        not ground.has_room(drawn.places[seen])
      }
    }

    move = Move { panel, from: ground.places[panel], to: drawn.places[panel] }
    if move.from == move.to { continue }
    if best is some(other) and other.rank() <= move.rank() { continue }

    if ground.has_room(move.to) {
      best = move
    } else if blocked is none and move.from is :rack(_) {
      blocked = move
    }
  }

  // If none can go, they're waiting on each other in a ring, so one of them waits in stock.
  best else Move { ..try blocked, to: :stock }
}

// Each job is done in order of the position that it fills, or else of the panel that it clears.
fn Move.rank(self) -> Int { Int(@job()) * slot_count + (@to.slot() else 0) }
