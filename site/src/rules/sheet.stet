// The crew's move sheet. It's worked out from the map alone, and not from the edits that led to it,
// so an undone or roundabout edit leaves no trace here.
import ./block { Place, Slot, StringId }
import ./layout { Layout }
import ./panels { PanelId, home_of, most_panels }
import ./rings { waits_on }
import ./sheet_order
import ./walking

// No panel is lifted more than twice, so no sheet is longer than this.
pub const most_moves = 2 * most_panels

pub data Move { panel: PanelId, from: Place, to: Place }

pub table Job | label: Str {
  scrap       | "Scrap"
  set_aside   | "Set aside"
  relocate    | "Relocate"
  fit_new     | "Fit new"
}

pub fn Move.job(self) -> Job {
  match @to {
    :scrap => :scrap
    :stock => :set_aside
    :rack(_) => if panels.is_new(@panel) { :fit_new } else { :relocate }
  }
}

// A line belongs to the position that it fills, or else to the one that it clears.
pub fn Move.slot(self) -> Slot? { @to.slot() else @from.slot() }

pub fn Move.string(self) -> StringId? { block.string_of(try @slot()) }

pub fn Move.meters(self) -> Int { walking.meters(@from, @to) }

// Where a panel is once the crew has made these moves.
spec fn place_after(moves: [Move], panel: PanelId) -> Place {
  last = moves.last() else return home_of(panel)
  if last.panel == panel { last.to } else { place_after(moves[..moves.size - 1], panel) }
}

// Whether these moves leave every panel where this layout has it.
pub spec fn leads_to(moves: [Move], ground: Layout) -> Bool {
  every panel in 0..ground.places.size { place_after(moves, panel) == ground.places[panel] }
}

// Whether each move, in its turn, finds its panel where it says, and finds no panel in its way.
pub spec fn can_be_followed(moves: [Move]) -> Bool {
  last = moves.last() else return true
  earlier = moves[..moves.size - 1]
  is_vacant = every panel in 0..most_panels { place_after(earlier, panel) != last.to }

  can_be_followed(earlier)
    and place_after(earlier, last.panel) == last.from
    and (last.to is not :rack(_) or is_vacant)
}

pub proof fn can_be_followed_part_way(moves: [Move], made: Int) {
  require can_be_followed(moves), 0 <= made <= moves.size
  claim can_be_followed(moves[..made])

  if made < moves.size { can_be_followed_part_way(moves[..moves.size - 1], made) }
}

pub spec fn lifts(moves: [Move], panel: Int) -> Bool {
  any move in moves { move.panel == panel }
}

spec fn times_lifted(moves: [Move], panel: Int) -> Int { moves.count(move => move.panel == panel) }

spec fn Move.is_detour(self, drawn: Layout) -> Bool { @to != drawn.places.get(@panel) }

// Whether each detour breaks a ring, and one that no earlier detour has broken.
spec fn has_one_detour_a_ring(moves: [Move], drawn: Layout) -> Bool {
  every i, move in moves {
    if move.is_detour(drawn) {
      waits_on(drawn, move.panel, move.panel) and every earlier in 0..i {
        not (moves[earlier].is_detour(drawn) and waits_on(drawn, move.panel, moves[earlier].panel))
      }
    }
  }
}

pub fn moves_for(drawn: Layout) -> List<Move> {
  claim terminates
  claim never panics
  claim can_be_followed(result)
  claim leads_to(result, drawn)
  claim every move in result { move.panel < drawn.places.size }

  // The crew lifts just the panels that have to move, and never scraps one that's still wanted.
  claim every panel in 0..drawn.places.size {
    lifts(result, panel) == (drawn.places[panel] != home_of(panel))
  }

  claim every move in result {
    if move.to == :scrap { drawn.places[move.panel] == :scrap }
  }

  // A panel goes straight to its last place, or else straight to stock, to wait for a position.
  claim every move in result {
    if move.is_detour(drawn) {
      move.from == home_of(move.panel)
        and move.to == :stock
        and drawn.places[move.panel] is :rack(_)
    }
  }

  // No move is idle, and a panel that has arrived is left alone.
  claim every move in result {
    move.from != move.to and move.from != drawn.places[move.panel]
  }

  claim every panel in 0..drawn.places.size { times_lifted(result, panel) <= 2 }
  claim result.size <= most_moves
  claim has_one_detour_a_ring(result, drawn)

  var ground = Layout.as_found(drawn.places.size), moves = List<Move>()
  var waiting = sheet_order.by_string(needed_moves(drawn))
  while not waiting.is_empty() {
    // The order gives way to safety, so a line waits until its position is clear.
    next = waiting.find_where(move => move.is_ready(ground)) else panic("every ring is broken")
    move = waiting.remove(next)
    ground.move(move.panel, move.to)
    moves.push(move)
  }

  moves
}

fn Move.is_ready(self, ground: Layout) -> Bool {
  ground.places[@panel] == @from and ground.has_room(@to)
}

// The sheet's moves, in the order of their panels.
fn needed_moves(drawn: Layout) -> List<Move> {
  var moves = List<Move>()
  for panel, to in drawn.places {
    from = home_of(panel)
    if from == to { continue }

    if rings.starts_ring(drawn, panel) {
      moves.push(Move { panel, from, to: :stock })
      moves.push(Move { panel, from: :stock, to })
    } else {
      moves.push(Move { panel, from, to })
    }
  }

  moves
}
