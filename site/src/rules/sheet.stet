// The crew's move sheet. It's worked out from the map alone, and not from the edits that led to it,
// so an undone or roundabout edit leaves no trace here.
import ./block { Place, Slot, StringId }
import ./layout { Layout }
import ./panels { PanelId, home_of, most_panels }
import ./rings { waits_on }
import ./sheet_order
import ./walking

// No panel is lifted more than twice, so no sheet is longer than this.
pub const most_moves = 2 * most_panels

pub data Move { panel: PanelId, from: Place, to: Place }

pub table Job | label: Str {
  scrap       | "Scrap"
  set_aside   | "Set aside"
  relocate    | "Relocate"
  fit_new     | "Fit new"
}

pub fn Move.job(self) -> Job {
  match @to {
    :scrap => :scrap
    :stock => :set_aside
    :rack(_) => if panels.is_new(@panel) { :fit_new } else { :relocate }
  }
}

// A line belongs to the position that it fills, or else to the one that it clears.
pub fn Move.slot(self) -> Slot? { @to.slot() else @from.slot() }

pub fn Move.string(self) -> StringId? { block.string_of(try @slot()) }

pub fn Move.meters(self) -> Int { walking.meters(@from, @to) }

// Where a panel is once the crew has made these moves.
spec fn place_after(moves: [Move], panel: PanelId) -> Place {
  last = moves.last() else return home_of(panel)
  if last.panel == panel { last.to } else { place_after(moves[..moves.size - 1], panel) }
}

// Whether these moves leave every panel where this layout has it.
pub spec fn leads_to(moves: [Move], ground: Layout) -> Bool {
  every panel in 0..ground.places.size { place_after(moves, panel) == ground.places[panel] }
}

// Whether each move, in its turn, finds its panel where it says, and finds no panel in its way.
pub spec fn can_be_followed(moves: [Move]) -> Bool {
  last = moves.last() else return true
  earlier = moves[..moves.size - 1]
  is_vacant = every panel in 0..most_panels { place_after(earlier, panel) != last.to }

  can_be_followed(earlier)
    and place_after(earlier, last.panel) == last.from
    and (last.to is not :rack(_) or is_vacant)
}

pub proof fn can_be_followed_part_way(moves: [Move], made: Int) {
  require can_be_followed(moves), 0 <= made <= moves.size
  claim can_be_followed(moves[..made])

  if made < moves.size { can_be_followed_part_way(moves[..moves.size - 1], made) }
}

pub spec fn lifts(moves: [Move], panel: Int) -> Bool {
  any move in moves { move.panel == panel }
}

spec fn times_lifted(moves: [Move], panel: Int) -> Int { moves.count(move => move.panel == panel) }

spec fn Move.is_detour(self, drawn: Layout) -> Bool { @to != drawn.places.get(@panel) }

// Whether each detour breaks a ring, and one that no earlier detour has broken.
spec fn has_one_detour_a_ring(moves: [Move], drawn: Layout) -> Bool {
  every i, move in moves {
    if move.is_detour(drawn) {
      waits_on(drawn, move.panel, move.panel) and every earlier in 0..i {
        not (moves[earlier].is_detour(drawn) and waits_on(drawn, move.panel, moves[earlier].panel))
      }
    }
  }
}

pub fn moves_for(drawn: Layout) -> List<Move> {
  claim terminates
  claim never panics
  claim can_be_followed(result)
  claim leads_to(result, drawn)
  claim every move in result { move.panel < drawn.places.size }

  // The crew lifts just the panels that have to move, and never scraps one that's still wanted.
  claim every panel in 0..drawn.places.size {
    lifts(result, panel) == (drawn.places[panel] != home_of(panel))
  }

  claim every move in result {
    if move.to == :scrap { drawn.places[move.panel] == :scrap }
  }

  // A panel goes straight to its last place, or else straight to stock, to wait for a position.
  claim every move in result {
    if move.is_detour(drawn) {
      move.from == home_of(move.panel)
        and move.to == :stock
        and drawn.places[move.panel] is :rack(_)
    }
  }

  // No move is idle, and a panel that has arrived is left alone.
  claim every move in result {
    move.from != move.to and move.from != drawn.places[move.panel]
  }

  claim every panel in 0..drawn.places.size { times_lifted(result, panel) <= 2 }
  claim result.size <= most_moves
  claim has_one_detour_a_ring(result, drawn)

  // Ordering neither adds a move nor loses one, and it only gives way if it can't be followed.
  claim is_permutation(result, needed_moves(drawn))
  spec wanted = sheet_order.by_string(needed_moves(drawn))
  claim if can_be_followed(wanted) { result == wanted }

  prove every panel in 0..drawn.places.size {
    if rings.is_lowest_of_ring(drawn, panel) {
      home_of(panel) is :rack(_) and drawn.places[panel] is :rack(_)
    }
  } by {
    if rings.is_lowest_of_ring(drawn, panel) { rings.ring_is_on_the_racks(drawn, panel) }
  }

  moves = in_safe_order(sheet_order.by_string(needed_moves(drawn)), drawn)
  prove every panel in 0..drawn.places.size {
    if drawn.places[panel] != home_of(panel) { lifts(moves, panel) }
  } by {
    spec to = if rings.is_lowest_of_ring(drawn, panel) { Place.stock } else { drawn.places[panel] }
    prove if drawn.places[panel] != home_of(panel) {
      moves.has(Move { panel, from: home_of(panel), to })
    }
  }

  prove every a in moves {
    every b in moves {
      if a.is_detour(drawn) and b.is_detour(drawn) and waits_on(drawn, a.panel, b.panel) { a == b }
    }
  } by {
    rings.ring_has_one_lowest(drawn, a.panel, b.panel)
  }

  moves
}

// The wanted order gives way to safety, so a line waits until its position is clear.
fn in_safe_order(wanted: [Move], drawn: Layout) -> List<Move> {
  proved require every move: Move { wanted.has(move) == move.is_needed(drawn) }
  proved require wanted.all_distinct(move => move)
  claim terminates
  claim never panics
  claim can_be_followed(result) and leads_to(result, drawn)
  claim is_permutation(result, wanted)
  claim if can_be_followed(wanted) { result == wanted }

  var ground = Layout.as_found(drawn.places.size), moves = List<Move>()
  var waiting: List<Move> = wanted
  while not waiting.is_empty() {
    // The moves so far can be followed, and `ground` is where they leave the panels.
    invariant can_be_followed(moves) and leads_to(moves, ground)
    invariant every made in moves { made.panel < drawn.places.size }

    // No panel has strayed, which is why some move is always ready.
    invariant is_on_course(ground, drawn)

    // The rest are waiting, in the wanted order.
    invariant is_permutation(moves + waiting, wanted)
    invariant waiting.all_distinct(move => move)
    invariant every move: Move { waiting.has(move) == move.is_left(ground, drawn) }
    invariant if can_be_followed(wanted) {
      moves == wanted[..moves.size] and waiting == wanted[moves.size..]
    }

    prove if can_be_followed(wanted) { waiting[0].is_ready(ground) } by {
      if can_be_followed(wanted) { can_be_followed_part_way(wanted, moves.size + 1) }
      ready_means_followable(moves, ground, waiting[0])
    }

    next = first_ready(waiting, ground, drawn)
    spec was = ground
    move = waiting.remove(next)
    ground.move(move.panel, move.to)
    proof a_move_is_made_once(was, ground, drawn, move)
    moves.push(move)
  }

  proof some_move_is_ready(ground, drawn)
  moves
}

fn first_ready(waiting: [Move], ground: Layout, drawn: Layout) -> Int {
  proved require not waiting.is_empty() and is_on_course(ground, drawn)
  proved require every move: Move { waiting.has(move) == move.is_left(ground, drawn) }
  claim never panics
  claim 0 <= result < waiting.size and waiting[result].is_ready(ground)
  claim if waiting[0].is_ready(ground) { result == 0 }

  proof some_move_is_ready(ground, drawn)
  waiting.find_where(move => move.is_ready(ground)) else panic("every ring is broken")
}

fn Move.is_ready(self, ground: Layout) -> Bool {
  ground.places.get(@panel) == @from and ground.has_room(@to)
}

// The sheet's moves, in the order of their panels.
fn needed_moves(drawn: Layout) -> List<Move> {
  claim every move: Move { result.has(move) == move.is_needed(drawn) }
  claim result.all_distinct(move => move)
  claim result.size <= most_moves
  claim every panel in 0..drawn.places.size { times_lifted(result, panel) <= 2 }

  var moves = List<Move>()
  for panel, to in drawn.places {
    invariant every move: Move {
      moves.has(move) == (move.panel < panel and move.is_needed(drawn))
    }

    invariant every other in 0..drawn.places.size {
      times_lifted(moves, other) <= if other < panel { 2 } else { 0 }
    }

    from = home_of(panel)
    if from == to { continue }

    if rings.starts_ring(drawn, panel) {
      moves.push(Move { panel, from, to: :stock })
      moves.push(Move { panel, from: :stock, to })
    } else {
      moves.push(Move { panel, from, to })
    }
  }

  moves
}

// A panel goes straight to its last place, except that the lowest of a ring goes by way of stock.
spec fn Move.is_needed(self, drawn: Layout) -> Bool {
  last = drawn.places.get(@panel) else return false
  home = home_of(@panel)
  home != last
    and if rings.is_lowest_of_ring(drawn, @panel) {
      (@from == home and @to == :stock) or (@from == :stock and @to == last)
    } else {
      @from == home and @to == last
    }
}

// Whether a move is needed, and has yet to be made on this ground.
spec fn Move.is_left(self, ground: Layout, drawn: Layout) -> Bool {
  now = ground.places.get(@panel)
  @is_needed(drawn) and (now == home_of(@panel) or now == @from)
}

// Each panel has yet to move, is waiting in stock or has arrived.
spec fn is_on_course(ground: Layout, drawn: Layout) -> Bool {
  ground.places.size == drawn.places.size and every panel in 0..drawn.places.size {
    now = ground.places[panel]
    now == home_of(panel)
      or now == drawn.places[panel]
      or (now == :stock
        and rings.is_lowest_of_ring(drawn, panel)
        and drawn.places[panel] != home_of(panel))
  }
}

proof fn ready_means_followable(moves: [Move], ground: Layout, move: Move) {
  require can_be_followed(moves), leads_to(moves, ground), move.panel < ground.places.size
  require every made in moves { made.panel < ground.places.size }
  claim move.is_ready(ground) == can_be_followed(moves + [move])
}

proof fn a_move_is_made_once(before: Layout, after: Layout, drawn: Layout, made: Move) {
  require is_on_course(before, drawn), made.is_left(before, drawn), made.is_ready(before)
  require after.places == before.places.with_item_at(made.panel, made.to)
  claim is_on_course(after, drawn)
  claim every move: Move {
    move.is_left(after, drawn) == (move.is_left(before, drawn) and move != made)
  }

  if rings.is_lowest_of_ring(drawn, made.panel) { rings.ring_is_on_the_racks(drawn, made.panel) }
}

// With each ring's lowest panel free to go to stock, the crew is never stuck before the end.
proof fn some_move_is_ready(ground: Layout, drawn: Layout) {
  require is_on_course(ground, drawn)

  spec is_stuck = every move: Move { not (move.is_left(ground, drawn) and move.is_ready(ground)) }
  claim if is_stuck { ground.places == drawn.places }

  if is_stuck {
    prove every panel in 0..drawn.places.size {
      if rings.is_yet_to_leave(ground, drawn, panel) { not rings.is_lowest_of_ring(drawn, panel) }
    } by {
      prove not Move { panel, from: ground.places[panel], to: :stock }.is_left(ground, drawn)
    }

    prove every panel in 0..drawn.places.size {
      if ground.places[panel] != drawn.places[panel] { not ground.has_room(drawn.places[panel]) }
    } by {
      prove if ground.places[panel] != drawn.places[panel] {
        Move { panel, from: ground.places[panel], to: drawn.places[panel] }.is_left(ground, drawn)
      }
    }

    rings.jam_needs_a_lowest(ground, drawn, drawn.places.size)
  }
}
