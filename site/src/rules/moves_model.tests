// A slow, plain model of which moves a map needs. Each panel goes straight to its last place, but
// for the lowest of each ring, which waits in stock. It says nothing about the sheet's order, and
// is kept apart from sheet.stet so that one slip can't change both.
import ./layout { Layout }
import ./sheet { Move }

pub fn moves_for(drawn: Layout) -> List<Move> {
  var ground = Layout.as_found(drawn.places.size), moves = List<Move>()
  loop {
    var wanted = List<Move>()
    for panel, to in drawn.places {
      from = ground.places[panel]
      if from != to { wanted.push(Move { panel, from, to }) }
    }

    wanted.sort_by(move => (Int(move.job()), move.to.slot() else 0))

    // If none has room, the lowest panel that's still on a rack waits in stock.
    lowest = wanted.filter(move => move.from is :rack(_)).min_by(move => move.panel)
    next = wanted.first_where(move => ground.has_room(move.to))
      else Move { ..(lowest else return moves), to: :stock }
    ground.move(next.panel, next.to)
    moves.push(next)
  }
}

// For comparing two lists of moves in any order. A panel's own moves stay in theirs.
pub fn by_panel(moves: [Move]) -> List<Move> { moves.sorted_by(move => move.panel) }
