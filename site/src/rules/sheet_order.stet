// The order that the crew should work in: one string at a time, with the quick ones first.
import ./block { StringId, string_count }
import ./sheet { Move }

pub fn by_string(moves: [Move]) -> List<Move> {
  turns = turns_for(moves)
  moves.sorted_by(move => {
    turn = if move.string() is some(string) { turns[string] } else { string_count }
    (turn, move.slot() else 0, move.to is :rack(_), move.panel)
  })
}

// Each string's turn, from 0.
fn turns_for(moves: [Move]) -> List<Int> {
  var turns = List.filled(string_count, 0)
  quickest_first = block.strings.sorted_by(string => moves.count(move => move.string() == string))
  for turn, string in quickest_first { turns[string] = turn }
  turns
}
