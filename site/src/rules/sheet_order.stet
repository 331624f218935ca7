// The order that the crew should work in: one string at a time, with the quick ones first.
import ./block { StringId, string_count }
import ./sheet { Move }

pub fn by_string(moves: [Move]) -> List<Move> {
  turns = turns_for(moves)
  moves.sorted_by(move => {
    turn = if move.string() is some(string) { turns[string] } else { string_count }
    (turn, move.slot() else 0, move.to is :rack(_), move.panel)
  })
}

// Each string's turn, from 0. The quickest goes next, of those that aren't waiting for another.
// Strings that wait on each other can't be finished separately, so they go as one group.
fn turns_for(moves: [Move]) -> List<Int> {
  lines = block.strings.map(string => moves.count(move => move.string() == string))
  waits = Waits(moves)
  groups = block.strings.map(string => waits.group_of(string).sorted_by(member => lines[member]))

  var turns = List.filled(string_count, 0), left = copy block.strings
  loop {
    next = left.min_by(string => {
      (
        left.any(other => waits.is_behind(string, other)),
        groups[string].sum(member => lines[member]),
      )
    }) else return turns

    for member in groups[next] {
      turns[member] = string_count - left.size
      left.retain(string => string != member)
    }
  }
}

// For each string, those that have to take a panel away before it can be finished, and those that
// they wait on in turn. That includes itself.
type Waits { on: List<Set<StringId>> } where on.size == string_count

fn Waits.new(moves: [Move]) -> Waits {
  filled = Set.of(moves.filter_map(move => move.to.slot()))
  var on = block.strings.map(string => Set.of([string]))
  for move in moves {
    if move.from is :rack(slot) and filled.has(slot) and move.to.string() is some(taker) {
      on[block.string_of(slot)].add(taker)
    }
  }

  for between in block.strings {
    further = copy on[between]
    for edit awaited in on {
      if not awaited.has(between) { continue }
      for string in further { awaited.add(string) }
    }
  }

  Waits { on }
}

fn Waits.group_of(self, string: StringId) -> List<StringId> {
  block.strings.filter(other => @on[string].has(other) and @on[other].has(string))
}

fn Waits.is_behind(self, string: StringId, other: StringId) -> Bool {
  @on[string].has(other) and not @on[other].has(string)
}
