// The order that the crew should work in: one string at a time, with the quick ones first.
import ./block { StringId, string_count }
import ./sheet { Move }

pub fn by_string(moves: [Move]) -> List<Move> {
  claim terminates
  claim never panics
  claim is_permutation(result, moves)

  // Each string's lines come together.
  claim every last in 0..result.size {
    every first in 0..last {
      every between in first..last {
        if result[first].string() == result[last].string() {
          result[between].string() == result[last].string()
        }
      }
    }
  }

  claim every later in 0..result.size {
    every earlier in 0..later { may_precede(result[earlier], result[later]) }
  }

  turns = turns_for(moves)
  moves.sorted_by(move => {
    turn = if move.string() is some(string) { turns[string] } else { Turn { group: string_count } }
    (turn.group, turn.lines, move.slot() else 0, move.to is :rack(_), move.panel)
  })
}

// A string goes position by position, and clears each before filling it. Lines with no string come
// last, in the order of their labels.
spec fn may_precede(earlier: Move, later: Move) -> Bool {
  match (earlier.slot(), later.slot()) {
    (some(a), some(b)) => earlier.string() != later.string()
      or a < b
      or (a == b and (earlier.to is not :rack(_) or later.to is :rack(_)))
    (some(_), none) => true
    (none, some(_)) => false
    (none, none) => earlier.panel <= later.panel
  }
}

// Strings that wait on each other can't be finished separately, so they go as a group. Most are in
// a group of one. Groups count from 0, and within one the string with the fewest lines is first.
data Turn { group: Int = 0, lines: Int = 0 }

// The quickest group goes next, of those that aren't waiting for another.
fn turns_for(moves: [Move]) -> List<Turn> {
  claim result.size == string_count and every turn in result { turn.group < string_count }

  waits = Waits(moves)
  groups = block.strings.map(string => waits.group_of(string))
  strings = moves.filter_map(move => move.string())
  sizes = groups.map(group => strings.count(string => group.has(string)))

  var turns = List.filled(string_count, Turn {}), left = copy block.strings
  for group in 0..string_count {
    next = left.min_by(string => (left.any(other => waits.is_behind(string, other)), sizes[string]))
      else break
    for member in groups[next] {
      turns[member] = Turn { group, lines: strings.count(string => string == member) }
    }

    left.retain(string => not groups[next].has(string))
  }

  turns
}

// For each string, those that have to take a panel away before it can be finished, and those that
// they wait on in turn. That includes itself.
type Waits { on: List<Set<StringId>> } where on.size == string_count

fn Waits.new(moves: [Move]) -> Waits {
  filled = Set.of(moves.filter_map(move => move.to.slot()))
  var on = block.strings.map(string => Set.of([string]))
  for move in moves {
    if move.from is :rack(slot) and filled.has(slot) and move.to.string() is some(taker) {
      on[block.string_of(slot)].add(taker)
    }
  }

  for between in block.strings {
    further = copy on[between]
    for edit awaited in on {
      if not awaited.has(between) { continue }
      for string in further { awaited.add(string) }
    }
  }

  Waits { on }
}

fn Waits.group_of(self, string: StringId) -> List<StringId> {
  block.strings.filter(other => @on[string].has(other) and @on[other].has(string))
}

fn Waits.is_behind(self, string: StringId, other: StringId) -> Bool {
  @on[string].has(other) and not @on[other].has(string)
}
