// The order of the whole sheet, by hand and beside plain models of README.md's rules for it.
import ./advice
import ./moves_model
import ./layout { Layout }
import ./panels { serial }
import ./plan { Plan }
import ./samples { tangled_layout }
import ./sheet { moves_for }

// Each line's string and panel.
fn outline(drawn: Layout) -> Text {
  moves_for(drawn)
    .map(move => "{move.string().map(block.string_name) else "-"} {serial(move.panel)}")
    .join(", ")
}

test "a swap's detour is made in its string's turn" {
  var drawn = Layout.as_found(224)
  drawn.swap(24, 25)
  for panel in 0..4 { drawn.move(panel, :scrap) }
  expect outline(drawn) == "2A P025, 2A P026, 2A P025, 1A P001, 1A P002, 1A P003, 1A P004"
}

test "in a swap between two strings, the quicker one waits for the other" {
  var drawn = Layout.as_found(224)
  drawn.swap(0, 24)
  expect outline(drawn) == "1A P001, 1A P025, 2A P001"
}

test "a string that's waiting isn't started, and goes as soon as it can be finished" {
  var drawn = Layout.as_found(224)
  for panel in [0, 8, 9, 10, 16, 17, 18, 19, 20] { drawn.move(panel, :scrap) }
  drawn.move(1, :rack(8))
  drawn.move(192, :rack(1))
  expect outline(drawn)
    == "1B P009, 1B P002, 1B P010, 1B P011, 1A P001, 1A N01, "
      + "1C P017, 1C P018, 1C P019, 1C P020, 1C P021"
}

test "within a string, a position waits for its panel to go to a later one" {
  var drawn = Layout.as_found(224)
  for panel in [1, 2, 3] { drawn.move(panel, :scrap) }
  drawn.move(0, :rack(2))
  drawn.move(192, :rack(0))
  expect outline(drawn) == "1A P002, 1A P003, 1A P001, 1A N01, 1A P004"
}

test "two strings that give each other a panel are worked as one, and no other is split" {
  var drawn = Layout.as_found(224)
  for panel in [0, 8, 16, 17, 18, 19, 24] { drawn.move(panel, :scrap) }
  drawn.move(1, :rack(8))
  drawn.move(9, :rack(0))
  drawn.move(25, :rack(1))
  drawn.move(192, :rack(9))
  drawn.move(193, :rack(25))
  expect outline(drawn)
    == "1C P017, 1C P018, 1C P019, 1C P020, "
      + "1A P001, 1A P010, 1B P009, 1B P002, 1A P026, 1B N01, 2A P025, 2A N02"
}

test "lines from stock to scrap come last, by their labels" {
  var drawn = Layout.as_found(288)
  for panel in [287, 201, 192, 191, 190] { drawn.move(panel, :scrap) }
  expect outline(drawn) == "8C P191, 8C P192, - N01, - N10, - N96"
}

// The slot that a line is at. One past the block stands for no slot, and so no string.
fn slot_number(move: Move) -> Int {
  match (move.from, move.to) {
    (_, :rack(slot)) | (:rack(slot), _) => slot
    else => 192
  }
}

fn string_number(move: Move) -> Int { slot_number(move) / 8 }

// One string at a time, with the quick ones first, whether or not a crew could follow that.
fn quickest_first(drawn: Layout) -> List<Move> {
  moves = moves_model.moves_for(drawn)
  moves.sorted_by(
    move => (
      slot_number(move) == 192,
      moves.count(other => string_number(other) == string_number(move)),
      slot_number(move),
      move.to is :rack(_),
      serial(move.panel),
    )
  )
}

// After the moves that are done, makes the first of these that can be made, until none can.
fn work_through(done: [Move], wanted: [Move]) -> List<Move> {
  var made = List<Move>(), left: List<Move> = wanted
  var cleared = Set.of(done.filter_map(move => move.from.slot()))
  while left.find_where(move => move.to.slot().map(slot => cleared.has(slot)) != false) is some(i) {
    move = left.remove(i)
    if move.from is :rack(slot) { cleared.add(slot) }
    made.push(move)
  }

  made
}

// That order, once strings and lines have waited for their positions to be cleared. This tries
// every set of strings. Of those that can be finished, the one with fewest lines is next.
fn with_waits(drawn: Layout) -> List<Move> {
  preferred = quickest_first(drawn)
  var done = List<Move>(), left = preferred.filter(move => slot_number(move) < 192)
  while not left.is_empty() {
    var sets: List<List<Int>> = [[]]
    for string in 0..24 {
      if left.any(move => string_number(move) == string) { sets += sets.map(set => set + [string]) }
    }

    jobs = sets[1..].map(set => (set, left.filter(move => set.has(string_number(move)))))
    (set, lines) = jobs
        .filter(((_, wanted)) => work_through(done, wanted).size == wanted.size)
        .min_by(((strings, wanted)) => (wanted.size, strings[0]))
      else panic("all of them together can be finished")
    done += work_through(done, lines)
    left.retain(move => not set.has(string_number(move)))
  }

  done + preferred.filter(move => slot_number(move) == 192)
}

test "the quickest string goes first, and a string or a line only waits for an occupied position" {
  set_time_limit(180s)
  var clashes = 0
  for seed in 0..1000 {
    drawn = tangled_layout(seed)
    preferred = quickest_first(drawn)
    if work_through([], preferred) == preferred {
      expect moves_for(drawn) == preferred
    } else {
      clashes += 1
    }

    expect moves_for(drawn) == with_waits(drawn)
  }

  // Both kinds of map were tried.
  expect 200 < clashes < 800
}

test "no storm's suggestion or patch splits a string, or makes a quick one wait needlessly" {
  set_time_limit(180s)
  for storm in 1..=999 {
    plan = Plan.for_storm(storm)
    for repair in [advice.suggested(plan), advice.patch_in_place(plan)] {
      (moves, preferred) = (moves_for(repair.layout), quickest_first(repair.layout))
      if work_through([], preferred) == preferred { expect moves == preferred }

      var strings = List<Int>()
      for move in moves {
        if strings.last() != string_number(move) { strings.push(string_number(move)) }
      }

      expect Set.of(strings).size == strings.size
    }
  }
}
