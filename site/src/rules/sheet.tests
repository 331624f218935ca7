import ./moves_model { by_panel }
import ./samples { tangled_layout }

expect moves_for(Layout.as_found(288)).is_empty()

test "a position is cleared before it's filled" {
  var drawn = Layout.as_found(288)
  drawn.move(9, :stock)
  drawn.move(192, :rack(9))
  drawn.move(2, :scrap)
  drawn.move(9, :rack(2))
  expect moves_for(drawn) == [
    Move { panel: 2, from: :rack(2), to: :scrap },
    Move { panel: 9, from: :rack(9), to: :rack(2) },
    Move { panel: 192, from: :stock, to: :rack(9) },
  ]
}

test "a ring of three takes four moves, since one panel waits in stock" {
  var drawn = Layout.as_found(288)
  drawn.swap(0, 1)
  drawn.swap(1, 2)
  expect moves_for(drawn) == [
    Move { panel: 0, from: :rack(0), to: :stock },
    Move { panel: 2, from: :rack(2), to: :rack(0) },
    Move { panel: 1, from: :rack(1), to: :rack(2) },
    Move { panel: 0, from: :stock, to: :rack(1) },
  ]
}

test "each ring has one detour, and a queue that ends in the yard has none" {
  var drawn = Layout.as_found(288)
  drawn.move(2, :stock)
  drawn.move(1, :rack(2))
  drawn.move(0, :rack(1))
  for (a, b) in [(10, 11), (20, 21), (21, 22), (22, 23)] { drawn.swap(a, b) }
  expect moves_for(drawn).map(move => move.panel) == [2, 1, 0, 10, 11, 10, 20, 23, 22, 21, 20]
}

test "no panel is lifted more than twice" (
  swaps: List<(PanelId, PanelId)>,
  scrapped: List<PanelId>,
) {
  var drawn = Layout.as_found(288)
  for panel in scrapped { drawn.move(panel, :scrap) }
  for (a, b) in swaps { drawn.swap(a, b) }

  moves = moves_for(drawn)
  var ground = Layout.as_found(288)
  for move in moves { ground.move(move.panel, move.to) }
  expect ground == drawn
  expect moves.all(move => moves.count(other => other.panel == move.panel) <= 2)
}

test "on any map, each panel goes straight to its place, but for one of each ring" {
  for seed in 0..2000 {
    drawn = tangled_layout(seed)
    expect by_panel(moves_for(drawn)) == by_panel(moves_model.moves_for(drawn))
  }
}
