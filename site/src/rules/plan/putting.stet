// Putting one panel in a place, and what becomes of any that's in its way.
part of plan

// What putting a panel in a place would do. The last three name the panel that's in its way.
pub type Outcome = stays | refused | moves | scraps(PanelId) | swaps(PanelId) | sets_aside(PanelId)

pub fn Plan.outcome(self, panel: PanelId, to: Place) -> Outcome {
  require panel < @survey.size

  from = @layout.places[panel]
  if from == to { return :stays }
  if @survey[panel].is_broken and to != :scrap and to != home_of(panel) { return :refused }

  other = @layout.panel_at(to.slot() else return :moves) else return :moves
  if @survey[other].is_broken { return :scraps(other) }
  if from is :rack(_) { :swaps(other) } else { :sets_aside(other) }
}

// Whether the change from `before` to `after` is the one that an outcome describes, and no more.
spec fn came_about(
  outcome: Outcome,
  panel: PanelId,
  to: Place,
  before: Layout,
  after: Layout,
) -> Bool {
  require panel < before.places.size

  moved = before.places.with_item_at(panel, to)
  match outcome {
    :stays => after.places == before.places and before.places[panel] == to
    :refused => after.places == before.places and before.places[panel] != to
    :moves => after.places == moved
    :scraps(other) => after.places == moved.with_item_at(other, :scrap)
    :swaps(other) => after.places == moved.with_item_at(other, before.places[panel])
    :sets_aside(other) => after.places == moved.with_item_at(other, :stock)
  }
}

pub fn Plan.put(edit self, panel: PanelId, to: Place) {
  require panel < @survey.size
  spec is_allowed = not (old @survey)[panel].is_broken or to == :scrap or to == home_of(panel)
  claim never panics
  claim if is_allowed { @layout.places[panel] == to } else { identical(self, old self) }

  // The only other panel to move is one that was in the way, and it's only scrapped if it's broken.
  claim every other in 0..@survey.size {
    if other != panel and @layout.places[other] != old @layout.places[other] {
      to is :rack(_)
        and old @layout.places[other] == to
        and (@layout.places[other] == :scrap) == @survey[other].is_broken
    }
  }

  // A sound one takes the position that this panel left. If it left none, that one goes to stock.
  spec from = old @layout.places[panel]
  claim every other in 0..@survey.size {
    is_displaced =
      is_allowed and other != panel and to is :rack(_) and old @layout.places[other] == to
    if is_displaced and not @survey[other].is_broken {
      @layout.places[other] == if from is :rack(_) { from } else { :stock }
    }
  }

  // The ratings, the damage, the storm and the ticks stay as they were.
  claim @differs_only_in_layout(old self)

  // The forecast that she reads before a drop is worded from `outcome`, so that has to come true.
  claim came_about((old self).outcome(panel, to), panel, to, old @layout, @layout)

  match @outcome(panel, to) {
    :stays | :refused => return
    :swaps(other) => return @layout.swap(panel, other)
    :scraps(other) => @layout.move(other, :scrap)
    :sets_aside(other) => @layout.move(other, :stock)
    :moves => {}
  }

  @layout.move(panel, to)
}
