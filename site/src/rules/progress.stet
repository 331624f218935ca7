// What a move sheet wins back, and what it costs, as the crew works through it.
import ./block { StringId, string_count }
import ./output
import ./panels { PanelId, Survey, home_of }
import ./layout { Layout }
import ./plan { Plan }
import ./sheet { Move, can_be_followed, leads_to, lifts }

// `recovered` is in watts, over what the storm left. A panel that's lifted twice is counted once in
// `handled`, and both of its carries are in `meters`.
pub data Stage { recovered: Int = 0, handled: Int = 0, meters: Int = 0 }

// The block's output on this ground, over what the storm left.
spec fn gain(survey: Survey, ground: Layout) -> Int {
  require ground.places.size == survey.size

  output.block_watts(survey, ground) - output.block_watts(survey, Layout.as_found(survey.size))
}

// Whether these are the figures once the crew has made these moves, with each worked out afresh.
spec fn Stage.is_after(self, survey: Survey, moves: [Move]) -> Bool {
  @handled == range_list(0, survey.size).count(panel => lifts(moves, panel))
    and @meters == moves.sum(move => move.meters())
    and every ground: Layout {
      if ground.places.size == survey.size and leads_to(moves, ground) {
        @recovered == gain(survey, ground)
      }
    }
}

// There's a stage for the start, and one after each move.
pub fn stages(survey: Survey, moves: [Move]) -> List<Stage> {
  require every move in moves { move.panel < survey.size }
  claim result.size == moves.size + 1
  claim every made, stage in result {
    if can_be_followed(moves) { stage.is_after(survey, moves[..made]) }
  }

  var ground = Layout.as_found(survey.size), handled = Set<PanelId>(), stage = Stage {}
  var all: List<Stage> = [stage]

  // The same moves can't lead to two different grounds, here or at the end of the loop.
  prove every other: Layout {
    if other.places.size == survey.size and leads_to(moves[..0], other) { other == ground }
  }

  prove stage.is_after(survey, moves[..0])
  for made, move in moves {
    // `ground`, `handled` and `stage` are what the moves so far come to.
    invariant all.size == made + 1 and ground.places.size == survey.size
    invariant leads_to(moves[..made], ground)
    invariant every panel: PanelId { handled.has(panel) == lifts(moves[..made], panel) }
    invariant handled.size == range_list(0, survey.size).count(panel => lifts(moves[..made], panel))
    invariant stage.meters == moves[..made].sum(done => done.meters())
    invariant if can_be_followed(moves) { stage.recovered == gain(survey, ground) }
    invariant every i, earlier in all {
      if can_be_followed(moves) { earlier.is_after(survey, moves[..i]) }
    }

    prove if can_be_followed(moves) { ground.places[move.panel] == move.from } by {
      sheet.can_be_followed_part_way(moves, made + 1)
    }

    // Only this move's panel can join those that have been handled.
    proof count_differs_at(
      range_list(0, survey.size),
      move.panel,
      panel => lifts(moves[..made], panel),
      panel => lifts(moves[..made + 1], panel),
    )

    spec was = ground
    before = watts_around(survey, ground, move)
    ground.move(move.panel, move.to)
    prove if can_be_followed(moves) {
      gain(survey, ground) - gain(survey, was) == watts_around(survey, ground, move) - before
    } by {
      only_the_ends_change(survey, was, ground, move)
    }

    prove leads_to(moves[..made + 1], ground)
    prove every other: Layout {
      if other.places.size == survey.size and leads_to(moves[..made + 1], other) { other == ground }
    }

    handled.add(move.panel)

    stage.recovered += watts_around(survey, ground, move) - before
    stage.handled = handled.size
    stage.meters += move.meters()
    all.push(stage)
  }

  all
}

// The output of the strings at either end of a move, which are the only ones that it can change.
fn watts_around(survey: Survey, ground: Layout, move: Move) -> Int {
  (from, to) = (move.from.string(), move.to.string())
  watts_of(survey, ground, from) + if to == from { 0 } else { watts_of(survey, ground, to) }
}

fn watts_of(survey: Survey, ground: Layout, string: StringId?) -> Int {
  output.string_watts(survey, ground, string else return 0)
}

proof fn only_the_ends_change(survey: Survey, before: Layout, after: Layout, move: Move) {
  require before.places.size == survey.size, move.panel < survey.size
  require before.places[move.panel] == move.from
  require after.places == before.places.with_item_at(move.panel, move.to)
  claim gain(survey, after) - gain(survey, before)
    == watts_around(survey, after, move) - watts_around(survey, before, move)

  (from, to) = (move.from.string(), move.to.string())
  prove every string in 0..string_count {
    if from != string and to != string {
      output.string_watts(survey, before, string) == output.string_watts(survey, after, string)
    }
  } by {
    // The one panel that moves is in none of these strings, before or after.
    output.strings_are_independent(survey, before, after, string)
  }

  // Go from one total to the other a string at a time: first the panel's old one, then its new one.
  sum_differs_at(
    range_list(0, string_count),
    from else 0,
    string => output.string_watts(survey, before, string),
    string => output.string_watts(survey, if from == string { after } else { before }, string),
  )
  sum_differs_at(
    range_list(0, string_count),
    to else 0,
    string => output.string_watts(survey, if from == string { after } else { before }, string),
    string => output.string_watts(survey, after, string),
  )
}

pub fn stages_of(plan: Plan) -> List<Stage> {
  // The figures at the end of a plan's sheet are those of its map.
  claim result.last()?.recovered == gain(plan.survey, plan.layout)
  claim result.last()?.handled
    == range_list(0, plan.survey.size).count(panel => plan.layout.places[panel] != home_of(panel))

  stages(plan.survey, sheet.moves_for(plan.layout))
}

pub fn end_of(all: [Stage]) -> Stage {
  claim all.last() == result

  all.last() else panic("there's always a starting stage")
}

pub fn kilowatts(watts: Int) -> Text { "{(F64(watts) / 1000.0).to_fixed(2)} kW" }

pub fn output_summary(plan: Plan) -> Text {
  running = string_count - plan.dead_strings().size
  "{running} of {string_count} strings run, and give {kilowatts(plan.block_watts())}."
}

pub fn Stage.summary(self) -> Text {
  "{kilowatts(@recovered)}, {@handled.with_noun("panel", "panels")}, {@meters.with_commas()} m"
}
