// What a move sheet wins back, and what it costs, as the crew works through it.
import ./output
import ./panels { PanelId, Survey }
import ./layout { Layout }
import ./plan { Plan }
import ./sheet { Move }

// `recovered` is in watts, over what the storm left. A panel that's lifted twice is counted once in
// `handled`, and both of its carries are in `meters`.
pub data Stage { recovered: Int = 0, handled: Int = 0, meters: Int = 0 }

// There's a stage for the start, and one after each move.
pub fn stages(survey: Survey, moves: [Move]) -> List<Stage> {
  var ground = Layout.as_found(), handled = Set<PanelId>(), stage = Stage {}
  var all: List<Stage> = [stage]
  for move in moves {
    before = watts_around(survey, ground, move)
    ground.move(move.panel, move.to)
    handled.add(move.panel)

    stage.recovered += watts_around(survey, ground, move) - before
    stage.handled = handled.size
    stage.meters += move.meters()
    all.push(stage)
  }

  all
}

// The output of the strings at either end of a move, which are the only ones that it can change.
fn watts_around(survey: Survey, ground: Layout, move: Move) -> Int {
  ends = Set.of([move.from, move.to].filter_map(place => place.string()))
  var total = 0
  for string in ends { total += output.string_watts(survey, ground, string) }
  total
}

pub fn stages_of(plan: Plan) -> List<Stage> { stages(plan.survey, sheet.moves_for(plan.layout)) }

pub fn end_of(all: [Stage]) -> Stage { all.last() else panic("there's always a starting stage") }

pub fn kilowatts(watts: Int) -> Text { "{(F64(watts) / 1000.0).to_fixed(2)} kW" }

pub fn Stage.summary(self) -> Text {
  "{kilowatts(@recovered)}, {@handled.with_noun("panel", "panels")}, {@meters.with_commas()} m"
}
