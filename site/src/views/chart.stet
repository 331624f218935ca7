// A small chart of the output that's recovered, move by move, against one kind of cost.
import ../rules/progress { Stage, end_of }

// Each axis ends at a multiple of its step.
pub table Cost | label: Str       | step: Int {
  handled      | "panels handled" | 20
  meters       | "meters carried" | 500
}

const least_watts_step = 10_000

// Any more lines than this would crowd their numbers.
const most_steps = 7

// The edges of the plot, in the units of the viewBox.
const left = 20
const right = 156
const top = 20
const bottom = 106

data Axes { cost: Cost, most_cost: Int, least_watts: Int, most_watts: Int }

fn Cost.of_stage(self, stage: Stage) -> Int {
  if self is :handled { stage.handled } else { stage.meters }
}

fn Axes.around(cost: Cost, stages: [Stage]) -> Axes {
  var axes = Axes { cost, most_cost: cost.step, least_watts: 0, most_watts: least_watts_step }
  for stage in stages {
    axes.most_cost = max(axes.most_cost, cost.of_stage(stage).ceil_div(cost.step) * cost.step)
    axes.most_watts = max(axes.most_watts, stage.recovered)
    axes.least_watts = min(axes.least_watts, stage.recovered)
  }

  axes
}

fn Axes.watts_step(self) -> Int {
  least_watts_step * (@most_watts - @least_watts).ceil_div(most_steps * least_watts_step)
}

fn Axes.x(self, stage: Stage) -> F64 {
  F64(left) + F64((right - left) * @cost.of_stage(stage)) / F64(@most_cost)
}

fn Axes.y(self, watts: Int) -> F64 {
  F64(bottom) - F64((bottom - top) * (watts - @least_watts)) / F64(@most_watts - @least_watts)
}

pub view Chart(cost: Cost, yours: List<Stage>, patched: List<Stage>, suggested: List<Stage>) {
  live axes = Axes.around(cost, yours + patched + suggested)
  live step = @axes.watts_step()

  <svg
    id="chart-{cost.name}"
    viewBox="0 0 162 134"
    role="img"
    aria-label="Output recovered against {cost.label}"
  >
    <text x="0" y="9">"kW recovered"</text>
    for tick in @axes.least_watts.ceil_div(@step)..=@axes.most_watts / @step {
      y = @axes.y(tick * @step)
      <line class.zero={tick == 0} x1={left} x2={right} y1={y} y2={y}/>
      <text class="tick" x={left - 6} y={y + 3.0}>"{tick * @step / 1000}"</text>
    }
    <line class="zero" x1={left} x2={left} y1={top - 4} y2={bottom}/>
    <text x={left} y={bottom + 13}>"0"</text>
    <text class="tick" x={right} y={bottom + 13}>{@axes.most_cost.with_commas()}</text>
    <text class="title" x={(left + right) / 2} y={bottom + 25}>{cost.label}</text>
    <Curve class="patched" axes={@axes} stages={patched}/>
    <Curve class="suggested" axes={@axes} stages={suggested}/>
    <Curve class="yours" axes={@axes} stages={yours}/>
  </svg>
}

view Curve(axes: Axes, stages: List<Stage>, ...g) {
  live end = end_of(stages)
  live points =
    stages.map(stage => "{axes.x(stage).to_fixed(1)},{axes.y(stage.recovered).to_fixed(1)}")

  <g ...>
    <polyline points={@points.join(" ")}/>
    <circle cx={axes.x(@end)} cy={axes.y(@end.recovered)} r="3"/>
  </g>
}
