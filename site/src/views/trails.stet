// The lines on the map that show where panels have come from.
import ../rules/block { Place, StringId, slot_count }
import ../rules/drawing
import ../rules/panels { home_of }
import ../rules/plan { Plan }

// A fine arc joins each survivor that has come to a string, or left it, to where it was found.
pub view Trails(plan: Plan, string: StringId) {
  <g class="trails" aria-hidden="true">
    for panel in 0..slot_count {
      (from, to) = (home_of(panel), plan.layout.places[panel])
      if to is not :rack(_) or to == from { continue }
      if from.string() == string or to.string() == string { <path d={drawing.arc(from, to)}/> }
    }
  </g>
}

// The way that the crew walks with one panel.
pub view Route(from: Place, to: Place) {
  live corners = drawing.walk(from, to)
  live points = @corners.map(corner => "{corner.x},{corner.y}").join(" ")

  <g class="route" aria-hidden="true">
    <polyline class="halo" points={@points}/>
    <polyline class="line" points={@points} marker-end="url(#arrow)"/>
    <circle cx={@corners[0].x} cy={@corners[0].y} r="4"/>
  </g>
}

// The map draws this once, for all of its routes.
pub view Arrowhead() {
  <marker
    id="arrow"
    viewBox="0 0 6 6"
    refX="4"
    refY="3"
    markerWidth="4"
    markerHeight="4"
    orient="auto"
  >
    <path d="M0 0 6 3 0 6z"/>
  </marker>
}
