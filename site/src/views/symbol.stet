// How a panel or a gap is drawn and described, on the map and off it.
import ../rules/panels { PanelId }
import ../rules/plan { Plan }
import ../rules/drawing { panel_height, panel_width }
import ../rules/shades
import ../state/desk

pub type Tone = gap | broken | weak | low | middle | high | higher | very_high | highest | new

pub data Look { tone: Tone, watts: Int = 0, is_moved: Bool = false }

const grays: List<Tone> = [:low, :middle, :high, :higher, :very_high, :highest]

// Every plan that's drawn has the current one's survey, so its bands are only worked out once.
live survey = desk.current.survey
pub live bands = shades.bands_of(@survey)

pub fn gray_of(watts: Int) -> Tone { grays[shades.shade_of(@bands, watts)] }

pub fn look_of(plan: Plan, found: PanelId?) -> Look {
  id = found else return Look { tone: :gap }
  panel = plan.survey[id]
  if panel.is_broken { return Look { tone: :broken } }
  if panels.is_new(id) { return Look { tone: :new, watts: panel.watts } }

  place = plan.layout.places[id]
  is_moved = place is :rack(_) and place != panels.home_of(id)
  tone = if panels.is_weakened(plan.survey, id) { Tone.weak } else { gray_of(panel.watts) }
  Look { tone, watts: panel.watts, is_moved }
}

pub fn describe(plan: Plan, found: PanelId?) -> Text {
  panels.describe(plan.survey, found else return "gap")
}

// This is drawn around the origin of an <svg>.
pub view Symbol(look: Look) {
  <g class="symbol tone-{look.tone.name}">
    <rect x={-panel_width / 2} y={-panel_height / 2} width={panel_width} height={panel_height}/>
    match look.tone {
      :gap => {}
      :broken => <path
        class="crack"
        d="M2-3-5-9-8-18M2-3 9-8 15-9M2-3 7 6 13 18M2-3-3 7-4 18M2-3-7 0-15-1M-5-9 9-8 7 6-3 7-7 0Z"
      />
      else => <text y="4">"{look.watts}"</text>
    }
    if look.is_moved { <path class="moved" d="M-15-18h12l-12 12z"/> }
  </g>
}

// A symbol on its own, among HTML.
pub view Swatch(look: Look, ...svg) {
  <svg class="swatch" viewBox="-16 -19 32 38" aria-hidden="true" ...><Symbol look={look}/></svg>
}
