// The panels that would best mend a position, each a click away.
import ../rules/advice
import ../rules/block { Slot }
import ../rules/panels { home_of, serial }
import ../rules/plan { Plan }
import ../rules/walking
import ../state/desk
import ./symbol { Swatch }

const most_shown = 3

pub view Matches(plan: Plan, slot: Slot) {
  live ranked = advice.matches(plan, slot)

  <div class="matches" role="group" aria-label="Best matches">
    for panel in @ranked[..min(@ranked.size, most_shown)] {
      <button
        aria-label="Fit {symbol.describe(plan, panel)}"
        on.click={desk.put(panel, :rack(slot))}
      >
        <Swatch look={symbol.look_of(plan, panel)}/>
        <span>
          "Fit {serial(panel)}" <small>"{walking.meters(home_of(panel), :rack(slot))} m"</small>
        </span>
      </button>
    }
  </div>
  if advice.donors(plan).is_empty() { <p>"Strip a string to free some donors."</p> }
}
