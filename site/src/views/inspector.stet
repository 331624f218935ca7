// The selected string, and what holds it back.
import icons { Icon }
import ../rules/block { Place, Slot, StringId, string_length }
import ../rules/output
import ../rules/panels { PanelId }
import ../rules/plan { Plan }
import ../state/desk
import ../state/hand
import ../state/selection
import ./matches { Matches }
import ./symbol

pub view Inspector(plan: Plan, slot: Slot) {
  live string = block.string_of(slot)

  <section class="inspector" class.carrying={hand.held is not none} aria-label="Selected string">
    <header>
      <h2 class="caption">"String {block.string_name(@string)}"</h2>
      <strong>"{plan.string_watts(@string).with_commas()} W"</strong>
      <button class="ghost icon small" aria-label="Clear selection" on.click={selection.clear()}>
        <Icon name={icons.x}/>
      </button>
    </header>
    <Bars plan={plan} selected={slot}/>
    <p class="verdict">{verdict(plan, @string)}</p>
    <StringButtons plan={plan} string={@string}/>
    <header>
      <h3 class="caption">{Place.rack(slot).label()}</h3>
      <strong>{symbol.describe(plan, plan.layout.panel_at(slot))}</strong>
    </header>
    <PanelButtons plan={plan} panel={plan.layout.panel_at(slot)}/>
    if plan.is_hole(slot) and not plan.ticked.has(@string) { <Matches plan={plan} slot={slot}/> }
  </section>
}

view StringButtons(plan: Plan, string: StringId) {
  live needed = plan.slots_without_new(string).size
  live available = plan.new_in_stock().size

  <div class="buttons">
    <button class="small" on.click={desk.toggle_tick(string)}>
      if plan.ticked.has(string) { "Keep string" } else { "Strip for donors" }
    </button>
    <button
      class="small"
      disabled={@needed == 0 or @needed > @available}
      on.click={desk.fill_with_new(string)}
    >
      "Fill with new"
    </button>
  </div>
  if plan.ticked.has(string) and @needed > @available {
    <p class="muted">"Filling it takes {@needed} new, and the stock has {@available}."</p>
  }
}

// These stay in place for a gap, so that the second click of a double click can't land on a match.
view PanelButtons(plan: Plan, panel: PanelId?) {
  live is_sound = panel is some(id) and not plan.survey[id].is_broken

  <div class="buttons">
    <button class="small" disabled={not @is_sound} on.click={hand.pick_up(panel else return)}>
      "Pick up"
    </button>
    <button class="small" disabled={not @is_sound} on.click={desk.put(panel else return, :stock)}>
      "To stock"
    </button>
    <button class="small" disabled={panel is none} on.click={desk.put(panel else return, :scrap)}>
      "To scrap"
    </button>
  </div>
}

// A bar for each panel's rating, with a line across them at the level that the string runs at.
view Bars(plan: Plan, selected: Slot) {
  live string = block.string_of(selected)
  live tallest = plan.survey.map(panel => panel.watts).max() else panic("a block has panels")
  live running_level = plan.string_watts(@string) / string_length

  <div class="bars" aria-hidden="true">
    for slot in block.slots_of(@string) {
      look = symbol.look_of(plan, plan.layout.panel_at(slot))
      <div
        class="bar tone-{look.tone.name}"
        class.selected={slot == selected}
        style.height="{look.watts * 100 / @tallest}%"
      >
        <span>"{look.watts}"</span>
      </div>
    }
    if @running_level > 0 {
      <div class="level" style.bottom="{@running_level * 100 / @tallest}%"></div>
    }
  </div>
}

fn verdict(plan: Plan, string: StringId) -> Text {
  holes = plan.holes_in(string)
  if holes > 0 {
    return "It counts for nothing until it has {holes.with_noun("more sound panel", "more sound panels")}."
  }

  watts = plan.string_watts(string)
  slots = block.slots_of(string)
  wasted = slots.sum(slot => output.slot_level(plan.survey, plan.layout, slot)) - watts
  if wasted == 0 { return "It's perfectly matched, and wastes nothing." }
  "It runs at its weakest, {watts / string_length} W, and wastes {wasted.with_commas()} W."
}
