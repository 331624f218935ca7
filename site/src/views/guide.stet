// The method in three steps, with how far each has got.
import ../rules/advice
import ../rules/block { slot_count, string_length, string_name }
import ../rules/plan { Plan }
import ../state/desk
import ../state/hand

// A panel in hand would hide the note, which may be all that comes of the press.
fn finish() {
  hand.let_go()
  desk.finish()
}

fn about_the_damage(plan: Plan) -> Text {
  if not plan.is_own { return "Hail has broken panels all over this block." }
  broken = plan.broken_count()
  if broken == 0 { return "Nothing in this block is broken." }
  "Hail has broken {broken.with_noun("panel", "panels")} in this block."
}

fn about_the_pallet(plan: Plan) -> Text {
  if plan.pallet_count() == 0 {
    return "There are no new panels, so a string can only be mended with another's survivors."
  }

  weaker = plan.survey.count(panel => panel.watts < plan.pallet_watts)
  if 2 * weaker > slot_count {
    "A new {plan.pallet_watts} W panel is wasted among weaker ones, so give the new ones strings of their own."
  } else {
    "A new {plan.pallet_watts} W panel holds back any that are stronger, so fit the new ones where they match."
  }
}

// A brief guide leaves out its explanations, to make room for the inspector.
pub view Guide(plan: Plan, is_brief: Bool) {
  live has_begun = not plan.ticked.is_empty()
  live names = plan.ticked.sorted().map(string_name).join(", ")
  live holes = advice.holes(plan).size
  live donors = advice.donors(plan).size.with_noun("donor", "donors")
  live filled = plan.ticked.count(string => plan.slots_without_new(string).is_empty())
  live is_filled = @filled == plan.ticked.size
  live shortfall = plan.shortfall()
  live new_panels = plan.pallet_count().with_noun("new panel", "new panels")
  live refills = (plan.pallet_count() / string_length).with_noun("string", "strings")

  <section class="guide" class.brief={is_brief} aria-label="Method">
    <h2 class="caption">"Method"</h2>
    <p>"{about_the_damage(plan)} {about_the_pallet(plan)}"</p>
    <ol>
      <Step
        title="Strip"
        is_done={@has_begun}
        progress={if @has_begun { @names } else { "None yet" }}
      >
        "Tick the worst strings on the map. The pallet has {@new_panels}, enough to refill {@refills}."
      </Step>
      <Step title="Mend" is_done={@holes == 0} progress="{@holes} to mend, {@donors} free">
        "Drag their survivors onto the broken panels and gaps elsewhere. Like shades match."
      </Step>
      <Step
        title="Refill"
        is_done={@has_begun and @is_filled}
        progress="{@filled} of {plan.ticked.size} filled"
        warning={if @shortfall > 0 { "The pallet is {@shortfall} short." } else { none }}
      >
        "Select each stripped string, and fill it with new."
      </Step>
    </ol>
    <button
      class="small"
      disabled={not @has_begun or (@holes == 0 and @is_filled)}
      on.click={finish()}
    >
      "Do steps 2 and 3 for me"
    </button>
    <p class="muted wide-only">
      "On the map, the arrow keys select, and " <kbd>"Enter"</kbd> " picks up and puts down. "
      "Put one sound panel on another to swap them."
    </p>
  </section>
}

view Step(title: Str, is_done: Bool, progress: Str, warning: Text? = none, children: view()) {
  <li class.done={is_done}>
    <header><b>{title}</b><small>{progress}</small></header>
    if warning is some(words) { <strong role="alert">{words}</strong> }
    <p>children()</p>
  </li>
}
