// The method in three steps, with how far each has got. It shows while nothing is selected.
import ../rules/advice
import ../rules/block { string_length, string_name }
import ../rules/panels { new_watts, pallet_size }
import ../rules/plan { Plan }
import ../state/desk

pub view Guide(plan: Plan) {
  live has_begun = not plan.stripped.is_empty()
  live holes = advice.holes(plan).size
  live donors = advice.donors(plan).size
  live filled = plan.stripped.count(string => plan.slots_without_new(string).is_empty())
  live is_filled = @filled == plan.stripped.size

  <section class="guide" aria-label="Method">
    <h2 class="caption">"Method"</h2>
    <p>
      "A new {new_watts} W panel is wasted among old ones, so give the new ones strings of their own."
    </p>
    <ol>
      <li class.done={@has_begun}>
        "Tick "
        <b>"strip"</b>
        " on the worst strings. The pallet can fill {pallet_size / string_length}."
        <small>
          if @has_begun { {plan.stripped.sorted().map(string_name).join(", ")} } else { "None yet" }
        </small>
      </li>
      <li class.done={@holes == 0}>
        <b>"Drag"</b> " their survivors onto broken panels and gaps in strings of the same shade."
        <small>"{@holes} to mend, {@donors.with_noun("donor", "donors")} free"</small>
      </li>
      <li class.done={@has_begun and @is_filled}>
        "Select each stripped string, and " <b>"fill"</b> " it with new."
        <small>"{@filled} of {plan.stripped.size} filled"</small>
      </li>
    </ol>
    <button disabled={not @has_begun or (@holes == 0 and @is_filled)} on.click={desk.finish()}>
      "Do steps 2 and 3 for me"
    </button>
  </section>
}
