// Says what putting a panel somewhere would do, before it's done.
import ./block { Place, string_name }
import ./panels { PanelId, serial }
import ./plan { Plan }

// The first sentence says what moves. There's then one for each string whose output changes.
pub fn sentences(before: Plan, panel: PanelId, to: Place) -> List<Text> {
  var after = copy before
  after.put(panel, to)

  var said: List<Text> = [what_moves(before, panel, to)]
  for string in block.strings {
    (was, now) = (before.string_watts(string), after.string_watts(string))
    if was != now {
      said.push("{string_name(string)}: {was.with_commas()} → {now.with_commas()} W.")
    }
  }

  said
}

fn what_moves(before: Plan, panel: PanelId, to: Place) -> Text {
  move = "{serial(panel)} goes to {to.label().lower_ascii()}"
  match before.outcome(panel, to) {
    :stays => "{serial(panel)} stays where it is."
    :refused => "A broken panel can only go to scrap, or back where it was found."
    :moves => "{move}."
    :scraps(other) => "{move}, and broken {serial(other)} to scrap."
    :swaps(other) => "{serial(panel)} swaps with {serial(other)}."
    :sets_aside(other) => "{move}, and {serial(other)} to stock."
  }
}
