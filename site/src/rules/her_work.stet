// What counts as her work, when one plan replaces another. That's the moves and ticks that she made
// by hand, and the corrections in her survey. The rest is only ever a press away.
import ./advice
import ./plan { Plan }

// Whether `replaced` takes the place of the plan that Restore holds, when `next` replaces it.
pub fn goes_to_restore(replaced: Plan, next: Plan, in_restore: Plan?) -> Bool {
  if not has_her_corrections(replaced) { return has_her_moves(replaced) }
  if not next.has_survey_of(replaced) or has_her_moves(replaced) { return true }

  // Only the survey is hers, and that's still on the desk. It mustn't push out her moves on it.
  not (in_restore is some(kept) and kept.has_survey_of(replaced) and has_her_moves(kept))
}

// Whether she's told that her plan was replaced. Any moves count here, even the suggestion's.
pub fn deserves_a_warning(replaced: Plan, next: Plan) -> Bool {
  replaced != replaced.untouched()
    or (has_her_corrections(replaced) and not next.has_survey_of(replaced))
}

fn has_her_moves(plan: Plan) -> Bool { plan != plan.untouched() and plan != advice.suggested(plan) }

// A survey that's just as New survey gives it says "Own survey", but has nothing of hers in it.
fn has_her_corrections(plan: Plan) -> Bool {
  plan.is_own and not plan.has_survey_of(Plan.for_new_survey(plan.storm))
}
