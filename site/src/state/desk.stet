// The plan that's being worked on, which is saved in the browser.
import storage
import ../rules/plan { Plan }

live saved = storage.slot("plan", Plan.for_storm(1))

pub live current = @saved.value
