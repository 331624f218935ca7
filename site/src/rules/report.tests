import random

// A storm with some of its panels scrapped, and a file that lists anything from none to all.
fn plan_and_file(seed: Int) -> (Plan, Map<Slot, Panel>) {
  var rng = random.new(seed), listed = Map<Slot, Panel>()
  var plan = Plan.for_storm(rng.between(1, 999))
  if rng.below(2) == 0 { plan = advice.patch_in_place(plan) }
  for _ in 0..rng.below(40) { plan.put(rng.below(224), :scrap) }

  percent_listed = [0, 3, 50, 97, 100][rng.below(5)]
  for slot in 0..192 {
    if rng.below(100) < percent_listed {
      listed[slot] = Panel { watts: rng.between(1, 999), is_broken: rng.below(4) == 0 }
    }
  }

  (plan, listed)
}

// The number in each of the note's sentences that has these words.
fn counts_said(plan: Plan, listed: Map<Slot, Panel>, words: Str) -> List<Int?> {
  var after = copy plan
  after.correct(:load(listed))
  said = of_correction(plan, :load(listed), after).filter(sentence => sentence.contains(words))
  said.map(sentence => sentence.split(' ').list().filter_map(word => word.to_int()).first())
}

test "after any file, the note counts the scrapped panels that it turned sound, if any" {
  (plan, listed) = plan_and_file(each(0..200))
  revived = plan.layout.panels_in(:scrap).count(panel => {
    plan.survey[panel].is_broken and listed.get(Slot(panel))?.is_broken == false
  })

  said = counts_said(plan, listed, "still in scrap")
  expect if revived == 0 { said.is_empty() } else { said == [revived] }
}

test "after any file, on any survey, the note counts the broken panels that it doesn't list" {
  (drawn, listed) = plan_and_file(each(0..200))
  var plan = drawn
  if each(false, true) { plan.correct(:name("East field")) }
  left_out = List
    .filled_by(192, slot => Slot(slot))
    .count(slot => plan.survey[slot].is_broken and not listed.has(slot))

  said = counts_said(plan, listed, "in the file")
  expect if left_out == 0 { said.is_empty() } else { said == [left_out] }
  expect counts_said(plan, listed, "New survey").size == said.size
}
