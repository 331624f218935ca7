import ./advice
import ./block { Place }
import ./samples { UsualPanel, sample_survey }

test "a swap handles two panels, and carries one of them by way of the stock" {
  var plan = Plan(1, sample_survey())
  plan.put(9, :rack(33))
  expect stages_of(plan) == [
    Stage {},
    Stage { recovered: 0, handled: 1, meters: 42 },
    Stage { recovered: -2400, handled: 2, meters: 42 + 9 },
    Stage { recovered: -160, handled: 2, meters: 42 + 9 + 37 },
  ]
}

test "storm 1's suggestion gains from its second move, and is never below zero" {
  all = stages_of(advice.suggested(Plan.for_storm(1)))
  expect all[2].summary() == "2.38 kW, 2 panels, 77 m"
  expect all[41].handled == 41 and kilowatts(all[41].recovered) == "19.99 kW"
  expect all.all(stage => stage.recovered >= 0)
}

test "the last stage agrees with the map" (edits: List<(UsualPanel, Place)>) {
  var plan = Plan(1, sample_survey())
  for (panel, to) in edits { plan.put(panel, to) }

  end = end_of(stages_of(plan))
  expect end.recovered == output.block_watts(plan.survey, plan.layout) - 22 * 2400
  expect end.handled
    == panels.ids(plan.survey).count(id => plan.layout.places[id] != panels.home_of(id))
}

expect kilowatts(29_488) == "29.49 kW" and kilowatts(-160) == "-0.16 kW"
