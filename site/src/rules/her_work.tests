type Block = storm | blank | corrected
type Moves = untouched | suggested | by_hand

fn plan_with(block: Block, moves: Moves) -> Plan {
  var made = if block == :blank { Plan.for_new_survey(1) } else { Plan.for_storm(1) }
  if block == :corrected { made.correct(:name("East field")) }
  match moves {
    :untouched => {}
    :suggested => made = advice.suggested(made)
    :by_hand => made.put(0, :stock)
  }

  made
}

// Whether the plan goes to an empty Restore, and whether she's warned.
fn after_new_storm(block: Block, moves: Moves) -> (Bool, Bool) {
  (replaced, next) = (plan_with(block, moves), Plan.for_storm(2))
  (goes_to_restore(replaced, next, none), deserves_a_warning(replaced, next))
}

test after_new_storm {
  :storm, :untouched     => (false, false)
  :storm, :suggested     => (false, true)
  :storm, :by_hand       => (true, true)
  :blank, :untouched     => (false, false)
  :blank, :suggested     => (false, true)
  :blank, :by_hand       => (true, true)
  :corrected, :untouched => (true, true)
  :corrected, :suggested => (true, true)
  :corrected, :by_hand   => (true, true)
}

// Whether Start over sends these moves on her own survey to a Restore that holds that plan.
fn pushes_out(moves: Moves, kept_block: Block, kept_moves: Moves) -> Bool {
  replaced = plan_with(:corrected, moves)
  goes_to_restore(replaced, replaced.untouched(), plan_with(kept_block, kept_moves))
}

test pushes_out {
  :suggested, :corrected, :by_hand   => false
  :suggested, :corrected, :untouched => true
  :suggested, :storm, :by_hand       => true
  :by_hand, :corrected, :by_hand     => true
}
