// Replaying the start of a sheet, as the walk-through does.
part of plan

// Whether a crew could make these moves, and would carry a broken panel nowhere but to scrap.
spec fn Plan.allows(self, moves: [Move]) -> Bool {
  can_be_followed(moves) and every move in moves {
    move.panel < @survey.size and (not @survey[move.panel].is_broken or move.to == :scrap)
  }
}

// The block once the crew has made these moves, which are the start of a sheet.
pub fn Plan.after(self, moves: [Move]) -> Plan {
  require every move in moves { move.panel < @survey.size }
  claim never panics
  claim result.has_survey_of(self)
  claim if @allows(moves) { leads_to(moves, result.layout) }

  var ground = @untouched()
  for made, move in moves {
    // So far, `put` hasn't refused a move or displaced a panel.
    invariant if @allows(moves) { leads_to(moves[..made], ground.layout) }

    prove if @allows(moves) { can_be_followed(moves[..made + 1]) }

    ground.put(move.panel, move.to)
  }

  ground
}

// At each line of a plan's sheet, the walk-through has every panel where the crew would have it.
pub proof fn walk_through_follows_the_sheet(plan: Plan, made: Int) {
  spec moves = sheet.moves_for(plan.layout)
  claim if 0 <= made <= moves.size { leads_to(moves[..made], plan.after(moves[..made]).layout) }

  if 0 <= made <= moves.size { sheet.can_be_followed_part_way(moves, made) }
}
