// The manager's plan, and the edits that she can make to it.
import json { Json }
import ./block { Place, Slot, StringId, slot_count, string_length }
import ./corrections { Correction, PalletCount, SiteName }
import ./layout { Layout }
import ./output
import ./panels {
  Panel, PanelId, Survey, Watts, has_sound_pallet, home_of, is_new, usual_pallet_count,
  usual_pallet_watts,
}
import ./sheet { Move, can_be_followed, leads_to }
import ./storm { StormNumber, survey_after }

pub type Plan {
  pub readonly storm: StormNumber,
  pub readonly survey: Survey,
  pub readonly layout: Layout,
  // The strings that she has chosen to strip for donors, and then fill with new panels.
  pub readonly ticked: List<StringId> = [],
  // An empty pallet has no panel to keep its rating.
  pub readonly pallet_watts: Watts = usual_pallet_watts,
  pub readonly site: SiteName = "Larkfield Solar, block 7",
  // Her own survey still has a storm's number, for New storm to go on from.
  pub readonly is_own: Bool = false,
}
  // Each panel of the survey has a place, and nothing else has.
  claim @layout.places.size == @survey.size
  // A broken panel is never fitted somewhere else, or put in stock.
  claim every panel in 0..@survey.size {
    not @survey[panel].is_broken
      or @layout.places[panel] == home_of(panel)
      or @layout.places[panel] == :scrap
  }
  claim has_sound_pallet(@survey, @pallet_watts)
  // A string that was listed twice would have its donors counted twice.
  // allow(slow-guard): there are only 24 strings, so a longer list soon repeats one.
  claim every later in 0..@ticked.size {
    every earlier in 0..later { @ticked[earlier] != @ticked[later] }
  }

// Saved plans have their own word for the ticks, and have to go on opening.
pub Plan is Json { ticked as "stripped" }

pub fn Plan.new(storm: StormNumber, take survey: Survey) -> Plan {
  proved require has_sound_pallet(survey, usual_pallet_watts)

  Plan { storm, layout: Layout.as_found(survey.size), survey }
}

pub fn Plan.for_storm(storm: StormNumber) -> Plan { Plan(storm, survey_after(storm)) }

// A block with no damage, for her to enter her own on.
pub fn Plan.for_new_survey(last_storm: StormNumber) -> Plan {
  var survey = List.filled(slot_count, Panel { watts: 330 })
  survey.grow_by(usual_pallet_count, Panel { watts: usual_pallet_watts })
  Plan { ..Plan(last_storm, survey), site: "My block", is_own: true }
}

pub fn Plan.untouched(self) -> Plan {
  claim result.has_survey_of(self)

  Plan { ..self, layout: Layout.as_found(@survey.size), ticked: [] }
}

// How many new panels there are, wherever they've gone.
pub fn Plan.pallet_count(self) -> Int { @survey.size - slot_count }

pub fn Plan.string_watts(self, string: StringId) -> Int {
  output.string_watts(@survey, @layout, string)
}

pub fn Plan.block_watts(self) -> Int { output.block_watts(@survey, @layout) }

// What putting a panel in a place would do. The last three name the panel that's in its way.
pub type Outcome = stays | refused | moves | scraps(PanelId) | swaps(PanelId) | sets_aside(PanelId)

pub fn Plan.outcome(self, panel: PanelId, to: Place) -> Outcome {
  require panel < @survey.size

  from = @layout.places[panel]
  if from == to { return :stays }
  if @survey[panel].is_broken and to != :scrap and to != home_of(panel) { return :refused }

  other = @layout.panel_at(to.slot() else return :moves) else return :moves
  if @survey[other].is_broken { return :scraps(other) }
  if from is :rack(_) { :swaps(other) } else { :sets_aside(other) }
}

// Whether the change from `before` to `after` is the one that an outcome describes, and no more.
spec fn came_about(
  outcome: Outcome,
  panel: PanelId,
  to: Place,
  before: Layout,
  after: Layout,
) -> Bool {
  require panel < before.places.size

  moved = before.places.with_item_at(panel, to)
  match outcome {
    :stays => after.places == before.places and before.places[panel] == to
    :refused => after.places == before.places and before.places[panel] != to
    :moves => after.places == moved
    :scraps(other) => after.places == moved.with_item_at(other, :scrap)
    :swaps(other) => after.places == moved.with_item_at(other, before.places[panel])
    :sets_aside(other) => after.places == moved.with_item_at(other, :stock)
  }
}

// Whether two plans are for the same block, with the same damage, ratings and pallet.
pub fn Plan.has_survey_of(self, other: Plan) -> Bool {
  @storm == other.storm
    and @survey == other.survey
    and @pallet_watts == other.pallet_watts
    and @site == other.site
    and @is_own == other.is_own
}

pub spec fn Plan.differs_only_in_layout(self, other: Plan) -> Bool {
  @has_survey_of(other) and @ticked == other.ticked
}

pub fn Plan.put(edit self, panel: PanelId, to: Place) {
  require panel < @survey.size
  spec is_allowed = not (old @survey)[panel].is_broken or to == :scrap or to == home_of(panel)
  claim never panics
  claim if is_allowed { @layout.places[panel] == to } else { identical(self, old self) }

  // The only other panel to move is one that was in the way, and it's only scrapped if it's broken.
  claim every other in 0..@survey.size {
    if other != panel and @layout.places[other] != old @layout.places[other] {
      to is :rack(_)
        and old @layout.places[other] == to
        and (@layout.places[other] == :scrap) == @survey[other].is_broken
    }
  }

  // A sound one takes the position that this panel left. If it left none, that one goes to stock.
  spec from = old @layout.places[panel]
  claim every other in 0..@survey.size {
    is_displaced =
      is_allowed and other != panel and to is :rack(_) and old @layout.places[other] == to
    if is_displaced and not @survey[other].is_broken {
      @layout.places[other] == if from is :rack(_) { from } else { :stock }
    }
  }

  // The ratings, the damage, the storm and the ticks stay as they were.
  claim @differs_only_in_layout(old self)

  // The forecast that she reads before a drop is worded from `outcome`, so that has to come true.
  claim came_about((old self).outcome(panel, to), panel, to, old @layout, @layout)

  match @outcome(panel, to) {
    :stays | :refused => return
    :swaps(other) => return @layout.swap(panel, other)
    :scraps(other) => @layout.move(other, :scrap)
    :sets_aside(other) => @layout.move(other, :stock)
    :moves => {}
  }

  @layout.move(panel, to)
}

// Whether a crew could make these moves, and would carry a broken panel nowhere but to scrap.
spec fn Plan.allows(self, moves: [Move]) -> Bool {
  can_be_followed(moves) and every move in moves {
    move.panel < @survey.size and (not @survey[move.panel].is_broken or move.to == :scrap)
  }
}

// The block once the crew has made these moves, which are the start of a sheet.
pub fn Plan.after(self, moves: [Move]) -> Plan {
  require every move in moves { move.panel < @survey.size }
  claim never panics
  claim result.has_survey_of(self)
  claim if @allows(moves) { leads_to(moves, result.layout) }

  var ground = @untouched()
  for made, move in moves {
    // So far, `put` hasn't refused a move or displaced a panel.
    invariant if @allows(moves) { leads_to(moves[..made], ground.layout) }

    prove if @allows(moves) { can_be_followed(moves[..made + 1]) }

    ground.put(move.panel, move.to)
  }

  ground
}

// At each line of a plan's sheet, the walk-through has every panel where the crew would have it.
pub proof fn walk_through_follows_the_sheet(plan: Plan, made: Int) {
  spec moves = sheet.moves_for(plan.layout)
  claim if 0 <= made <= moves.size { leads_to(moves[..made], plan.after(moves[..made]).layout) }

  if 0 <= made <= moves.size { sheet.can_be_followed_part_way(moves, made) }
}

// Ticking a string only marks it. Its survivors stay where they are until they're wanted.
pub fn Plan.set_ticked(edit self, string: StringId, is_ticked: Bool) {
  claim @has_survey_of(old self) and @layout == old @layout
  claim every other: StringId {
    @ticked.has(other) == if other == string { is_ticked } else { (old @ticked).has(other) }
  }

  @ticked.retain(other => other != string)
  if is_ticked { @ticked.push(string) }
}

// Whether a slot is empty or has a broken panel.
pub fn Plan.is_hole(self, slot: Slot) -> Bool { output.slot_level(@survey, @layout, slot) == 0 }

// The part of the pallet that she hasn't fitted or scrapped.
pub fn Plan.new_in_stock(self) -> List<PanelId> {
  claim every panel: PanelId {
    result.has(panel) == (is_new(panel) and @layout.places.get(panel) == :stock)
  }

  claim result.all_distinct(panel => panel)

  @layout.panels_in(:stock).filter(is_new)
}

// Weakened and new panels count as sound.
pub fn Plan.sound_in_scrap(self) -> List<PanelId> {
  claim every panel: PanelId {
    result.has(panel) == (@layout.places.get(panel) == :scrap and not @survey[panel].is_broken)
  }

  claim result.all_distinct(panel => panel)

  @layout.panels_in(:scrap).filter(panel => not @survey[panel].is_broken)
}

// The sheet's warning counts those, so they have to be just the sound panels that its lines scrap.
pub proof fn warning_counts_what_the_sheet_scraps(plan: Plan, panel: PanelId) {
  spec is_scrapped = any move in sheet.moves_for(plan.layout) {
    move.panel == panel and move.to == :scrap
  }

  claim plan.sound_in_scrap().has(panel) == (is_scrapped and not plan.survey[panel].is_broken)
}

// Whether each of these strings has eight new panels.
pub spec fn Plan.has_only_new_in(self, strings: [StringId]) -> Bool {
  every slot: Slot {
    if strings.has(block.string_of(slot)) { @layout.has_new_at(slot) }
  }
}

pub fn Plan.slots_without_new(self, string: StringId) -> List<Slot> {
  claim every slot: Slot {
    result.has(slot) == (block.string_of(slot) == string and not @layout.has_new_at(slot))
  }

  claim result.all_distinct(slot => slot)

  block.slots_of(string).filter(slot => @layout.panel_at(slot).map(is_new) != true)
}

// What a string needs only changes if a panel moves into it, out of it or within it.
proof fn needs_are_independent(a: Plan, b: Plan, string: StringId) {
  require a.survey.size == b.survey.size
  require every panel in 0..a.survey.size {
    (in_a, in_b) = (a.layout.places[panel], b.layout.places[panel])
    in_a == in_b or (in_a.string() != string and in_b.string() != string)
  }

  claim a.slots_without_new(string) == b.slots_without_new(string)

  filter_same(
    block.slots_of(string),
    slot => a.layout.panel_at(slot).map(is_new) != true,
    slot => b.layout.panel_at(slot).map(is_new) != true,
  )
}

// The ticked strings need one new panel for each of their positions that hasn't one.
pub fn Plan.new_needed(self) -> Int { @ticked.sum(string => @slots_without_new(string).size) }

// By how many the pallet is short of that, which is 0 if it has enough.
pub fn Plan.shortfall(self) -> Int { max(@new_needed() - @new_in_stock().size, 0) }

// Any survivors that are still in the string go to stock. If the stock hasn't enough for the whole
// string, this changes nothing and returns false.
pub fn Plan.fill_with_new(edit self, string: StringId) -> ignorable Bool {
  claim never panics
  claim result == ((old self).new_in_stock().size >= (old self).slots_without_new(string).size)
  claim if not result { identical(self, old self) }
  claim @differs_only_in_layout(old self)

  // Success means that the whole string is new, and gives all that new panels can.
  claim every slot: Slot {
    if result and block.string_of(slot) == string { @layout.has_new_at(slot) }
  }

  claim if result { @string_watts(string) == string_length * @pallet_watts }

  // It takes no more than this string needs, and leaves the others' needs as they were.
  claim @new_in_stock().size
    >= (old self).new_in_stock().size - (old self).slots_without_new(string).size
  claim every other: StringId {
    other == string or @slots_without_new(other) == (old self).slots_without_new(other)
  }

  // The string's originals leave it, and the only other panels to move come to it from the stock.
  claim every panel in 0..@survey.size {
    (was, now) = (old @layout.places[panel], @layout.places[panel])
    if is_new(panel) {
      now == was or (was == :stock and now.string() == string)
    } else if result and was.string() == string {
      now == if @survey[panel].is_broken { :scrap } else { :stock }
    } else {
      now == was
    }
  }

  (slots, in_stock) = (@slots_without_new(string), @new_in_stock())
  if in_stock.size < slots.size { return false }

  for i, slot in slots {
    // The first i new panels are in the first i slots, whose originals have gone to the yard.
    invariant @differs_only_in_layout(old self)
    invariant every done in 0..i { @layout.places[in_stock[done]] == :rack(slots[done]) }
    invariant every left in i..in_stock.size { @layout.places[in_stock[left]] == :stock }
    invariant every panel in 0..@survey.size {
      (was, now) = (old @layout.places[panel], @layout.places[panel])
      now == was
        or if is_new(panel) {
          was == :stock and now.string() == string
        } else {
          was.string() == string and now == if @survey[panel].is_broken { :scrap } else { :stock }
        }
    }

    @put(in_stock[i], :rack(slot))
  }

  // The rest of them are still in stock.
  proof pigeonhole(in_stock[slots.size..], panel => panel, @new_in_stock())
  prove every other: StringId {
    if other != string {
      @slots_without_new(other) == (old self).slots_without_new(other)
    }
  } by {
    needs_are_independent(self, old self, other)
  }

  true
}

// Fills every ticked string. If the pallet is short, this changes nothing and returns false.
pub fn Plan.fill_ticked(edit self) -> Bool {
  claim result == ((old self).new_needed() <= (old self).new_in_stock().size)
  claim if result { @has_only_new_in(@ticked) } else { identical(self, old self) }
  claim @differs_only_in_layout(old self)

  if @shortfall() > 0 { return false }

  for i, string in copy @ticked {
    // The first i are filled, and the stock still has enough for the rest.
    invariant @differs_only_in_layout(old self)
    invariant @has_only_new_in(@ticked[..i])
    invariant every left in i..@ticked.size {
      @slots_without_new(@ticked[left]) == (old self).slots_without_new(@ticked[left])
    }

    invariant @new_in_stock().size
      >= (old @ticked)[i..].sum(left => (old self).slots_without_new(left).size)

    @fill_with_new(string)
  }

  true
}

// Corrects the survey, and carries the plan on. A count that's below the number of new panels on
// racks and in scrap changes nothing, and returns false.
pub fn Plan.correct(edit self, correction: Correction) -> ignorable Bool {
  claim never panics
  claim result == not (correction is :count_pallet(count) and count < old @layout.new_in_use())
  claim if not result { identical(self, old self) }

  // Her ticks stay, and so do the new panels that she has fitted or scrapped.
  claim @ticked == old @ticked
  claim every slot: Slot { @layout.has_new_at(slot) == (old @layout).has_new_at(slot) }
  claim @layout.new_in_use() == (old @layout).new_in_use()

  // An original only moves if it's newly broken and away from where it was found, and then to
  // scrap.
  claim every panel in 0..slot_count {
    was = old @layout.places[panel]
    is_newly_broken = @survey[panel].is_broken and not old @survey[panel].is_broken
    @layout.places[panel] == if is_newly_broken and was != :rack(panel) { :scrap } else { was }
  }

  // What she corrected is corrected in full, and nothing else is.
  claim every slot: Slot {
    @survey[slot] == correction.applied_to(slot, old @survey[slot])
  }

  claim @pallet_count()
    == if result and correction is :count_pallet(count) { count } else { (old self).pallet_count() }
  claim @pallet_watts == if correction is :rate_pallet(watts) { watts } else { old @pallet_watts }
  claim @site == if correction is :name(site) { site } else { old @site }
  claim @storm == old @storm and @is_own == (old @is_own or self != old self)

  before = copy self
  match correction {
    :count_pallet(count) if count < @layout.new_in_use() => return false
    :count_pallet(count) => @set_pallet(count, @pallet_watts)
    :rate_pallet(watts) => @set_pallet(@pallet_count(), watts)
    :name(site) => @site = site
    else => @correct_originals(correction)
  }

  if self != before { @is_own = true }
  true
}

fn Plan.set_pallet(edit self, count: PalletCount, watts: Watts) {
  @layout.resize(slot_count + count)
  @survey = @survey[..slot_count] + List.filled(count, Panel { watts })
  @pallet_watts = watts
}

fn Plan.correct_originals(edit self, correction: Correction) {
  for slot in 0..slot_count {
    found = correction.applied_to(slot, @survey[slot])
    if found.is_broken and @layout.places[slot] != :rack(slot) { @layout.move(slot, :scrap) }
    @survey[slot] = found
  }
}
