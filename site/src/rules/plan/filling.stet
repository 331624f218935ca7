// Ticking strings, and filling them with new panels.
part of plan

// Ticking a string only marks it. Its survivors stay where they are until they're wanted.
pub fn Plan.set_ticked(edit self, string: StringId, is_ticked: Bool) {
  claim @has_survey_of(old self) and @layout == old @layout
  claim every other: StringId {
    @ticked.has(other) == if other == string { is_ticked } else { (old @ticked).has(other) }
  }

  @ticked.retain(other => other != string)
  if is_ticked { @ticked.push(string) }
}

// Whether each of these strings has eight new panels.
pub spec fn Plan.has_only_new_in(self, strings: [StringId]) -> Bool {
  every slot: Slot {
    if strings.has(block.string_of(slot)) { @layout.has_new_at(slot) }
  }
}

pub fn Plan.slots_without_new(self, string: StringId) -> List<Slot> {
  claim every slot: Slot {
    result.has(slot) == (block.string_of(slot) == string and not @layout.has_new_at(slot))
  }

  claim result.all_distinct(slot => slot)

  block.slots_of(string).filter(slot => @layout.panel_at(slot).map(is_new) != true)
}

// What a string needs only changes if a panel moves into it, out of it or within it.
proof fn needs_are_independent(a: Plan, b: Plan, string: StringId) {
  require a.survey.size == b.survey.size
  require every panel in 0..a.survey.size {
    (in_a, in_b) = (a.layout.places[panel], b.layout.places[panel])
    in_a == in_b or (in_a.string() != string and in_b.string() != string)
  }

  claim a.slots_without_new(string) == b.slots_without_new(string)

  filter_same(
    block.slots_of(string),
    slot => a.layout.panel_at(slot).map(is_new) != true,
    slot => b.layout.panel_at(slot).map(is_new) != true,
  )
}

// The ticked strings need one new panel for each of their positions that hasn't one.
pub fn Plan.new_needed(self) -> Int { @ticked.sum(string => @slots_without_new(string).size) }

// By how many the pallet is short of that, which is 0 if it has enough.
pub fn Plan.shortfall(self) -> Int { max(@new_needed() - @new_in_stock().size, 0) }

// Any survivors that are still in the string go to stock. If the stock hasn't enough for the whole
// string, this changes nothing and returns false.
pub fn Plan.fill_with_new(edit self, string: StringId) -> ignorable Bool {
  claim never panics
  claim result == ((old self).new_in_stock().size >= (old self).slots_without_new(string).size)
  claim if not result { identical(self, old self) }
  claim @differs_only_in_layout(old self)

  // Success means that the whole string is new, and gives all that new panels can.
  claim every slot: Slot {
    if result and block.string_of(slot) == string { @layout.has_new_at(slot) }
  }

  claim if result { @string_watts(string) == string_length * @pallet_watts }

  // It takes no more than this string needs, and leaves the others' needs as they were.
  claim @new_in_stock().size
    >= (old self).new_in_stock().size - (old self).slots_without_new(string).size
  claim every other: StringId {
    other == string or @slots_without_new(other) == (old self).slots_without_new(other)
  }

  // The string's originals leave it, and the only other panels to move come to it from the stock.
  claim every panel in 0..@survey.size {
    (was, now) = (old @layout.places[panel], @layout.places[panel])
    if is_new(panel) {
      now == was or (was == :stock and now.string() == string)
    } else if result and was.string() == string {
      now == if @survey[panel].is_broken { :scrap } else { :stock }
    } else {
      now == was
    }
  }

  (slots, in_stock) = (@slots_without_new(string), @new_in_stock())
  if in_stock.size < slots.size { return false }

  for i, slot in slots {
    // The first i new panels are in the first i slots, whose originals have gone to the yard.
    invariant @differs_only_in_layout(old self)
    invariant every done in 0..i { @layout.places[in_stock[done]] == :rack(slots[done]) }
    invariant every left in i..in_stock.size { @layout.places[in_stock[left]] == :stock }
    invariant every panel in 0..@survey.size {
      (was, now) = (old @layout.places[panel], @layout.places[panel])
      now == was
        or if is_new(panel) {
          was == :stock and now.string() == string
        } else {
          was.string() == string and now == if @survey[panel].is_broken { :scrap } else { :stock }
        }
    }

    @put(in_stock[i], :rack(slot))
  }

  // The rest of them are still in stock.
  proof pigeonhole(in_stock[slots.size..], panel => panel, @new_in_stock())
  prove every other: StringId {
    if other != string {
      @slots_without_new(other) == (old self).slots_without_new(other)
    }
  } by {
    needs_are_independent(self, old self, other)
  }

  true
}

// Fills every ticked string. If the pallet is short, this changes nothing and returns false.
pub fn Plan.fill_ticked(edit self) -> Bool {
  claim result == ((old self).new_needed() <= (old self).new_in_stock().size)
  claim if result { @has_only_new_in(@ticked) } else { identical(self, old self) }
  claim @differs_only_in_layout(old self)

  if @shortfall() > 0 { return false }

  for i, string in copy @ticked {
    // The first i are filled, and the stock still has enough for the rest.
    invariant @differs_only_in_layout(old self)
    invariant @has_only_new_in(@ticked[..i])
    invariant every left in i..@ticked.size {
      @slots_without_new(@ticked[left]) == (old self).slots_without_new(@ticked[left])
    }

    invariant @new_in_stock().size
      >= (old @ticked)[i..].sum(left => (old self).slots_without_new(left).size)

    @fill_with_new(string)
  }

  true
}
