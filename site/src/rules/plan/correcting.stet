// Correcting the survey under a plan that she has already begun.
part of plan

// Corrects the survey, and carries the plan on. A count that's below the number of new panels on
// racks and in scrap changes nothing, and returns false.
pub fn Plan.correct(edit self, correction: Correction) -> ignorable Bool {
  claim never panics
  claim result == not (correction is :count_pallet(count) and count < old @layout.new_in_use())
  claim if not result { identical(self, old self) }

  // Her ticks stay, and so do the new panels that she has fitted or scrapped.
  claim @ticked == old @ticked
  claim every slot: Slot { @layout.has_new_at(slot) == (old @layout).has_new_at(slot) }
  claim @layout.new_in_use() == (old @layout).new_in_use()

  // An original only moves if it's newly broken and away from where it was found, and then to
  // scrap.
  claim every panel in 0..slot_count {
    was = old @layout.places[panel]
    is_newly_broken = @survey[panel].is_broken and not old @survey[panel].is_broken
    @layout.places[panel] == if is_newly_broken and was != :rack(panel) { :scrap } else { was }
  }

  // What she corrected is corrected in full, and nothing else is.
  claim every slot: Slot {
    @survey[slot] == correction.applied_to(slot, old @survey[slot])
  }

  claim @pallet_count()
    == if result and correction is :count_pallet(count) { count } else { (old self).pallet_count() }
  claim @pallet_watts == if correction is :rate_pallet(watts) { watts } else { old @pallet_watts }
  claim @site == if correction is :name(site) { site } else { old @site }
  claim @storm == old @storm and @is_own == (old @is_own or self != old self)

  before = copy self
  match correction {
    :count_pallet(count) if count < @layout.new_in_use() => return false
    :count_pallet(count) => @set_pallet(count, @pallet_watts)
    :rate_pallet(watts) => @set_pallet(@pallet_count(), watts)
    :name(site) => @site = site
    else => @correct_originals(correction)
  }

  if self != before { @is_own = true }
  true
}

fn Plan.set_pallet(edit self, count: PalletCount, watts: Watts) {
  @layout.resize(slot_count + count)
  @survey = @survey[..slot_count] + List.filled(count, Panel { watts })
  @pallet_watts = watts
}

fn Plan.correct_originals(edit self, correction: Correction) {
  for slot in 0..slot_count {
    found = correction.applied_to(slot, @survey[slot])
    if found.is_broken and @layout.places[slot] != :rack(slot) { @layout.move(slot, :scrap) }
    @survey[slot] = found
  }
}
