// Invents a block and the damage to it. The same number always gives the same storm.
import random { Rng }
import ./block { Slot, row_count, row_length, slot_count, string_count, string_length }
import ./panels { Panel, Survey, usual_pallet_count, usual_pallet_watts }

pub const storm_count = 999

pub type StormNumber = Int where 1 <= it <= storm_count

// The installers matched each string from one of these bins, and its panels have drifted since.
const bins = [300, 315, 330]
const drift = 3

// A few panels are hit and still work, but give less than they did.
const weakened_count = 4

pub fn survey_after(storm: StormNumber) -> Survey {
  claim panels.has_sound_pallet(result, usual_pallet_watts)

  var rng = random.new(storm)
  var survey = installed_panels(edit rng)

  // The pallet always has enough to replace every broken panel.
  broken_count = usual_pallet_count - rng.between(2, 5)
  for order, slot in hits(edit rng, broken_count + weakened_count) {
    if order < broken_count {
      survey[slot].is_broken = true
    } else {
      survey[slot].watts -= rng.between(45, 70)
    }
  }

  survey.grow_by(usual_pallet_count, Panel { watts: usual_pallet_watts })
  survey
}

fn installed_panels(edit rng: Rng) -> List<Panel> {
  var installed = List<Panel>()
  for _ in 0..string_count {
    bin = bins[rng.below(bins.size)]
    for _ in 0..string_length {
      installed.push(Panel { watts: bin + rng.between(-drift, drift) })
    }
  }

  installed
}

// The hail falls thickest along a track, which slants across the block from west to east.
fn hits(edit rng: Rng, count: Int) -> List<Slot> {
  west = rng.below(row_count)
  east = (west + row_count / 2) % row_count
  var weights = List.filled_by(slot_count, slot => {
    track = F64(west) + F64((east - west) * block.column_of(slot)) / F64(row_length - 1)
    rows_away = F64(block.row_of(slot)) - track
    0.05 + (-rows_away * rows_away).exp()
  })

  var struck = List<Slot>()
  for _ in 0..count {
    slot = rng.weighted(weights) else panic("some panels haven't been hit")
    weights[slot] = 0.0
    struck.push(slot)
  }

  struck
}

test "every storm leaves a block that the pallet can mend" {
  for storm in 1..=storm_count {
    survey = survey_after(storm)
    expect 27 <= survey.count(panel => panel.is_broken) <= 30
    expect survey[..slot_count].all(panel => panel.watts < usual_pallet_watts)
    expect survey[slot_count..].all(panel => panel == Panel { watts: 410 })
  }
}

expect survey_after(1) == survey_after(1) and survey_after(1) != survey_after(2)
