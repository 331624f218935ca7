// A block whose figures are easy to work out by hand.
import random
import ./block { Place }
import ./layout { Layout }
import ./panels { Panel, Survey, is_new }

// The panels of a block whose pallet is the usual one.
pub type UsualPanel = Int where 0 <= it < 224

// Every original is 300 W, except that string 1A is all 320 W, and P010 in string 1B is 280 W.
// Three are broken: P003 in string 1A, and P009 and P016 in string 1B.
pub fn sample_survey() -> Survey {
  List.filled_by(224, panel => Panel {
    watts: if is_new(panel) {
      410
    } else if panel < 8 {
      320
    } else if panel == 9 {
      280
    } else {
      300
    },
    is_broken: panel is 2 | 8 | 15,
  })
}

// A map after some random edits. They're kept to a few strings, so that they often meet.
pub fn tangled_layout(seed: Int) -> Layout {
  var rng = random.new(seed), drawn = Layout.as_found(288)
  strings = List.filled_by(rng.between(1, 8), _ => rng.below(24))
  slots = strings.flat_map(string => List.filled_by(8, i => 8 * string + i))
  for _ in 0..rng.below(4 * strings.size) {
    panel = if rng.below(4) == 0 { 192 + rng.below(96) } else { slots[rng.below(slots.size)] }
    slot = slots[rng.below(slots.size)]
    yard: Place = if rng.below(2) == 0 { :stock } else { :scrap }
    match (rng.below(4), drawn.panel_at(slot)) {
      (0, _) => drawn.move(panel, yard)
      (_, none) => drawn.move(panel, :rack(slot))
      (1, some(other)) => drawn.swap(panel, other)
      (_, some(other)) => {
        drawn.move(other, yard)
        drawn.move(panel, :rack(slot))
      }
    }
  }

  drawn
}
