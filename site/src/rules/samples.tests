// A block whose figures are easy to work out by hand.
import ./panels { Panel, Survey, is_new }

// The panels of a block whose pallet is the usual one.
pub type UsualPanel = Int where 0 <= it < 224

// Every original is 300 W, except that string 1A is all 320 W, and P010 in string 1B is 280 W.
// Three are broken: P003 in string 1A, and P009 and P016 in string 1B.
pub fn sample_survey() -> Survey {
  List.filled_by(224, panel => Panel {
    watts: if is_new(panel) {
      410
    } else if panel < 8 {
      320
    } else if panel == 9 {
      280
    } else {
      300
    },
    is_broken: panel is 2 | 8 | 15,
  })
}
