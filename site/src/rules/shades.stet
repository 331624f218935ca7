// Sorts a survey's ratings into bands, so that panels which match can be drawn in one shade.
import ./block { slot_count }
import ./panels { Survey, is_weakened }

// There aren't more grays than this that can be told apart.
pub const most_bands = 6

// Ratings that are within this many watts match well enough.
const band_width = 7

pub data Band { lowest: Int, highest: Int }

pub fn Band.middle(self) -> Int { (@lowest + @highest) / 2 }

// The weakest band is first. Weakened panels have a look of their own, and broken ones are counted
// so that marking one doesn't change the shades of the rest.
pub fn bands_of(survey: Survey) -> List<Band> {
  counted = panels.ids(survey)[..slot_count].filter(panel => not is_weakened(survey, panel))
  var bands = List<Band>()
  for watts in counted.map(panel => survey[panel].watts).sorted() {
    if bands.last() is some(band) and watts - band.lowest <= band_width {
      bands[bands.size - 1].highest = watts
    } else {
      bands.push(Band { lowest: watts, highest: watts })
    }
  }

  // The two neighbors that are most alike give up their difference first.
  while bands.size > most_bands {
    spans = List.filled_by(bands.size - 1, i => bands[i + 1].highest - bands[i].lowest)
    first = spans.find(spans.min() else panic("there are several bands")) else panic("it's there")
    bands[first].highest = bands[first + 1].highest
    bands.remove(first + 1)
  }

  bands
}

// Which of the bands a rating is in.
pub fn shade_of(bands: [Band], watts: Int) -> Int { bands[1..].count(band => band.lowest <= watts) }
