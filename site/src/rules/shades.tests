import ./panels { Panel, Watts }
import ./storm

// The shades of the first strings, which have these ratings. The rest are like the first.
fn shades(ratings: [Watts]) -> List<Int> {
  survey = List.filled_by(192, slot => Panel { watts: ratings.get(slot / 8) else ratings[0] })
  ratings.map(watts => shade_of(bands_of(survey), watts))
}

test shades {
  [330]                             => [0]
  [535, 550, 565]                   => [0, 1, 2]
  [532, 538, 547, 553]              => [0, 0, 1, 1]
  [330, 565, 550, 535]              => [0, 3, 2, 1]
  [300, 315, 330, 535, 550, 565]    => [0, 1, 2, 3, 4, 5]
  [1, 200, 400, 410, 600, 800, 999] => [0, 1, 2, 2, 3, 4, 5]
}

test "in every storm, each bin of ratings has a shade, and just the panels below the bins are weakened" {
  set_time_limit(120s)
  for number in 1..=999 {
    survey = storm.survey_after(number)
    bands = bands_of(survey)
    for slot, panel in survey[..192] {
      expect is_weakened(survey, slot) == (panel.watts <= 290)
      if panel.watts <= 290 { continue }
      expect shade_of(bands, panel.watts)
        == if panel.watts < 308 { 0 } else if panel.watts < 323 { 1 } else { 2 }
    }
  }
}
