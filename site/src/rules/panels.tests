import ./samples { sample_survey }

// Whether P001 is weakened, in a string whose other seven panels are broken and have these ratings.
fn is_first_weakened(watts: Watts, others: [Watts]) -> Bool {
  var survey = sample_survey()
  survey[0] = Panel { watts }
  for i, other in others { survey[i + 1] = Panel { watts: other, is_broken: true } }
  is_weakened(survey, 0)
}

test "a survivor is weakened under 90% of its string's fourth-highest rating, broken or not" {
  others: List<Watts> = [460, 700, 470, 500, 600, 480, 800]
  expect is_first_weakened(449, others) and not is_first_weakened(450, others)
}

test "a string that's low throughout isn't weakened, and nor is a new panel" {
  expect not is_first_weakened(100, List.filled(7, 100))
  expect not is_weakened(sample_survey()[..192] + [Panel { watts: 1 }], 192)
}
