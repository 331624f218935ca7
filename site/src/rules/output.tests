import ./samples { sample_survey }

test "a string counts for nothing until it's whole, and then follows its weakest panel" {
  survey = sample_survey()
  var layout = Layout.as_found(224)
  expect string_watts(survey, layout, 0) == 0
  layout.move(2, :scrap)
  expect string_watts(survey, layout, 0) == 0
  layout.move(192, :rack(2))
  expect string_watts(survey, layout, 0) == 2560
  layout.swap(192, 9)
  expect string_watts(survey, layout, 0) == 2240
}

test "the block's output is that of its whole strings" {
  expect block_watts(sample_survey(), Layout.as_found(224)) == 22 * 2400
  expect watts_if_unbroken(sample_survey()) == 22 * 2400 + 2560 + 2240
}
