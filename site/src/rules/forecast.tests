import ./samples { sample_survey }

// What's said of a drop, once the sound P031 has been scrapped from string 2A.
fn forecast(panel: PanelId, to: Place) -> Text {
  var plan = Plan(1, sample_survey())
  plan.put(30, :scrap)
  sentences(plan, panel, to).join(" ")
}

test forecast {
  9, :rack(9)    => "P010 stays where it is."
  2, :stock      => "A broken panel can only go to scrap, or back where it was found."
  16, :rack(30)  => "P017 goes to row 2, pos 7. 1C: 2,400 → 0 W. 2A: 0 → 2,400 W."
  192, :rack(2)  => "N01 goes to row 1, pos 3, and broken P003 to scrap. 1A: 0 → 2,560 W."
  9, :rack(16)   => "P010 swaps with P017. 1C: 2,400 → 2,240 W."
  192, :rack(16) => "N01 goes to row 1, pos 17, and P017 to stock."
  30, :rack(16)  => "P031 goes to row 1, pos 17, and P017 to stock."
}
