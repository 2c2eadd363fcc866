import ../rules/samples { acetone, clean, ethanol, harmful, inert, isooctane, three_solvents }

test "a recommendation names its trial, and the nearest one that moved paint" {
  (mild, strong) = (Blend.neat(acetone), Blend.neat(ethanol))
  trials = [inert(Blend.neat(isooctane)), harmful(strong), clean(mild)]
  words = for_recommendation(three_solvents(), trials, mild)

  // The differences are 11, 14 and 25, and the root of (121 + 196 + 625) / 2 is 21.7.
  expect words.contains("left the paint in trial 3,")
  expect words.ends_with("It's 21.7 points from trial 2, which moved paint.")
}

test "a stop counts all the trials that moved paint, even past the limit" {
  trials = [harmful(Blend.neat(acetone))].repeat(4) + [inert(Blend.neat(isooctane))]
  expect for_stopping(three_solvents(), trials, :damage_limit).starts_with("4 trials have moved")
}

test "a success at the fifteenth swab isn't said to be as mild as is worth trying" {
  trials = [inert(Blend.neat(isooctane))].repeat(14) + [clean(Blend.neat(acetone))]
  words = for_recommendation(three_solvents(), trials, Blend.neat(acetone))
  expect not words.contains("nothing milder is worth")
}
