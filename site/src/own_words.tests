fn meaning(meanings: [Meaning]) -> OwnWords {
  var words = OwnWords(Errand { repair: :lamp, matter: :child, opening: :supper })
  for panel, meant in meanings { words.mean(panel, meant) }
  words
}

test "what you once meant is remembered, however often its panel is corrected" {
  var words = meaning([:loose_bulb, :lamp_out])
  expect not words.has_meant(:soup)
  expect words.reword(0, :soup)
  words.mean(0, :that_valve)
  expect words.meant == [:that_valve, :lamp_out] and words.rewordings == 1
  expect words.has_meant(:soup) and words.has_meant(:loose_bulb)
}

test "a panel can't be reworded as it was, or before it's mimed" {
  var words = meaning([:soup])
  expect not words.reword(0, :soup) and not words.reword(1, :chili) and not words.reword(-1, :chili)
  expect words == meaning([:soup])
}
