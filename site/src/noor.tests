test "one gesture means different things under different topics" {
  expect understand(:valve, [:twist]) == [:turn_it]
  expect understand(:tomato, [:twist]) == [:loose_bulb]
  expect meanings_of(:cradle) == [:starving, :tend_gerald, :adopting, :love_you]
}

test "a gesture that makes no sense under her topic changes it, for the next gesture too" {
  expect understand(:valve, [:circle, :wrist]) == [:going_home, :on_friday]
}

test "a misreading carries on for as long as the gestures fit it" {
  understood = understand(:valve, [:soar, :wrist, :cross, :heart])
  expect understood == [:spraying, :minutes_left, :unstoppable, :in_my_suit]
}

test "she understands nothing until something is mimed" {
  expect understand(:supper, []).is_empty()
}

test "every meaning can be mimed" {
  meaning = each(Meaning.all)
  expect Gesture.all.any(gesture => can_mean(gesture, meaning))
}
