import ./helpers { solution }

fn walked(story: Story, gestures: [Gesture]) -> Walk {
  var walk = Walk(story)
  for panel, gesture in gestures { expect walk.mime(panel, gesture) }
  walk
}

test "Hand on heart in Thursday's fourth panel is an apology, though you meant love" {
  walk = walked(:dead_air, [:pinch, :flutter, :wrist, :heart])
  expect walk.meant()[3] == :love_you
  expect walk.conversation.gestures[3] == :heart and walk.conversation.understood()[3] == :my_fault
}

test "you can't leave the window early, or mime from anywhere else" {
  place = each(Place.hatch, Place.inside(none))
  var walk = walked(:drip, solution(:drip)[..11])
  walk.go(place)
  expect walk.place == :window

  expect walk.mime(11, :thumb)
  walk.go(place)
  expect walk.place == place and not walk.mime(0, :circle)
  expect walk.conversation.gestures == solution(:drip)
}
