import ./helpers { solution }

fn walked(story: Story, gestures: [Gesture]) -> Walk {
  var walk = Walk(story)
  for panel, gesture in gestures { expect walk.mime(panel, gesture) }
  walk
}

test "Hand on heart in Thursday's fourth panel is an apology, though you meant love" {
  walk = walked(:dead_air, [:pinch, :flutter, :wrist, :heart])
  expect walk.meant()[3] == :love_you
  expect walk.conversation.gestures[3] == :heart and walk.conversation.understood()[3] == :my_fault
}

test "you can't leave the window early, or mime from anywhere else" {
  place = each(Place.hatch, Place.inside(none))
  var walk = walked(:drip, solution(:drip)[..11])
  walk.go(place)
  expect walk.place == :window

  expect walk.mime(11, :thumb)
  walk.go(place)
  expect walk.place == place and not walk.mime(0, :circle)
  expect walk.conversation.gestures == solution(:drip)
}

test "off script, a gesture needs one of its own meanings" {
  var walk = Walk(:off_script)
  expect not walk.mime(0, :twist) and not walk.mime(0, :twist, meaning: :love_you)
  expect not walk.mime(1, :twist, meaning: :soup) and walk == Walk(:off_script)
  expect walk.mime(0, :twist, meaning: :door_key) and walk.meant() == [:door_key]
  expect walk.conversation.understood() == [:soup]
}

test "a new gesture, a new meaning or both is one correction, and neither is none" {
  (gesture, meaning, corrections) = each(
    (Gesture.circle, Meaning.soup, 1),
    (Gesture.twist, Meaning.turn_it, 1),
    (Gesture.point, Meaning.that_valve, 1),
    (Gesture.twist, Meaning.soup, 0),
  )
  var walk = Walk(:off_script)
  expect walk.mime(0, :twist, meaning: :soup)
  expect walk.mime(0, gesture, meaning: meaning) == (corrections == 1)
  expect walk.corrections() == corrections and walk.meant() == [meaning]
  expect walk.conversation.gestures == [gesture] and walk.conversation.has_done(:heated_soup)
}

test "off script, you can leave after any panel, and come back for more" {
  var walk = Walk(:off_script)
  walk.go(:hatch)
  expect walk.place == :window
  for panel in 0..12 {
    expect walk.mime(panel, :thumb, meaning: :delicious)
    walk.go(:inside(none))
    expect walk.place == :inside(none) and not walk.mime(0, :thumb, meaning: :louder)
    walk.go(:window)
  }

  expect not walk.mime(12, :thumb, meaning: :delicious)
}

test "a cut takes the meaning with the gesture, though you did still ask for its deed" {
  var walk = Walk(:off_script)
  expect walk.mime(0, :twist, meaning: :soup) and walk.mime(1, :point, meaning: :rockets)
  expect walk.cut(0) and walk.corrections() == 1
  expect walk.conversation.gestures == [:point] and walk.meant() == [:rockets]
  expect walk.conversation.has_done(:heated_soup) and walk.has_asked_for(:heated_soup)
}

test "there's no cutting a script, the only panel or one that isn't there, or from the hatch" {
  var scripted = walked(:drip, solution(:drip))
  expect not scripted.cut(3) and scripted == walked(:drip, solution(:drip))

  var walk = Walk(:off_script)
  expect not walk.cut(0)
  expect walk.mime(0, :thumb, meaning: :delicious) and not walk.cut(0)
  expect walk.mime(1, :thumb, meaning: :delicious) and not walk.cut(2) and not walk.cut(-1)
  walk.go(:hatch)
  expect not walk.cut(1) and walk.meant().size == 2 and walk.corrections() == 0
}
