// Which last scene the page shows, by how much of the personal matter got through.
import test_tabs { BrowserTab, css, open_tab }
import ./errands { Errand, Matter }
import ./gestures { Gesture }
import ./helpers {
  correct, finish, forget_it_all, go_inside, marks_in, open_off_script, open_story, pick_errand,
  say, score, solution, valve_and_home,
}
import ./noor
import ./stories { Outcome, epilogue }

with test_tabs

test "news that only half got through has its own ending, with her deeds still in the picture" {
  tab = open_tab("/")
  var gestures = solution(:drip)
  gestures[8] = :thumb
  finish(tab, gestures)
  expect score(tab) == ["Done", "5 of 6 lines", "11 of 12 panels", "0"]
  expect tab.has_text(css(".epilogue"), "Then you lost me.")
  expect marks_in(tab, ".picture") == [:shut_valve, :inked_calendar]
}

test "the radio and you two can be partly understood by accident" {
  tab = open_off_script()
  pick_errand(tab, Errand { repair: :radio, matter: :us, opening: :radio })
  expect tab.is_visible("Par is 5.")
  say(tab, [(:twist, :turn_it), (:cradle, :adopting)])
  go_inside(tab)
  expect tab.texts(css(".hers .words"))
    == ["“Put the spare fuse in now.”", "“I'm in love with you.”"]
  expect tab.texts(css(".aftermath li"))
    == ["She fits the spare fuse. The radio starts its long warm-up. You never asked for that."]
  expect score(tab) == ["Done", "0 of 3 lines", "0 of 2 panels", "0"]
  expect tab.is_visible("The errand isn't done after 2 panels. Par is 5.")
  expect tab.has_text(css(".epilogue"), "There was one part that I'm fairly sure of")
}

fn expect_same_conversation(tab: BrowserTab, points: [Text], scene: Str) {
  expect tab.texts(css("#heading")) == ["It was the same conversation."] and score(tab) == points
  expect tab.has_text(css(".epilogue"), scene)
}

test "news that she followed, with more to come, doesn't end with her losing you" {
  tab = open_off_script()
  say(tab, [(:point, :that_valve), (:flutter, :dripping), (:circle, :going_home)])
  go_inside(tab)
  expect not tab.has_text(css(".epilogue"), "Then you lost me")
  expect_same_conversation(
    tab,
    ["Not done", "1 of 3 lines", "3 of 3 panels", "0"],
    "“So you're leaving,” she says.",
  )

  tab.click("Back to the window")
  say(tab, [(:heart, :love_you)])
  go_inside(tab)
  expect tab.texts(css("#heading")) == ["You parted ways at panel 4."]
  expect tab.has_text(css(".epilogue"), "Then you lost me")
}

test "news that you never brought up is still to be told" {
  tab = open_off_script()
  say(tab, valve_and_home[..3])
  go_inside(tab)
  expect_same_conversation(
    tab,
    ["Done", "0 of 3 lines", "3 of 3 panels", "0"],
    "You have still to tell her, in so many words, that you're leaving.",
  )

  tab.click("Back to the window")
  say(tab, valve_and_home[3..])
  go_inside(tab)
  expect tab.has_text(css(".epilogue"), "You might have picked a longer week")
}

test "a daughter, and no more, doesn't have her agreeing to something else" {
  tab = open_off_script()
  pick_errand(tab, Errand { repair: :valve, matter: :child, opening: :child })
  say(tab, [(:cradle, :adopting)])
  go_inside(tab)
  expect not tab.has_text(css(".epilogue"), "something else")
  expect_same_conversation(tab, ["Not done", "1 of 3 lines", "1 of 1 panel", "0"], "“A daughter!”")
}

test "whichever of a matter's lines you leave unsaid, agreement never ends in a misunderstanding" {
  set_time_limit(120s)
  matter = each(Matter.all)
  tab = open_off_script()
  pick_errand(tab, Errand { repair: :valve, matter, opening: matter.topic })
  for said in 0..8 {
    // On each matter, Cross arms means something that isn't one of its three lines.
    say(tab, [(:cross, noor.reading(:cross, matter.topic))])
    for i, line in matter.lines {
      gesture = Gesture.all.filter(it => noor.reading(it, matter.topic) == line)[0]
      if (said >> i) & 1 == 1 { say(tab, [(gesture, line)]) }
    }

    go_inside(tab)
    expect tab.texts(css("#heading")) == ["It was the same conversation."]
    for (misread, mood) in [(Outcome.missed, "worried"), (Outcome.partly, "pleased")] {
      expect not tab.has_text(css(".epilogue"), epilogue(matter, misread))
      expect tab.attribute(css(".picture .face"), "data-mood") != mood
    }

    outcome: Outcome = if said == 7 {
      :wholly
    } else if said % 2 == 1 {
      :unfinished
    } else {
      :untold
    }

    expect tab.texts(css(".epilogue")) == [Text(epilogue(matter, outcome))]
    forget_it_all(tab)
  }
}

test "with a script, news that she got a panel late counts, until a correction loses it" {
  set_time_limit(120s)
  tab = open_tab("/")
  open_story(tab, "Gerald")
  finish(tab, [
    :cradle, :cross, :wrist, :twist, :cradle, :heart, :wrist, :flutter, :twist, :soar, :palm,
    :thumb,
  ])
  expect tab.texts(css("#heading")) == ["You parted ways at panel 5."]
  expect score(tab) == ["Done", "5 of 7 lines", "10 of 12 panels", "0"]
  expect tab.has_text(
    css(".epilogue"),
    "And then something else, which I'm afraid I just agreed to.",
  )

  tab.click("Go back out to panel 5")
  correct(tab, 6, :flutter)
  go_inside(tab)
  expect score(tab) == ["Done", "0 of 7 lines", "4 of 12 panels", "1"]
  expect tab.has_text(css(".epilogue"), "Whose is she?")
  expect tab.texts(css(".aftermath li")) == [
    "She screws the grow lamp's bulb in tight.",
    "She heats a pouch of soup.",
    "She blows up a rubber glove, and draws a face on it.",
  ]
}
