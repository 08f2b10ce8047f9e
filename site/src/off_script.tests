// The cases in the ticket for Off Script, played on the page.
import json
import test_tabs { BrowserTab, css, open_tab, role }
import ./errands { Errand, Matter }
import ./gestures { Gesture }
import ./helpers {
  choose, forget_it_all, go_inside, hear_save, open_off_script, resay, say, score, solution,
  standing, valve_and_home, valve_and_soar,
}
import ./noor
import ./stories { Outcome, Story, epilogue }
import ./walk { Walk }

with test_tabs

fn expect_parting(tab: BrowserTab, panel: Int, advice: Str) {
  expect tab.texts(css("#heading")) == ["You parted ways at panel {panel}."]
  tab.click("What would have worked?")
  expect tab.texts(css(".why details p")) == [Text(advice)]
}

test "the valve and going home is done in par, then missed, and then reworded" {
  set_time_limit(120s)
  tab = open_off_script()
  say(tab, valve_and_home)
  go_inside(tab)
  expect tab.texts(css("#heading")) == ["It was the same conversation."]
  expect score(tab) == ["Done", "3 of 3 lines", "6 of 6 panels", "0"]
  expect tab.is_visible("The errand is done in 6 panels. Par is 6.")
    and tab.count(css(".missing")) == 0
  expect tab.has_text(css(".epilogue"), "“Friday,” she says.")
  expect tab.texts(css(".aftermath li"))
    == ["She cranks the red valve shut, and tags it.", "She rings Friday on the calendar, in ink."]

  forget_it_all(tab)
  expect standing(tab) == [
    "Par is 6.",
    "Your record for this errand is 6 panels.",
    "1 of 63 errands done, and 1 at par.",
  ]
  say(tab, valve_and_soar)
  go_inside(tab)
  understood = tab.texts(css(".hers .words"))
  expect understood[3..] == [
    "“Now it's all spraying off into space.”",
    "“We have about five minutes left.”",
    "“Stay there. Don't come out after me.”",
  ]
  expect_parting(tab, 4, "Circle.")
  expect score(tab) == ["Done", "0 of 3 lines", "3 of 6 panels", "0"]
  expect tab.is_visible("The errand isn't done after 6 panels. Par is 6.")
  expect tab.is_visible("Not across: “flying home”, “on Friday”, “I'll miss you”")
  expect tab.has_text(css(".epilogue"), "it's about something else")
  tab.reload()
  expect tab.is_visible("Your record for this errand is 6 panels.")

  tab.click("Back to the window")
  resay(tab, 4, :soar, :spraying)
  go_inside(tab)
  expect tab.texts(css(".hers .words")) == understood
  expect_parting(tab, 5, "Circle and then Tap wrist.")
  expect score(tab) == ["Done", "0 of 3 lines", "4 of 6 panels", "1"]
}

test "the hatch is offered from the first panel on, and you can come back for more" {
  tab = open_off_script()
  expect not tab.is_visible("Go to the hatch")
  say(tab, valve_and_home[..1])
  go_inside(tab)
  expect score(tab) == ["Not done", "0 of 3 lines", "1 of 1 panel", "0"]
  expect tab.is_visible("The errand isn't done after 1 panel. Par is 6.")
  tab.click("Back to the window")
  expect tab.is_visible("Panel 2 of up to 12")
}

test "the lamp and a child begins with soup, and is done in eight" {
  set_time_limit(120s)
  tab = open_off_script()
  choose(tab, Errand { repair: :lamp, matter: :child, opening: :supper })
  expect tab.is_visible("Par is 7.") and not tab.is_visible("Go to the hatch")
  say(tab, [(:twist, :loose_bulb)])
  go_inside(tab)
  expect tab.texts(css(".aftermath li")) == ["She heats a pouch of soup. You never asked for that."]
  expect_parting(tab, 1, "Point, Cradle and then Twist.")
  expect score(tab) == ["Not done", "0 of 3 lines", "0 of 1 panel", "0"]

  tab.click("Go back out to panel 1")
  resay(tab, 1, :twist, :soup)
  resay(tab, 1, :point, :that_valve)
  say(tab, [
    (:cradle, :tend_gerald), (:cross, :lamp_out), (:twist, :loose_bulb), (:heart, :adopting),
    (:flutter, :terrified), (:flutter, :terrified), (:palm, :godmother),
  ])
  go_inside(tab)
  expect score(tab) == ["Done", "3 of 3 lines", "8 of 8 panels", "2"]
  expect tab.texts(css(".aftermath li"))[0] == "She heats a pouch of soup."
  expect tab.is_visible("The errand is done in 8 panels. Par is 7.")
  expect tab.has_text(css(".epilogue"), "Show me the photograph.")
  forget_it_all(tab)
  expect standing(tab) == [
    "Par is 7.",
    "Your record for this errand is 8 panels.",
    "1 of 63 errands done, and 0 at par.",
  ]
  tab.type(role(:field, "On her mind"), "Gerald")
  expect standing(tab) == [
    "Par is 5.",
    "You have no record for this errand yet.",
    "1 of 63 errands done, and 0 at par.",
  ]
}

test "the radio and you two can be partly understood by accident" {
  tab = open_off_script()
  choose(tab, Errand { repair: :radio, matter: :us, opening: :radio })
  expect tab.is_visible("Par is 5.")
  say(tab, [(:twist, :turn_it), (:cradle, :adopting)])
  go_inside(tab)
  expect tab.texts(css(".hers .words"))
    == ["“Put the spare fuse in now.”", "“I'm in love with you.”"]
  expect tab.texts(css(".aftermath li"))
    == ["She fits the spare fuse. The radio starts its long warm-up. You never asked for that."]
  expect score(tab) == ["Done", "0 of 3 lines", "0 of 2 panels", "0"]
  expect tab.is_visible("The errand isn't done after 2 panels. Par is 5.")
  expect tab.has_text(css(".epilogue"), "There was one part that I'm fairly sure of")
}

fn expect_same_conversation(tab: BrowserTab, points: [Text], scene: Str) {
  expect tab.texts(css("#heading")) == ["It was the same conversation."] and score(tab) == points
  expect tab.has_text(css(".epilogue"), scene)
}

test "news that she followed, with more to come, doesn't end with her losing you" {
  tab = open_off_script()
  say(tab, [(:point, :that_valve), (:flutter, :dripping), (:circle, :going_home)])
  go_inside(tab)
  expect not tab.has_text(css(".epilogue"), "Then you lost me")
  expect_same_conversation(
    tab,
    ["Not done", "1 of 3 lines", "3 of 3 panels", "0"],
    "“So you're leaving,” she says.",
  )

  tab.click("Back to the window")
  say(tab, [(:heart, :love_you)])
  go_inside(tab)
  expect tab.texts(css("#heading")) == ["You parted ways at panel 4."]
  expect tab.has_text(css(".epilogue"), "Then you lost me")
}

test "news that you never brought up is still to be told" {
  tab = open_off_script()
  say(tab, valve_and_home[..3])
  go_inside(tab)
  expect_same_conversation(
    tab,
    ["Done", "0 of 3 lines", "3 of 3 panels", "0"],
    "You have still to tell her, in so many words, that you're leaving.",
  )

  tab.click("Back to the window")
  say(tab, valve_and_home[3..])
  go_inside(tab)
  expect tab.has_text(css(".epilogue"), "You might have picked a longer week")
}

test "a daughter, and no more, doesn't have her agreeing to something else" {
  tab = open_off_script()
  choose(tab, Errand { repair: :valve, matter: :child, opening: :child })
  say(tab, [(:cradle, :adopting)])
  go_inside(tab)
  expect not tab.has_text(css(".epilogue"), "something else")
  expect_same_conversation(tab, ["Not done", "1 of 3 lines", "1 of 1 panel", "0"], "“A daughter!”")
}

test "whichever of a matter's lines you leave unsaid, agreement never ends in a misunderstanding" {
  set_time_limit(120s)
  matter = each(Matter.all)
  tab = open_off_script()
  choose(tab, Errand { repair: :valve, matter, opening: matter.topic })
  for said in 0..8 {
    // On each matter, Cross arms means something that isn't one of its three lines.
    say(tab, [(:cross, noor.reading(:cross, matter.topic))])
    for i, line in matter.lines {
      gesture = Gesture.all.filter(it => noor.reading(it, matter.topic) == line)[0]
      if (said >> i) & 1 == 1 { say(tab, [(gesture, line)]) }
    }

    go_inside(tab)
    expect tab.texts(css("#heading")) == ["It was the same conversation."]
    for (misread, mood) in [(Outcome.missed, "worried"), (Outcome.partly, "pleased")] {
      expect not tab.has_text(css(".epilogue"), epilogue(matter, misread))
      expect tab.attribute(css(".picture .face"), "data-mood") != mood
    }

    outcome: Outcome = if said == 7 {
      :wholly
    } else if said % 2 == 1 {
      :unfinished
    } else {
      :untold
    }

    expect tab.texts(css(".epilogue")) == [Text(epilogue(matter, outcome))]
    forget_it_all(tab)
  }
}

// The window mustn't give away whether she understood.
test "nothing is recorded until you go inside" {
  tab = open_off_script()
  say(tab, valve_and_home)
  tab.click("Go to the hatch")
  forget_it_all(tab)
  expect standing(tab)[1..]
    == ["You have no record for this errand yet.", "0 of 63 errands done, and 0 at par."]
}

fn expect_within(tab: BrowserTab, selector: Str, width: F64, height: F64) {
  for box in tab.bounding_boxes(css(selector)) {
    expect box.x >= 0.0 and box.x + box.width <= width
    expect box.y >= 0.0 and box.y + box.height <= height
  }

  expect not tab.overflows_horizontally(css("html"))
}

test "it fits a phone, from the choice of errand to the ending" {
  set_time_limit(120s)
  tab = open_off_script()
  tab.resize(390, 800)
  expect_within(tab, "select, .standing p", 390.0, 800.0)
  tab.click(role(:radio, "Thumbs up"))
  expect_within(tab, ".errand li, .meaning, .chooser button", 390.0, 800.0)
  say(tab, valve_and_soar)
  go_inside(tab)
  tops = tab.bounding_boxes(css(".transcripts li")).map(box => box.y)
  expect tops.size == 12 and tops[..6] == tops[6..]
  expect not tab.overflows_horizontally(css("html"))
}

test "on a phone, a tab keeps its count of panels on one line" {
  set_time_limit(120s)
  tab = open_off_script()
  tab.resize(390, 800)
  for _ in 0..2 {
    say(tab, valve_and_home)
    heights = tab.bounding_boxes(css(".walk .progress")).map(box => box.height)

    // The other three say "new", which can't break.
    expect heights == List.filled(4, heights[0])
    expect not tab.overflows_horizontally(css(".walks, [role=tab]"))
  }

  expect tab.texts(css(".walk .progress")) == ["new", "new", "new", "12 of 12"]
}

test "the four tabs fit a phone, even with their longest labels" {
  var walks = List<Text>()
  for story in Story.all {
    var walk = Walk(story)
    gestures = if story.script is some(script) { solution(script) } else { [Gesture.thumb; 12] }
    for panel, gesture in gestures { expect walk.mime(panel, gesture, meaning: :delicious) }
    walk.go(:inside(none))
    walks.push(json.encode(walk))
  }

  tab = open_tab("/")
  tab.resize(390, 800)
  hear_save(tab, "\{\"walks\":[{walks.join(",")}]}")
  expect tab.count(css(".walk small"), showing: "understood") == 4
  expect_within(tab, ".walk", 390.0, 800.0)
  expect not tab.overflows_horizontally(css(".walks, [role=tab]"))
}
