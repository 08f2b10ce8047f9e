// Whole games, played on the page from the first gesture to the ending.
import test_tabs { BrowserTab, css, open_tab, role }
import ./errands { Errand }
import ./helpers {
  correct, finish, forget_it_all, gestures_in_strip, go_inside, marks_on_stage, obvious_monday,
  open_off_script, open_story, pick_errand, play, progress_shown, resay, say, score, solution,
  standing, valve_and_home, valve_and_soar,
}

with test_tabs

test "the example in README.md runs as shown" {
  tab = open_tab("/")
  open_story(tab, "Gerald")
  expect tab.texts(css("#line")) == ["“Gerald, our tomato plant, needs looking after.”"]
  tab.click("Flutter")
  expect tab.is_visible("Flutter can mean that, among other things:")
  tab.click("Mime it")
  expect tab.texts(css("#stage .seen")) == ["She peers past you at the hull, and winces."]

  play(tab, [:cross, :wrist, :twist])
  expect tab.texts(css("#stage .deed")) == ["She cranks the red valve shut, and tags it."]

  correct(tab, 1, :cradle)
  expect tab.texts(css(".rethink")) == [
    "She thinks again, and sees panels 2, 3 and 4 differently. She screws the grow lamp's bulb in tight.",
  ]
  expect tab.texts(css(".strip li:nth-child(4) .deed")) == [
    "Still done She cranks the red valve shut, and tags it.",
    "She screws the grow lamp's bulb in tight.",
  ]

  play(tab, solution(:gerald)[4..])
  expect tab.is_visible("Go to the hatch")
}

test "all three spacewalks can be played through, one after another" {
  set_time_limit(120s)
  tab = open_tab("/")
  finish(tab, solution(:drip))
  tab.click("On to Tuesday")
  finish(tab, solution(:gerald))
  expect tab.has_text(css(".epilogue"), "Show me the photograph.")
  tab.click("On to Thursday")
  finish(tab, solution(:dead_air))
  expect tab.has_text(css(".epilogue"), "Second week")
  expect tab.count(css(".aftermath li")) == 2 and tab.count(css(".aftermath .deed")) == 0
  expect progress_shown(tab)
    == ["Monday · understood", "Tuesday · understood", "Thursday · understood", "Someday · new"]
  tab.click("On to Someday")
  expect tab.is_visible("Choose your errand")
}

test "going on to a spacewalk that's already begun finds it as it was left" {
  tab = open_tab("/")
  open_story(tab, "Gerald")
  play(tab, [:cradle, :circle])
  open_story(tab, "The Drip")
  finish(tab, solution(:drip))
  tab.click("On to Tuesday")
  expect gestures_in_strip(tab) == ["Cradle", "Circle"] and marks_on_stage(tab) == [:picked_tomato]
}

fn expect_parting(tab: BrowserTab, panel: Int, advice: Str) {
  expect tab.texts(css("#heading")) == ["You parted ways at panel {panel}."]
  tab.click("What would have worked?")
  expect tab.texts(css(".why details p")) == [Text(advice)]
}

test "the valve and going home is done in par, then missed, and then reworded" {
  set_time_limit(120s)
  tab = open_off_script()
  say(tab, valve_and_home)
  go_inside(tab)
  expect tab.texts(css("#heading")) == ["It was the same conversation."]
  expect score(tab) == ["Done", "3 of 3 lines", "6 of 6 panels", "0"]
  expect tab.is_visible("The errand is done in 6 panels. Par is 6.")
    and tab.count(css(".missing")) == 0
  expect tab.has_text(css(".epilogue"), "“Friday,” she says.")
  expect tab.texts(css(".aftermath li"))
    == ["She cranks the red valve shut, and tags it.", "She rings Friday on the calendar, in ink."]

  forget_it_all(tab)
  expect standing(tab) == [
    "Par is 6.",
    "Your record for this errand is 6 panels.",
    "1 of 63 errands done, and 1 at par.",
  ]
  say(tab, valve_and_soar)
  go_inside(tab)
  understood = tab.texts(css(".hers .words"))
  expect understood[3..] == [
    "“Now it's all spraying off into space.”",
    "“We have about five minutes left.”",
    "“Stay there. Don't come out after me.”",
  ]
  expect_parting(tab, 4, "Circle.")
  expect score(tab) == ["Done", "0 of 3 lines", "3 of 6 panels", "0"]
  expect tab.is_visible("The errand isn't done after 6 panels. Par is 6.")
  expect tab.is_visible("Not across: “flying home”, “on Friday”, “I'll miss you”")
  expect tab.has_text(css(".epilogue"), "it's about something else")
  tab.reload()
  expect tab.is_visible("Your record for this errand is 6 panels.")

  tab.click("Back to the window")
  resay(tab, 4, :soar, :spraying)
  go_inside(tab)
  expect tab.texts(css(".hers .words")) == understood
  expect_parting(tab, 5, "Circle and then Tap wrist.")
  expect score(tab) == ["Done", "0 of 3 lines", "4 of 6 panels", "1"]
}

test "the lamp and a child begins with soup, and is done in eight" {
  set_time_limit(120s)
  tab = open_off_script()
  pick_errand(tab, Errand { repair: :lamp, matter: :child, opening: :supper })
  expect tab.is_visible("Par is 7.") and not tab.is_visible("Go to the hatch")
  say(tab, [(:twist, :loose_bulb)])
  go_inside(tab)
  expect tab.texts(css(".aftermath li")) == ["She heats a pouch of soup. You never asked for that."]
  expect_parting(tab, 1, "Point, Cradle and then Twist.")
  expect score(tab) == ["Not done", "0 of 3 lines", "0 of 1 panel", "0"]

  tab.click("Go back out to panel 1")
  resay(tab, 1, :twist, :soup)
  resay(tab, 1, :point, :that_valve)
  say(tab, [
    (:cradle, :tend_gerald), (:cross, :lamp_out), (:twist, :loose_bulb), (:heart, :adopting),
    (:flutter, :terrified), (:flutter, :terrified), (:palm, :godmother),
  ])
  go_inside(tab)
  expect score(tab) == ["Done", "3 of 3 lines", "8 of 8 panels", "2"]
  expect tab.texts(css(".aftermath li"))[0] == "She heats a pouch of soup."
  expect tab.is_visible("The errand is done in 8 panels. Par is 7.")
  expect tab.has_text(css(".epilogue"), "Show me the photograph.")
  forget_it_all(tab)
  expect standing(tab) == [
    "Par is 7.",
    "Your record for this errand is 8 panels.",
    "1 of 63 errands done, and 0 at par.",
  ]
  tab.type(role(:field, "On her mind"), "Gerald")
  expect standing(tab) == [
    "Par is 5.",
    "You have no record for this errand yet.",
    "1 of 63 errands done, and 0 at par.",
  ]
}

test "random clicking never breaks the page" {
  set_time_limit(120s)
  tab = open_tab("/")
  play(tab, obvious_monday[..each(0, 12)])
  tab.run_random_steps(120)
}

test "random clicking never breaks Off Script" {
  set_time_limit(120s)
  tab = open_off_script()
  say(tab, valve_and_soar[..each(0, 6)])
  tab.run_random_steps(80)
}
