import test_tabs { css, open_tab, role }
import ./helpers {
  expect_within, go_inside, marks_on_stage, obvious_monday, open_off_script, play, say,
  valve_and_soar,
}

with test_tabs

test "the first screen sets the scene, and offers a line and a dozen gestures" {
  tab = open_tab("/")
  expect tab.has_text(css("#stage"), "The radio is dead")
  expect tab.texts(css("#line")) == ["“It's the red valve, on the wall behind you.”"]
  expect tab.count(role(:radio)) == 12 and tab.is_disabled("Mime it")
}

test "rehearsing shows a gesture's meanings, and Noor does nothing about it" {
  tab = open_tab("/")
  tab.click("Twist")
  expect tab.attribute(css("#stage svg"), "data-gesture") == "twist"
  expect tab.texts(css(".senses li"))
    == ["soup", "turn it shut", "screw in the bulb", "fit the fuse", "a door key"]
  expect tab.is_visible("Twist can't mean that. It can mean:")
  expect marks_on_stage(tab).is_empty() and tab.is_visible("Panel 1 of 12")

  tab.click("Point")
  expect tab.texts(css(".senses .intended")) == ["that valve"]
}

test "miming shows her reply, and moves on to the next line with nothing picked" {
  tab = open_tab("/")
  play(tab, [:point])
  expect tab.texts(css("#stage .seen")) == ["She looks over her shoulder, and back. Thumbs up."]
  expect tab.texts(css("#line")) == ["“It's dripping coolant out here.”"]
  expect not tab.is_checked("Point") and tab.is_disabled("Mime it")
}

test "a double click mimes one panel" {
  tab = open_tab("/")
  tab.click("Point")
  tab.double_click("Mime it")
  expect tab.is_visible("Panel 2 of 12")
}

test "what she does is captioned, and stays in the picture" {
  tab = open_tab("/")
  play(tab, obvious_monday[..4])
  expect tab.texts(css("#stage .deed")) == ["She cranks the red valve shut, and tags it."]
  play(tab, obvious_monday[4..9])
  expect marks_on_stage(tab) == [:shut_valve, :pulled_alarm]
  expect tab.attribute(css("#stage .face"), "data-mood") == "tearful"
}

test "the hint marks the gestures that could mean the line, for that line only" {
  tab = open_tab("/")
  play(tab, obvious_monday[..5])
  tab.click("Which could mean this?")
  expect tab.texts(css(".hinted .name")) == ["Circle", "Soar"]
  play(tab, [:soar])
  expect tab.count(css(".hinted")) == 0
}

test "closing the help with Escape leaves a correction as it was" {
  tab = open_tab("/")
  play(tab, [:point])
  tab.click("Go back to panel 1")
  tab.click("How to play")
  expect tab.texts(css(".example dd"))
    == ["“Would you heat up some soup?”", "“Turn it until it shuts.”", "“Screw his bulb back in.”"]
  tab.press("escape")
  expect tab.count(css(".example")) == 0 and tab.is_visible("Back at panel 1")
}

test "a panel can be mimed with the keyboard alone" {
  tab = open_tab("/")
  tab.focus("Point")
  tab.press("right")
  expect tab.is_checked("Circle")
  tab.press("enter")
  expect tab.is_visible("Panel 2 of 12") and tab.is_focused(css("#stage"))
}

test "on a phone, the button to mime is on the screen as soon as a gesture is picked" {
  tab = open_tab("/")
  tab.resize(360, 700)
  tab.click("Point")
  button = tab.bounding_box("Mime it")
  expect button.y + button.height <= 700.0
  expect not tab.overflows_horizontally(css("html"))
}

test "the help explains Off Script, and opens at its top on a phone" {
  tab = open_tab("/")
  tab.resize(390, 700)
  tab.click("How to play")
  expect tab.has_text(css(".help"), "A line is across if")
    and tab.has_text(css(".help"), "Try for par")
  expect tab.has_text(css(".help"), "Go back to it, and choose “Cut this panel”.")
  expect tab.bounding_box(css(".help h2")).y >= 0.0
  tab.click("Got it")
  expect tab.count(css(".help")) == 0
}

test "Off Script fits a phone, from the choice of errand to the ending" {
  set_time_limit(120s)
  tab = open_off_script()
  tab.resize(390, 800)
  expect_within(tab, "select, .standing p", 390.0, 800.0)
  tab.click(role(:radio, "Thumbs up"))
  expect_within(tab, ".errand li, .meaning, .chooser button", 390.0, 800.0)
  say(tab, valve_and_soar)
  go_inside(tab)
  tops = tab.bounding_boxes(css(".transcripts li")).map(box => box.y)
  expect tops.size == 12 and tops[..6] == tops[6..]
  expect not tab.overflows_horizontally(css("html"))
}
