// Cutting a panel, on the page.
import test_tabs { BrowserTab, css, open_tab, role }
import ./errands { Errand }
import ./helpers {
  cut_panel, expect_choosing, forget_it_all, gestures_in_strip, go_inside, marks_in, marks_on_stage,
  open_off_script, pick_errand, play, progress_shown, resay, say, score, standing, valve_and_home,
}
import ./replies { reply_to }

with test_tabs

fn reconsidered(tab: BrowserTab) -> List<Text> { tab.texts(css(".strip .rethought .panel-number")) }

test "cutting a wasted panel brings the errand down to par" {
  set_time_limit(120s)
  tab = open_off_script()
  say(tab, valve_and_home[..2] + [(:pinch, :small_leak)] + valve_and_home[2..])
  expect tab.is_visible("Par is 6.")
  go_inside(tab)
  expect tab.is_visible("Your record for this errand is 7 panels.")

  tab.click("Back to the window")
  cut_panel(tab, 3)
  expect reconsidered(tab).is_empty() and gestures_in_strip(tab)[2] == "Twist"
  expect tab.texts(css(".rethink"))
    == ["With that panel cut, nothing else looks any different to her."]
  expect tab.texts(css(".strip li:nth-child(3) .deed"))
    == ["She cranks the red valve shut, and tags it."]

  tab.reload()
  go_inside(tab)
  expect score(tab) == ["Done", "3 of 3 lines", "6 of 6 panels", "1"]
  expect tab.is_visible("The errand is done in 6 panels. Par is 6.")
  forget_it_all(tab)
  expect standing(tab)[1..]
    == ["Your record for this errand is 6 panels.", "1 of 63 errands done, and 1 at par."]
}

test "the panels after a cut are reconsidered under their new numbers, and its line is unsaid" {
  tab = open_off_script()
  say(tab, [
    (:point, :that_valve), (:circle, :going_home), (:flutter, :dripping), (:thumb, :all_fixed),
  ])
  expect tab.texts(css(".strip .seen"))[2..]
    == [reply_to(:tend_gerald).seen, reply_to(:green_thumb).seen]
  expect tab.texts(css(".said .gloss")) == ["dripping", "flying home"]

  cut_panel(tab, 2)
  expect reconsidered(tab) == ["2", "3"] and tab.texts(css(".pip.rethought")) == ["2", "3"]
  expect tab.texts(css(".rethink")) == ["She thinks again, and sees panels 2 and 3 differently."]
  expect tab.texts(css(".said .gloss")) == ["dripping"]
  expect_choosing(tab, 4)
  go_inside(tab)
  expect tab.texts(css("#heading")) == ["It was the same conversation."]
  expect score(tab) == ["Not done", "0 of 3 lines", "3 of 3 panels", "1"]
}

test "a cut can prompt a deed, and the only panel left can be corrected but not cut" {
  tab = open_off_script()
  pick_errand(tab, Errand { repair: :valve, matter: :home, opening: :valve })
  say(tab, [(:circle, :going_home), (:twist, :turn_it)])
  expect tab.texts(css("#stage .seen")) == [reply_to(:door_key).seen]

  cut_panel(tab, 1)
  expect gestures_in_strip(tab) == ["Twist"] and reconsidered(tab) == ["1"]
  expect tab.texts(css("#stage .deed")) == ["She cranks the red valve shut, and tags it."]
  expect marks_on_stage(tab) == [:shut_valve]
  tab.click("Go back to panel 1")
  expect tab.is_visible("Correct it") and not tab.is_visible("Cut this panel")
  tab.click("Leave it")
  go_inside(tab)
  expect score(tab) == ["Done", "0 of 3 lines", "1 of 1 panel", "1"]

  tab.click("Back to the window")
  resay(tab, 1, :flutter, :dripping)
  expect gestures_in_strip(tab) == ["Flutter"]
}

test "cutting the panel that steered her makes a parting" {
  tab = open_off_script()
  say(tab, valve_and_home[..2])
  cut_panel(tab, 1)
  go_inside(tab)
  expect tab.texts(css(".hers .words")) == ["“I like it piping hot.”"]
  expect tab.texts(css("#heading")) == ["You parted ways at panel 1."]
  tab.click("What would have worked?")
  expect tab.texts(css(".why details p")) == ["Point and then Flutter."]
  expect score(tab) == ["Not done", "0 of 3 lines", "0 of 1 panel", "1"]
  expect progress_shown(tab)[3] == "Someday · misread"
}

test "a scripted spacewalk offers no cut" {
  tab = open_tab("/")
  play(tab, [:point, :flutter, :pinch])
  for panel in 1..=3 {
    tab.click("Go back to panel {panel}")
    expect tab.is_visible("Back at panel {panel}") and not tab.is_visible("Cut this panel")
  }
}

test "a deed outlasts its panel, in the one that takes its place or else in the last" {
  set_time_limit(120s)
  tab = open_off_script()
  say(tab, valve_and_home[..5])
  still_shut = "Still done She cranks the red valve shut, and tags it."
  cut_panel(tab, 3)
  expect tab.texts(css(".strip li:nth-child(3) .deed")) == [still_shut]
  expect marks_in(tab, ".strip li:nth-child(2)").is_empty()

  cut_panel(tab, 4)
  tab.reload()
  expect tab.texts(css(".strip li:nth-child(3) .deed"))
    == [still_shut, "Still done She rings Friday on the calendar, in ink."]
  expect marks_in(tab, ".strip li:nth-child(3)") == [:shut_valve, :inked_calendar]
  expect marks_on_stage(tab) == [:shut_valve, :inked_calendar]

  go_inside(tab)
  expect score(tab) == ["Done", "1 of 3 lines", "3 of 3 panels", "2"]
  expect tab.is_visible("Not across: “turn it shut”, “on Friday”, “I'll miss you”")
  expect tab.texts(css(".aftermath li"))
    == ["She cranks the red valve shut, and tags it.", "She rings Friday on the calendar, in ink."]
}

test "a panel can be cut with the keyboard alone, and Enter in the chooser doesn't cut it" {
  tab = open_off_script()
  say(tab, valve_and_home[..3])
  tab.press_in("Panel 2: Flutter", "enter")
  tab.press("tab")
  tab.press("enter")
  expect tab.is_focused(role(:radio, "Flutter")) and tab.is_visible("Back at panel 2")
  tab.press("tab")
  tab.press("tab")
  expect tab.is_focused("Cut this panel")
  tab.press(each("enter", "space"))
  expect gestures_in_strip(tab) == ["Point", "Twist"] and tab.is_focused(css("#stage"))
}

test "on a phone, the cut and the par are on the screen, and a double click cuts one panel" {
  set_time_limit(120s)
  tab = open_off_script()
  tab.resize(390, 800)
  say(tab, valve_and_home[..3])
  tab.click("Go back to panel 2")
  boxes = tab.bounding_boxes(css(".chooser button, .errand header p"))
  expect boxes.size == 4 and not tab.overflows_horizontally(css("html"))
  for box in boxes {
    expect box.x >= 0.0 and box.x + box.width <= 390.0
    expect box.y >= 0.0 and box.y + box.height <= 800.0
  }

  tab.double_click("Cut this panel")
  expect gestures_in_strip(tab) == ["Point", "Twist"]
  expect_choosing(tab, 3)
}
