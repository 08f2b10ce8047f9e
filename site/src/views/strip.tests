import test_tabs { css, open_tab }
import ../deeds { Deed }
import ../gestures { Gesture }
import ../helpers { correct, gestures_in_strip, marks_in, marks_on_stage, obvious_monday, play }

with test_tabs

test "the strip shows each gesture with her reply, and a deed only from its panel on" {
  tab = open_tab("/")
  expect tab.count(css(".strip")) == 0
  play(tab, obvious_monday[..5])
  expect gestures_in_strip(tab) == ["Point", "Flutter", "Pinch", "Twist", "Thumbs up"]
  expect tab.texts(css(".strip .meant span"))[2] == "“It's only a small leak.”"
  expect tab.texts(css(".strip .seen"))[4] == "Two thumbs, and a small bow."
  expect tab.count(css(".strip [data-deed=shut_valve]")) == 2
}

test "what she understood is never shown at the window" {
  tab = open_tab("/")
  play(tab, obvious_monday[..9])
  expect tab.has_text(css("body"), "I'm sorry I didn't tell you sooner.")
  expect not tab.has_text(css("body"), "It's getting into my suit.")
}

test "a correction redraws her later replies, and leaves the alarm ringing" {
  tab = open_tab("/")
  play(tab, obvious_monday[..9])
  correct(tab, 6, :circle)
  expect tab.texts(css("#stage .seen"))
    == ["Her face falls. She looks down at the Earth for a while."]
  expect gestures_in_strip(tab)[5..] == ["Circle", "Tap wrist", "Cross arms", "Hand on heart"]
  expect tab.texts(css(".strip .seen"))[8] == "Her eyes fill. She waves it away."
  expect tab.texts(css(".rethink")) == [
    "She thinks again, and sees panels 7, 8 and 9 differently. She rings Friday on the calendar, in ink.",
  ]
  expect tab.texts(css(".strip .rethought .panel-number")) == ["7", "8", "9"]
  expect marks_on_stage(tab) == [:shut_valve, :pulled_alarm, :inked_calendar]
  expect marks_in(tab, ".strip li:nth-child(8)") == [:shut_valve, :inked_calendar]
  expect marks_in(tab, ".strip li:nth-child(9)") == [:shut_valve, :pulled_alarm, :inked_calendar]
  expect tab.texts(css(".strip .deed")) == [
    "She cranks the red valve shut, and tags it.",
    "She rings Friday on the calendar, in ink.",
    "Still done She breaks the seal on the master alarm.",
  ]
  expect tab.is_visible("Panel 10 of 12")
}

test "going back shows the cabin as it is now, and the same gesture is no correction" {
  tab = open_tab("/")
  play(tab, obvious_monday[..4])
  tab.click("Panel 2: Flutter")
  expect tab.is_visible("Back at panel 2") and marks_on_stage(tab) == [:shut_valve]
  expect tab.is_checked("Flutter") and tab.is_disabled("Correct it")
  tab.click("Soar")
  expect not tab.is_disabled("Correct it")
  tab.click("Flutter")
  expect tab.is_disabled("Correct it")
}

test "a correction that's abandoned changes nothing" {
  tab = open_tab("/")
  play(tab, [:point, :flutter])
  tab.click("Go back to panel 1")
  tab.click("Twist")
  if each(true, false) { tab.press("escape") } else { tab.click("Leave it") }
  expect gestures_in_strip(tab) == ["Point", "Flutter"] and marks_on_stage(tab).is_empty()
  expect tab.is_visible("Panel 3 of 12") and tab.is_disabled("Mime it")
}

test "a gesture that's being rehearsed doesn't follow you to another panel" {
  tab = open_tab("/")
  play(tab, [:point])
  tab.click("Twist")
  tab.click("Go back to panel 1")
  expect not tab.is_checked("Twist") and tab.is_disabled("Correct it")
}

test "every deed leaves its own mark in the picture" {
  deed = each(Deed.all)
  tab = open_tab("/")
  play(tab, route_to(deed))
  expect marks_on_stage(tab) == [deed]
  expect tab.texts(css("#stage .deed")) == [deed.account]
}

// The fewest gestures that get her to do it on Monday, and to do nothing else.
table route_to(deed: Deed) -> List<Gesture> {
  :heated_soup    => [:circle]
  :loosed_chili   => [:pinch]
  :shut_valve     => [:point, :twist]
  :pulled_alarm   => [:point, :heart]
  :fixed_lamp     => [:point, :cradle, :twist]
  :picked_tomato  => [:point, :cradle, :circle]
  :pruned_gerald  => [:point, :cradle, :pinch]
  :fitted_fuse    => [:point, :circle, :pinch, :twist]
  :inked_calendar => [:point, :circle, :wrist]
  :blew_up_glove  => [:soar, :palm]
  :made_ring      => [:point, :circle, :twist, :circle]
  :drew_heart     => [:point, :circle, :twist, :palm]
}

test "the stage, the strip and the small buttons all draw the panel that they name" {
  tab = open_tab("/")
  play(tab, obvious_monday[..7])
  tab.click("Panel 6: Soar")
  expect tab.texts(css("#stage .above span")) == ["You mean: “I'm flying home.”"]
  expect tab.texts(css("#stage .panel-number")) == ["6"]
  for place in ["#stage", ".strip .marked", ".pip[aria-current=true]"] {
    expect tab.attribute(css("{place} svg"), "data-gesture") == "soar"
  }

  expect tab.attribute(css(".strip .marked .face"), "data-mood") == "stricken"
}
