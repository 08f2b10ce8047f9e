// Her second thoughts, which the stage tells of after a correction or a cut.
import test_tabs { css, open_tab }
import ../helpers {
  correct, cut_panel, gestures_in_strip, open_off_script, play, resay, say, valve_and_home,
}

with test_tabs

test "a correction says so if it changes one later panel, or none" {
  tab = open_tab("/")
  play(tab, [:point, :flutter])
  correct(tab, 1, :cross)
  expect tab.texts(css(".rethink")) == ["She thinks again, and sees panel 2 differently."]
  correct(tab, 1, :wrist)
  expect tab.texts(css(".rethink")) == ["Nothing after this panel looks any different to her."]
}

test "a deed in the corrected panel has its caption, and isn't among her second thoughts" {
  tab = open_tab("/")
  play(tab, [:point, :pinch])
  correct(tab, 1, :twist)
  expect tab.texts(css("#stage .panel-number")) == ["1"]
  expect tab.texts(css("#stage p.deed")) == ["She heats a pouch of soup."]
  expect tab.texts(css(".rethink")) == [
    "She thinks again, and sees panel 2 differently. She opens the chili flakes, in zero gravity.",
  ]
}

test "the stage tells of a deed that a cut prompts in an earlier panel than the last" {
  tab = open_off_script()
  say(tab, [
    (:point, :that_valve), (:circle, :going_home), (:twist, :turn_it), (:thumb, :all_fixed),
  ])
  cut_panel(tab, 2)
  expect tab.texts(css(".rethink")) == [
    "She thinks again, and sees panels 2 and 3 differently. She cranks the red valve shut, and tags it.",
  ]
}

test "after a cut, a deed in the last panel has its caption, and isn't among her second thoughts" {
  tab = open_off_script()
  say(tab, [(:point, :that_valve), (:circle, :going_home), (:twist, :turn_it), (:heart, :sorry)])
  cut_panel(tab, 2)
  expect tab.texts(css("#stage .panel-number")) == ["3"]
  expect tab.texts(css("#stage p.deed")) == ["She breaks the seal on the master alarm."]
  expect tab.texts(css(".rethink")) == [
    "She thinks again, and sees panels 2 and 3 differently. She cranks the red valve shut, and tags it.",
  ]
}

test "correcting the last panel gives no second thoughts, but cutting it does" {
  tab = open_off_script()
  say(tab, valve_and_home[..2])
  resay(tab, 2, :pinch, :small_leak)
  expect gestures_in_strip(tab) == ["Point", "Pinch"] and tab.count(css(".rethink")) == 0
  cut_panel(tab, 2)
  expect tab.texts(css(".rethink"))
    == ["With that panel cut, nothing else looks any different to her."]
}
