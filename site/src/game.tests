import test_tabs { css, open_tab }
import ./helpers {
  finish, forget_it_all, gestures_in_strip, marks_on_stage, obvious_monday, open_off_script,
  open_story, play, progress, say, solution, valve_and_soar,
}

with test_tabs

test "all three spacewalks can be played through, one after another" {
  set_time_limit(120s)
  tab = open_tab("/")
  finish(tab, solution(:drip))
  tab.click("On to Tuesday")
  finish(tab, solution(:gerald))
  expect tab.has_text(css(".epilogue"), "Show me the photograph.")
  tab.click("On to Thursday")
  finish(tab, solution(:dead_air))
  expect tab.has_text(css(".epilogue"), "Second week")
  expect tab.count(css(".aftermath li")) == 2 and tab.count(css(".aftermath .deed")) == 0
  expect progress(tab)
    == ["Monday · understood", "Tuesday · understood", "Thursday · understood", "Someday · new"]
  tab.click("On to Someday")
  expect tab.is_visible("Choose your errand")
}

test "going on to a spacewalk that's already begun finds it as it was left" {
  tab = open_tab("/")
  open_story(tab, "Gerald")
  play(tab, [:cradle, :circle])
  open_story(tab, "The Drip")
  finish(tab, solution(:drip))
  tab.click("On to Tuesday")
  expect gestures_in_strip(tab) == ["Cradle", "Circle"] and marks_on_stage(tab) == [:picked_tomato]
}

test "switching spacewalks drops a half-made correction, and keeps each conversation" {
  tab = open_tab("/")
  play(tab, [:circle, :flutter])
  tab.click("Go back to panel 2")
  tab.click("Soar")
  open_story(tab, "Dead Air")
  expect tab.is_visible("Panel 1 of 12") and tab.is_disabled("Mime it")
  expect marks_on_stage(tab).is_empty()
  play(tab, [:pinch])
  expect progress(tab)
    == ["Monday · 2 of 12", "Tuesday · new", "Thursday · 1 of 12", "Someday · new"]
  open_story(tab, "The Drip")
  expect gestures_in_strip(tab) == ["Circle", "Flutter"] and marks_on_stage(tab) == [:heated_soup]
}

test "starting over asks first, and forgets only that spacewalk" {
  tab = open_tab("/")
  expect tab.is_disabled("Start over")
  play(tab, [:circle])
  open_story(tab, "Gerald")
  play(tab, [:twist])
  tab.click("Start over")
  tab.click("Cancel")
  expect marks_on_stage(tab) == [:shut_valve]
  forget_it_all(tab)
  expect marks_on_stage(tab).is_empty()
  expect progress(tab) == ["Monday · 1 of 12", "Tuesday · new", "Thursday · new", "Someday · new"]
}

test "random clicking never breaks the page" {
  set_time_limit(120s)
  tab = open_tab("/")
  play(tab, obvious_monday[..each(0, 12)])
  tab.run_random_steps(120)
}

test "random clicking never breaks Off Script" {
  set_time_limit(120s)
  tab = open_off_script()
  say(tab, valve_and_soar[..each(0, 6)])
  tab.run_random_steps(80)
}
