import test_tabs { css, open_blank_tab, open_tab }
import ./gestures { Gesture }
import ./helpers {
  correct, finish, forget_it_all, gestures_in_strip, hear_save, marks_on_stage, miss_save,
  obvious_monday, open_off_script, open_story, play, progress, saved_text, say, solution,
  valve_and_soar,
}

with test_tabs

test "all three spacewalks can be played through, one after another" {
  set_time_limit(120s)
  tab = open_tab("/")
  finish(tab, solution(:drip))
  tab.click("On to Tuesday")
  finish(tab, solution(:gerald))
  expect tab.has_text(css(".epilogue"), "Show me the photograph.")
  tab.click("On to Thursday")
  finish(tab, solution(:dead_air))
  expect tab.has_text(css(".epilogue"), "Second week")
  expect tab.count(css(".aftermath li")) == 2 and tab.count(css(".aftermath .deed")) == 0
  expect progress(tab)
    == ["Monday · understood", "Tuesday · understood", "Thursday · understood", "Someday · new"]
  tab.click("On to Someday")
  expect tab.is_visible("Choose your errand")
}

test "going on to a spacewalk that's already begun finds it as it was left" {
  tab = open_tab("/")
  open_story(tab, "Gerald")
  play(tab, [:cradle, :circle])
  open_story(tab, "The Drip")
  finish(tab, solution(:drip))
  tab.click("On to Tuesday")
  expect gestures_in_strip(tab) == ["Cradle", "Circle"] and marks_on_stage(tab) == [:picked_tomato]
}

test "a reload doesn't undo a deed that a correction has left over" {
  tab = open_tab("/")
  open_story(tab, "Gerald")
  play(tab, [:cradle, :circle])
  correct(tab, 2, :cross)
  tab.reload()
  expect gestures_in_strip(tab) == ["Cradle", "Cross arms"]
  expect marks_on_stage(tab) == [:picked_tomato]
}

// Written by the first version of the page: Circle in Monday's first panel, corrected to Point.
const first_version_save = `{"walks":[{"story":"drip","conversation":{"opening":"supper","gestures":["point"],"done":[{"deed":"heated_soup","panel":0}],"corrections":1},"place":"window"}]}`

test "a save from the first version still opens, deeds and all" {
  tab = open_tab("/")
  tab.store(:local, "logbook", first_version_save)
  tab.reload()
  expect gestures_in_strip(tab) == ["Point"] and marks_on_stage(tab) == [:heated_soup]
}

test "a save from the first version is carried forward, and doesn't come back after a fresh start" {
  tab = open_blank_tab()
  tab.store(:local, "logbook", first_version_save)
  tab.visit("/")
  open_story(tab, "Gerald")
  play(tab, [:cradle])
  open_story(tab, "The Drip")
  play(tab, [:flutter])
  tab.reload()
  expect gestures_in_strip(tab) == ["Point", "Flutter"] and marks_on_stage(tab) == [:heated_soup]
  forget_it_all(tab)
  tab.reload()
  expect progress(tab) == ["Monday · new", "Tuesday · 1 of 12", "Thursday · new", "Someday · new"]
}

test "a reload keeps the ending and the guess" {
  tab = open_tab("/")
  play(tab, obvious_monday)
  expect progress(tab)[0] == "Monday · 12 of 12"
  tab.click("Go to the hatch")
  tab.click("Suspect panel 9")
  tab.click("It was panel 9")
  tab.reload()
  expect tab.has_text(
    css(".verdict"),
    "You guessed panel 9, but it had already happened, quietly, 3 panels earlier.",
  )
  expect progress(tab)[0] == "Monday · misread"
}

test "switching spacewalks drops a half-made correction, and keeps each conversation" {
  tab = open_tab("/")
  play(tab, [:circle, :flutter])
  tab.click("Go back to panel 2")
  tab.click("Soar")
  open_story(tab, "Dead Air")
  expect tab.is_visible("Panel 1 of 12") and tab.is_disabled("Mime it")
  expect marks_on_stage(tab).is_empty()
  play(tab, [:pinch])
  expect progress(tab)
    == ["Monday · 2 of 12", "Tuesday · new", "Thursday · 1 of 12", "Someday · new"]
  open_story(tab, "The Drip")
  expect gestures_in_strip(tab) == ["Circle", "Flutter"] and marks_on_stage(tab) == [:heated_soup]
}

test "starting over asks first, and forgets only that spacewalk" {
  tab = open_tab("/")
  expect tab.is_disabled("Start over")
  play(tab, [:circle])
  open_story(tab, "Gerald")
  play(tab, [:twist])
  tab.click("Start over")
  tab.click("Cancel")
  expect marks_on_stage(tab) == [:shut_valve]
  forget_it_all(tab)
  expect marks_on_stage(tab).is_empty()
  expect progress(tab) == ["Monday · 1 of 12", "Tuesday · new", "Thursday · new", "Someday · new"]
}

test "starting over in a tab that missed two panels only shows them, and works the second time" {
  first = open_tab("/")
  second = open_tab("/")
  play(first, [:point, :flutter])
  two_panels = saved_text(first)
  play(second, [:pinch, :twist])
  four_panels = saved_text(first)
  hear_save(first, two_panels)
  miss_save(first, four_panels)
  expect gestures_in_strip(first) == ["Point", "Flutter"]

  forget_it_all(first)
  for _ in 0..2 {
    for tab in [first, second] {
      expect gestures_in_strip(tab) == ["Point", "Flutter", "Pinch", "Twist"]
      expect marks_on_stage(tab) == [:shut_valve]
    }

    first.reload()
  }

  forget_it_all(first)
  expect progress(first)[0] == "Monday · new" and progress(second)[0] == "Monday · new"
}

test "a move made while the question is open stops a fresh start, if it's in that spacewalk" {
  (title, gesture, monday, tuesday) = each(
    ("The Drip", Gesture.pinch, "Monday · 3 of 12", "Tuesday · new"),
    ("Gerald", Gesture.cradle, "Monday · new", "Tuesday · 1 of 12"),
  )
  first = open_tab("/")
  second = open_tab("/")
  play(first, [:point, :flutter])
  first.click("Start over")
  open_story(second, title)
  play(second, [gesture])
  first.click("Forget it all")
  for tab in [first, second] { expect progress(tab)[..2] == [monday, tuesday] }
}

test "two tabs share one conversation, and neither undoes what the other had her do" {
  first = open_tab("/")
  second = open_tab("/")
  second.click("Point")
  play(first, [:circle])
  expect second.is_visible("Panel 2 of 12") and second.is_disabled("Mime it")
  correct(second, 1, :point)
  expect gestures_in_strip(first) == ["Point"] and marks_on_stage(first) == [:heated_soup]

  second.click("Go back to panel 1")
  forget_it_all(first)
  expect second.is_visible("Panel 1 of 12")
}

test "a tab that missed another's save doesn't write over its deeds" {
  tab = open_tab("/")
  miss_save(tab, first_version_save)
  if each(true, false) {
    open_story(tab, "Gerald")
    play(tab, [:cradle])
    open_story(tab, "The Drip")
  } else {
    play(tab, [:flutter])
  }

  tab.reload()
  expect marks_on_stage(tab) == [:heated_soup]
}

test "a tab that missed another's gesture doesn't mime over it" {
  tab = open_tab("/")
  miss_save(tab, first_version_save)
  play(tab, [:flutter])
  expect gestures_in_strip(tab) == ["Point"] and tab.is_visible("Panel 2 of 12")
}

test "a tab that missed another's fresh start shows the newer conversation" {
  tab = open_tab("/")
  play(tab, obvious_monday[..4])
  miss_save(tab, first_version_save)
  play(tab, [:thumb])
  expect gestures_in_strip(tab) == ["Point"] and marks_on_stage(tab) == [:heated_soup]
  expect tab.texts(css("#stage .panel-number")) == ["1"] and tab.is_visible("Panel 2 of 12")
}

test "a save that breaks the rules is set aside, and the game starts fresh" {
  tab = open_tab("/")
  play(tab, [:point])
  text = saved_text(tab) else panic("nothing was saved")
  hear_save(tab, each("nonsense", text.replace("window", "hatch"), text.replace("supper", "us")))
  tab.reload()
  expect tab.is_visible("Panel 1 of 12")
}

test "a save with impossible deeds or too many panels is set aside too" {
  soup = `{"deed":"heated_soup","panel":0}`
  (sound, broken) = each(
    (soup, "{soup},{soup}"),
    (`"panel":0`, `"panel":1`),
    (`"point"`, List.filled(13, `"point"`).join(",")),
  )
  tab = open_tab("/")
  hear_save(tab, first_version_save.replace(sound, broken))
  tab.reload()
  expect tab.is_visible("Panel 1 of 12")
}

test "the game goes on if the browser won't save it" {
  tab = open_tab("/")
  tab.set_storage_full(true)
  play(tab, [:circle, :flutter])
  correct(tab, 1, :point)
  expect gestures_in_strip(tab) == ["Point", "Flutter"] and marks_on_stage(tab) == [:heated_soup]
  forget_it_all(tab)
  expect progress(tab)[0] == "Monday · new"
}

test "random clicking never breaks the page" {
  set_time_limit(120s)
  tab = open_tab("/")
  play(tab, obvious_monday[..each(0, 12)])
  tab.run_random_steps(120)
}

test "random clicking never breaks Off Script" {
  set_time_limit(120s)
  tab = open_off_script()
  say(tab, valve_and_soar[..each(0, 6)])
  tab.run_random_steps(80)
}
