import json
import test_tabs { css, open_tab }
import ../gestures { Gesture }
import ../helpers {
  expect_within, forget_it_all, gestures_in_strip, hear_save, marks_on_stage, open_off_script,
  open_story, play, progress_shown, say, solution, valve_and_home,
}
import ../stories { Story }
import ../walk { Walk }

with test_tabs

test "switching spacewalks drops a half-made correction, and keeps each conversation" {
  tab = open_tab("/")
  play(tab, [:circle, :flutter])
  tab.click("Go back to panel 2")
  tab.click("Soar")
  open_story(tab, "Dead Air")
  expect tab.is_visible("Panel 1 of 12") and tab.is_disabled("Mime it")
  expect marks_on_stage(tab).is_empty()
  play(tab, [:pinch])
  expect progress_shown(tab)
    == ["Monday · 2 of 12", "Tuesday · new", "Thursday · 1 of 12", "Someday · new"]
  open_story(tab, "The Drip")
  expect gestures_in_strip(tab) == ["Circle", "Flutter"] and marks_on_stage(tab) == [:heated_soup]
}

test "starting over asks first, and forgets only that spacewalk" {
  tab = open_tab("/")
  expect tab.is_disabled("Start over")
  play(tab, [:circle])
  open_story(tab, "Gerald")
  play(tab, [:twist])
  tab.click("Start over")
  tab.click("Cancel")
  expect marks_on_stage(tab) == [:shut_valve]
  forget_it_all(tab)
  expect marks_on_stage(tab).is_empty()
  expect progress_shown(tab)
    == ["Monday · 1 of 12", "Tuesday · new", "Thursday · new", "Someday · new"]
}

test "on a phone, a tab keeps its count of panels on one line" {
  set_time_limit(120s)
  tab = open_off_script()
  tab.resize(390, 800)
  for _ in 0..2 {
    say(tab, valve_and_home)
    heights = tab.bounding_boxes(css(".walk .progress")).map(box => box.height)

    // The other three say "new", which can't break.
    expect heights == List.filled(4, heights[0])
    expect not tab.overflows_horizontally(css(".walks, [role=tab]"))
  }

  expect tab.texts(css(".walk .progress")) == ["new", "new", "new", "12 of 12"]
}

test "the four tabs fit a phone, even with their longest labels" {
  var walks = List<Text>()
  for story in Story.all {
    var walk = Walk(story)
    gestures = if story.script is some(script) { solution(script) } else { [Gesture.thumb; 12] }
    for panel, gesture in gestures { expect walk.mime(panel, gesture, meaning: :delicious) }
    walk.go(:inside(none))
    walks.push(json.encode(walk))
  }

  tab = open_tab("/")
  tab.resize(390, 800)
  hear_save(tab, "\{\"walks\":[{walks.join(",")}]}")
  expect tab.count(css(".walk small"), showing: "understood") == 4
  expect_within(tab, ".walk", 390.0, 800.0)
  expect not tab.overflows_horizontally(css(".walks, [role=tab]"))
}
