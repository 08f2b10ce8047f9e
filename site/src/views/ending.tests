import test_tabs { BrowserTab, css, open_tab }
import ../gestures { Gesture }
import ../helpers {
  correct, finish, go_inside, marks_on_stage, obvious_monday, open_off_script, open_story, play,
  progress_shown, say, score, valve_and_home,
}

with test_tabs

test "the ending prints both understandings, with the same gestures in the same order" {
  tab = open_tab("/")
  finish(tab, obvious_monday)
  gestures: List<Text> = [
    "1. Point", "2. Flutter", "3. Pinch", "4. Twist", "5. Thumbs up", "6. Soar", "7. Tap wrist",
    "8. Cross arms", "9. Hand on heart", "10. Cradle", "11. Palm on glass", "12. Thumbs up",
  ]
  expect tab.texts(css(".yours .gesture")) == gestures
  expect tab.texts(css(".hers .gesture")) == gestures
  expect tab.texts(css(".yours .apart .words")) == [
    "“I'm flying home.”",
    "“I leave on Friday.”",
    "“I won't be coming back up.”",
    "“I'm sorry I didn't tell you sooner.”",
  ]
  expect tab.texts(css(".hers .apart .words")) == [
    "“Now it's all spraying off into space.”",
    "“We have about five minutes left.”",
    "“Nothing can stop it now.”",
    "“It's getting into my suit.”",
  ]
  expect tab.texts(css(".hers .parting i")) == ["All of it? That's our whole supply."]
}

test "the ending gives the score, the reason and the damage" {
  tab = open_tab("/")
  finish(tab, obvious_monday)
  expect score(tab) == ["Done", "2 of 6 lines", "8 of 12 panels", "0"]
  expect tab.has_text(css(".epilogue"), "it's about something else")
  expect tab.is_visible("She was thinking about the valve, where Soar means “spraying away”.")
  expect not tab.is_visible("Circle.")
  tab.click("What would have worked?")
  expect tab.is_visible("Circle.")
  expect tab.texts(css(".aftermath li")) == [
    "She cranks the red valve shut, and tags it.",
    "She breaks the seal on the master alarm. You never asked for that.",
  ]
}

test "going back out to correct it mends the transcript, but not the alarm" {
  tab = open_tab("/")
  finish(tab, obvious_monday)
  tab.click("Go back out to panel 6")
  expect tab.is_visible("Back at panel 6") and marks_on_stage(tab) == [:shut_valve, :pulled_alarm]
  tab.click("Circle")
  tab.click("Correct it")
  correct(tab, 10, :flutter)
  go_inside(tab)
  expect tab.texts(css("#heading")) == ["It was the same conversation."]
  expect tab.texts(css(".yours .words")) == tab.texts(css(".hers .words"))
  expect score(tab) == ["Done", "6 of 6 lines", "12 of 12 panels", "2"]
  expect tab.count(css(".aftermath .deed")) == 2 and tab.count(css(".why")) == 0
}

test "twelve thumbs up repair nothing" {
  tab = open_tab("/")
  finish(tab, [Gesture.thumb; 12])
  expect score(tab) == ["Not done", "0 of 6 lines", "0 of 12 panels", "0"]
  expect tab.is_visible("Nothing. She never lifted a finger, except to answer.")
}

test "the transcripts are side by side and level, even on a phone" {
  set_time_limit(120s)
  tab = open_tab("/")
  tab.resize(each(1280, 360), 800)
  finish(tab, obvious_monday)
  yours = tab.bounding_box(css(".yours li:last-child"))
  hers = tab.bounding_box(css(".hers li:last-child"))
  expect yours.y == hers.y and yours.x + yours.width <= hers.x
  expect not tab.overflows_horizontally(css("html"))
}

test "the ending's pictures show the gestures that were mimed, and the cabin as she left it" {
  tab = open_tab("/")
  finish(tab, obvious_monday)
  for side in [".yours", ".hers"] {
    for panel, gesture in obvious_monday {
      expect tab.attribute(css("{side} li:nth-child({panel + 1}) svg"), "data-gesture")
        == gesture.name
    }
  }

  expect tab.count(css(".picture [data-deed]")) == 2
  expect tab.count(css(".picture [data-deed=pulled_alarm]")) == 1
  expect tab.attribute(css(".picture .face"), "data-mood") == "worried"
}

fn buttons(tab: BrowserTab) -> List<Text> { tab.texts(css(".ending footer button")) }

test "a script that was misread throughout leads back to its parting, or on to the next day" {
  tab = open_tab("/")
  open_story(tab, "Dead Air")
  play(tab, [Gesture.thumb; 12])
  expect tab.has_text(css(".all-mimed"), "You've said everything that you came to say")
  go_inside(tab)
  expect score(tab) == ["Not done", "0 of 6 lines", "0 of 12 panels", "0"]
  expect tab.has_text(css(".epilogue"), "Good talk")
  expect buttons(tab) == ["Print both versions", "Go back out to panel 1", "On to Someday"]
}

test "an errand can be done in spite of a parting, and its ending leads back to the window too" {
  set_time_limit(120s)
  tab = open_off_script()
  say(tab, [(:thumb, :all_fixed)])
  say(tab, valve_and_home)
  go_inside(tab)
  expect tab.texts(css("#heading")) == ["You parted ways at panel 1."]
  expect progress_shown(tab)[3] == "Someday · misread"
  expect tab.is_visible("The errand is done in 7 panels. Par is 6.")
  expect tab.is_visible("Your record for this errand is 7 panels.")
  expect tab.has_text(css(".epilogue"), "You might have picked a longer week")
  expect score(tab) == ["Done", "3 of 3 lines", "6 of 7 panels", "0"]
  expect buttons(tab) == ["Print both versions", "Back to the window", "Go back out to panel 1"]

  tab.click("Back to the window")
  say(tab, valve_and_home[..5])
  expect tab.has_text(css(".all-mimed"), "That's all that you have air for")
}
