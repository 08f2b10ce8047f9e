// The game in two browser tabs: first where each hears of the other's saves, and then where one has
// missed some.
import test_tabs { BrowserTab, css, open_tab, role }
import ./gestures { Gesture }
import ./helpers {
  Said, correct, cut_panel, expect_choosing, first_version_save, forget_it_all, gestures_in_strip,
  go_inside, hear_save, marks_on_stage, miss_save, obvious_monday, open_off_script, open_story,
  play, progress_shown, resay, saved_text, say, score, valve_and_home,
}

with test_tabs

test "two tabs share one conversation, and neither undoes what the other had her do" {
  first = open_tab("/")
  second = open_tab("/")
  second.click("Point")
  play(first, [:circle])
  expect second.is_visible("Panel 2 of 12") and second.is_disabled("Mime it")
  correct(second, 1, :point)
  expect gestures_in_strip(first) == ["Point"] and marks_on_stage(first) == [:heated_soup]

  second.click("Go back to panel 1")
  forget_it_all(first)
  expect second.is_visible("Panel 1 of 12")
}

test "a tab that's back at a panel leaves it when another tab cuts it" {
  tab = open_off_script()
  say(tab, valve_and_home[..3])
  other = open_tab("/")
  other.click("Go back to panel 3")
  cut_panel(tab, 3)
  expect_choosing(other, 3)
}

test "a cut frees the twelfth panel in every tab, and drops what was picked" {
  set_time_limit(120s)
  tab = open_off_script()
  delicious: Said = (:thumb, :delicious)
  say(tab, List.filled(12, delicious))
  other = open_tab("/")
  tab.click("Go back to panel 12")
  tab.click(role(:radio, "Soar"))
  tab.click("Cut this panel")
  for either in [tab, other] {
    expect gestures_in_strip(either) == List.filled(11, Text("Thumbs up"))
    expect_choosing(either, 12)
  }

  say(tab, [delicious])
  expect gestures_in_strip(tab).size == 12 and tab.count(role(:radio)) == 0
  go_inside(tab)
  expect score(tab) == ["Not done", "0 of 3 lines", "12 of 12 panels", "1"]
}

test "a move made while the question is open stops a fresh start, if it's in that spacewalk" {
  (title, gesture, monday, tuesday) = each(
    ("The Drip", Gesture.pinch, "Monday · 3 of 12", "Tuesday · new"),
    ("Gerald", Gesture.cradle, "Monday · new", "Tuesday · 1 of 12"),
  )
  first = open_tab("/")
  second = open_tab("/")
  play(first, [:point, :flutter])
  first.click("Start over")
  open_story(second, title)
  play(second, [gesture])
  first.click("Forget it all")
  for tab in [first, second] { expect progress_shown(tab)[..2] == [monday, tuesday] }
}

test "a tab that missed another's save doesn't write over its deeds" {
  tab = open_tab("/")
  miss_save(tab, first_version_save)
  if each(true, false) {
    open_story(tab, "Gerald")
    play(tab, [:cradle])
    open_story(tab, "The Drip")
  } else {
    play(tab, [:flutter])
  }

  tab.reload()
  expect marks_on_stage(tab) == [:heated_soup]
}

test "a tab that missed another's gesture doesn't mime over it" {
  tab = open_tab("/")
  miss_save(tab, first_version_save)
  play(tab, [:flutter])
  expect gestures_in_strip(tab) == ["Point"] and tab.is_visible("Panel 2 of 12")
}

test "a tab that missed another's fresh start shows the newer conversation" {
  tab = open_tab("/")
  play(tab, obvious_monday[..4])
  miss_save(tab, first_version_save)
  play(tab, [:thumb])
  expect gestures_in_strip(tab) == ["Point"] and marks_on_stage(tab) == [:heated_soup]
  expect tab.texts(css("#stage .panel-number")) == ["1"] and tab.is_visible("Panel 2 of 12")
}

test "a tab that missed another's first mime can't change the errand" {
  tab = open_off_script()
  say(tab, [(:twist, :soup)])
  begun = saved_text(tab)
  hear_save(tab, none)
  miss_save(tab, begun)
  tab.type(role(:field, "The repair"), "The lamp")
  expect saved_text(tab) == begun and marks_on_stage(tab) == [:heated_soup]
  expect tab.texts(css(".gloss"))[0] == "dripping"
}

test "a tab that missed another's choice doesn't begin an errand that it hasn't shown" {
  tab = open_off_script()
  tab.type(role(:field, "The repair"), "The lamp")
  chosen = saved_text(tab)
  hear_save(tab, none)
  miss_save(tab, chosen)
  say(tab, [(:twist, :soup)])
  expect saved_text(tab) == chosen and tab.value(role(:field, "The repair")) == "lamp"
}

test "a tab that missed another's gesture can't correct even a meaning" {
  first = open_off_script()
  say(first, valve_and_home[..2])
  seen = saved_text(first)
  second = open_tab("/")
  say(second, [(:twist, :turn_it)])
  newest = saved_text(second)
  hear_save(first, seen)
  miss_save(first, newest)
  expect gestures_in_strip(first) == ["Point", "Flutter"]

  resay(first, 2, :flutter, :static)
  expect gestures_in_strip(first) == ["Point", "Flutter", "Twist"] and saved_text(first) == newest
  expect second.texts(css(".strip .meant span"))[1] == "“It's dripping coolant out here.”"
  go_inside(first)
  expect first.texts(css("#heading")) == ["It was the same conversation."]
  expect score(first) == ["Done", "0 of 3 lines", "3 of 3 panels", "0"]
}

test "a tab that missed a cut doesn't cut the panel that has moved into that place" {
  tab = open_off_script()
  say(tab, valve_and_home[..3])
  seen = saved_text(tab)
  cut_panel(tab, 2)
  newest = saved_text(tab)
  hear_save(tab, seen)
  miss_save(tab, newest)
  cut_panel(tab, 2)
  expect saved_text(tab) == newest and gestures_in_strip(tab) == ["Point", "Twist"]
  expect tab.count(css(".rethink")) == 0
  expect_choosing(tab, 3)
}

test "a tab at the hatch that missed a cut can't guess a panel that's gone" {
  tab = open_off_script()
  say(tab, valve_and_home[..3])
  tab.click("Go to the hatch")
  seen = saved_text(tab)
  tab.click("Back to the window")
  cut_panel(tab, 3)
  tab.click("Go to the hatch")
  newest = saved_text(tab)
  hear_save(tab, seen)
  miss_save(tab, newest)
  tab.click("Suspect panel 3")
  tab.click("It was panel 3")
  expect gestures_in_strip(tab) == ["Point", "Flutter"] and tab.is_disabled("Pick a panel")
}

test "starting over in a tab that missed two panels only shows them, and works the second time" {
  first = open_tab("/")
  second = open_tab("/")
  play(first, [:point, :flutter])
  two_panels = saved_text(first)
  play(second, [:pinch, :twist])
  four_panels = saved_text(first)
  hear_save(first, two_panels)
  miss_save(first, four_panels)
  expect gestures_in_strip(first) == ["Point", "Flutter"]

  forget_it_all(first)
  for _ in 0..2 {
    for tab in [first, second] {
      expect gestures_in_strip(tab) == ["Point", "Flutter", "Pinch", "Twist"]
      expect marks_on_stage(tab) == [:shut_valve]
    }

    first.reload()
  }

  forget_it_all(first)
  expect progress_shown(first)[0] == "Monday · new" and progress_shown(second)[0] == "Monday · new"
}

// Plays Monday to each kind of screen, and then afresh, and returns the save at each.
fn saves_along_the_way(tab: BrowserTab) -> List<Text?> {
  var found = List<Text?>()
  play(tab, obvious_monday[..11])
  found.push(saved_text(tab))
  correct(tab, 6, :circle)
  found.push(saved_text(tab))
  play(tab, [:thumb])
  found.push(saved_text(tab))
  tab.click("Go to the hatch")
  found.push(saved_text(tab))
  tab.click("We never parted")
  found.push(saved_text(tab))
  forget_it_all(tab)
  play(tab, [:circle])
  found.push(saved_text(tab))
  found
}

// Makes whichever move the screen invites, or else the one that goes back.
fn make_a_move(tab: BrowserTab, goes_back: Bool) {
  if tab.count(css(".ending")) == 1 {
    tab.click(css(".ending footer button", showing: "Go back out"))
  } else if tab.is_visible("We never parted") {
    tab.click(if goes_back { "Back to the window" } else { "We never parted" })
  } else if goes_back {
    correct(tab, 1, :twist)
  } else if tab.is_visible("Go to the hatch") {
    tab.click("Go to the hatch")
  } else {
    play(tab, [:heart])
  }
}

test "whatever a tab has missed, its next move only brings it up to date" {
  set_time_limit(120s)
  goes_back = each(false, true)
  tab = open_tab("/")
  texts = saves_along_the_way(tab)
  for newest in texts {
    hear_save(tab, newest)
    up_to_date = tab.screen()
    for seen in texts {
      if seen == newest { continue }
      hear_save(tab, seen)
      miss_save(tab, newest)
      make_a_move(tab, goes_back)
      expect saved_text(tab) == newest and tab.screen() == up_to_date
    }
  }
}

// Makes each kind of change that only Off Script has, and returns the save after each.
fn saves_off_script(tab: BrowserTab) -> List<Text?> {
  var found = List<Text?>()
  open_story(tab, "Off Script")
  say(tab, valve_and_home[..3])
  found.push(saved_text(tab))
  resay(tab, 3, :twist, :soup)
  found.push(saved_text(tab))
  cut_panel(tab, 3)
  found.push(saved_text(tab))
  go_inside(tab)
  found.push(saved_text(tab))
  forget_it_all(tab)
  say(tab, valve_and_home[..1])
  found.push(saved_text(tab))
  found
}

// When a tab hears of another's save, if it's asking whether to start over.
type Hears = not_at_all | while_asking

test "starting over throws away only a spacewalk that's still as it was shown" {
  set_time_limit(120s)
  hears = each(Hears.all)
  tab = open_tab("/")
  texts = if each(true, false) { saves_along_the_way(tab) } else { saves_off_script(tab) }
  for newest in texts {
    hear_save(tab, newest)
    up_to_date = tab.screen()
    for seen in texts {
      hear_save(tab, seen)
      if hears == :not_at_all { miss_save(tab, newest) }
      tab.click("Start over")
      if hears == :while_asking { hear_save(tab, newest) }
      tab.click("Forget it all")
      if seen == newest {
        expect tab.texts(css("[aria-selected=true] .progress")) == ["new"]
      } else {
        expect saved_text(tab) == newest and tab.screen() == up_to_date
      }
    }
  }
}
