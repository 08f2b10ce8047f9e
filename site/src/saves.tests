// What the browser keeps: through a reload, from an older version, and in spite of damage.
import json
import test_tabs { css, open_blank_tab, open_tab }
import ./helpers {
  correct, first_version_save, forget_it_all, gestures_in_strip, hear_save, marks_on_stage,
  obvious_monday, open_story, play, progress_shown, saved_text, standing,
}
import ./walk { Walk }

with test_tabs

test "a reload doesn't undo a deed that a correction has left over" {
  tab = open_tab("/")
  open_story(tab, "Gerald")
  play(tab, [:cradle, :circle])
  correct(tab, 2, :cross)
  tab.reload()
  expect gestures_in_strip(tab) == ["Cradle", "Cross arms"]
  expect marks_on_stage(tab) == [:picked_tomato]
}

test "a reload keeps the ending and the guess" {
  tab = open_tab("/")
  play(tab, obvious_monday)
  expect progress_shown(tab)[0] == "Monday · 12 of 12"
  tab.click("Go to the hatch")
  tab.click("Suspect panel 9")
  tab.click("It was panel 9")
  tab.reload()
  expect tab.has_text(
    css(".verdict"),
    "You guessed panel 9, but it had already happened, quietly, 3 panels earlier.",
  )
  expect progress_shown(tab)[0] == "Monday · misread"
}

test "the game goes on if the browser won't save it" {
  tab = open_tab("/")
  tab.set_storage_full(true)
  play(tab, [:circle, :flutter])
  correct(tab, 1, :point)
  expect gestures_in_strip(tab) == ["Point", "Flutter"] and marks_on_stage(tab) == [:heated_soup]
  forget_it_all(tab)
  expect progress_shown(tab)[0] == "Monday · new"
}

test "a save from the first version still opens, deeds and all" {
  tab = open_tab("/")
  tab.store(:local, "logbook", first_version_save)
  tab.reload()
  expect gestures_in_strip(tab) == ["Point"] and marks_on_stage(tab) == [:heated_soup]
}

test "a save from the first version is carried forward, and doesn't come back after a fresh start" {
  tab = open_blank_tab()
  tab.store(:local, "logbook", first_version_save)
  tab.visit("/")
  open_story(tab, "Gerald")
  play(tab, [:cradle])
  open_story(tab, "The Drip")
  play(tab, [:flutter])
  tab.reload()
  expect gestures_in_strip(tab) == ["Point", "Flutter"] and marks_on_stage(tab) == [:heated_soup]
  forget_it_all(tab)
  tab.reload()
  expect progress_shown(tab)
    == ["Monday · new", "Tuesday · 1 of 12", "Thursday · new", "Someday · new"]
}

// Written by the page as it was before Off Script.
const eleven_panels = `{"walks":[{"story":"drip","conversation":{"opening":"supper","gestures":["point","flutter","pinch","twist","thumb","soar","wrist","cross","heart","cradle","palm"],"done":[{"deed":"shut_valve","panel":3},{"deed":"pulled_alarm","panel":8}],"corrections":0},"place":"window"}]}`

test "an older save opens with Monday as it was, and Off Script new" {
  tab = open_tab("/")
  hear_save(tab, eleven_panels)
  tab.reload()
  expect gestures_in_strip(tab).size == 11 and marks_on_stage(tab) == [:shut_valve, :pulled_alarm]
  expect tab.is_visible("Panel 12 of 12") and not tab.is_visible("Go to the hatch")
  expect progress_shown(tab)
    == ["Monday · 11 of 12", "Tuesday · new", "Thursday · new", "Someday · new"]
  open_story(tab, "Off Script")
  expect standing(tab)[2] == "0 of 63 errands done, and 0 at par."
}

test "a save that breaks the rules is set aside, and the game starts fresh" {
  tab = open_tab("/")
  play(tab, [:point])
  text = saved_text(tab) else panic("nothing was saved")
  hear_save(tab, each("nonsense", text.replace("window", "hatch"), text.replace("supper", "us")))
  tab.reload()
  expect tab.is_visible("Panel 1 of 12")
}

test "a save with impossible deeds or too many panels is set aside too" {
  soup = `{"deed":"heated_soup","panel":0}`
  (sound, broken) = each(
    (soup, "{soup},{soup}"),
    (`"panel":0`, `"panel":1`),
    (`"point"`, List.filled(13, `"point"`).join(",")),
  )
  tab = open_tab("/")
  hear_save(tab, first_version_save.replace(sound, broken))
  tab.reload()
  expect tab.is_visible("Panel 1 of 12")
}

test "damage to Monday's save doesn't lose Tuesday" {
  tab = open_tab("/")
  play(tab, [:point])
  open_story(tab, "Gerald")
  play(tab, [:cradle, :circle])
  damaged = (saved_text(tab) else panic("nothing was saved")).replace("supper", "us")
  hear_save(tab, damaged)
  tab.reload()
  expect gestures_in_strip(tab) == ["Cradle", "Circle"] and marks_on_stage(tab) == [:picked_tomato]
  expect progress_shown(tab)
    == ["Monday · new", "Tuesday · 2 of 12", "Thursday · new", "Someday · new"]

  // The next save leaves the damaged spacewalk out, and the text that had it is set aside.
  play(tab, [:wrist])
  expect tab.stored(:unsent, "logbook.replaced") == damaged
}

test "any damage to any spacewalk's save leaves the others as they were" {
  set_time_limit(120s)
  story = each(Story.all)
  var texts = List<Text>()
  for begun in Story.all {
    var walk = Walk(begun)
    expect walk.mime(0, :twist, meaning: :soup) and walk.mime(1, :palm, meaning: :and_you)
    expect not walk.conversation.done.is_empty()
    texts.push(json.encode(walk))
  }

  sound = copy texts[Int(story)]

  // Two panels are enough for Off Script's hatch, so there it's too early only before the first.
  too_early = if story == :off_script { json.encode(Walk(story)) } else { copy sound }
  opening = `"conversation":{"opening":`
  tab = open_tab("/")
  for (part, damage) in [
    (sound, "null"),
    (sound, "\{}"),
    (`"story":"`, `"story":"sunday_`),
    ("{opening}{json.quote(Walk(story).errand().opening.name)}", "{opening}\"us\""),
    (`"twist"`, `"wink"`),
    (`"twist"`, List.filled(12, `"twist"`).join(",")),
    (`"deed":"`, `"deed":"un`),
    (`"panel":`, `"panel":9`),
    (`"corrections":0`, `"corrections":-1`),
    (sound, too_early.replace(`"window"`, `"hatch"`)),
  ] {
    texts[Int(story)] = sound.replace(part, damage)
    hear_save(tab, "\{\"walks\":[{texts.join(",")}]}")
    for other in Story.all {
      open_story(tab, other.title)
      expect gestures_in_strip(tab) == if other == story { [] } else { ["Twist", "Palm on glass"] }
      expect marks_on_stage(tab).is_empty() == (other == story) and tab.is_visible(css("#stage"))
    }
  }
}
