import json
import test_tabs { BrowserTab, css, open_tab }
import ./helpers {
  correct, cut_panel, forget_it_all, gestures_in_strip, go_inside, hear_save, marks_on_stage,
  miss_save, obvious_monday, open_story, play, progress, resay, saved_text, say, valve_and_home,
}
import ./walk { Walk }

with test_tabs

// Plays Monday to each kind of screen, and then afresh, and returns the save at each.
fn saves_along_the_way(tab: BrowserTab) -> List<Text?> {
  var found = List<Text?>()
  play(tab, obvious_monday[..11])
  found.push(saved_text(tab))
  correct(tab, 6, :circle)
  found.push(saved_text(tab))
  play(tab, [:thumb])
  found.push(saved_text(tab))
  tab.click("Go to the hatch")
  found.push(saved_text(tab))
  tab.click("We never parted")
  found.push(saved_text(tab))
  forget_it_all(tab)
  play(tab, [:circle])
  found.push(saved_text(tab))
  found
}

// Makes whichever move the screen invites, or else the one that goes back.
fn make_a_move(tab: BrowserTab, goes_back: Bool) {
  if tab.count(css(".ending")) == 1 {
    tab.click(css(".ending footer button", showing: "Go back out"))
  } else if tab.is_visible("We never parted") {
    tab.click(if goes_back { "Back to the window" } else { "We never parted" })
  } else if goes_back {
    correct(tab, 1, :twist)
  } else if tab.is_visible("Go to the hatch") {
    tab.click("Go to the hatch")
  } else {
    play(tab, [:heart])
  }
}

test "whatever a tab has missed, its next move only brings it up to date" {
  set_time_limit(120s)
  goes_back = each(false, true)
  tab = open_tab("/")
  texts = saves_along_the_way(tab)
  for newest in texts {
    hear_save(tab, newest)
    up_to_date = tab.screen()
    for seen in texts {
      if seen == newest { continue }
      hear_save(tab, seen)
      miss_save(tab, newest)
      make_a_move(tab, goes_back)
      expect saved_text(tab) == newest and tab.screen() == up_to_date
    }
  }
}

// Makes each kind of change that only Off Script has, and returns the save after each.
fn saves_off_script(tab: BrowserTab) -> List<Text?> {
  var found = List<Text?>()
  open_story(tab, "Off Script")
  say(tab, valve_and_home[..3])
  found.push(saved_text(tab))
  resay(tab, 3, :twist, :soup)
  found.push(saved_text(tab))
  cut_panel(tab, 3)
  found.push(saved_text(tab))
  go_inside(tab)
  found.push(saved_text(tab))
  forget_it_all(tab)
  say(tab, valve_and_home[..1])
  found.push(saved_text(tab))
  found
}

// When a tab hears of another's save, if it's asking whether to start over.
type Hears = not_at_all | while_asking

test "starting over throws away only a spacewalk that's still as it was shown" {
  set_time_limit(120s)
  hears = each(Hears.all)
  tab = open_tab("/")
  texts = if each(true, false) { saves_along_the_way(tab) } else { saves_off_script(tab) }
  for newest in texts {
    hear_save(tab, newest)
    up_to_date = tab.screen()
    for seen in texts {
      hear_save(tab, seen)
      if hears == :not_at_all { miss_save(tab, newest) }
      tab.click("Start over")
      if hears == :while_asking { hear_save(tab, newest) }
      tab.click("Forget it all")
      if seen == newest {
        expect tab.texts(css("[aria-selected=true] .progress")) == ["new"]
      } else {
        expect saved_text(tab) == newest and tab.screen() == up_to_date
      }
    }
  }
}

test "damage to Monday's save doesn't lose Tuesday" {
  tab = open_tab("/")
  play(tab, [:point])
  open_story(tab, "Gerald")
  play(tab, [:cradle, :circle])
  damaged = (saved_text(tab) else panic("nothing was saved")).replace("supper", "us")
  hear_save(tab, damaged)
  tab.reload()
  expect gestures_in_strip(tab) == ["Cradle", "Circle"] and marks_on_stage(tab) == [:picked_tomato]
  expect progress(tab) == ["Monday · new", "Tuesday · 2 of 12", "Thursday · new", "Someday · new"]

  // The next save leaves the damaged spacewalk out, and the text that had it is set aside.
  play(tab, [:wrist])
  expect tab.stored(:unsent, "logbook.replaced") == damaged
}

test "any damage to any spacewalk's save leaves the others as they were" {
  set_time_limit(120s)
  story = each(Story.all)
  var texts = List<Text>()
  for begun in Story.all {
    var walk = Walk(begun)
    expect walk.mime(0, :twist, meaning: :soup) and walk.mime(1, :palm, meaning: :and_you)
    expect not walk.conversation.done.is_empty()
    texts.push(json.encode(walk))
  }

  sound = copy texts[Int(story)]

  // Two panels are enough for Off Script's hatch, so there it's too early only before the first.
  too_early = if story == :off_script { json.encode(Walk(story)) } else { copy sound }
  opening = `"conversation":{"opening":`
  tab = open_tab("/")
  for (part, damage) in [
    (sound, "null"),
    (sound, "\{}"),
    (`"story":"`, `"story":"sunday_`),
    ("{opening}{json.quote(Walk(story).errand().opening.name)}", "{opening}\"us\""),
    (`"twist"`, `"wink"`),
    (`"twist"`, List.filled(12, `"twist"`).join(",")),
    (`"deed":"`, `"deed":"un`),
    (`"panel":`, `"panel":9`),
    (`"corrections":0`, `"corrections":-1`),
    (sound, too_early.replace(`"window"`, `"hatch"`)),
  ] {
    texts[Int(story)] = sound.replace(part, damage)
    hear_save(tab, "\{\"walks\":[{texts.join(",")}]}")
    for other in Story.all {
      open_story(tab, other.title)
      expect gestures_in_strip(tab) == if other == story { [] } else { ["Twist", "Palm on glass"] }
      expect marks_on_stage(tab).is_empty() == (other == story) and tab.is_visible(css("#stage"))
    }
  }
}
