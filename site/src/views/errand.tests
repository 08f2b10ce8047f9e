import test_tabs { css, role }
import ../errands { Errand }
import ../helpers {
  forget_it_all, gestures_in_strip, marks_on_stage, open_off_script, pick_errand, pick_meaning,
  resay, say, standing, valve_and_home, valve_and_soar,
}

with test_tabs

test "a panel needs a gesture, and then one of its meanings" {
  tab = open_off_script()
  expect tab.count(css(".meaning")) == 0 and tab.is_disabled("Mime it")
  tab.click(role(:radio, "Circle"))
  expect tab.texts(css(".meaning")) == [
    "Supper soup", "Gerald pick the tomato", "The radio the dish", "Going home flying home",
    "A child my whole world", "You two a ring",
  ]
  expect tab.is_disabled("Mime it")
  tab.press("enter")
  expect tab.is_visible("Panel 1 of up to 12")

  // Twist can mean soup too, but that has to be picked again.
  pick_meaning(tab, :soup)
  tab.click(role(:radio, "Twist"))
  expect not tab.is_checked("soup (Supper)") and tab.is_disabled("Mime it")
  pick_meaning(tab, :door_key)
  tab.click("Mime it")
  expect tab.texts(css(".strip .meant span"))
    == ["“When you land, there's a door key waiting for you.”"]
  expect marks_on_stage(tab) == [:heated_soup] and tab.count(css(".meaning")) == 0
}

test "the five lines show what you've said, and not whether she understood" {
  tab = open_off_script()
  expect tab.texts(css(".errand li")) == [
    "dripping Flutter",
    "turn it shut Twist",
    "flying home Circle or Soar",
    "on Friday Tap wrist",
    "I'll miss you Point or Palm on glass",
  ]
  say(tab, each(valve_and_home, valve_and_soar)[..4])
  expect tab.texts(css(".errand li")) == [
    "dripping said Flutter", "turn it shut said Twist", "flying home said Circle or Soar",
    "on Friday Tap wrist", "I'll miss you Point or Palm on glass",
  ]
  resay(tab, 2, :flutter, :static)
  expect tab.texts(css(".said .gloss")) == ["turn it shut", "flying home"]
}

test "the par stays with the five lines, from the choice of errand to the twelfth panel" {
  set_time_limit(120s)
  tab = open_off_script()
  par = css(".errand header p")
  expect tab.texts(par) == ["Par is 6."]
  pick_errand(tab, Errand { repair: :valve, matter: :us, opening: :home })
  for panel in valve_and_home + valve_and_home {
    say(tab, [panel])
    expect tab.texts(par) == ["Par is 10."]
  }

  tab.click("Go back to panel 3")
  expect tab.texts(par) == ["Par is 10."]
}

test "changing only a meaning changes nothing for her" {
  tab = open_off_script()
  say(tab, valve_and_soar)
  (answers, deeds) = (tab.texts(css(".strip .seen")), tab.texts(css(".strip .deed")))
  tab.click("Go back to panel 4")
  expect tab.is_checked("Soar") and tab.is_checked("flying home (Going home)")
  expect tab.is_disabled("Correct it")
  pick_meaning(tab, :spraying)
  pick_meaning(tab, :going_home)
  expect tab.is_disabled("Correct it")
  pick_meaning(tab, :spraying)
  tab.click("Correct it")
  expect tab.texts(css("#stage .above span"))
    == ["You mean: “Now it's all spraying off into space.”"]
  expect tab.texts(css(".rethink")) == ["Nothing after this panel looks any different to her."]
  expect tab.count(css(".rethought")) == 0 and marks_on_stage(tab) == [:shut_valve]
  expect tab.texts(css(".strip .seen")) == answers and tab.texts(css(".strip .deed")) == deeds
}

test "there's no thirteenth panel, and each of the twelve can still be corrected" {
  set_time_limit(120s)
  tab = open_off_script()
  say(tab, valve_and_home + valve_and_home)
  expect tab.count(role(:radio)) == 0 and tab.count(css(".errand .said")) == 5
  for panel in 1..=12 { resay(tab, panel, :thumb, :delicious) }
  tab.reload()
  expect gestures_in_strip(tab) == List.filled(12, Text("Thumbs up"))
  expect tab.count(role(:radio)) == 0 and tab.count(css(".errand .said")) == 0
}

test "the choice sets the lines and the par, and the first mime fixes it until you start over" {
  tab = open_off_script()
  expect tab.texts(css(".par")) == ["Par is 6."]
  pick_errand(tab, Errand { repair: :valve, matter: :us, opening: :home })
  lines: List<Text> = ["dripping", "turn it shut", "I love you", "all along", "and you?"]
  expect tab.texts(css(".par")) == ["Par is 10."] and tab.texts(css(".gloss")) == lines
  expect tab.has_text(css("#stage"), "Noor is thinking about your going home.")
  say(tab, [(:wrist, :all_along)])
  expect marks_on_stage(tab) == [:inked_calendar] and tab.count(css("select")) == 0
  tab.reload()
  expect tab.texts(css(".gloss")) == lines and tab.count(css("select")) == 0

  forget_it_all(tab)
  expect tab.texts(css(".par")) == ["Par is 10."] and marks_on_stage(tab).is_empty()
  expect tab.value(role(:field, "On her mind")) == "home"
}

// The window mustn't give away whether she understood.
test "nothing is recorded until you go inside" {
  tab = open_off_script()
  say(tab, valve_and_home)
  tab.click("Go to the hatch")
  forget_it_all(tab)
  expect standing(tab)[1..]
    == ["You have no record for this errand yet.", "0 of 63 errands done, and 0 at par."]
}
