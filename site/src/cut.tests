// Cutting a panel on the page, beginning with the cases in its ticket.
import test_tabs { BrowserTab, css, open_tab, role }
import ./errands { Errand }
import ./helpers {
  Said, choose, cut_panel, finish, gestures_in_strip, marks_on_stage, open_off_script, play, resay,
  say, valve_and_home,
}
import ./replies { reply_to }

with test_tabs

fn go_inside(tab: BrowserTab) { finish(tab, []) }
fn score(tab: BrowserTab) -> List<Text> { tab.texts(css(".score dd")) }
fn reconsidered(tab: BrowserTab) -> List<Text> { tab.texts(css(".strip .rethought .panel-number")) }

fn expect_choosing(tab: BrowserTab, panel: Int) {
  expect tab.is_visible("Panel {panel} of up to 12") and not tab.is_visible("Cut this panel")
  expect tab.count(css(".chooser :checked")) == 0 and tab.is_disabled("Mime it")
}

test "cutting a wasted panel brings the errand down to par" {
  set_time_limit(120s)
  tab = open_off_script()
  say(tab, valve_and_home[..2] + [(:pinch, :small_leak)] + valve_and_home[2..])
  expect tab.is_visible("Par is 6.")
  go_inside(tab)
  expect tab.is_visible("Your record for this errand is 7 panels.")

  tab.click("Back to the window")
  cut_panel(tab, 3)
  expect reconsidered(tab).is_empty() and gestures_in_strip(tab)[2] == "Twist"
  expect tab.texts(css(".rethink"))
    == ["With that panel cut, nothing else looks any different to her."]
  expect tab.texts(css(".strip li:nth-child(3) .deed"))
    == ["She cranks the red valve shut, and tags it."]

  tab.reload()
  go_inside(tab)
  expect score(tab) == ["Done", "3 of 3 lines", "6 of 6 panels", "1"]
  expect tab.is_visible("The errand is done in 6 panels. Par is 6.")
  tab.click("Start over")
  tab.click("Forget it all")
  expect tab.texts(css(".standing p"))[1..]
    == ["Your record for this errand is 6 panels.", "1 of 63 errands done, and 1 at par."]
}

test "the panels after a cut are reconsidered under their new numbers, and its line is unsaid" {
  tab = open_off_script()
  say(tab, [
    (:point, :that_valve), (:circle, :going_home), (:flutter, :dripping), (:thumb, :all_fixed),
  ])
  expect tab.texts(css(".strip .seen"))[2..]
    == [reply_to(:tend_gerald).seen, reply_to(:green_thumb).seen]
  expect tab.texts(css(".said .gloss")) == ["dripping", "flying home"]

  cut_panel(tab, 2)
  expect reconsidered(tab) == ["2", "3"] and tab.texts(css(".pip.rethought")) == ["2", "3"]
  expect tab.texts(css(".rethink")) == ["She thinks again, and sees panels 2 and 3 differently."]
  expect tab.texts(css(".said .gloss")) == ["dripping"]
  expect_choosing(tab, 4)
  go_inside(tab)
  expect tab.texts(css("#heading")) == ["It was the same conversation."]
  expect score(tab) == ["Not done", "0 of 3 lines", "3 of 3 panels", "1"]
}

test "a cut can prompt a deed, and the only panel left can be corrected but not cut" {
  tab = open_off_script()
  choose(tab, Errand { repair: :valve, matter: :home, opening: :valve })
  say(tab, [(:circle, :going_home), (:twist, :turn_it)])
  expect tab.texts(css("#stage .seen")) == [reply_to(:door_key).seen]

  cut_panel(tab, 1)
  expect gestures_in_strip(tab) == ["Twist"] and reconsidered(tab) == ["1"]
  expect tab.texts(css("#stage .deed")) == ["She cranks the red valve shut, and tags it."]
  expect marks_on_stage(tab) == [:shut_valve]
  tab.click("Go back to panel 1")
  expect tab.is_visible("Correct it") and not tab.is_visible("Cut this panel")
  tab.click("Leave it")
  go_inside(tab)
  expect score(tab) == ["Done", "0 of 3 lines", "1 of 1 panel", "1"]

  tab.click("Back to the window")
  resay(tab, 1, :flutter, :dripping)
  expect gestures_in_strip(tab) == ["Flutter"]
}

test "cutting the panel that steered her makes a parting" {
  tab = open_off_script()
  say(tab, valve_and_home[..2])
  cut_panel(tab, 1)
  go_inside(tab)
  expect tab.texts(css(".hers .words")) == ["“I like it piping hot.”"]
  expect tab.texts(css("#heading")) == ["You parted ways at panel 1."]
  tab.click("What would have worked?")
  expect tab.texts(css(".why details p")) == ["Point and then Flutter."]
  expect score(tab) == ["Not done", "0 of 3 lines", "0 of 1 panel", "1"]
  expect tab.texts(css(".walk small"))[3] == "Someday · misread"
}

test "a cut frees the twelfth panel in every tab, and drops what was picked" {
  set_time_limit(120s)
  tab = open_off_script()
  delicious: Said = (:thumb, :delicious)
  say(tab, List.filled(12, delicious))
  other = open_tab("/")
  tab.click("Go back to panel 12")
  tab.click(role(:radio, "Soar"))
  tab.click("Cut this panel")
  for either in [tab, other] {
    expect gestures_in_strip(either) == List.filled(11, Text("Thumbs up"))
    expect_choosing(either, 12)
  }

  say(tab, [delicious])
  expect gestures_in_strip(tab).size == 12 and tab.count(role(:radio)) == 0
  go_inside(tab)
  expect score(tab) == ["Not done", "0 of 3 lines", "12 of 12 panels", "1"]
}

test "a scripted spacewalk offers no cut" {
  tab = open_tab("/")
  play(tab, [:point, :flutter, :pinch])
  for panel in 1..=3 {
    tab.click("Go back to panel {panel}")
    expect tab.is_visible("Back at panel {panel}") and not tab.is_visible("Cut this panel")
  }
}
