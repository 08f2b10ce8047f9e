import test_tabs { css, open_tab }
import ../helpers {
  go_inside, obvious_monday, open_off_script, play, say, score, solution, valve_and_home,
}

with test_tabs

test "the hatch is reached only after the last panel, and asks for a guess" {
  tab = open_tab("/")
  play(tab, obvious_monday[..11])
  expect not tab.is_visible("Go to the hatch")
  play(tab, [:thumb])
  tab.click("Go to the hatch")
  expect tab.is_focused(css("#heading")) and tab.is_disabled("Pick a panel")
  tab.click("Suspect panel 9")
  tab.click("Suspect panel 6")
  tab.click("It was panel 6")
  expect tab.texts(css("#heading")) == ["You parted ways at panel 6."]
  expect tab.texts(css(".verdict")) == ["You found the very moment."]
}

test "the hatch is offered from the first panel on, and you can come back for more" {
  tab = open_off_script()
  expect not tab.is_visible("Go to the hatch")
  say(tab, valve_and_home[..1])
  go_inside(tab)
  expect score(tab) == ["Not done", "0 of 3 lines", "1 of 1 panel", "0"]
  expect tab.is_visible("The errand isn't done after 1 panel. Par is 6.")
  tab.click("Back to the window")
  expect tab.is_visible("Panel 2 of up to 12")
}

test "turning back at the hatch forgets the guess" {
  tab = open_tab("/")
  play(tab, solution(:drip))
  tab.click("Go to the hatch")
  tab.click("Suspect panel 2")
  tab.click("Back to the window")
  tab.click("Go to the hatch")
  expect tab.is_disabled("Pick a panel")
}
