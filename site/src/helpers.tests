// What the tests of several modules share.
import test_tabs { BrowserTab, css, open_tab, role }
import ./conversation { Conversation }
import ./deeds { Deed }
import ./errands { Errand }
import ./gestures { Gesture }
import ./meanings { Meaning, Topic }
import ./stories { Script, Story }

pub fn mimed(opening: Topic, gestures: [Gesture]) -> Conversation {
  var conversation = Conversation(opening)
  for panel, gesture in gestures { expect conversation.mime(panel, gesture) }
  conversation
}

// Monday as most people first mime it. From panel 6 to panel 9, she thinks that you're dying.
pub const obvious_monday: [Gesture; 12] = [
  :point, :flutter, :pinch, :twist, :thumb, :soar, :wrist, :cross, :heart, :cradle, :palm, :thumb,
]

// One way through each script, worked out by hand.
pub table solution(script: Script) -> [Gesture; 12] {
  :drip     => [:point, :flutter, :pinch, :twist, :thumb, :circle, :wrist, :cross, :heart, :flutter, :palm, :thumb]
  :gerald   => [:cradle, :cross, :wrist, :twist, :heart, :pinch, :wrist, :flutter, :twist, :soar, :palm, :thumb]
  :dead_air => [:pinch, :flutter, :wrist, :cradle, :wrist, :flutter, :soar, :twist, :cross, :point, :thumb, :palm]
}

pub fn story_of(script: Script) -> Story {
  Story.all.first_where(story => story.script == script) else panic("no story has that script")
}

pub fn open_story(tab: BrowserTab, title: Str) { tab.click(css(".walk b", text: title)) }

pub fn play(tab: BrowserTab, gestures: [Gesture]) {
  for gesture in gestures {
    tab.click(role(:radio, gesture.label))
    tab.click("Mime it")
  }
}

// A panel off script: a gesture, and what you mean by it.
pub type Said = (Gesture, Meaning)

pub fn open_off_script() -> BrowserTab {
  tab = open_tab("/")
  open_story(tab, "Off Script")
  tab
}

pub fn pick_errand(tab: BrowserTab, errand: Errand) {
  tab.type(role(:field, "The repair"), errand.repair.label)
  tab.type(role(:field, "The other thing"), errand.matter.topic.label)
  tab.type(role(:field, "On her mind"), errand.opening.label)
}

pub fn pick_meaning(tab: BrowserTab, meaning: Meaning) {
  tab.click(role(:radio, "{meaning.gloss} ({meaning.topic.label})"))
}

pub fn say(tab: BrowserTab, panels: [Said]) {
  for (gesture, meaning) in panels {
    tab.click(role(:radio, gesture.label))
    pick_meaning(tab, meaning)
    tab.click("Mime it")
  }
}

pub fn resay(tab: BrowserTab, panel: Int, gesture: Gesture, meaning: Meaning) {
  tab.click("Go back to panel {panel}")
  tab.click(role(:radio, gesture.label))
  pick_meaning(tab, meaning)
  tab.click("Correct it")
}

pub fn cut_panel(tab: BrowserTab, panel: Int) {
  tab.click("Go back to panel {panel}")
  tab.click("Cut this panel")
}

// The valve and going home, in par, with supper on her mind.
pub const valve_and_home: List<Said> = [
  (:point, :that_valve), (:flutter, :dripping), (:twist, :turn_it), (:circle, :going_home),
  (:wrist, :on_friday), (:palm, :miss_you),
]

// The same but for panel 4, from which on she's still thinking about the valve.
pub const valve_and_soar: List<Said> = [
  (:point, :that_valve), (:flutter, :dripping), (:twist, :turn_it), (:soar, :going_home),
  (:wrist, :on_friday), (:palm, :miss_you),
]

// The deeds whose marks are drawn in one picture, in the order of their table.
pub fn marks_in(tab: BrowserTab, picture: Str) -> List<Deed> {
  Deed.all.filter(deed => tab.count(css("{picture} [data-deed={deed.name}]")) == 1)
}

pub fn marks_on_stage(tab: BrowserTab) -> List<Deed> { marks_in(tab, "#stage") }

// Here a panel has the number that the player sees, which starts at 1.
pub fn correct(tab: BrowserTab, panel: Int, gesture: Gesture) {
  tab.click("Go back to panel {panel}")
  tab.click(role(:radio, gesture.label))
  tab.click("Correct it")
}

pub fn forget_it_all(tab: BrowserTab) {
  tab.click("Start over")
  tab.click("Forget it all")
}

pub fn gestures_in_strip(tab: BrowserTab) -> List<Text> { tab.texts(css(".strip .gesture")) }

// Goes in by the hatch, with the guess that you never parted.
pub fn go_inside(tab: BrowserTab) {
  tab.click("Go to the hatch")
  tab.click("We never parted")
}

// Mimes a whole script, and goes inside.
pub fn finish(tab: BrowserTab, gestures: [Gesture; 12]) {
  play(tab, gestures)
  go_inside(tab)
}

// The repair, the other thing, agreement and corrections.
pub fn score(tab: BrowserTab) -> List<Text> { tab.texts(css(".score dd")) }

// What the masthead says under each spacewalk's title.
pub fn progress_shown(tab: BrowserTab) -> List<Text> { tab.texts(css(".walk small")) }

// The par and the record, as they're shown with the choice of errand.
pub fn standing(tab: BrowserTab) -> List<Text> { tab.texts(css(".standing p")) }

pub fn saved_text(tab: BrowserTab) -> Text? { tab.stored(:unsent, "logbook") }

// Replaces the save as another tab would. This tab hears of it, and shows it.
pub fn hear_save(tab: BrowserTab, text: Text?) { tab.store(:unsent, "logbook", text) }

// Replaces the save without this tab's hearing of it, as happens while a tab is frozen. So the tab
// is out of date, and goes on showing the last save that it heard of.
pub fn miss_save(tab: BrowserTab, text: Text?) {
  tab.store(:unsent, "logbook", text, is_heard: false)
}

// Written by the first version of the page: Circle in Monday's first panel, corrected to Point.
pub const first_version_save = `{"walks":[{"story":"drip","conversation":{"opening":"supper","gestures":["point"],"done":[{"deed":"heated_soup","panel":0}],"corrections":1},"place":"window"}]}`

// Off script, the chooser is at this new panel, with nothing picked.
pub fn expect_choosing(tab: BrowserTab, panel: Int) {
  expect tab.is_visible("Panel {panel} of up to 12") and not tab.is_visible("Cut this panel")
  expect tab.count(css(".chooser :checked")) == 0 and tab.is_disabled("Mime it")
}

// All that the selector finds is within a window of this size, and nothing scrolls sideways.
pub fn expect_within(tab: BrowserTab, selector: Str, width: F64, height: F64) {
  for box in tab.bounding_boxes(css(selector)) {
    expect box.x >= 0.0 and box.x + box.width <= width
    expect box.y >= 0.0 and box.y + box.height <= height
  }

  expect not tab.overflows_horizontally(css("html"))
}
