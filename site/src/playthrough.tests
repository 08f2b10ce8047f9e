// The page against a plain model of the rules. The model shares only the game's tables with the
// code. Keep it that way, or one slip would change both.
import test_tabs { BrowserTab, css, open_tab }
import ./deeds { Deed }
import ./gestures { Gesture }
import ./helpers { correct, gestures_in_strip, open_story, play, solution }
import ./meanings { Meaning }
import ./noor { reading }
import ./replies { reply_to }
import ./stories { Story }

with test_tabs

type Spot = window | hatch | inside

data Model {
  story: Story,
  gestures: List<Gesture> = [],
  done: List<(Deed, Int)> = [],
  corrections: Int = 0,
  spot: Spot = :window,
}

fn Model.understood(self) -> List<Meaning> {
  var topic = @story.opening, understood = List<Meaning>()
  for gesture in @gestures {
    meaning = reading(gesture, topic)
    understood.push(meaning)
    topic = meaning.topic
  }

  understood
}

fn Model.meant(self) -> List<Meaning> { @story.beats()[..@gestures.size].map(beat => beat.meaning) }

fn Model.deeds_through(self, last_panel: Int) -> List<Deed> {
  @done.filter(((_, panel)) => panel <= last_panel).map(((deed, _)) => deed)
}

fn Model.act(edit self) {
  for panel, meaning in @understood() {
    for deed in Deed.all {
      if deed.cause == meaning and not @deeds_through(11).has(deed) { @done.push((deed, panel)) }
    }
  }
}

fn mime_next(tab: BrowserTab, edit model: Model, gesture: Gesture) {
  play(tab, [gesture])
  model.gestures.push(gesture)
  model.act()
}

fn correct_panel(tab: BrowserTab, edit model: Model, panel: Int, gesture: Gesture) {
  if model.gestures[panel] == gesture { return }
  correct(tab, panel + 1, gesture)
  model.gestures[panel] = gesture
  model.corrections += 1
  model.act()
}

fn expect_marks(tab: BrowserTab, picture: Str, deeds: [Deed]) {
  expect tab.count(css("{picture} [data-deed]")) == deeds.size
  for deed in deeds {
    expect tab.count(css("{picture} [data-deed={deed.name}]")) == 1
  }
}

// The gestures and her answers, which the stage shows for one panel and the strip for all.
fn expect_answers(tab: BrowserTab, model: Model, staged: Int) {
  seen = model.understood().map(meaning => reply_to(meaning).seen)
  expect gestures_in_strip(tab) == model.gestures.map(gesture => Text(gesture.label))
  expect tab.texts(css(".strip .seen")) == seen
  expect tab.attribute(css("#stage svg"), "data-gesture") == model.gestures[staged].name
  expect tab.texts(css("#stage .seen")) == [seen[staged]]
  expect_marks(tab, "#stage", model.deeds_through(11))
}

test "in every panel of every story, she answers the gesture and not the line" {
  set_time_limit(120s)
  story = each(Story.all)
  tab = open_tab("/")
  open_story(tab, story.title)
  var so_far = Model { story }
  for panel, right in solution(story) {
    save = tab.stored(:local, "logbook")
    for gesture in Gesture.all {
      var model = copy so_far
      mime_next(tab, edit model, gesture)
      expect_answers(tab, model, panel)
      tab.store(:local, "logbook", save)
    }

    mime_next(tab, edit so_far, right)
  }
}

test "a correction that could mean the line is read from her topic too" {
  set_time_limit(120s)
  story = each(Story.all)
  tab = open_tab("/")
  open_story(tab, story.title)
  var model = Model { story }
  for gesture in solution(story) { mime_next(tab, edit model, gesture) }
  for panel, right in solution(story) {
    line = story.beats()[panel].meaning
    traps = Gesture.all.filter(other => other != right and noor.can_mean(other, line))
    if traps.is_empty() { continue }
    for gesture in traps + [right] {
      correct_panel(tab, edit model, panel, gesture)
      expect_answers(tab, model, panel)
    }
  }
}
