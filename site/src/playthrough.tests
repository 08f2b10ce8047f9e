// The page against a plain model of the rules. The model shares only the game's tables with the
// code. Keep it that way, or one slip would change both.
import random
import test_tabs { BrowserTab, css, open_tab, role }
import ./deeds { Deed }
import ./errands { Errand }
import ./gestures { Gesture }
import ./helpers {
  correct, cut_panel, forget_it_all, gestures_in_strip, go_inside, hear_save, open_story,
  pick_errand, play, resay, saved_text, say, score, solution, story_of,
}
import ./meanings { Meaning, Topic }
import ./noor { reading }
import ./replies { reply_to }
import ./stories { Outcome, Script, epilogue }

with test_tabs

type Spot = window | hatch | inside

data Model {
  script: Script?,
  errand: Errand,
  gestures: List<Gesture> = [],
  done: List<(Deed, Int)> = [],
  corrections: Int = 0,
  spot: Spot = :window,
  // Off script, these are what you mean in each panel, and all that you've ever meant.
  said: List<Meaning> = [],
  ever_said: List<Meaning> = [],
}

fn scripted(script: Script) -> Model {
  Model {
    script,
    errand: Errand { repair: script.repair, matter: script.matter, opening: script.opening },
  }
}

fn Model.known_script(self) -> Script { @script else panic("this model has no script") }

fn Model.understood(self) -> List<Meaning> {
  var topic = @errand.opening, understood = List<Meaning>()
  for gesture in @gestures {
    meaning = reading(gesture, topic)
    understood.push(meaning)
    topic = meaning.topic
  }

  understood
}

fn Model.meant(self) -> List<Meaning> {
  script = @script else return @said
  script.beats()[..@gestures.size].map(beat => beat.meaning)
}

fn Model.deeds(self) -> List<Deed> { @done.map(((deed, _)) => deed) }

fn Model.deeds_through(self, last_panel: Int) -> List<Deed> {
  @done.filter(((_, panel)) => panel <= last_panel).map(((deed, _)) => deed)
}

fn Model.act(edit self) {
  for panel, meaning in @understood() {
    for deed in Deed.all {
      if deed.cause == meaning and not @deeds().has(deed) { @done.push((deed, panel)) }
    }
  }
}

fn mime_next(tab: BrowserTab, edit model: Model, gesture: Gesture) {
  play(tab, [gesture])
  model.gestures.push(gesture)
  model.act()
}

fn correct_panel(tab: BrowserTab, edit model: Model, panel: Int, gesture: Gesture) {
  if model.gestures[panel] == gesture { return }
  correct(tab, panel + 1, gesture)
  model.gestures[panel] = gesture
  model.corrections += 1
  model.act()
}

fn expect_marks(tab: BrowserTab, picture: Str, deeds: [Deed]) {
  expect tab.count(css("{picture} [data-deed]")) == deeds.size
  for deed in deeds {
    expect tab.count(css("{picture} [data-deed={deed.name}]")) == 1
  }
}

// The gestures and her answers, which the stage shows for one panel and the strip for all.
fn expect_answers(tab: BrowserTab, model: Model, staged: Int) {
  seen = model.understood().map(meaning => reply_to(meaning).seen)
  expect gestures_in_strip(tab) == model.gestures.map(gesture => Text(gesture.label))
  expect tab.texts(css(".strip .seen")) == seen
  expect tab.attribute(css("#stage svg"), "data-gesture") == model.gestures[staged].name
  expect tab.texts(css("#stage .seen")) == [seen[staged]]
  expect_marks(tab, "#stage", model.deeds())
}

test "in every panel of every story, she answers the gesture and not the line" {
  set_time_limit(480s)
  script = each(Script.all)
  tab = open_tab("/")
  open_story(tab, story_of(script).title)
  var so_far = scripted(script)
  for panel, right in solution(script) {
    save = saved_text(tab)
    for gesture in Gesture.all {
      var model = copy so_far
      mime_next(tab, edit model, gesture)
      expect_answers(tab, model, panel)
      hear_save(tab, save)
    }

    mime_next(tab, edit so_far, right)
  }
}

test "a correction that could mean the line is read from her topic too" {
  set_time_limit(120s)
  script = each(Script.all)
  tab = open_tab("/")
  open_story(tab, story_of(script).title)
  var model = scripted(script)
  for gesture in solution(script) { mime_next(tab, edit model, gesture) }
  for panel, right in solution(script) {
    line = script.beats()[panel].meaning
    traps = Gesture.all.filter(other => other != right and noor.can_mean(other, line))
    if traps.is_empty() { continue }
    for gesture in traps + [right] {
      correct_panel(tab, edit model, panel, gesture)
      expect_answers(tab, model, panel)
    }
  }
}

fn expect_strip(tab: BrowserTab, model: Model) {
  understood = model.understood()
  expect gestures_in_strip(tab) == model.gestures.map(gesture => Text(gesture.label))
  expect tab.texts(css(".strip .meant span")) == quoted(model.meant())
  expect tab.texts(css(".strip .seen")) == understood.map(meaning => reply_to(meaning).seen)
  for panel, meaning in understood {
    frame = ".strip li:nth-child({panel + 1})"
    reply = reply_to(meaning)
    expect tab.attribute(css("{frame} svg"), "data-gesture") == model.gestures[panel].name
    expect tab.attribute(css("{frame} .face"), "data-mood") == reply.mood.name
    expect_marks(tab, frame, model.deeds_through(panel))

    var captions = List<Text>()
    for (deed, prompted_by) in model.done {
      if prompted_by != panel { continue }
      captions.push(if deed.cause == meaning { deed.account } else { "Still done {deed.account}" })
    }

    expect tab.texts(css("{frame} .deed")) == captions
  }
}

fn expect_ending(tab: BrowserTab, model: Model) {
  (meant, understood) = (model.meant(), model.understood())
  panels = model.gestures.size
  numbered = List.filled_by(panels, panel => "{panel + 1}. {model.gestures[panel].label}")
  expect tab.texts(css(".yours .gesture")) == numbered
  expect tab.texts(css(".hers .gesture")) == numbered
  expect tab.texts(css(".yours .words")) == quoted(meant)
  expect tab.texts(css(".hers .words")) == quoted(understood)

  apart = List.filled_by(panels, panel => panel).filter(panel => meant[panel] != understood[panel])
  expect tab.texts(css("#heading")) == [
    if apart.first() is some(panel) {
      "You parted ways at panel {panel + 1}."
    } else {
      "It was the same conversation."
    },
  ]
  expect score(tab)[2..] == [
    "{panels - apart.size} of {panels} {if panels == 1 { "panel" } else { "panels" }}",
    "{model.corrections}",
  ]

  deeds = model.deeds()
  expect score(tab)[0] == if deeds.has(model.errand.repair.deed) { "Done" } else { "Not done" }
  expect_marks(tab, ".ending .picture", deeds)
  expect tab.texts(css(".aftermath li"))
    == deeds.map(deed => if (meant + model.ever_said).has(deed.cause) {
      Text(deed.account)
    } else {
      "{deed.account} You never asked for that."
    })
}

fn quoted(meanings: [Meaning]) -> List<Text> { meanings.map(meaning => "“{meaning.words}”") }

fn expect_page(tab: BrowserTab, model: Model) {
  if model.spot == :inside { return expect_ending(tab, model) }
  expect_strip(tab, model)
  if model.spot == :window { expect_marks(tab, "#stage", model.deeds()) }
}

fn go_to_window(tab: BrowserTab, edit model: Model) {
  if model.spot == :inside and model.meant() != model.understood() {
    tab.click(css(".ending footer button", showing: "Go back out"))
    tab.click("Leave it")
  } else if model.spot != :window {
    tab.click("Back to the window")
  }

  model.spot = :window
}

// Mimes any panels that are left from the story's solution.
fn go_to_hatch(tab: BrowserTab, edit model: Model) {
  go_to_window(tab, edit model)
  for gesture in solution(model.known_script())[model.gestures.size..] {
    mime_next(tab, edit model, gesture)
  }

  tab.click("Go to the hatch")
  model.spot = :hatch
}

type Step = mime | correct | abandon | go_to_hatch | go_inside | start_over | think_again | reload

fn take_step(tab: BrowserTab, edit model: Model, step: Step, panel: Int, gesture: Gesture) {
  match step {
    :mime => if model.gestures.size < 12 { mime_next(tab, edit model, gesture) }
    :correct => {
      go_to_window(tab, edit model)
      correct_panel(tab, edit model, panel, gesture)
    }
    :abandon => {
      go_to_window(tab, edit model)
      tab.click("Go back to panel {panel + 1}")
      tab.click(role(:radio, gesture.label))
      tab.click("Leave it")
    }
    :go_to_hatch => go_to_hatch(tab, edit model)
    :go_inside => {
      go_to_hatch(tab, edit model)
      tab.click("We never parted")
      model.spot = :inside
    }
    :start_over => {
      forget_it_all(tab)
      model = scripted(model.known_script())
      expect_page(tab, model)
      mime_next(tab, edit model, gesture)
    }
    :think_again => {
      tab.click("Start over")
      tab.click("Cancel")
    }
    :reload => {
      // It opens at the spacewalk that was last chosen, perhaps in the other tab.
      tab.reload()
      open_story(tab, story_of(model.known_script()).title)
    }
  }
}

// Each game takes every kind of step, in an order of its own.
const steps_in_a_game: List<Step> = [
  :mime, :mime, :mime, :mime, :correct, :correct, :correct, :correct, :correct, :correct,
  :abandon, :go_to_hatch, :go_inside, :go_inside, :go_inside, :start_over, :think_again, :reload,
]

// A game takes seconds, so there are six fixed ones in place of hundreds that are generated.
test "two tabs agree with the model, whatever is done in either" {
  set_time_limit(120s)
  var rng = random.new(each(0..6)), steps = steps_in_a_game
  rng.shuffle(edit steps)
  tabs = [open_tab("/"), open_tab("/")]
  var models = Script.all.map(script => scripted(script))

  // Every walk begins with a deed to lose.
  for edit model in models {
    open_story(tabs[0], story_of(model.known_script()).title)
    for gesture in [Gesture.twist, :palm] { mime_next(tabs[0], edit model, gesture) }
    expect not model.done.is_empty()
  }

  for turn in steps.chunks(3) {
    tab = tabs[rng.below(2)]
    edit model = models[rng.below(3)]
    onward = "On to {story_of(model.known_script()).day}"
    if tab.is_visible(onward) {
      tab.click(onward)
    } else {
      open_story(tab, story_of(model.known_script()).title)
    }

    expect_page(tab, model)
    for step in turn {
      take_step(tab, edit model, step, rng.below(model.gestures.size), Gesture.all[rng.below(12)])
      expect_page(tab, model)
    }
  }

  for model in models {
    for tab in tabs {
      open_story(tab, story_of(model.known_script()).title)
      expect_page(tab, model)
    }
  }
}

fn Model.across(self, lines: [Meaning]) -> Int {
  understood = @understood()
  lines.count(line => List.filled_by(@said.size, i => (@said[i], understood[i])).has((line, line)))
}

fn Model.is_errand_done(self) -> Bool {
  @across(@errand.repair.lines) + @across(@errand.matter.lines) == 5
}

// Mimes the next panel off script, or corrects an earlier one.
fn say_at(tab: BrowserTab, edit model: Model, panel: Int, gesture: Gesture, meaning: Meaning) {
  if panel == model.gestures.size {
    say(tab, [(gesture, meaning)])
    model.gestures.push(gesture)
    model.said.push(meaning)
  } else if (model.gestures[panel], model.said[panel]) != (gesture, meaning) {
    resay(tab, panel + 1, gesture, meaning)
    model.gestures[panel] = gesture
    model.said[panel] = meaning
    model.corrections += 1
  }

  model.ever_said.push(meaning)
  model.act()
}

fn cut_at(tab: BrowserTab, edit model: Model, panel: Int) {
  cut_panel(tab, panel + 1)
  var was_understood = model.understood()
  was_understood.remove(panel)
  model.gestures.remove(panel)
  model.said.remove(panel)
  model.corrections += 1

  // A deed's panel is now the one with as many remaining panels before it, or else the last.
  last = model.gestures.size - 1
  model.done =
    model.done.map(((deed, at)) => (deed, min(if at > panel { at - 1 } else { at }, last)))
  model.act()

  understood = model.understood()
  changed = List.filled_by(last + 1, i => i).filter(i => understood[i] != was_understood[i])
  expect tab.texts(css(".strip .rethought .panel-number")) == changed.map(i => "{i + 1}")
  expect_answers(tab, model, last)
}

fn expect_errand_ending(tab: BrowserTab, model: Model, fewest: Int?) {
  expect_ending(tab, model)
  matter = model.errand.matter
  across = model.across(matter.lines)
  expect score(tab)[1] == "{across} of 3 lines"
  outcome: Outcome = if across == 3 {
    :wholly
  } else if model.said == model.understood() {
    if model.said.has(matter.lines[0]) { :unfinished } else { :untold }
  } else if model.understood().has(matter.lines[0]) {
    :partly
  } else {
    :missed
  }

  expect tab.texts(css(".epilogue")) == [Text(epilogue(matter, outcome))]
  verdict = if model.is_errand_done() { "is done in" } else { "isn't done after" }
  expect tab.has_text(css(".errand-verdict"), "{verdict} {model.gestures.size} panel")
  expect tab.has_text(
    css(".best"),
    if fewest is some(panels) { "is {panels} panels" } else { "no record" },
  )
}

fn any_errand(edit rng: random.Rng) -> Model {
  Model { script: none, errand: errands.all[rng.below(63)] }
}

// Opens Off Script in two tabs, and picks this errand.
fn open_errand_twice(errand: Errand) -> [BrowserTab; 2] {
  tabs = [open_tab("/"), open_tab("/")]
  for tab in tabs { open_story(tab, "Off Script") }
  pick_errand(tabs[0], errand)
  tabs
}

// Mimes the first panels, with the tabs taking turns, and means just what she'll understand.
fn say_plainly(tabs: [BrowserTab], edit model: Model, gestures: [Gesture]) {
  var topic = model.errand.opening
  for panel, gesture in gestures {
    meaning = reading(gesture, topic)
    say_at(tabs[panel % tabs.size], edit model, panel, gesture, meaning)
    topic = meaning.topic
  }
}

fn in_either_order(tabs: [BrowserTab], edit rng: random.Rng) -> (BrowserTab, BrowserTab) {
  if rng.below(2) == 0 { (tabs[0], tabs[1]) } else { (tabs[1], tabs[0]) }
}

type Move = add | reword | regesture

// Each game does its errand in par, and then spoils it.
test "off script, two tabs agree with the model" {
  set_time_limit(120s)
  var rng = random.new(each(0..4))
  var moves: List<Move> = [:add, :add, :reword, :reword, :regesture, :regesture]
  rng.shuffle(edit moves)
  var model = any_errand(edit rng)
  tabs = open_errand_twice(model.errand)
  say_plainly(tabs, edit model, model.errand.route())

  fewest = model.gestures.size
  expect model.is_errand_done()
  go_inside(tabs[0])
  expect_errand_ending(tabs[1], model, fewest)
  for move in moves {
    (tab, other) = in_either_order(tabs, edit rng)
    tab.click("Back to the window")
    panel = if move == :add { model.gestures.size } else { rng.below(model.gestures.size) }
    gesture = if move == :reword { model.gestures[panel] } else { Gesture.all[rng.below(12)] }
    say_at(tab, edit model, panel, gesture, reading(gesture, Topic.all[rng.below(7)]))
    expect_page(other, model)
    go_inside(other)
    expect_errand_ending(tab, model, fewest)
  }
}

// Each game fills all twelve panels, with the errand's route and then wasted ones, and cuts them in
// an order of its own until one is left.
test "off script, two tabs agree with the model through any cuts" {
  set_time_limit(240s)
  game = each(0..4)
  var rng = random.new(game)
  var model = any_errand(edit rng)
  tabs = open_errand_twice(model.errand)
  var gestures = model.errand.route()
  par = gestures.size
  while gestures.size < 12 { gestures.push(Gesture.all[rng.below(12)]) }
  say_plainly([tabs[0]], edit model, gestures)

  var fewest: Int? = none
  while model.gestures.size > 1 {
    (tab, other) = in_either_order(tabs, edit rng)

    // Half of the games cut the wasted panels first, and so get down to par.
    spared = if game % 2 == 0 and model.gestures.size > par { par } else { 0 }
    cut_at(tab, edit model, spared + rng.below(model.gestures.size - spared))
    expect_page(other, model)
    go_inside(other)
    if model.is_errand_done() { fewest = model.gestures.size }
    expect_errand_ending(tab, model, fewest)
    tab.click("Back to the window")
  }

  expect (fewest else par) >= par
  if game % 2 == 0 { expect fewest == par }
}
