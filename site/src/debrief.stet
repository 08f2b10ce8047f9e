// What there is to say about a conversation, once the two of you can compare notes.
import ./conversation { Conversation }
import ./errands { Errand, Matter }
import ./gestures { Gesture }
import ./meanings { Meaning, Topic }
import ./noor
import ./steering
import ./stories { Outcome, Script, shows_misreading }
import ./transcripts { Tally, Transcripts }
import ./walk { Walk }
import ./wording { in_series }

// How many lines of the personal matter got through, out of how many.
pub fn matter_tally(walk: Walk) -> Tally {
  claim result
    == if walk.story == :off_script {
      off_script_tally(walk.errand().matter, walk.transcripts())
    } else {
      walk.transcripts().tally(topic: walk.errand().matter.topic)
    }

  (matter, both) = (walk.errand().matter, walk.transcripts())
  if walk.story.is_off_script() { return off_script_tally(matter, both) }
  both.tally(topic: matter.topic)
}

// Which last scene a spacewalk has.
pub fn outcome(walk: Walk) -> Outcome {
  claim result
    == if walk.story == :off_script {
      off_script_outcome(walk.errand().matter, walk.transcripts())
    } else {
      scripted_outcome(walk.errand().matter, walk.transcripts())
    }

  // Whichever rule applies, a conversation that never parted doesn't end in a misunderstanding.
  claim if walk.can_leave() and walk.transcripts().parting() is none {
    not shows_misreading(result)
  }

  (matter, both) = (walk.errand().matter, walk.transcripts())
  if walk.story.is_off_script() { return off_script_outcome(matter, both) }
  scripted_outcome(matter, both)
}

// A script's first line on the personal matter is the news itself. If she got that in any panel,
// then at least part of the matter has reached her.
fn scripted_outcome(matter: Matter, both: Transcripts) -> Outcome {
  // You're never told that it all got through when a line didn't, or that it didn't when it did.
  claim if both.yours.any(line => line.meaning.topic == matter.topic) {
    (result == :wholly)
      == every i, line in both.yours { line.meaning.topic != matter.topic or line == both.hers[i] }
  }

  tally = both.tally(topic: matter.topic)
  news = both.yours.first_where(line => line.meaning.topic == matter.topic) else return :missed
  if tally.understood == tally.total { return :wholly }
  if both.hers.any(line => line.meaning == news.meaning) { :partly } else { :missed }
}

// Off script, a line may be said often or never, so each of the matter's three counts once.
fn off_script_tally(matter: Matter, both: Transcripts) -> Tally {
  claim result.total == 3 and result.understood == matter.lines.count(line => both.is_across(line))

  Tally { understood: matter.lines.count(line => both.is_across(line)), total: matter.lines.size }
}

fn off_script_outcome(matter: Matter, both: Transcripts) -> Outcome {
  claim (result == :wholly) == every line in matter.lines { both.is_across(line) }
  claim (result == :missed)
    == (both.parting() is not none and every line in both.hers { line.meaning != matter.lines[0] })
  claim (result == :untold)
    == (both.parting() is none and every line in both.yours { line.meaning != matter.lines[0] })
  claim if both.parting() is not none { result is not :untold | :unfinished }

  // If you never parted, the last scene never says that she misunderstood you.
  claim if both.parting() is none { not shows_misreading(result) }

  if matter.lines.all(line => both.is_across(line)) { return :wholly }
  has_news = both.hers.any(line => line.meaning == matter.lines[0])
  if both.parting() is none {
    return if has_news { :unfinished } else { :untold }
  }

  if has_news { :partly } else { :missed }
}

pub fn errand_verdict(errand: Errand, both: Transcripts) -> Text {
  panels = both.yours.size.with_noun("panel", "panels")
  if errand.is_done_in(both) {
    "The errand is done in {panels}. Par is {errand.par()}."
  } else {
    "The errand isn't done after {panels}. Par is {errand.par()}."
  }
}

// Judges the player's guess at the parting, where none is a guess that there wasn't one.
pub fn verdict(guess: Size?, parting: Size?) -> Text {
  match (guess, parting) {
    (none, none) => "You said that you never parted, and you were right."
    (none, some(_)) => "You thought that she had followed every word. So did she."
    (some(guessed), none) => "You suspected panel {guessed + 1}, but she was with you all the way."
    (some(guessed), some(parted)) => if guessed == parted {
      "You found the very moment."
    } else if guessed < parted {
      "You guessed panel {guessed + 1}, but she was still with you then."
    } else {
      "You guessed panel {guessed + 1}, but it had already happened, quietly, {(guessed - parted).with_noun("panel", "panels")} earlier."
    }
  }
}

// What she had in mind as a panel began.
pub fn her_topic(panel: Size, opening: Topic, both: Transcripts) -> Topic {
  claim result == if panel == 0 { opening } else { both.hers[panel - 1].meaning.topic }

  noor.topic_before(panel, opening, both.hers.map(line => line.meaning))
}

// Why she read a panel as she did.
pub fn explanation(panel: Size, opening: Topic, both: Transcripts) -> Text {
  topic = her_topic(panel, opening, both)
  line = both.hers[panel]
  if line.meaning.topic == topic {
    "She was thinking about {topic.phrase}, where {line.gesture.label} means “{line.meaning.gloss}”."
  } else {
    "She was thinking about {topic.phrase}, where {line.gesture.label} means nothing. So she took it for “{line.meaning.gloss}”, and a change of subject."
  }
}

// The gestures that she would have read as you meant, in that panel.
pub fn remedies(panel: Size, opening: Topic, both: Transcripts) -> List<Gesture> {
  require panel < both.yours.size
  claim never panics
  claim every gesture: Gesture {
    result.has(gesture)
      == (noor.reading(gesture, her_topic(panel, opening, both)) == both.yours[panel].meaning)
  }

  topic = her_topic(panel, opening, both)
  Gesture.all.filter(gesture => noor.reading(gesture, topic) == both.yours[panel].meaning)
}

// A shortest run of gestures that would have got that panel's line across, from her topic there.
pub fn detour(panel: Size, opening: Topic, both: Transcripts) -> List<Gesture> {
  require panel < both.yours.size
  spec topic = her_topic(panel, opening, both)
  spec line = both.yours[panel].meaning
  claim noor.understand(topic, result).has(line)
  claim every other: List<Gesture> {
    if noor.understand(topic, other).has(line) { other.size >= result.size }
  }

  steering.shortest_run(her_topic(panel, opening, both), [both.yours[panel].meaning])
    else panic("any line can be reached from any topic")
}

pub fn what_would_have_worked(panel: Size, opening: Topic, both: Transcripts) -> Text {
  singles = remedies(panel, opening, both).map(gesture => gesture.label)
  if not singles.is_empty() { return "{singles.join(" or ")}." }
  run = detour(panel, opening, both).map(gesture => Text(gesture.label))
  "{in_series(run, "and then")}."
}

// Nor does a script end in a misunderstanding, if you never parted.
pub proof fn agreement_ends_well(script: Script, both: Transcripts) {
  require both.parting() is none and both.yours.map(line => line.meaning) == script.lines()
  claim not shows_misreading(scripted_outcome(script.matter, both))
}

// The ending of a script always has a gesture to suggest for the parting.
pub proof fn parting_has_a_remedy(script: Script, both: Transcripts, panel: Size) {
  require both.parting() == panel and both.yours.size <= script.beats().size
  require every i, line in both.yours { line.meaning == script.beats()[i].meaning }
  claim not remedies(panel, script.opening, both).is_empty()

  if panel > 0 { prove both.yours[panel - 1] == both.hers[panel - 1] }
  prove any gesture: Gesture {
    noor.reading(gesture, her_topic(panel, script.opening, both)) == script.beats()[panel].meaning
  }
}

// Correct a panel with a gesture that it suggests, and she understands that line.
pub proof fn remedy_works(
  meant: [Meaning],
  before: Conversation,
  after: Conversation,
  panel: Size,
  remedy: Gesture,
) {
  require before.opening == after.opening and meant.size >= before.gestures.size
  require panel < before.gestures.size
    and after.gestures == before.gestures.with_item_at(panel, remedy)
  require remedies(panel, before.opening, Transcripts(meant, before)).has(remedy)
  claim after.understood()[panel] == meant[panel]

  if panel > 0 {
    noor.earlier_panels_stand(before.opening, before.gestures, after.gestures, panel - 1)
  }
}
