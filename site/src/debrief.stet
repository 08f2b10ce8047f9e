// What there is to say about a conversation, once the two of you can compare notes.
import ./conversation { Conversation }
import ./errands { Matter }
import ./gestures { Gesture }
import ./meanings { Meaning, Topic }
import ./noor
import ./stories { Outcome, Script }
import ./transcripts { Transcripts }

// The first line on the personal matter is the news itself. If she got that in any panel, then at
// least part of the matter has reached her.
pub fn outcome(matter: Matter, both: Transcripts) -> Outcome {
  // You're never told that it all got through when a line didn't, or that it didn't when it did.
  claim if both.yours.any(line => line.meaning.topic == matter.topic) {
    (result == :wholly)
      == every i, line in both.yours { line.meaning.topic != matter.topic or line == both.hers[i] }
  }

  tally = both.tally(topic: matter.topic)
  news = both.yours.first_where(line => line.meaning.topic == matter.topic) else return :missed
  if tally.understood == tally.total { return :wholly }
  if both.hers.any(line => line.meaning == news.meaning) { :partly } else { :missed }
}

// Judges the player's guess at the parting, where none is a guess that there wasn't one.
pub fn verdict(guess: Size?, parting: Size?) -> Text {
  match (guess, parting) {
    (none, none) => "You said that you never parted, and you were right."
    (none, some(_)) => "You thought that she had followed every word. So did she."
    (some(guessed), none) => "You suspected panel {guessed + 1}, but she was with you all the way."
    (some(guessed), some(parted)) => if guessed == parted {
      "You found the very moment."
    } else if guessed < parted {
      "You guessed panel {guessed + 1}, but she was still with you then."
    } else {
      "You guessed panel {guessed + 1}, but it had already happened, quietly, {(guessed - parted).with_noun("panel", "panels")} earlier."
    }
  }
}

// What she had in mind as a panel began.
pub fn her_topic(panel: Size, opening: Topic, both: Transcripts) -> Topic {
  claim result == if panel == 0 { opening } else { both.hers[panel - 1].meaning.topic }

  noor.topic_before(panel, opening, both.hers.map(line => line.meaning))
}

// Why she read a panel as she did.
pub fn explanation(panel: Size, opening: Topic, both: Transcripts) -> Text {
  topic = her_topic(panel, opening, both)
  line = both.hers[panel]
  if line.meaning.topic == topic {
    "She was thinking about {topic.phrase}, where {line.gesture.label} means “{line.meaning.gloss}”."
  } else {
    "She was thinking about {topic.phrase}, where {line.gesture.label} means nothing. So she took it for “{line.meaning.gloss}”, and a change of subject."
  }
}

// The gestures that she would have read as you meant, in that panel.
pub fn remedies(panel: Size, opening: Topic, both: Transcripts) -> List<Gesture> {
  require panel < both.yours.size
  claim never panics
  claim every gesture: Gesture {
    result.has(gesture)
      == (noor.reading(gesture, her_topic(panel, opening, both)) == both.yours[panel].meaning)
  }

  topic = her_topic(panel, opening, both)
  Gesture.all.filter(gesture => noor.reading(gesture, topic) == both.yours[panel].meaning)
}

// The ending of a script always has a gesture to suggest for the parting.
pub proof fn parting_has_a_remedy(script: Script, both: Transcripts, panel: Size) {
  require both.parting() == panel and both.yours.size <= script.beats().size
  require every i, line in both.yours { line.meaning == script.beats()[i].meaning }
  claim not remedies(panel, script.opening, both).is_empty()

  if panel > 0 { prove both.yours[panel - 1] == both.hers[panel - 1] }
  prove any gesture: Gesture {
    noor.reading(gesture, her_topic(panel, script.opening, both)) == script.beats()[panel].meaning
  }
}

// Correct a panel with a gesture that it suggests, and she understands that line.
pub proof fn remedy_works(
  meant: [Meaning],
  before: Conversation,
  after: Conversation,
  panel: Size,
  remedy: Gesture,
) {
  require before.opening == after.opening and meant.size >= before.gestures.size
  require panel < before.gestures.size
    and after.gestures == before.gestures.with_item_at(panel, remedy)
  require remedies(panel, before.opening, Transcripts(meant, before)).has(remedy)
  claim after.understood()[panel] == meant[panel]

  if panel > 0 {
    noor.earlier_panels_stand(before.opening, before.gestures, after.gestures, panel - 1)
  }
}
