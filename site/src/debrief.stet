// What there is to say about a conversation, once the two of you can compare notes.
import ./conversation { Conversation }
import ./deeds { Deed }
import ./gestures { Gesture }
import ./meanings { Topic }
import ./noor
import ./stories { Outcome, Story }
import ./transcripts { Transcripts }

// The first line on the personal matter is the news itself. If she got that in any panel, then at
// least part of the matter has reached her.
pub fn outcome(story: Story, both: Transcripts) -> Outcome {
  // You're never told that it all got through when a line didn't, or that it didn't when it did.
  claim if both.yours.any(line => line.meaning.topic == story.matter) {
    (result == :wholly)
      == every i, line in both.yours { line.meaning.topic != story.matter or line == both.hers[i] }
  }

  tally = both.tally(topic: story.matter)
  news = both.yours.first_where(line => line.meaning.topic == story.matter) else return :missed
  if tally.understood == tally.total { return :wholly }
  if both.hers.any(line => line.meaning == news.meaning) { :partly } else { :missed }
}

// Judges the player's guess at the parting, where none is a guess that there wasn't one.
pub fn verdict(guess: Size?, parting: Size?) -> Text {
  match (guess, parting) {
    (none, none) => "You said that you never parted, and you were right."
    (none, some(_)) => "You thought that she had followed every word. So did she."
    (some(guessed), none) => "You suspected panel {guessed + 1}, but she was with you all the way."
    (some(guessed), some(parted)) => if guessed == parted {
      "You found the very moment."
    } else if guessed < parted {
      "You guessed panel {guessed + 1}, but she was still with you then."
    } else {
      "You guessed panel {guessed + 1}, but it had already happened, quietly, {(guessed - parted).with_noun("panel", "panels")} earlier."
    }
  }
}

// What she had in mind as a panel began.
pub fn her_topic(panel: Size, story: Story, both: Transcripts) -> Topic {
  claim result == if panel == 0 { story.opening } else { both.hers[panel - 1].meaning.topic }

  noor.topic_before(panel, story.opening, both.hers.map(line => line.meaning))
}

// Why she read a panel as she did.
pub fn explanation(panel: Size, story: Story, both: Transcripts) -> Text {
  topic = her_topic(panel, story, both)
  line = both.hers[panel]
  if line.meaning.topic == topic {
    "She was thinking about {topic.phrase}, where {line.gesture.label} means “{line.meaning.gloss}”."
  } else {
    "She was thinking about {topic.phrase}, where {line.gesture.label} means nothing. So she took it for “{line.meaning.gloss}”, and a change of subject."
  }
}

// The gestures that she would have read as you meant, in that panel.
pub fn remedies(panel: Size, story: Story, both: Transcripts) -> List<Gesture> {
  require panel < both.yours.size
  claim never panics
  claim every gesture: Gesture {
    result.has(gesture)
      == (noor.reading(gesture, her_topic(panel, story, both)) == both.yours[panel].meaning)
  }

  topic = her_topic(panel, story, both)
  Gesture.all.filter(gesture => noor.reading(gesture, topic) == both.yours[panel].meaning)
}

// The ending always has a gesture to suggest for the parting.
pub proof fn parting_has_a_remedy(story: Story, both: Transcripts, panel: Size) {
  require both.parting() == panel and both.yours.size <= story.beats().size
  require every i, line in both.yours { line.meaning == story.beats()[i].meaning }
  claim not remedies(panel, story, both).is_empty()

  if panel > 0 { prove both.yours[panel - 1] == both.hers[panel - 1] }
  prove any gesture: Gesture {
    noor.reading(gesture, her_topic(panel, story, both)) == story.beats()[panel].meaning
  }
}

// Correct a panel with a gesture that it suggests, and she understands that line.
pub proof fn remedy_works(
  story: Story,
  before: Conversation,
  after: Conversation,
  panel: Size,
  remedy: Gesture,
) {
  require before.opening == story.opening and after.opening == story.opening
  require panel < before.gestures.size
    and after.gestures == before.gestures.with_item_at(panel, remedy)
  require remedies(panel, story, Transcripts(story, before)).has(remedy)
  claim after.understood()[panel] == story.beats()[panel].meaning

  if panel > 0 {
    noor.earlier_panels_stand(story.opening, before.gestures, after.gestures, panel - 1)
  }
}

pub fn was_wanted(deed: Deed, story: Story) -> Bool {
  story.beats().any(beat => beat.meaning == deed.cause)
}
