// What there is to say about a conversation, once the two of you can compare notes.
import ./deeds { Deed }
import ./gestures { Gesture }
import ./meanings { Topic }
import ./noor
import ./stories { Outcome, Story }
import ./transcripts { Transcripts }

// The first line on the personal matter is the news itself. If she got that in any panel, then at
// least part of the matter has reached her.
pub fn outcome(story: Story, both: Transcripts) -> Outcome {
  tally = both.tally(topic: story.matter)
  news = both.yours.first_where(line => line.meaning.topic == story.matter) else return :missed
  if tally.understood == tally.total { return :wholly }
  if both.hers.any(line => line.meaning == news.meaning) { :partly } else { :missed }
}

// Judges the player's guess at the parting, where none is a guess that there wasn't one.
pub fn verdict(guess: Size?, parting: Size?) -> Text {
  match (guess, parting) {
    (none, none) => "You said that you never parted, and you were right."
    (none, some(_)) => "You thought that she had followed every word. So did she."
    (some(guessed), none) => "You suspected panel {guessed + 1}, but she was with you all the way."
    (some(guessed), some(parted)) => if guessed == parted {
      "You found the very moment."
    } else if guessed < parted {
      "You guessed panel {guessed + 1}, but she was still with you then."
    } else {
      "You guessed panel {guessed + 1}, but it had already happened, quietly, {(guessed - parted).with_noun("panel", "panels")} earlier."
    }
  }
}

// What she had in mind as a panel began.
pub fn her_topic(panel: Size, story: Story, both: Transcripts) -> Topic {
  noor.topic_before(panel, story.opening, both.hers.map(line => line.meaning))
}

// Why she read a panel as she did.
pub fn explanation(panel: Size, story: Story, both: Transcripts) -> Text {
  topic = her_topic(panel, story, both)
  line = both.hers[panel]
  if line.meaning.topic == topic {
    "She was thinking about {topic.phrase}, where {line.gesture.label} means “{line.meaning.gloss}”."
  } else {
    "She was thinking about {topic.phrase}, where {line.gesture.label} means nothing. So she took it for “{line.meaning.gloss}”, and a change of subject."
  }
}

// The gestures that she would have read as you meant, in that panel.
pub fn remedies(panel: Size, story: Story, both: Transcripts) -> List<Gesture> {
  topic = her_topic(panel, story, both)
  Gesture.all.filter(gesture => noor.reading(gesture, topic) == both.yours[panel].meaning)
}

pub fn was_wanted(deed: Deed, story: Story) -> Bool {
  story.beats().any(beat => beat.meaning == deed.cause)
}
