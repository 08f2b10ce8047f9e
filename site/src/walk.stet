// One spacewalk: its conversation, and how far you've got toward hearing her side of it.
import json { Json }
import ./conversation { Conversation }
import ./deeds { Deed }
import ./errands { Errand }
import ./gestures { Gesture }
import ./meanings { Meaning }
import ./stories { Story }
import ./transcripts { Transcripts }

// You guess at the hatch, and take the guess inside. It's a panel, or none for "we never parted".
pub type Place = window | hatch | inside(guess: Size?)

pub type Walk {
  pub readonly story: Story,
  pub readonly conversation: Conversation,
  pub readonly place: Place = :window,
}
  claim @conversation.opening == @story.script.opening
  // You can't leave the window, and learn her side, until you've mimed every panel.
  claim @place == :window or @conversation.is_complete()
  claim every method { @story == old @story }
  // Nothing but a gesture gets through the glass.
  claim every method except [mime] { @conversation == old @conversation }
  // No change to a walk undoes anything that she has done.
  claim every method {
    (old self).conversation.done.is_prefix_of(@conversation.done)
  }

pub Walk is Json

pub fn Walk.new(story: Story) -> Walk {
  claim result.story == story and result.place == :window
  claim result.conversation == Conversation(story.script.opening)

  Walk { story, conversation: Conversation(story.script.opening) }
}

pub fn Walk.errand(self) -> Errand { @story.script.errand() }

// What you mean in each panel that's been mimed.
pub fn Walk.meant(self) -> List<Meaning> {
  claim result == @story.script.lines()[..@conversation.gestures.size]

  @story.script.lines()[..@conversation.gestures.size]
}

pub fn Walk.transcripts(self) -> Transcripts { Transcripts(@meant(), @conversation) }

pub fn Walk.has_asked_for(self, deed: Deed) -> Bool { @meant().has(deed.cause) }

// Returns false if nothing changed.
pub fn Walk.mime(edit self, panel: Int, gesture: Gesture) -> Bool {
  spec before = old @conversation

  // A walk knows what you meant, but Noor gets just the gesture that you made, in that panel.
  claim @conversation
    == if @place == :window { before.after_miming(panel, gesture) } else { before }
  claim @place == old @place
  claim result == (@conversation.gestures != before.gestures)

  @place == :window and @conversation.mime(panel, gesture)
}

pub fn Walk.go(edit self, place: Place) {
  claim @place == if @conversation.is_complete() { place } else { :window }

  if @conversation.is_complete() { @place = place }
}
