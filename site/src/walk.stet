// One spacewalk: its conversation, and how far you've got toward hearing her side of it.
import json { Json }
import ./conversation { Conversation }
import ./gestures { Gesture }
import ./stories { Story }

// You guess at the hatch, and take the guess inside. It's a panel, or none for "we never parted".
pub type Place = window | hatch | inside(guess: Size?)

pub type Walk {
  pub readonly story: Story,
  pub readonly conversation: Conversation,
  pub readonly place: Place = :window,
}
  claim @conversation.opening == @story.opening
  // You can't leave the window, and learn her side, until you've mimed every panel.
  claim @place == :window or @conversation.is_complete()
  // Moving about doesn't undo anything that she has done, either.
  claim every method {
    (old self).conversation.done.is_prefix_of(@conversation.done)
  }

pub Walk is Json

pub fn Walk.new(story: Story) -> Walk { Walk { story, conversation: Conversation(story.opening) } }

pub fn Walk.mime(edit self, panel: Int, gesture: Gesture) -> Bool {
  @place == :window and @conversation.mime(panel, gesture)
}

pub fn Walk.go(edit self, place: Place) {
  if @conversation.is_complete() { @place = place }
}
