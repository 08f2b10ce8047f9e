// The only code that touches the browser's storage. Each change is made to the newest save, which
// another tab may have just written.
import storage
import ./comic { Rethink }
import ./game
import ./gestures { Gesture }
import ./logbook { Logbook }
import ./stories { Story }
import ./walk { Place }

// Another tab may change the very panel that you were about to mime, so that drops your choices.
live saved = storage.slot("logbook", Logbook(), on.outside_change: game.forget_choices())
live saved_story = storage.slot("story", Story.drip)

pub live logbook = @saved.value
pub live last_story = @saved_story.value

pub fn remember(story: Story) { @saved_story.set(story) }

// Returns what she made of it, if it was a correction that has later panels.
pub fn mime(story: Story, panel: Int, gesture: Gesture) -> Rethink? {
  // Noor is shown the gesture that the player picked, and never one that suits the line better.
  proved require story == game.story and game.choosing == panel and game.rehearsing == gesture

  @saved.change(newest => {
    before = newest.walk(story).conversation
    has_later_panels = panel < before.gestures.size - 1
    if not (newest.mime(story, panel, gesture) and has_later_panels) { return none }
    some(comic.rethink(panel, before, newest.walk(story).conversation))
  })
}

pub fn go(story: Story, place: Place) { @saved.change(newest => newest.go(story, place)) }

pub fn start_over(story: Story) { @saved.change(newest => newest.start_over(story)) }
