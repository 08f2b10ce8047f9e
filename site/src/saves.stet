// The only code that touches the browser's storage. Each change is made to the newest save, which
// another tab may have just written.
import storage
import ./errands { Errand }
import ./game
import ./gestures { Gesture }
import ./logbook { Effect, Logbook }
import ./meanings { Meaning }
import ./stories { Story }
import ./walk { Place, Walk }

// Earlier versions kept the logbook in :local. It's only read, and stands in until the next save.
live earlier_save = storage.slot("logbook", Logbook(), from_text: Logbook.read)

live saved = storage.slot(
  "logbook",
  @earlier_save.value,
  from_text: Logbook.read,
  // This is the one area that outlasts a crash.
  area: :unsent,
  // Another tab may change the very panel that you were about to mime, so that drops your choices.
  on.outside_change: game.clear_stage_and_chooser(),
)

live saved_story = storage.slot("story", Story.drip)

pub live logbook = @saved.value
pub live record = @logbook.record
pub live last_story = @saved_story.value

pub fn remember(story: Story) { @saved_story.set(story) }

pub fn mime(story: Story, panel: Int, gesture: Gesture, meaning: Meaning?) -> Effect {
  // Noor is shown the gesture that the player picked, and never one that suits the line better.
  proved require story == game.story and game.chooser_panel == panel and game.rehearsing == gesture
  proved require game.intending == meaning

  seen = @logbook.walk(story)
  @saved.change(newest => newest.mime(seen, panel, gesture, meaning))
}

pub fn cut(story: Story, panel: Int) -> Effect {
  proved require story == game.story and game.revisiting == panel

  seen = @logbook.walk(story)
  @saved.change(newest => newest.cut(seen, panel))
}

pub fn go(story: Story, place: Place) -> Effect {
  seen = @logbook.walk(story)
  @saved.change(newest => newest.go(seen, place))
}

pub fn choose_errand(story: Story, errand: Errand) -> Effect {
  seen = @logbook.walk(story)
  @saved.change(newest => newest.choose_errand(seen, errand))
}

pub fn start_over(seen: Walk) -> Effect { @saved.change(newest => newest.start_over(seen)) }
