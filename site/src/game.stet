// The state of the game, and everything that the player can do to it.
import ./comic { Panel }
import ./conversation { Conversation }
import ./gestures { Gesture }
import ./stories { Story }

pub var story = Story.drip
pub var conversation = Conversation(Story.drip.opening)

// The gesture that you're trying out. Noor doesn't see it until it's mimed.
pub var rehearsing: Gesture? = none
pub var is_hint_shown = false

pub live panels = comic.panels(@story, @conversation)
pub live deeds = @conversation.done.map(done => done.deed)

// The panel that you're choosing a gesture for.
pub live choosing: Int? = if @conversation.is_complete() { none } else { @panels.size }

// The panel on the stage, unless you're rehearsing.
pub live staged: Panel? = @panels.last()

pub fn rehearse(gesture: Gesture) { @rehearsing = gesture }

pub fn show_hint() { @is_hint_shown = true }

pub fn mime() {
  panel = @choosing else return
  gesture = @rehearsing else return
  if not @conversation.mime(panel, gesture) { return }

  @rehearsing = none
  @is_hint_shown = false
  Window.focus("stage")
}
