// The state of the game, and everything that the player can do to it.
import ./comic { Change, Panel, Rethink }
import ./conversation { Conversation }
import ./errands { Errand }
import ./gestures { Gesture }
import ./logbook { Effect }
import ./meanings { Meaning }
import ./saves
import ./stories { Story }
import ./walk { Place, Walk }

pub var story = saves.last_story

pub live walk = saves.logbook.walk(@story)
pub live conversation = @walk.conversation
pub live place = @walk.place
pub live errand = @walk.errand()

// The earlier panel that you've gone back to.
pub var revisiting: Int? = none

// The panel that you last mimed, and what she made of your last move if it was a correction.
var just_mimed: Int? = none
pub var rethink: Rethink? = none

// The gesture that you're trying out. Noor doesn't see it until it's mimed.
pub var rehearsing: Gesture? = none

// What you'll mean by it, if there's no script to say.
pub var intending: Meaning? = none
pub var is_hint_shown = false

pub live panels = comic.panels(@walk.meant(), @conversation)
pub live deeds = @conversation.deeds()

// The panel that you're choosing a gesture for.
pub live chooser_panel: Int? = if @revisiting is some(panel) {
  panel
} else if @conversation.is_complete() {
  none
} else {
  @panels.size
}

// The panel on the stage, unless you're rehearsing.
pub live staged: Panel? = @panels.get(@revisiting else @just_mimed else (@panels.size - 1))

// The panel that you've gone back to, as it was mimed.
live as_mimed: Panel? = if @revisiting is some(panel) { @panels.get(panel) } else { none }

// What the chooser has checked. Until you rehearse something new, that's what the panel already
// has, and there's nothing to mime.
pub live shown_gesture: Gesture? = @rehearsing else @as_mimed?.gesture

pub live shown_meaning: Meaning? = if @rehearsing is none {
  @as_mimed?.intended
} else {
  @intending
}

pub live is_ready = @rehearsing is some(gesture) and @walk.accepts(gesture, @intending)
pub live can_cut = @revisiting is some(panel) and @walk.can_cut(panel)

// A new gesture drops the meaning that you'd picked.
pub fn rehearse(gesture: Gesture) {
  claim @rehearsing == gesture or (@rehearsing is none and @revisiting is not none)

  try_out(gesture, none)
}

// A new meaning is a correction even if the gesture is the same, so that's rehearsed too.
pub fn intend(meaning: Meaning) {
  claim (@intending == meaning and @rehearsing == old @shown_gesture)
    or (@intending is none and @rehearsing is none and @revisiting is not none)

  try_out(@shown_gesture, meaning)
}

// Picking what a panel already has isn't a correction, so there's nothing to rehearse.
fn try_out(gesture: Gesture?, meaning: Meaning?) {
  is_unchanged = @as_mimed is some(panel)
    and panel.gesture == gesture
    and (meaning is none or panel.intended == meaning)
  @rehearsing = if is_unchanged { none } else { gesture }
  @intending = if is_unchanged { none } else { meaning }
}

pub fn choose_errand(errand: Errand) { _ = saves.choose_errand(@story, errand) }

pub fn show_hint() { @is_hint_shown = true }

// The story and the panel that you're on, and what you're about to mime and mean there.
pub fn what_to_mime() -> (Story, Int, Gesture, Meaning?)? {
  claim (result is none) == (@chooser_panel is none or @rehearsing is none)
  claim if result is some((story, panel, gesture, meaning)) {
    @story == story and @chooser_panel == panel and @rehearsing == gesture and @intending == meaning
  }

  (@story, try @chooser_panel, try @rehearsing, @intending)
}

pub fn mime() {
  if not @is_ready { return }

  // This comes first, since saving clears it if another tab turns out to have changed the walk.
  @just_mimed = @chooser_panel
  (this_story, panel, gesture, meaning) = what_to_mime() else return
  before = @conversation
  effect = saves.mime(this_story, panel, gesture, meaning)
  clear_chooser()
  show_answer(effect, :mimed(panel), before)
}

// The story that you're on, and the panel that you've gone back to.
pub fn what_to_cut() -> (Story, Int)? {
  claim (result is none) == (@revisiting is none)
  claim if result is some((story, panel)) { @story == story and @revisiting == panel }

  (@story, try @revisiting)
}

// Cuts that panel, and returns to the end of the conversation.
pub fn cut() {
  (this_story, panel) = what_to_cut() else return
  before = @conversation
  effect = saves.cut(this_story, panel)
  clear_stage_and_chooser()
  show_answer(effect, :cut(panel), before)
}

// Shows what she made of a gesture or a cut. A tab that was out of date may have left the window.
fn show_answer(effect: Effect, change: Change, before: Conversation) {
  @rethink = if effect == :changed { comic.rethink(change, before, @conversation) } else { none }
  if @place == :window { show_stage() } else { show_place() }
}

pub fn revisit(panel: Int) {
  carry_on()
  @revisiting = panel
}

// Goes back outside, from the ending, to correct a panel.
pub fn return_to(panel: Int) {
  if go(:window) != :out_of_date { revisit(panel) }
}

pub fn go(place: Place) -> ignorable Effect {
  effect = saves.go(@story, place)
  clear_stage_and_chooser()
  show_place()
  effect
}

pub fn switch_to(story: Story) {
  @story = story
  saves.remember(story)
  clear_stage_and_chooser()
}

pub fn move_on_to(story: Story) {
  switch_to(story)
  show_place()
}

pub fn start_over(seen: Walk) {
  _ = saves.start_over(seen)
  move_on_to(seen.story)
}

// Returns to the end of the conversation.
pub fn carry_on() {
  clear_stage_and_chooser()
  show_stage()
}

fn show_stage() {
  Window.focus("stage")
  Window.scroll_into_view("stage")
}

fn show_place() {
  Window.focus(if @place == :window { "stage" } else { "heading" })
  Window.scroll_into_view("top")
}

// The chooser goes back to the end of the conversation, with nothing picked and no hint.
fn clear_chooser() {
  @revisiting = none
  @rehearsing = none
  @intending = none
  @is_hint_shown = false
}

// Clears the chooser, and also puts the last panel back on the stage, without her second thoughts.
pub fn clear_stage_and_chooser() {
  @just_mimed = none
  @rethink = none
  clear_chooser()
}
