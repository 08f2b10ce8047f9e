// One spacewalk: its conversation, and how far you've got toward hearing her side of it.
import json { Json }
import ./conversation { Conversation }
import ./deeds { Deed }
import ./errands { Errand }
import ./gestures { Gesture }
import ./meanings { Meaning }
import ./noor
import ./own_words { OwnWords }
import ./stories { Script, Story }
import ./transcripts { Transcripts }

// You guess at the hatch, and take the guess inside. It's a panel, or none for "we never parted".
pub type Place = window | hatch | inside(guess: Size?)

pub type Walk {
  pub readonly story: Story,
  pub readonly conversation: Conversation,
  pub readonly place: Place = :window,
  pub readonly own_words: OwnWords? = none,
}
  // You have either a script or your own words.
  claim (@story.script is none) == (@own_words is not none)
  claim if @story.script is some(script) { @conversation.opening == script.opening }
  claim if @own_words is some(words) {
    @conversation.opening == words.errand.opening
      and words.meant.size == @conversation.gestures.size
      and every i, gesture in @conversation.gestures { noor.can_mean(gesture, words.meant[i]) }
  }
  // You can't leave the window, and learn her side, until you've mimed enough.
  claim @place == :window or is_long_enough(@story, @conversation)
  claim every method { @story == old @story }
  // Only a gesture or a cut gets through the glass, though you choose her topic before the first.
  claim every method except [mime, cut, choose_errand] { @conversation == old @conversation }
  claim every method except [mime, cut, choose_errand] { @own_words == old @own_words }
  // The first mime fixes the errand.
  claim every method {
    (old self).conversation.gestures.is_empty() or @errand() == (old self).errand()
  }
  // No change to a walk undoes anything that she has done, and only a cut moves it to another
  // panel.
  claim every method {
    (old self).conversation.deeds().is_prefix_of(@conversation.deeds())
  }
  claim every method except [cut] {
    (old self).conversation.done.is_prefix_of(@conversation.done)
  }

pub Walk is Json

fn is_long_enough(story: Story, conversation: Conversation) -> Bool {
  if story.is_off_script() {
    not conversation.gestures.is_empty()
  } else {
    conversation.is_complete()
  }
}

const first_errand = Errand { repair: :valve, matter: :home, opening: :supper }

pub fn Walk.new(story: Story) -> Walk {
  claim result.story == story and result.place == :window
  claim result.conversation == Conversation(result.errand().opening)

  if story.script is some(script) {
    return Walk { story, conversation: Conversation(script.opening) }
  }

  Walk {
    story,
    conversation: Conversation(first_errand.opening),
    own_words: OwnWords(first_errand),
  }
}

// Where a walk's lines come from. A match on it has to provide for both kinds of spacewalk.
type Source = scripted(Script) | off_script(read OwnWords)

fn Walk.source(self) -> Source {
  claim never panics

  if @story.script is some(script) { return :scripted(script) }
  :off_script(@own_words else panic("a walk has either a script or your own words"))
}

pub fn Walk.errand(self) -> Errand {
  match @source() {
    :scripted(script) => script.errand()
    :off_script(words) => words.errand
  }
}

// A script has its own errand, and off script the first mime fixes it.
pub fn Walk.can_choose_errand(self) -> Bool {
  @story.is_off_script() and @conversation.gestures.is_empty()
}

pub fn Walk.choose_errand(edit self, errand: Errand) {
  claim if @story == :off_script and (old self).conversation.gestures.is_empty() {
    @own_words == OwnWords(errand) and @conversation == Conversation(errand.opening)
  } else {
    identical(self, old self)
  }

  if not @can_choose_errand() { return }
  @own_words = OwnWords(errand)
  @conversation = Conversation(errand.opening)
}

// A new walk, with this errand if it's one whose errand you choose.
pub fn Walk.with_errand(story: Story, errand: Errand) -> Walk {
  claim result.story == story and result.place == :window
  claim result.conversation == Conversation(result.errand().opening)
  claim if story == :off_script {
    result.own_words == OwnWords(errand)
  } else {
    result == Walk(story)
  }

  var walk = Walk(story)
  walk.choose_errand(errand)
  walk
}

// What you mean in each panel that's been mimed.
pub fn Walk.meant(self) -> List<Meaning> {
  claim result.size == @conversation.gestures.size
  claim if @story.script is some(script) { result == script.lines()[..result.size] }
  claim if @own_words is some(words) { result == words.meant }

  match @source() {
    :scripted(script) => script.lines()[..@conversation.gestures.size]
    :off_script(words) => words.meant
  }
}

pub fn Walk.transcripts(self) -> Transcripts {
  claim result.yours.map(line => line.gesture) == @conversation.gestures
  claim result.yours.map(line => line.meaning) == @meant()
  claim result.hers.map(line => line.meaning) == @conversation.understood()

  Transcripts(@meant(), @conversation)
}

// A script's errand doesn't count, since you didn't find the way yourself.
pub fn Walk.has_done_errand(self) -> Bool {
  claim result == (@story == :off_script and @errand().is_done_in(@transcripts()))

  @story.is_off_script() and @errand().is_done_in(@transcripts())
}

pub fn Walk.corrections(self) -> Int {
  match @source() {
    :scripted(_) => @conversation.corrections
    :off_script(words) => @conversation.corrections + words.rewordings
  }
}

pub fn Walk.has_asked_for(self, deed: Deed) -> Bool {
  match @source() {
    :scripted(_) => @meant().has(deed.cause)
    :off_script(words) => words.has_meant(deed.cause)
  }
}

// A script says what you mean. With none, you have to pick one of the gesture's own meanings.
pub fn Walk.accepts(self, gesture: Gesture, meaning: Meaning?) -> Bool {
  claim result
    == (@place == :window
      and (@story.script is not none
        or (meaning is some(picked) and noor.can_mean(gesture, picked))))

  has_meaning = meaning is some(picked) and noor.can_mean(gesture, picked)
  @place == :window and (has_meaning or not @story.is_off_script())
}

// Returns false if nothing changed.
pub fn Walk.mime(edit self, panel: Int, gesture: Gesture, meaning: Meaning? = none) -> Bool {
  spec before = old @conversation
  spec is_accepted = (old self).accepts(gesture, meaning)

  // A walk knows what you meant, but Noor gets just the gesture that you made, in that panel.
  claim @conversation == if is_accepted { before.after_miming(panel, gesture) } else { before }
  claim @place == old @place and @errand() == (old self).errand()
  claim result == (@conversation.gestures != before.gestures or @meant() != (old self).meant())

  // Changing only a meaning changes none of her readings, answers or deeds.
  claim if before.gestures.get(panel) == gesture { @conversation == before }

  // A new gesture, a new meaning or both is one correction.
  spec is_correction = result and panel < before.gestures.size
  claim @corrections() == (old self).corrections() + if is_correction { 1 } else { 0 }

  // Off script, the panel means what you picked, and you've asked for whatever you've ever meant.
  claim if @story == :off_script
      and is_accepted
      and 0 <= panel <= before.gestures.size
      and panel < 12 {
    @meant()[panel] == meaning
  }

  claim every i, meant in (old self).meant() { i == panel or @meant()[i] == meant }
  claim if @story == :off_script {
    every deed: Deed {
      @has_asked_for(deed) == ((old self).has_asked_for(deed) or (result and meaning == deed.cause))
    }
  }

  if not @accepts(gesture, meaning) { return false }
  has_mimed = @conversation.mime(panel, gesture)
  if meaning is some(picked) and edit @own_words is some(words) {
    if not has_mimed { return words.reword(panel, picked) }
    words.mean(panel, picked)
  }

  has_mimed
}

// A script has a line for each panel, so none of those can be cut.
pub fn Walk.can_cut(self, panel: Int) -> Bool {
  spec panels = @conversation.gestures.size
  claim result
    == (@story == :off_script and @place == :window and panels >= 2 and 0 <= panel < panels)

  @story.is_off_script() and @place == :window and @conversation.can_cut(panel)
}

// Returns false if the panel can't be cut.
pub fn Walk.cut(edit self, panel: Int) -> Bool {
  claim result == (old self).can_cut(panel)
  claim if not result { identical(self, old self) }
  claim @place == old @place and @errand() == (old self).errand()

  // What she makes of a cut owes nothing to what you meant, in that panel or any other.
  claim if result { @conversation == (old @conversation).after_cutting(panel) }

  // The later gestures and their meanings move up together, and it's one correction.
  claim if result {
    @conversation.gestures == (old @conversation).gestures.without(panel)
      and @meant() == (old self).meant().without(panel)
      and @corrections() == (old self).corrections() + 1
  }

  claim every deed: Deed { @has_asked_for(deed) == (old self).has_asked_for(deed) }

  if not @can_cut(panel) { return false }
  @conversation.cut(panel)
  if edit @own_words is some(words) { words.cut(panel) }
  true
}

pub fn Walk.can_leave(self) -> Bool {
  claim result == (@conversation.gestures.size >= if @story == :off_script { 1 } else { 12 })

  is_long_enough(@story, @conversation)
}

pub fn Walk.go(edit self, place: Place) {
  claim @place == if (old self).can_leave() { place } else { :window }

  if @can_leave() { @place = place }
}
