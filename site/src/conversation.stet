// What has passed through the glass: the gestures, and what Noor has done about them. It has no
// record of what you meant.
import json { Json }
import ./deeds { Deed, deed_for }
import ./gestures { Gesture }
import ./meanings { Meaning, Topic }
import ./noor

pub const panel_count = 12

// A deed, and the panel that prompted it, or the one that stands in for that panel if it's been
// cut.
pub data Done { deed: Deed, panel: Size }

pub type Conversation {
  pub readonly opening: Topic,
  pub readonly gestures: List<Gesture> = [],
  pub readonly done: List<Done> = [],
  pub readonly corrections: Size = 0,
}
  claim @gestures.size <= panel_count
  claim every done in @done { done.panel < @gestures.size }
  // She never does the same thing twice.
  // allow(slow-guard): There are only twelve deeds, so a longer list soon shows a repeat.
  claim every later in 0..@done.size {
    every earlier in 0..later { @done[earlier].deed != @done[later].deed }
  }
  // Nothing undoes what she has done, and only a cut changes which panel it's in.
  claim every method { (old self).deeds().is_prefix_of(@deeds()) }
  claim every method except [cut] { (old self).done.is_prefix_of(@done) }
  claim every method except [cut] { (old self).gestures.size <= @gestures.size }

pub Conversation is Json

pub fn Conversation.new(opening: Topic) -> Conversation {
  claim result.opening == opening and result.corrections == 0
  claim result.gestures.is_empty() and result.done.is_empty()

  Conversation { opening }
}

pub fn Conversation.is_complete(self) -> Bool {
  claim result == (@gestures.size == 12)

  @gestures.size == panel_count
}

pub fn Conversation.has_done(self, deed: Deed) -> Bool {
  claim result == any entry in @done { entry.deed == deed }

  is_among(deed, @done)
}

// All that she has done, in the order that she did it.
pub fn Conversation.deeds(self) -> List<Deed> {
  claim result.size == @done.size
  claim every i, entry in @done { result[i] == entry.deed }

  @done.map(entry => entry.deed)
}

// Her understanding isn't stored, so it can't be left over from before a correction.
pub fn Conversation.understood(self) -> List<Meaning> {
  claim result.size == @gestures.size
  claim every i, gesture in @gestures {
    result[i] == noor.reading(gesture, if i == 0 { @opening } else { result[i - 1].topic })
  }

  noor.understand(@opening, @gestures)
}

// Mimes the next panel, or corrects an earlier one. Returns false if that would change nothing, or
// if the panel is out of reach.
pub fn Conversation.mime(edit self, panel: Int, gesture: Gesture) -> Bool {
  spec before = old @gestures
  spec is_next = panel == before.size and panel < panel_count
  spec is_correction = 0 <= panel < before.size and before[panel] != gesture
  claim result == (is_next or is_correction)
  claim if not result { identical(self, old self) }
  claim @opening == old @opening
  claim if is_next { @gestures == before + [gesture] }
  claim if is_correction { @gestures == before.with_item_at(panel, gesture) }
  claim @corrections == old @corrections + if is_correction { 1 } else { 0 }

  // She has acted on all that she now understands, and has done nothing new for any other reason.
  claim if result {
    every deed: Deed {
      @has_done(deed) == ((old self).has_done(deed) or @understood().has(deed.cause))
    }
  }

  // A new deed belongs to the first panel that calls for it.
  claim every entry in @done[(old @done).size..] { is_first_call_for(entry, @understood()) }

  if panel == @gestures.size and panel < panel_count {
    @gestures.push(gesture)
  } else if @gestures.get(panel) is some(mimed) and mimed != gesture {
    @gestures[panel] = gesture
    @corrections += 1
  } else {
    return false
  }

  act_on(noor.understand(@opening, @gestures), edit @done)
  true
}

// What a gesture makes of a conversation, for the claims of code that can also see a story.
pub spec fn Conversation.after_miming(self, panel: Int, gesture: Gesture) -> Conversation {
  var after = self
  _ = after.mime(panel, gesture)
  after
}

// The only panel can't be cut.
pub fn Conversation.can_cut(self, panel: Int) -> Bool {
  claim result == (@gestures.size >= 2 and 0 <= panel < @gestures.size)

  @gestures.size > 1 and @gestures.get(panel) is not none
}

// Takes a panel out, and has her read the rest afresh. Like any correction, it undoes no deed.
pub fn Conversation.cut(edit self, panel: Int) {
  require @can_cut(panel)
  claim @gestures == (old @gestures).without(panel)
  claim @opening == old @opening and @corrections == old @corrections + 1
  claim carries_deeds_over(panel, old self, self)

  // She acts on what she now understands, just as she does after a gesture.
  claim every deed: Deed {
    @has_done(deed) == ((old self).has_done(deed) or @understood().has(deed.cause))
  }

  claim every entry in @done[(old @done).size..] { is_first_call_for(entry, @understood()) }

  @gestures.remove(panel)
  @corrections += 1
  for edit entry in @done {
    if entry.panel > panel or entry.panel == @gestures.size { entry.panel -= 1 }
  }

  act_on(noor.understand(@opening, @gestures), edit @done)
}

// A deed moves up with its panel. The cut panel's deeds pass to the one that takes its place, or
// else to the last.
pub spec fn carries_deeds_over(cut: Int, before: Conversation, after: Conversation) -> Bool {
  before.done.size <= after.done.size and every i, was in before.done {
    after.done[i].deed == was.deed
      and after.done[i].panel
        == min(if was.panel > cut { was.panel - 1 } else { was.panel }, after.gestures.size - 1)
  }
}

// What a cut makes of a conversation, for the claims of code that can also see what you meant.
pub spec fn Conversation.after_cutting(self, panel: Int) -> Conversation {
  require @can_cut(panel)

  var after = self
  after.cut(panel)
  after
}

spec fn is_first_call_for(entry: Done, understood: [Meaning]) -> Bool {
  understood.get(entry.panel) == entry.deed.cause
    and every earlier in 0..entry.panel { understood[earlier] != entry.deed.cause }
}

fn is_among(deed: Deed, done: [Done]) -> Bool { done.any(entry => entry.deed == deed) }

fn act_on(understood: [Meaning], edit done: List<Done>) {
  claim every deed: Deed {
    is_among(deed, done) == (is_among(deed, old done) or understood.has(deed.cause))
  }

  claim every entry in done[(old done).size..] { is_first_call_for(entry, understood) }

  for panel, meaning in understood {
    deed = deed_for(meaning) else continue
    if not is_among(deed, done) { done.push(Done { deed, panel }) }
  }
}
