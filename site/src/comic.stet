// The conversation as you see it from outside. A panel shows how Noor looked and what she did, but
// never what she understood.
import ./conversation { Conversation, carries_deeds_over }
import ./deeds { Deed }
import ./gestures { Gesture }
import ./meanings { Meaning }
import ./replies { Reply, reply_to }
import ./wording { in_series }

// A deed is left over if a correction has since changed or cut the reading that prompted it.
pub data Prompted { key deed: Deed, is_left_over: Bool }

// `cabin` has the deeds that this panel and the earlier ones prompted.
pub data Panel {
  key index: Int,
  intended: Meaning,
  gesture: Gesture,
  reply: Reply,
  prompted: List<Prompted>,
  cabin: List<Deed>,
}

pub fn panels(meant: [Meaning], conversation: Conversation) -> List<Panel> {
  require meant.size >= conversation.gestures.size
  claim result.map(panel => panel.gesture) == conversation.gestures

  // Her answers come from her understanding, and owe nothing to what you meant.
  claim every i, panel in result { panel.reply == reply_to(conversation.understood()[i]) }
  claim every i, panel in result { panel.index == i and panel.intended == meant[i] }

  // A deed is drawn from its own panel on, whatever she now understands. Its caption is in that
  // panel.
  claim every i, panel in result {
    every deed: Deed {
      panel.cabin.has(deed) == conversation.done.any(done => done.deed == deed and done.panel <= i)
    }
  }

  claim every i, panel in result {
    every deed: Deed {
      panel.prompted.any(entry => entry.deed == deed)
        == conversation.done.any(done => done.deed == deed and done.panel == i)
    }
  }

  claim every i, panel in result {
    every entry in panel.prompted {
      entry.is_left_over == (conversation.understood()[i] != entry.deed.cause)
    }
  }

  understood = conversation.understood()
  List.filled_by(understood.size, index => Panel {
    index,
    intended: meant[index],
    gesture: conversation.gestures[index],
    reply: reply_to(understood[index]),
    prompted: conversation.done.filter(done => done.panel == index).map(done => Prompted {
      deed: done.deed,
      is_left_over: done.deed.cause != understood[index],
    }),
    cabin: conversation.done.filter(done => done.panel <= index).map(done => done.deed),
  })
}

// No run of gestures and corrections rubs a deed out of a panel's picture, or takes away its
// caption. What's required here is what every method of a Conversation keeps, but for a cut.
pub proof fn deeds_stay_drawn(
  was_meant: [Meaning],
  before: Conversation,
  now_meant: [Meaning],
  after: Conversation,
) {
  require was_meant.size >= before.gestures.size and now_meant.size >= after.gestures.size
  require before.done.is_prefix_of(after.done) and before.gestures.size <= after.gestures.size

  spec now = panels(now_meant, after)
  claim every i, panel in panels(was_meant, before) {
    every deed in panel.cabin { now[i].cabin.has(deed) }
  }

  claim every i, panel in panels(was_meant, before) {
    every caption in panel.prompted { now[i].prompted.any(entry => entry.deed == caption.deed) }
  }
}

// Nor does a cut rub a deed out of the picture of any panel that remains, or leave one without a
// caption. What's required here is what `Conversation.cut` claims.
pub proof fn deeds_outlast_a_cut(
  meant: [Meaning],
  before: Conversation,
  cut: Int,
  after: Conversation,
) {
  require meant.size >= before.gestures.size and before.can_cut(cut)
  require after.gestures == before.gestures.without(cut) and carries_deeds_over(cut, before, after)

  spec was = panels(meant, before)
  spec now = panels(meant.without(cut), after)
  claim every i, panel in now {
    every deed in was[if i < cut { i } else { i + 1 }].cabin { panel.cabin.has(deed) }
  }

  claim every i, done in before.done {
    now[after.done[i].panel].prompted.any(entry => entry.deed == done.deed)
  }
}

// A move that has changed the conversation.
pub type Change = mimed(panel: Size) | cut(panel: Size)

// What can be seen to follow from a correction: the later panels that she now answers differently,
// under their new numbers, and what she goes on to do about them.
pub data Rethink { change: Change, panels: List<Int>, deeds: List<Deed> }

// Her second thoughts. A new panel gives her none, and nor does a correction to the last, since
// there's nothing after it to reconsider. A cut always does, if only to say that nothing changed.
pub fn rethink(change: Change, before: Conversation, after: Conversation) -> Rethink? {
  claim (result is none) == (change is :mimed(panel) and panel >= before.gestures.size - 1)
  claim if result is some(thoughts) {
    every panel: Int {
      thoughts.panels.has(panel) == match change {
        :mimed(corrected) => corrected < panel < after.gestures.size
          and before.understood()[panel] != after.understood()[panel]
        :cut(cut) => cut <= panel < after.gestures.size
          and before.understood()[panel + 1] != after.understood()[panel]
      }
    }
  }

  if change is :mimed(panel) and panel >= before.gestures.size - 1 { return none }

  // The first panel that she reads again, how far those have moved up, and the one on the stage.
  (first, moved_up, staged) = match change {
    :mimed(panel) => (panel + 1, 0, panel)
    :cut(panel) => (panel, 1, after.gestures.size - 1)
  }

  (was, now) = (before.understood(), after.understood())
  var panels = List<Int>()
  for panel in first..now.size {
    if now[panel] != was[panel + moved_up] { panels.push(panel) }
  }

  // The stage captions its own panel's deeds, so they'd be told twice if they were here too.
  fresh = after.done[before.done.size..].filter(done => done.panel != staged)
  Rethink { change, panels, deeds: fresh.map(done => done.deed) }
}

pub fn Rethink.summary(self) -> Text {
  numbers = @panels.map(panel => "{panel + 1}")
  match (numbers, @change) {
    ([], :mimed(_)) => "Nothing after this panel looks any different to her."
    ([], :cut(_)) => "With that panel cut, nothing else looks any different to her."
    ([only], _) => "She thinks again, and sees panel {only} differently."
    else => "She thinks again, and sees panels {in_series(numbers, "and")} differently."
  }
}
