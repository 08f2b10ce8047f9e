// The two versions of a conversation, and where they part. This is the only place where what you
// meant meets what she understood.
import ./conversation { Conversation }
import ./gestures { Gesture }
import ./meanings { Meaning, Topic }

pub data Line { gesture: Gesture, meaning: Meaning }

pub type Transcripts { pub readonly yours: List<Line>, pub readonly hers: List<Line> }
  // Both have the same gestures, in the same order.
  claim @yours.size == @hers.size
  claim every i in 0..@yours.size { @yours[i].gesture == @hers[i].gesture }

pub fn Transcripts.new(meant: [Meaning], conversation: Conversation) -> Transcripts {
  require meant.size >= conversation.gestures.size
  claim result.yours.map(line => line.gesture) == conversation.gestures
  claim every i, line in result.yours { line.meaning == meant[i] }

  // Her side comes from the conversation alone, whatever you meant.
  claim result.hers.map(line => line.meaning) == conversation.understood()

  gestures = conversation.gestures
  understood = conversation.understood()
  Transcripts {
    yours: List.filled_by(gestures.size, i => Line { gesture: gestures[i], meaning: meant[i] }),
    hers: List.filled_by(gestures.size, i => Line { gesture: gestures[i], meaning: understood[i] }),
  }
}

// What you meant can't leak into her side.
pub proof fn intent_is_hidden(conversation: Conversation, one: [Meaning], other: [Meaning]) {
  require min(one.size, other.size) >= conversation.gestures.size
  claim Transcripts(one, conversation).hers == Transcripts(other, conversation).hers
}

pub fn Transcripts.agree_at(self, panel: Int) -> Bool {
  claim result == (@yours[panel] == @hers[panel])

  @yours[panel].meaning == @hers[panel].meaning
}

// The first panel that she took differently from how you meant it.
pub fn Transcripts.parting(self) -> Size? {
  claim (result is none) == (@yours == @hers)
  claim if result is some(panel) {
    @yours[panel] != @hers[panel] and @yours[..panel] == @hers[..panel]
  }

  for panel in 0..@yours.size {
    if not @agree_at(panel) { return panel }
  }

  none
}

// A line is across if, in some panel, you meant it and she understood it.
pub fn Transcripts.is_across(self, line: Meaning) -> Bool {
  claim result == any i in 0..@yours.size { @yours[i].meaning == line and @hers[i].meaning == line }

  for panel, yours in @yours {
    if yours.meaning == line and @agree_at(panel) { return true }
  }

  false
}

// How many of your lines got through, out of how many.
pub data Tally { understood: Int = 0, total: Int = 0 }

// Counts the lines on one topic, or else all of them.
pub fn Transcripts.tally(self, topic: Topic? = none) -> Tally {
  claim result.total == @yours.count(line => topic is none or topic == line.meaning.topic)
  claim result.understood == range_list(0, @yours.size)
    .count(i => @yours[i] == @hers[i] and (topic is none or topic == @yours[i].meaning.topic))

  var tally = Tally {}
  for panel, line in @yours {
    if topic is some(wanted) and line.meaning.topic != wanted { continue }
    tally.total += 1
    if @agree_at(panel) { tally.understood += 1 }
  }

  tally
}
