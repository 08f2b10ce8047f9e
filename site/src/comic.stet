// The conversation as you see it from outside. A panel shows how Noor looked and what she did, but
// never what she understood.
import ./conversation { Conversation }
import ./deeds { Deed }
import ./gestures { Gesture }
import ./meanings { Meaning }
import ./replies { Reply, reply_to }
import ./stories { Story }

pub data Panel {
  key index: Int,
  intended: Meaning,
  gesture: Gesture,
  reply: Reply,
  prompted: List<Deed>,
}

pub fn panels(story: Story, conversation: Conversation) -> List<Panel> {
  claim result.map(panel => panel.gesture) == conversation.gestures

  understood = conversation.understood()
  List.filled_by(understood.size, index => Panel {
    index,
    intended: story.beats()[index].meaning,
    gesture: conversation.gestures[index],
    reply: reply_to(understood[index]),
    prompted: conversation.done.filter(done => done.panel == index).map(done => done.deed),
  })
}
