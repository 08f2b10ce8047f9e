// What the tests of several modules share.
import ./conversation { Conversation }
import ./gestures { Gesture }
import ./meanings { Topic }
import ./stories { Story }

pub fn mimed(opening: Topic, gestures: [Gesture]) -> Conversation {
  var conversation = Conversation(opening)
  for panel, gesture in gestures { expect conversation.mime(panel, gesture) }
  conversation
}

// Monday as most people first mime it. From panel 6 to panel 9, she thinks that you're dying.
pub const obvious_monday: [Gesture; 12] = [
  :point, :flutter, :pinch, :twist, :thumb, :soar, :wrist, :cross, :heart, :cradle, :palm, :thumb,
]

// One way through each story, worked out by hand.
pub table solution(story: Story) -> [Gesture; 12] {
  :drip     => [:point, :flutter, :pinch, :twist, :thumb, :circle, :wrist, :cross, :heart, :flutter, :palm, :thumb]
  :gerald   => [:cradle, :cross, :wrist, :twist, :heart, :pinch, :wrist, :flutter, :twist, :soar, :palm, :thumb]
  :dead_air => [:pinch, :flutter, :wrist, :cradle, :wrist, :flutter, :soar, :twist, :cross, :point, :thumb, :palm]
}
