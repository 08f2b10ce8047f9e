// How Noor reads a gesture. Nothing here can see a story, so she can't know what you meant.
import ./gestures { Gesture }
import ./meanings { Meaning, Topic }

// What she takes a gesture to mean while she has a topic in mind. Where a row has several topics,
// the gesture makes no sense under the later ones, so she supposes that you've changed the subject.
pub table reading(gesture: Gesture, topic: Topic) -> Meaning {
  :point   | :valve or :supper => :that_valve
  :point   | :tomato           => :first_fruit
  :point   | :radio or :us     => :fit_fuse
  :point   | :home             => :miss_you
  :point   | :child            => :rockets

  :circle  | :supper           => :soup
  :circle  | :tomato           => :pick_it
  :circle  | :radio            => :bent_dish
  :circle  | :home or :valve   => :going_home
  :circle  | :child            => :whole_world
  :circle  | :us               => :marry_me

  :twist   | :supper or :child => :soup
  :twist   | :valve            => :turn_it
  :twist   | :tomato           => :loose_bulb
  :twist   | :radio            => :fit_fuse
  :twist   | :us or :home      => :door_key

  :pinch   | :supper           => :chili
  :pinch   | :valve            => :small_leak
  :pinch   | :tomato           => :prune_him
  :pinch   | :radio or :home   => :blown_fuse
  :pinch   | :child            => :so_small
  :pinch   | :us               => :door_key

  :flutter | :supper           => :piping_hot
  :flutter | :valve            => :dripping
  :flutter | :tomato or :home  => :tend_gerald
  :flutter | :radio            => :static
  :flutter | :child            => :terrified
  :flutter | :us               => :butterflies

  :wrist   | :supper           => :suppertime
  :wrist   | :valve            => :minutes_left
  :wrist   | :tomato           => :wilting
  :wrist   | :radio            => :not_yet
  :wrist   | :home             => :on_friday
  :wrist   | :child            => :long_wait
  :wrist   | :us               => :all_along

  :cross   | :supper           => :no_lentils
  :cross   | :valve            => :unstoppable
  :cross   | :tomato           => :lamp_out
  :cross   | :radio            => :blown_fuse
  :cross   | :home             => :for_good
  :cross   | :child            => :secret
  :cross   | :us               => :no_answer

  :soar    | :valve            => :spraying
  :soar    | :tomato           => :throw_him_out
  :soar    | :radio            => :lost_aerial
  :soar    | :home or :us      => :going_home
  :soar    | :child or :supper => :rockets

  :cradle  | :supper           => :starving
  :cradle  | :tomato or :valve => :tend_gerald
  :cradle  | :child or :home   => :adopting
  :cradle  | :us or :radio     => :love_you

  :heart   | :supper           => :heartburn
  :heart   | :valve            => :in_my_suit
  :heart   | :radio            => :my_fault
  :heart   | :home             => :sorry
  :heart   | :child or :tomato => :adopting
  :heart   | :us               => :love_you

  :palm    | :supper           => :five_helpings
  :palm    | :valve            => :stay_inside
  :palm    | :home or :tomato  => :miss_you
  :palm    | :child            => :godmother
  :palm    | :us or :radio     => :and_you

  :thumb   | :supper           => :delicious
  :thumb   | :valve            => :all_fixed
  :thumb   | :tomato           => :green_thumb
  :thumb   | :radio            => :louder
  :thumb   | :home             => :all_right
  :thumb   | :child            => :any_good
  :thumb   | :us               => :and_you
}

// She never changes the subject if the gesture has a meaning that fits the one she's on.
claim every gesture: Gesture {
  every topic: Topic {
    every other: Topic {
      if reading(gesture, other).topic == topic {
        reading(gesture, topic) == reading(gesture, other)
      }
    }
  }
}

// Every gesture has at least four meanings.
claim every gesture: Gesture {
  Topic.all.count(topic => reading(gesture, topic).topic == topic) >= 4
}

pub fn can_mean(gesture: Gesture, meaning: Meaning) -> Bool {
  claim result == any topic: Topic { reading(gesture, topic) == meaning }

  reading(gesture, meaning.topic) == meaning
}

pub fn meanings_of(gesture: Gesture) -> List<Meaning> {
  Meaning.all.filter(meaning => can_mean(gesture, meaning))
}

pub fn gestures_for(meaning: Meaning) -> List<Gesture> {
  Gesture.all.filter(gesture => can_mean(gesture, meaning))
}

// What she thinks the topic is as a panel begins: that of the last thing she understood, or else
// whatever was on her mind when you knocked.
pub fn topic_before(panel: Int, opening: Topic, understood: [Meaning]) -> Topic {
  require 0 <= panel <= understood.size

  if panel == 0 { opening } else { understood[panel - 1].topic }
}

// What she makes of a run of gestures, one after another.
pub fn understand(opening: Topic, gestures: [Gesture]) -> List<Meaning> {
  claim result.size == gestures.size
  claim if gestures.size > 0 { result[0] == reading(gestures[0], opening) }
  claim every i in 1..gestures.size { result[i] == reading(gestures[i], result[i - 1].topic) }

  var understood = List<Meaning>()
  for panel, gesture in gestures {
    understood.push(reading(gesture, topic_before(panel, opening, understood)))
  }

  understood
}

// A correction can't reach backward. If two runs of gestures begin alike, so do her readings.
pub proof fn earlier_panels_stand(opening: Topic, was: [Gesture], now: [Gesture], panel: Int) {
  require 0 <= panel < min(was.size, now.size)
  require every i in 0..=panel { was[i] == now[i] }
  claim understand(opening, was)[panel] == understand(opening, now)[panel]
  decreases panel

  if panel > 0 { earlier_panels_stand(opening, was, now, panel - 1) }
}
