// Everything that a gesture can be meant as, or taken for.

pub table Topic | label: Str   | phrase: Str {
  supper        | "Supper"     | "supper"
  valve         | "The valve"  | "the valve"
  tomato        | "Gerald"     | "Gerald the tomato plant"
  radio         | "The radio"  | "the radio"
  home          | "Going home" | "your going home"
  child         | "A child"    | "a child"
  us            | "You two"    | "the two of you"
}

// The gloss is a meaning in brief. The words are always yours, whether or not you meant them.
pub table Meaning | topic: Topic | gloss: Str              | words: Str {
  soup            | :supper      | "soup"                  | "Would you heat up some soup?"
  chili           | :supper      | "a pinch of chili"      | "Put a pinch of chili in it."
  piping_hot      | :supper      | "steam"                 | "I like it piping hot."
  suppertime      | :supper      | "suppertime"            | "It's long past suppertime."
  no_lentils      | :supper      | "no lentils"            | "Anything but the lentils."
  starving        | :supper      | "an empty belly"        | "I am absolutely starving."
  heartburn       | :supper      | "heartburn"             | "Your cooking gives me heartburn."
  five_helpings   | :supper      | "five helpings"         | "I could eat five helpings."
  delicious       | :supper      | "delicious"             | "My compliments to the chef."

  that_valve      | :valve       | "that valve"            | "It's the red valve, on the wall behind you."
  dripping        | :valve       | "dripping"              | "It's dripping coolant out here."
  small_leak      | :valve       | "a small leak"          | "It's only a small leak."
  turn_it         | :valve       | "turn it shut"          | "Turn it until it shuts."
  all_fixed       | :valve       | "all fixed"             | "That's done it. All fixed."
  spraying        | :valve       | "spraying away"         | "Now it's all spraying off into space."
  minutes_left    | :valve       | "minutes left"          | "We have about five minutes left."
  unstoppable     | :valve       | "no stopping it"        | "Nothing can stop it now."
  in_my_suit      | :valve       | "in my suit"            | "It's getting into my suit."
  stay_inside     | :valve       | "stay inside"           | "Stay there. Don't come out after me."

  tend_gerald     | :tomato      | "tend the plant"        | "Gerald, our tomato plant, needs looking after."
  lamp_out        | :tomato      | "lamp's out"            | "His lamp has gone out."
  wilting         | :tomato      | "one more day"          | "He won't last another day."
  loose_bulb      | :tomato      | "screw in the bulb"     | "Screw his bulb back in."
  first_fruit     | :tomato      | "look, fruit"           | "Look, he's grown a tomato!"
  pick_it         | :tomato      | "pick the tomato"       | "Pick the tomato. It's time."
  prune_him       | :tomato      | "prune"                 | "He needs a good hard pruning."
  throw_him_out   | :tomato      | "throw it out"          | "Let's put him out of the airlock."
  green_thumb     | :tomato      | "a green thumb"         | "You have such a green thumb."

  blown_fuse      | :radio       | "a blown fuse"          | "The radio has only blown a tiny fuse."
  static          | :radio       | "static"                | "That's why we get nothing but static."
  not_yet         | :radio       | "not yet"               | "But don't fix it just yet."
  fit_fuse        | :radio       | "fit the fuse"          | "Put the spare fuse in now."
  louder          | :radio       | "volume up"             | "Turn the volume right up."
  bent_dish       | :radio       | "the dish"              | "The dish is bent like a taco."
  lost_aerial     | :radio       | "a lost aerial"         | "Also, the aerial has floated away."
  my_fault        | :radio       | "my fault"              | "It was me. I broke the radio."

  going_home      | :home        | "flying home"           | "I'm flying home."
  on_friday       | :home        | "on Friday"             | "I leave on Friday."
  for_good        | :home        | "never again"           | "I won't be coming back up."
  sorry           | :home        | "I'm sorry"             | "I'm sorry I didn't tell you sooner."
  miss_you        | :home        | "I'll miss you"         | "It's you I'll miss the most."
  all_right       | :home        | "are we all right?"     | "Are we all right?"

  adopting        | :child       | "a daughter"            | "I'm adopting a little girl."
  so_small        | :child       | "so little"             | "She's four, and she's so little."
  long_wait       | :child       | "a long wait"           | "I've waited three years for the letter."
  terrified       | :child       | "terrified"             | "I'm terrified."
  rockets         | :child       | "an astronaut like you" | "She wants to be an astronaut, like you."
  godmother       | :child       | "be her godmother"      | "Will you be her godmother?"
  any_good        | :child       | "will I be any good?"   | "Do you think I'll be any good at it?"
  whole_world     | :child       | "my whole world"        | "She's already my whole world."
  secret          | :child       | "tell no one"           | "Don't tell anyone about her yet."

  love_you        | :us          | "I love you"            | "I'm in love with you."
  all_along       | :us          | "all along"             | "I have been since the first week of training."
  butterflies     | :us          | "butterflies"           | "I get butterflies whenever you float past."
  door_key        | :us          | "a door key"            | "When you land, there's a door key waiting for you."
  no_answer       | :us          | "no need to answer"     | "You don't have to answer."
  and_you         | :us          | "and you?"              | "Do you feel it too?"
  marry_me        | :us          | "a ring"                | "Marry me."
}
