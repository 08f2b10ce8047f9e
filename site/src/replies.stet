// How Noor answers. She can only mime too, so you see how she looks long before you learn what she
// meant. A misreading is written to look much like the right reading, with one note slightly off.
import ./meanings { Meaning }

pub type Stance =
  | waiting
  | thumb_up
  | both_thumbs
  | palm_out
  | hand_on_heart
  | hand_to_mouth
  | counting
  | shrug
  | arms_folded
  | hand_on_head

pub type Mood = calm | pleased | delighted | wry | worried | stricken | tearful | tender | cross

pub data Reply { stance: Stance, mood: Mood, seen: Text, meant: Text }

// How she looks before you've mimed anything.
pub const attentive = Reply { stance: :waiting, mood: :calm, seen: "Noor is watching.", meant: "" }

fn reply(stance: Stance, mood: Mood, seen: Str, meant: Str) -> Reply {
  Reply { stance, mood, seen, meant }
}

pub table reply_to(meaning: Meaning) -> Reply {
  :soup          => reply(:thumb_up, :pleased, "Thumbs up. This, at least, she can help with.", "One soup, coming up.")
  :chili         => reply(:thumb_up, :wry, "One eyebrow goes up, and then a thumb.", "On your own head be it.")
  :piping_hot    => reply(:thumb_up, :calm, "She blows on her fingers, and nods.", "It only has the one setting.")
  :suppertime    => reply(:shrug, :wry, "She spreads her hands. Whose fault is that?", "I'm not the one who went outside.")
  :no_lentils    => reply(:shrug, :worried, "She looks as if she has bad news of her own.", "It's all lentils. It has been since June.")
  :starving      => reply(:hand_on_heart, :tender, "She gives you a pitying look, and pats her middle.", "You poor hollow thing.")
  :heartburn     => reply(:arms_folded, :cross, "She folds her arms. You seem to have hurt her feelings.", "I add water to a bag.")
  :five_helpings => reply(:counting, :wry, "She studies your hand, and holds up fewer fingers.", "You may have two.")
  :delicious     => reply(:both_thumbs, :delighted, "She beams, and kisses her fingertips.", "At last, some recognition.")

  :that_valve    => reply(:thumb_up, :calm, "She looks over her shoulder, and back. Thumbs up.", "The red one. Got it.")
  :dripping      => reply(:hand_on_head, :worried, "She peers past you at the hull, and winces.", "Not that thing again.")
  :small_leak    => reply(:thumb_up, :pleased, "She lets out a breath. Thumbs up.", "Small I can do.")
  :turn_it       => reply(:thumb_up, :calm, "She pushes up her sleeves. Thumbs up.", "Righty-tighty.")
  :all_fixed     => reply(:both_thumbs, :delighted, "Two thumbs, and a small bow.", "I have a gift for valves.")
  :spraying      => reply(:hand_to_mouth, :stricken, "Her face falls. She stares at the dark behind you.", "All of it? That's our whole supply.")
  :minutes_left  => reply(:counting, :worried, "She counts on her fingers, and hates the answer.", "That isn't long enough to get you in.")
  :unstoppable   => reply(:arms_folded, :cross, "She shakes her head. She won't accept it.", "There is always something.")
  :in_my_suit    => reply(:hand_to_mouth, :tearful, "Her eyes fill. She's taking this harder than you expected.", "Don't you dare die out there.")
  :stay_inside   => reply(:palm_out, :stricken, "She slaps her hand against the glass.", "I'm promising nothing.")

  :tend_gerald   => reply(:thumb_up, :tender, "She glances at the corner, and softens. Thumbs up.", "I'd do anything for Gerald.")
  :lamp_out      => reply(:hand_on_head, :worried, "She squints upward, and smacks her forehead.", "I thought he was just being moody.")
  :wilting       => reply(:hand_to_mouth, :stricken, "She is appalled that it has been so long.", "Hang on, Gerald.")
  :loose_bulb    => reply(:thumb_up, :pleased, "She reaches overhead without looking. Thumbs up.", "It takes one astronaut.")
  :first_fruit   => reply(:both_thumbs, :delighted, "She looks behind her, and comes back glowing with pride.", "That's my boy.")
  :pick_it       => reply(:shrug, :wry, "She seems to think it's a bit soon.", "It's hard as a bolt, but all right.")
  :prune_him     => reply(:thumb_up, :worried, "She bites her lip, and makes scissors. Thumbs up.", "This will hurt me more than him.")
  :throw_him_out => reply(:arms_folded, :cross, "She moves a little, to put herself between you and the corner.", "You'll go first.")
  :green_thumb   => reply(:thumb_up, :pleased, "She inspects her own thumb, modestly.", "I talk to him, that's all.")

  :blown_fuse    => reply(:hand_on_head, :wry, "She taps her ear, and rolls her eyes.", "Four days, for a fuse.")
  :static        => reply(:thumb_up, :calm, "She makes a long shushing face. Thumbs up.", "I'd started hearing tunes in it.")
  :not_yet       => reply(:shrug, :calm, "She tilts her head, and waits.", "All right. Why not?")
  :fit_fuse      => reply(:thumb_up, :calm, "A brisk, professional thumbs up.", "Spare fuse. Right away.")
  :louder        => reply(:thumb_up, :pleased, "Thumbs up, and then a little higher.", "Up to eleven.")
  :bent_dish     => reply(:hand_on_head, :worried, "She cranes to see the roof.", "What did you hit it with?")
  :lost_aerial   => reply(:shrug, :stricken, "She watches the sky where your hand went.", "We only had the one.")
  :my_fault      => reply(:hand_on_heart, :wry, "She nods slowly. Apparently she has known for days.", "I saw you spill the coffee on it.")

  :going_home    => reply(:hand_to_mouth, :stricken, "Her face falls. She looks down at the Earth for a while.", "I thought we had until spring.")
  :on_friday     => reply(:counting, :worried, "She counts on her fingers. It doesn't take long.", "That's this Friday.")
  :for_good      => reply(:arms_folded, :worried, "She starts to shake her head, and turns it into a nod.", "No. I didn't suppose you would.")
  :sorry         => reply(:hand_on_heart, :tearful, "Her eyes fill. She waves it away.", "I'd have put it off too.")
  :miss_you      => reply(:palm_out, :tearful, "She puts her hand on the glass, and leaves it there.", "Don't. I can't cry in zero gravity.")
  :all_right     => reply(:thumb_up, :tearful, "A wobbly thumbs up.", "We will be.")

  :adopting      => reply(:both_thumbs, :delighted, "Her mouth drops open. She turns a full somersault.", "You're going to be somebody's parent!")
  :so_small      => reply(:hand_on_heart, :tender, "She measures a height against her hip, and melts.", "She'd fit in your helmet bag.")
  :long_wait     => reply(:counting, :tender, "She counts back, and something makes sense to her.", "So that's why you ran for the mail.")
  :terrified     => reply(:thumb_up, :tender, "She breathes slowly, until you copy her.", "Good. The good ones are.")
  :rockets       => reply(:hand_on_heart, :delighted, "She points at herself, and goes pink.", "The child has taste.")
  :godmother     => reply(:palm_out, :delighted, "She high-fives the glass so hard that she drifts backward.", "Try and stop me.")
  :any_good      => reply(:both_thumbs, :tender, "Both thumbs, held very steady.", "You kept a tomato alive in space.")
  :whole_world   => reply(:hand_on_heart, :tender, "She looks from you to the planet, and smiles.", "And you've seen the competition.")
  :secret        => reply(:hand_to_mouth, :pleased, "She zips her lips.", "Who would I tell? The radio's dead.")

  :love_you      => reply(:hand_to_mouth, :tender, "She goes completely still, which is hard to do up here.", "Oh. Oh.")
  :all_along     => reply(:counting, :tender, "She counts back a long way, and laughs.", "You were sick on my shoes that week.")
  :butterflies   => reply(:hand_on_head, :pleased, "She tucks back her hair. It floats straight out again.", "I take the long way round on purpose.")
  :door_key      => reply(:hand_on_heart, :tender, "She closes her hand on nothing, and puts it in her pocket.", "I'd like a door. I'd like yours.")
  :no_answer     => reply(:arms_folded, :wry, "She gives you a look that you've never seen before.", "I fully intend to.")
  :and_you       => reply(:palm_out, :tender, "She lines her hand up with yours, finger by finger.", "Yes, you idiot.")
  :marry_me      => reply(:both_thumbs, :tearful, "She nods and nods, and can't decide whether to cry.", "It's very sudden. Yes.")
}
