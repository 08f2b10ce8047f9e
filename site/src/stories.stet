// What you're trying to say on each spacewalk.
import json { Json }
import ./conversation { panel_count }
import ./errands { Errand, Matter, Repair }
import ./gestures { Gesture }
import ./meanings { Meaning, Topic }
import ./noor

pub table Story | day: Str   | title: Str   | script: Script? {
  drip          | "Monday"   | "The Drip"   | :drip
  gerald        | "Tuesday"  | "Gerald"     | :gerald
  dead_air      | "Thursday" | "Dead Air"   | :dead_air
  off_script    | "Someday"  | "Off Script" | none
}

pub Story is Json

// Code asks this wherever the two kinds of spacewalk differ. Claims name the story instead, so that
// they check the answer.
pub fn Story.is_off_script(self) -> Bool {
  claim result == (self == :off_script)

  @script is none
}

// A script does one errand, in twelve lines that are written for you.
pub table Script | opening: Topic | repair: Repair | matter: Matter {
  drip           | :supper        | :valve         | :home
  gerald         | :valve         | :lamp          | :child
  dead_air       | :home          | :radio         | :us
}

pub fn Script.errand(self) -> Errand {
  Errand { repair: @repair, matter: @matter, opening: @opening }
}

// A line that you have to get across, with the narration that leads up to it.
pub data Beat { lead_in: Text, meaning: Meaning }

fn beat(meaning: Meaning, lead_in: Str) -> Beat { Beat { lead_in, meaning } }

const drip_beats: [Beat; panel_count] = [
  beat(:that_valve, "Start with the easy part."),
  beat(:dripping, "A bead of something blue drifts past your visor."),
  beat(:small_leak, "There's no need to alarm her."),
  beat(:turn_it, "It can only be reached from her side."),
  beat(:all_fixed, "You decide to look confident."),
  beat(:going_home, "You've been putting off the other thing for nine days."),
  beat(:on_friday, "It gets worse."),
  beat(:for_good, "Say all of it."),
  beat(:sorry, "Nine days. You had breakfast with her on every one."),
  beat(:tend_gerald, "You take cover in practical matters."),
  beat(:miss_you, "That isn't what you wanted to say. This is."),
  beat(:all_right, "One more, and you can go in."),
]

const gerald_beats: [Beat; panel_count] = [
  beat(:tend_gerald, "From out here you can see what she can't."),
  beat(:lamp_out, "His corner is much too dark."),
  beat(:wilting, "He is leaning, even without gravity."),
  beat(:loose_bulb, "Luckily, it's a ten-second job."),
  beat(:adopting, "While you're on the subject of raising things: she deserves the reason."),
  beat(:so_small, "You've seen one photograph, about four hundred times."),
  beat(:long_wait, "You never told anyone, in case the answer was no."),
  beat(:terrified, "You are hanging over a planet on a string, and that's not why."),
  beat(:soup, "It dawns on you that you haven't eaten since the letter came."),
  beat(:rockets, "You nearly forgot the best part."),
  beat(:godmother, "You've rehearsed this one, though with words."),
  beat(:any_good, "She's the only person who would tell you the truth."),
]

const dead_air_beats: [Beat; panel_count] = [
  beat(:blown_fuse, "Four days of silence, and you've finally traced the wire."),
  beat(:static, "It explains everything."),
  beat(:not_yet, "Once it works, forty people on the ground will be listening."),
  beat(:love_you, "So it has to be now."),
  beat(:all_along, "She'll want to know how long."),
  beat(:butterflies, "You had been blaming it on the weightlessness."),
  beat(:going_home, "The timing, you admit, is terrible."),
  beat(:door_key, "But she'll be down by spring."),
  beat(:no_answer, "Give her a way out."),
  beat(:fit_fuse, "Your nerve goes. Back to work."),
  beat(:louder, "If there is an answer, you don't want to miss it."),
  beat(:and_you, "No. You do need to know."),
]

pub fn Script.beats(self) -> [Beat; panel_count] {
  match self {
    :drip => drip_beats
    :gerald => gerald_beats
    :dead_air => dead_air_beats
  }
}

pub fn Script.lines(self) -> List<Meaning> {
  claim result.size == panel_count and every i, beat in @beats() { result[i] == beat.meaning }

  @beats().map(beat => beat.meaning)
}

// Every script can be understood word for word: while she's with you, some gesture gets the next
// line across.
claim every script: Script {
  every i, beat in script.beats() {
    any gesture: Gesture {
      noor.reading(
        gesture,
        if i == 0 { script.opening } else { script.beats()[i - 1].meaning.topic },
      ) == beat.meaning
    }
  }
}

pub fn prologue(story: Story, opening: Topic) -> Text {
  if story.script is some(script) { return scripted_prologue(script) }
  "The radio is dead, and this time nobody has written your lines. You knock. Noor is thinking about {opening.phrase}."
}

table scripted_prologue(script: Script) -> Str {
  :drip     => "The radio is dead, and you have two things to tell Noor: a small one about a valve, and a large one about your life. You knock. She drifts over, thinking about supper."
  :gerald   => "The radio is still dead, the tomato plant looks ill, and you haven't told her why you're leaving. You knock. Noor has had one eye on that valve all night."
  :dead_air => "It's your last spacewalk, and the last hour with nobody listening. You knock. Noor is brooding about your going home."
}

// How much of the personal matter got through. If you never parted, the rest was just left unsaid:
// the matter is untold if that includes the news itself, and otherwise unfinished.
pub type Outcome = missed | partly | untold | unfinished | wholly

// Whether the last scene, in its words or its picture, has her misunderstand you.
pub spec fn shows_misreading(outcome: Outcome) -> Bool { outcome is :missed | :partly }

// What happens once you're inside.
pub table epilogue(matter: Matter, outcome: Outcome) -> Str {
  :home  | :missed     => "She is talking before you even have your helmet off. It takes you both a minute to notice that it's about something else."
  :home  | :partly     => "She doesn't wait for you to get your helmet off. “I got that you're leaving,” she says. “Then you lost me. Do the rest again, with your mouth.”"
  :home  | :untold     => "She helps you off with your helmet. “Clear as a bell,” she says. “Was that everything?” You have still to tell her, in so many words, that you're leaving."
  :home  | :unfinished => "She helps you off with your helmet. “So you're leaving,” she says. “I followed every word. And you have more to tell me, haven't you? Take your time.”"
  :home  | :wholly     => "She doesn't wait for you to get your helmet off. “Friday,” she says. “You might have picked a longer week.”"
  :child | :missed     => "You come through the hatch holding out the photograph. She studies it kindly. “Sweet,” she says. “Whose is she?”"
  :child | :partly     => "She's hugging you before the hatch is fully open. “A daughter!” she says. “And then something else, which I'm afraid I just agreed to.”"
  :child | :untold     => "“I followed every word,” says Noor, rather proudly. The photograph is in your pocket. You have still to tell her, in so many words, about your daughter."
  :child | :unfinished => "She's hugging you before the hatch is fully open. “A daughter!” she says. “That came through beautifully. And you have more to tell me, I can see. Start talking.”"
  :child | :wholly     => "She's waiting at the hatch. “You'll be terrible for a month,” she says, “and then you'll be wonderful. Show me the photograph.”"
  :us    | :missed     => "You float in with your heart going like a pump. “Good talk,” says Noor. “I think I got most of it.”"
  :us    | :partly     => "She doesn't quite look at you. “There was one part that I'm fairly sure of,” she says. “I'd like to hear it anyway.”"
  :us    | :untold     => "“We're getting good at this,” says Noor. She's right, so you can't blame the glass. You have still to tell her, in so many words, that you love her."
  :us    | :unfinished => "She takes your helmet, and holds on to it. “You love me,” she says. “That was perfectly clear. If you have more to tell me, I'm not going anywhere.”"
  :us    | :wholly     => "For a while, neither of you says anything, though you finally can. “Second week,” says Noor. “I was slower than you.”"
}

pub fn Story.next(self) -> Story? { Story.all.get(Int(self) + 1) }
