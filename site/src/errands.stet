// What a spacewalk is for: a repair and a personal matter, with something else on Noor's mind.
import json { Json }
import ./conversation { Conversation }
import ./deeds { Deed }
import ./gestures { Gesture }
import ./meanings { Meaning, Topic }
import ./noor
import ./steering
import ./transcripts { Transcripts }

pub table Repair | label: Str  | deed: Deed   | lines: [Meaning; 2] {
  valve          | "The valve" | :shut_valve  | [:dripping, :turn_it]
  lamp           | "The lamp"  | :fixed_lamp  | [:lamp_out, :loose_bulb]
  radio          | "The radio" | :fitted_fuse | [:blown_fuse, :fit_fuse]
}

// The first line is the news itself.
pub table Matter | topic: Topic | lines: [Meaning; 3] {
  home           | :home        | [:going_home, :on_friday, :miss_you]
  child          | :child       | [:adopting, :terrified, :godmother]
  us             | :us          | [:love_you, :all_along, :and_you]
}

// The opening is what Noor has in mind when you knock.
pub data Errand { repair: Repair, matter: Matter, opening: Topic }

pub Errand is Json

pub const all: List<Errand> = list_errands()

fn list_errands() -> List<Errand> {
  var errands = List<Errand>()
  for repair in Repair.all {
    for matter in Matter.all {
      for opening in Topic.all { errands.push(Errand { repair, matter, opening }) }
    }
  }

  errands
}

// What has to be said when you go off script, in any order.
pub fn Errand.lines(self) -> List<Meaning> { @repair.lines[..] + @matter.lines }

pub fn Errand.is_done_in(self, both: Transcripts) -> Bool {
  claim result == every line in @lines() { both.is_across(line) }

  @lines().all(line => both.is_across(line))
}

// One way to do the errand in the fewest panels.
pub fn Errand.route(self) -> List<Gesture> {
  claim steering.shortest_run(@opening, @lines()) == some(result)

  steering.shortest_run(@opening, @lines()) else panic("every errand can be done")
}

pub fn Errand.par(self) -> Int { @route().size }

// Mime the route, and mean just what she'll understand. Those are all meanings that you can pick.
pub proof fn par_is_enough(errand: Errand, conversation: Conversation) {
  require conversation.opening == errand.opening and conversation.gestures == errand.route()

  spec meant = conversation.understood()
  claim conversation.gestures.size == errand.par()
  claim every i, gesture in conversation.gestures { noor.can_mean(gesture, meant[i]) }
  claim errand.is_done_in(Transcripts(meant, conversation))
  claim Transcripts(meant, conversation).parting() is none
}

// Whatever you mime and mean, an errand is never done in fewer panels than its par.
pub proof fn par_is_fewest(errand: Errand, meant: [Meaning], conversation: Conversation) {
  require conversation.opening == errand.opening and meant.size >= conversation.gestures.size
  require errand.is_done_in(Transcripts(meant, conversation))
  claim conversation.gestures.size >= errand.par()
}
