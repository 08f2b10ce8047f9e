// The things that Noor physically does, once she thinks that she's been given a reason.
import ./meanings { Meaning }

pub table Deed   | cause: Meaning | account: Str {
  heated_soup    | :soup          | "She heats a pouch of soup."
  loosed_chili   | :chili         | "She opens the chili flakes, in zero gravity."
  shut_valve     | :turn_it       | "She cranks the red valve shut, and tags it."
  pulled_alarm   | :in_my_suit    | "She breaks the seal on the master alarm."
  fixed_lamp     | :loose_bulb    | "She screws the grow lamp's bulb in tight."
  picked_tomato  | :pick_it       | "She picks Gerald's only tomato. It's green."
  pruned_gerald  | :prune_him     | "She snips off most of Gerald's leaves."
  fitted_fuse    | :fit_fuse      | "She fits the spare fuse. The radio starts its long warm-up."
  inked_calendar | :on_friday     | "She rings Friday on the calendar, in ink."
  blew_up_glove  | :godmother     | "She blows up a rubber glove, and draws a face on it."
  made_ring      | :marry_me      | "She twists a soup lid into an engagement ring."
  drew_heart     | :and_you       | "She draws a heart on the glass, in permanent marker."
}

// What she does on understanding this, if anything.
pub fn deed_for(meaning: Meaning) -> Deed? {
  claim every deed: Deed { (result == deed) == (deed.cause == meaning) }

  Deed.all.first_where(deed => deed.cause == meaning)
}
