// Your fewest panels for each errand that you've done.
import json { Json }
import ./conversation { panel_count }
import ./errands { Errand }

pub type Panels = Int where 1 <= it <= panel_count

pub type Record { fewest: Map<Errand, Panels> = Map() }

pub Record is Json

pub fn Record.new() -> Record {
  claim every errand: Errand { result.best(errand) is none }

  Record {}
}

data UncheckedRecord { fewest: List<json.RawJson> }
UncheckedRecord is Json

// Keeps the entries that are still sound, from a save that's damaged.
pub fn Record.salvage(text: Str) -> Record {
  damaged = json.try_decode<UncheckedRecord>(text) else return Record()
  sound = damaged.fewest.filter_map(entry => json.try_decode<(Errand, Panels)>(entry.text()))
  Record { fewest: Map.of(sound, entry => entry) }
}

pub fn Record.best(self, errand: Errand) -> Panels? { @fewest.get(errand) }

pub fn Record.note(edit self, errand: Errand, panels: Panels) {
  claim @best(errand) == min((old self).best(errand) else panels, panels)
  claim every other: Errand { other == errand or @best(other) == (old self).best(other) }

  @fewest[errand] = min(@best(errand) else panels, panels)
}

pub fn Record.done_count(self) -> Int { @fewest.size }

pub fn Record.at_par_count(self) -> Int {
  @fewest.count((errand, panels) => panels == errand.par())
}
