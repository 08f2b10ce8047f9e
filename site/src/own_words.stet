// What you've chosen to mean, on a spacewalk with no script. Noor sees none of it.
import json { Json }
import ./errands { Errand }
import ./meanings { Meaning }

pub type OwnWords {
  pub readonly errand: Errand,
  // One for each panel.
  pub readonly meant: List<Meaning> = [],
  // What you meant in panels that you've since corrected or cut.
  withdrawn: List<Meaning> = [],
  // The corrections that changed only a meaning. The conversation counts the rest.
  pub readonly rewordings: Size = 0,
}
  claim every method { @errand == old @errand }

pub OwnWords is Json

pub fn OwnWords.new(errand: Errand) -> OwnWords {
  claim result.errand == errand and result.meant.is_empty() and result.rewordings == 0
  claim every meaning: Meaning { not result.has_meant(meaning) }

  OwnWords { errand }
}

// This counts a panel that has since been corrected or cut.
pub fn OwnWords.has_meant(self, meaning: Meaning) -> Bool {
  @meant.has(meaning) or @withdrawn.has(meaning)
}

// Gives a meaning to a gesture that's just been mimed, in the next panel or an earlier one.
pub fn OwnWords.mean(edit self, panel: Int, meaning: Meaning) {
  require 0 <= panel <= @meant.size
  spec before = old @meant
  claim @meant
    == if panel == before.size { before + [meaning] } else { before.with_item_at(panel, meaning) }
  claim every other: Meaning {
    @has_meant(other) == ((old self).has_meant(other) or other == meaning)
  }

  claim @rewordings == old @rewordings

  if panel == @meant.size { return @meant.push(meaning) }
  @withdraw(@meant[panel])
  @meant[panel] = meaning
}

// Drops the meaning of a panel that's been cut. You did still mean it once.
pub fn OwnWords.cut(edit self, panel: Int) {
  require 0 <= panel < @meant.size
  claim @meant == (old @meant).without(panel) and @rewordings == old @rewordings
  claim every meaning: Meaning { @has_meant(meaning) == (old self).has_meant(meaning) }

  @withdraw(@meant[panel])
  @meant.remove(panel)
}

fn OwnWords.withdraw(edit self, meaning: Meaning) {
  if not @withdrawn.has(meaning) { @withdrawn.push(meaning) }
}

// Corrects just the meaning of a panel. Returns false if that would change nothing.
pub fn OwnWords.reword(edit self, panel: Int, meaning: Meaning) -> Bool {
  spec before = old @meant
  claim result == (0 <= panel < before.size and before[panel] != meaning)
  claim if not result { identical(self, old self) }
  claim if result {
    @meant == before.with_item_at(panel, meaning) and @rewordings == old @rewordings + 1
  }

  claim every other: Meaning {
    @has_meant(other) == ((old self).has_meant(other) or (result and other == meaning))
  }

  if not (0 <= panel < @meant.size) or @meant[panel] == meaning { return false }
  @mean(panel, meaning)
  @rewordings += 1
  true
}
