// What's kept in the browser: a walk for each story that has been begun, and the record.
import json { Json }
import ./errands { Errand }
import ./gestures { Gesture }
import ./meanings { Meaning }
import ./record { Record }
import ./stories { Story }
import ./walk { Place, Walk }

// The walks are private, so that no other module can put one of its own making in their place.
pub type Logbook { walks: List<Walk> = [], pub readonly record: Record = Record() }
  claim every pub method except [start_over] { keeps_deeds(old self, self) }
  claim every pub method except [start_over, cut] { keeps_deeds_in_place(old self, self) }
  // Only going inside touches the record, and no entry is ever lost or made worse.
  claim every method except [go] { @record == old @record }
  claim every method {
    every errand: Errand {
      if (old @record).best(errand) is some(was) {
        @record.best(errand) is some(now) and now <= was
      }
    }
  }
  // No errand is ever recorded in fewer panels than its par.
  claim every method {
    every errand: Errand {
      if @record.best(errand) is some(now) and (old @record).best(errand) != now {
        now >= errand.par()
      }
    }
  }

pub Logbook is Json

// Whatever she had done on any spacewalk is still done, in the same order.
pub spec fn keeps_deeds(was: Logbook, now: Logbook) -> Bool {
  every story: Story {
    was.walk(story).conversation.deeds().is_prefix_of(now.walk(story).conversation.deeds())
  }
}

// Each deed is still in the same panel, too.
pub spec fn keeps_deeds_in_place(was: Logbook, now: Logbook) -> Bool {
  every story: Story {
    was.walk(story).conversation.done.is_prefix_of(now.walk(story).conversation.done)
  }
}

spec fn differs_only_in(story: Story, was: Logbook, now: Logbook) -> Bool {
  every other: Story { other == story or now.walk(other) == was.walk(other) }
}

pub fn Logbook.new() -> Logbook {
  claim every story: Story { result.walk(story) == Walk(story) }

  Logbook {}
}

data UncheckedLogbook { walks: List<json.RawJson>, record: json.RawJson? = none }
UncheckedLogbook is Json

// Reads a save. If it's damaged, the walks and the entries of the record that are still sound are
// kept.
pub fn Logbook.read(text: Str) -> Logbook? {
  if json.try_decode<Logbook>(text) is some(whole) { return whole }
  damaged = try json.try_decode<UncheckedLogbook>(text)
  Logbook {
    walks: damaged.walks.filter_map(walk => json.try_decode<Walk>(walk.text())),
    record: damaged.record.map(raw => Record.salvage(raw.text())) else Record(),
  }
}

pub fn Logbook.walk(self, story: Story) -> Walk {
  claim result.story == story
  claim if @walks.any(walk => walk.story == story) {
    @walks.has(result)
  } else {
    result == Walk(story)
  }

  @walks.first_where(walk => walk.story == story) else Walk(story)
}

// What a move did to its walk. Each move below takes `seen`, the walk that the player was looking
// at. If another tab has changed that since, the move could mean something else now, so it's
// refused as out of date.
pub type Effect = out_of_date | unchanged | changed

spec fn is_effect_on(seen: Walk, effect: Effect, was: Logbook, now: Logbook) -> Bool {
  (effect == :out_of_date) == (was.walk(seen.story) != seen)
    and (effect == :changed) == (now.walk(seen.story) != was.walk(seen.story))
}

pub fn Logbook.mime(
  edit self,
  seen: Walk,
  panel: Int,
  gesture: Gesture,
  meaning: Meaning?,
) -> Effect {
  spec was = (old self).walk(seen.story)
  claim is_effect_on(seen, result, old self, self)
  claim @walk(seen.story).conversation
    == if was == seen and was.accepts(gesture, meaning) {
      was.conversation.after_miming(panel, gesture)
    } else {
      was.conversation
    }

  claim @walk(seen.story).place == was.place and @walk(seen.story).errand() == was.errand()
  claim (result == :changed)
    == (@walk(seen.story).conversation.gestures != was.conversation.gestures
      or @walk(seen.story).meant() != was.meant())
  claim differs_only_in(seen.story, old self, self)

  claim if result == :changed and seen.story == :off_script {
    @walk(seen.story).meant()[panel] == meaning
  }

  // No gesture is replaced unless the player saw it there.
  claim every i, mimed in was.conversation.gestures {
    @walk(seen.story).conversation.gestures[i] == mimed
      or (i == panel and seen.conversation.gestures[i] == mimed)
  }

  var moved = copy seen
  _ = moved.mime(panel, gesture, meaning: meaning)
  @replace(seen, moved)
}

pub fn Logbook.cut(edit self, seen: Walk, panel: Int) -> Effect {
  spec was = (old self).walk(seen.story)
  claim is_effect_on(seen, result, old self, self)
  claim (result == :changed) == (was == seen and was.can_cut(panel))
  claim if result == :changed {
    @walk(seen.story).conversation == was.conversation.after_cutting(panel)
      and @walk(seen.story).meant() == was.meant().without(panel)
      and @walk(seen.story).corrections() == was.corrections() + 1
  } else {
    @walk(seen.story) == was
  }

  claim @walk(seen.story).place == was.place and @walk(seen.story).errand() == was.errand()
  claim differs_only_in(seen.story, old self, self)

  var moved = copy seen
  _ = moved.cut(panel)
  @replace(seen, moved)
}

pub fn Logbook.go(edit self, seen: Walk, place: Place) -> Effect {
  spec was = (old self).walk(seen.story)
  claim is_effect_on(seen, result, old self, self)
  claim @walk(seen.story).conversation == was.conversation
  claim @walk(seen.story).own_words == was.own_words
  claim @walk(seen.story).place == if was == seen and was.can_leave() { place } else { was.place }
  claim differs_only_in(seen.story, old self, self)

  // Going inside with the errand done records all the panels that remain, if that's your
  // fewest.
  spec panels = was.conversation.gestures.size
  claim every errand: Errand {
    @record.best(errand)
      == if was == seen
          and place is :inside(_)
          and was.has_done_errand()
          and errand == was.errand() {
            min((old @record).best(errand) else panels, panels)
          } else {
            (old @record).best(errand)
          }
  }

  var moved = copy seen
  moved.go(place)
  effect = @replace(seen, moved)
  if effect != :out_of_date and place is :inside(_) and seen.has_done_errand() {
    proof errands.par_is_fewest(seen.errand(), seen.meant(), seen.conversation)
    @record.note(seen.errand(), seen.conversation.gestures.size)
  }

  effect
}

pub fn Logbook.choose_errand(edit self, seen: Walk, errand: Errand) -> Effect {
  spec was = (old self).walk(seen.story)
  claim is_effect_on(seen, result, old self, self)
  claim @walk(seen.story)
    == if was == seen and was.story == :off_script and was.conversation.gestures.is_empty() {
      Walk.with_errand(:off_script, errand)
    } else {
      was
    }

  claim differs_only_in(seen.story, old self, self)

  var moved = copy seen
  moved.choose_errand(errand)
  @replace(seen, moved)
}

// The only change that loses a deed. The errand stays selected, for another try.
pub fn Logbook.start_over(edit self, seen: Walk) -> Effect {
  spec was = (old self).walk(seen.story)
  claim is_effect_on(seen, result, old self, self)
  claim @walk(seen.story)
    == if was == seen { Walk.with_errand(seen.story, was.errand()) } else { was }
  claim differs_only_in(seen.story, old self, self)

  // No panel or deed is lost, on any spacewalk, unless the player was shown it.
  claim every story: Story {
    @walk(story) == (old self).walk(story) or (old self).walk(story) == seen
  }

  @replace(seen, Walk.with_errand(seen.story, seen.errand()))
}

// Every move ends here, with the walk that it would make of the one that was seen.
fn Logbook.replace(edit self, seen: Walk, moved: Walk) -> Effect {
  proved require moved.story == seen.story
  spec was = (old self).walk(seen.story)
  claim is_effect_on(seen, result, old self, self)
  claim @walk(seen.story) == if was == seen { moved } else { was }
  claim differs_only_in(seen.story, old self, self)

  if @walk(seen.story) != seen { return :out_of_date }
  if @walks.find_where(other => other.story == seen.story) is some(at) {
    @walks[at] = moved
  } else {
    @walks.push(moved)
  }

  if moved == seen { :unchanged } else { :changed }
}
