// The line that you have to get across, and the dozen gestures to do it with.
import ../art/figure { GestureIcon }
import ../conversation { panel_count }
import ../game
import ../gestures { Gesture }
import ../meanings { Meaning }
import ../noor { can_mean, meanings_of }

pub view Chooser(panel: Int) {
  beat = game.story.script.map(script => script.beats()[panel])
  is_correction = game.revisiting is not none

  <form class="chooser" on.submit={game.mime()}>
    <header class.scripted={beat is not none}>
      <p class="eyebrow">
        if is_correction {
          "Back at panel {panel + 1}"
        } else if game.story.is_off_script() {
          "Panel {panel + 1} of up to {panel_count}"
        } else {
          "Panel {panel + 1} of {panel_count}"
        }
      </p>
      if beat is some(line) {
        <p class="lead-in">{line.lead_in}</p>
        <h2>
          <small>"You want to say"</small> " " <span id="line">"“{line.meaning.words}”"</span>
        </h2>
      }
    </header>
    <div class="gestures" role="radiogroup" aria-label="How will you mime it?">
      for gesture in Gesture.all {
        <Tile
          gesture={gesture}
          is_hinted={game.is_hint_shown and beat is some(line) and can_mean(gesture, line.meaning)}
        />
      }
    </div>
    <div class="decide" class.has-pick={game.shown_gesture is not none}>
      <div class="senses" aria-live="polite">
        match (game.shown_gesture, beat) {
          (some(gesture), some(line)) => <Senses gesture={gesture} intended={line.meaning}/>
          (some(gesture), none) => <Meanings gesture={gesture}/>
          (none, _) => <p>
            "Pick a gesture to try it out. Each has several meanings, and Noor takes the one that fits what she thinks you're talking about."
          </p>
        }
      </div>
      <Buttons is_correction={is_correction}/>
    </div>
  </form>
}

view Buttons(is_correction: Bool) {
  <footer>
    if not game.story.is_off_script() {
      <button type="button" class="ghost" on.click={game.show_hint()}>
        "Which could mean this?"
      </button>
    } else if game.walk.can_leave() and not is_correction {
      <button type="button" class="leave" on.click={game.go(:hatch)}>"Go to the hatch"</button>
    } else if game.can_cut {
      <button type="button" class="cut" on.click={game.cut()}>"Cut this panel"</button>
    }
    if is_correction {
      <button type="button" on.click={game.carry_on()}>"Leave it"</button>
    }
    <button class="primary" disabled={not game.is_ready}>
      if is_correction { "Correct it" } else { "Mime it" }
    </button>
  </footer>
}

view Tile(gesture: Gesture, is_hinted: Bool) {
  <label class="tile" class.hinted={is_hinted}>
    <input
      type="radio"
      name="gesture"
      aria-label={gesture.label}
      aria-description={if is_hinted { "Could mean this" } else { none }}
      checked={game.shown_gesture == gesture}
      on.change={game.rehearse(gesture)}
    />
    <GestureIcon gesture={gesture}/>
    <span class="name">{gesture.label}</span>
    if is_hinted { <span class="flag">"could"</span> }
  </label>
}

// It says what a gesture can mean, but not which of those she'll take.
view Senses(gesture: Gesture, intended: Meaning) {
  <p class="verdict">
    <b>{gesture.label}</b>
    if can_mean(gesture, intended) {
      " can mean that, among other things:"
    } else {
      " can't mean that. It can mean:"
    }
  </p>
  <ul>
    for meaning in meanings_of(gesture) {
      <li class.intended={meaning == intended}>{meaning.gloss}</li>
    }
  </ul>
}

// With no script, you say which you mean. That makes no difference to which she'll take.
view Meanings(gesture: Gesture) {
  <p id="meaning-question">"What do you mean by " <b>{gesture.label}</b> "?"</p>
  <div class="meanings" role="radiogroup" aria-labelledby="meaning-question">
    for meaning in meanings_of(gesture) {
      <label class="meaning">
        <input
          type="radio"
          name="meaning"
          aria-label="{meaning.gloss} ({meaning.topic.label})"
          checked={game.shown_meaning == meaning}
          on.change={game.intend(meaning)}
        />
        <small>{meaning.topic.label}</small> " " <span>{meaning.gloss}</span>
      </label>
    }
  </div>
}
