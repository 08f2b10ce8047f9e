// The errand, on the spacewalk that has no script.
import icons { Icon }
import ../errands { Errand, Matter, Repair }
import ../game
import ../meanings { Topic }
import ../noor { gestures_for }
import ../saves

pub view ErrandPicker() {
  live par = game.errand.par()
  live at_par = saves.record.at_par_count()

  <section class="picker" aria-labelledby="picker-heading">
    <hgroup>
      <h2 id="picker-heading">"Choose your errand"</h2>
      <p>"Your first mime fixes it, until you start over."</p>
    </hgroup>
    <div class="choices">
      <label>
        "The repair"
        <select
          value={game.errand.repair}
          on.change={game.choose_errand(Errand { ..game.errand, repair: value })}
        >
          for repair in Repair.all { <option value={repair.name}>{repair.label}</option> }
        </select>
      </label>
      <label>
        "The other thing"
        <select
          value={game.errand.matter}
          on.change={game.choose_errand(Errand { ..game.errand, matter: value })}
        >
          for matter in Matter.all {
            <option value={matter.name}>{matter.topic.label}</option>
          }
        </select>
      </label>
      <label>
        "On her mind"
        <select
          value={game.errand.opening}
          on.change={game.choose_errand(Errand { ..game.errand, opening: value })}
        >
          for topic in Topic.all { <option value={topic.name}>{topic.label}</option> }
        </select>
      </label>
    </div>
    <div class="standing" role="status">
      <p class="par">"Par is {@par}."</p>
      <Best/>
      <p class="record">
        "{saves.record.done_count()} of {errands.all.size} errands done, and {@at_par} at par."
      </p>
    </div>
  </section>
}

pub view Best() {
  <p class="best">
    if saves.record.best(game.errand) is some(panels) {
      "Your record for this errand is {panels} panels."
    } else {
      "You have no record for this errand yet."
    }
  </p>
}

// It shows which lines you've said, but never which she understood.
pub view ErrandLines() {
  live par = game.errand.par()
  meant = game.walk.meant()

  <section class="errand" aria-labelledby="errand-heading">
    <header>
      <h2 id="errand-heading" class="eyebrow">"Five lines, in any order"</h2>
      <p>"Par is {@par}."</p>
    </header>
    <ul>
      for line in game.errand.lines() {
        is_said = meant.has(line)
        <li class.said={is_said}>
          <Icon name={if is_said { icons.message_circle_more } else { icons.circle_dashed }}/>
          <span class="gloss">{line.gloss}</span>
          if is_said { " " <span class="tag">"said"</span> }
          " "
          <span class="could">{gestures_for(line).map(gesture => gesture.label).join(" or ")}</span>
        </li>
      }
    </ul>
    <p>"When you knocked, she was thinking about {game.errand.opening.phrase}."</p>
  </section>
}
