// The errand, on the spacewalk that has no script.
import icons { Icon }
import ../game
import ../noor { gestures_for }

// It shows which lines you've said, but never which she understood.
pub view ErrandLines() {
  meant = game.walk.meant()

  <section class="errand" aria-labelledby="errand-heading">
    <h2 id="errand-heading" class="eyebrow">"Five lines, in any order"</h2>
    <ul>
      for line in game.errand.lines() {
        is_said = meant.has(line)
        <li class.said={is_said}>
          <Icon name={if is_said { icons.message_circle_more } else { icons.circle_dashed }}/>
          <span class="gloss">{line.gloss}</span>
          if is_said { " " <span class="tag">"said"</span> }
          " "
          <span class="could">{gestures_for(line).map(gesture => gesture.label).join(" or ")}</span>
        </li>
      }
    </ul>
    <p>"When you knocked, she was thinking about {game.errand.opening.phrase}."</p>
  </section>
}
