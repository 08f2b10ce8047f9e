// The large picture: the panel that you're looking at, or the gesture that you're trying out.
import ../art/scene { Scene }
import ../comic { Prompted }
import ../game
import ../gestures { Gesture }
import ../replies { Reply, attentive }
import ../stories { prologue }
import ./strip { Deeds }

// It always shows the cabin as it is now, with everything that she has done.
pub view Stage() {
  live shot = current_shot()

  <figure id="stage" class="stage" tabindex="-1">
    <p class="above">
      if @shot.panel is some(panel) { <b class="panel-number">"{panel + 1}"</b> }
      <span>{@shot.above}</span>
    </p>
    <Scene
      panel={@shot.panel else 0}
      gesture={@shot.gesture}
      reply={@shot.reply}
      deeds={game.deeds}
      role="img"
      aria-label={@shot.gesture?.motion else "You hang outside the window, with Noor inside."}
    />
    <figcaption role="status">
      <p class="seen">{@shot.below}</p>
      <Deeds prompted={@shot.prompted}/>
      if game.rehearsing is none and game.rethink is some(rethink) {
        <p class="rethink">
          {rethink.summary()}
          for deed in rethink.deeds { " " <span class="deed">{deed.account}</span> }
        </p>
      }
    </figcaption>
  </figure>
}

data Shot {
  panel: Int? = none,
  gesture: Gesture? = none,
  reply: Reply = attentive,
  above: Text,
  below: Text,
  prompted: List<Prompted> = [],
}

fn current_shot() -> Shot {
  if game.rehearsing is some(gesture) {
    return Shot {
      panel: game.chooser_panel,
      gesture,
      above: gesture.motion,
      below: "You run through it in your head first. Noor waits.",
    }
  }

  panel = game.staged else return Shot {
    above: "{game.story.day}, four hundred kilometers up.",
    below: prologue(game.story, game.errand.opening),
  }

  Shot {
    panel: panel.index,
    gesture: panel.gesture,
    reply: panel.reply,
    above: "You mean: “{panel.intended.words}”",
    below: panel.reply.seen,
    prompted: panel.prompted,
  }
}
