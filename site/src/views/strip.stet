// The conversation as a comic strip, and a row of small buttons that go to the same panels.
import ../art/figure { GestureIcon }
import ../art/scene { Scene }
import ../comic { Panel, Prompted }
import ../conversation { panel_count }
import ../game

// The verb begins the label of each panel's button, as in "Go back to panel 3".
pub view Strip(verb: Str, marked: Int?, on.pick: Int) {
  <ol class="strip">
    for panel in game.panels {
      <li class.marked={marked == panel.index} class.rethought={is_rethought(panel.index)}>
        <Frame panel={panel}/>
        <button
          class="plain"
          aria-label="{verb} panel {panel.index + 1}"
          aria-current={marked == panel.index}
          on.click={on.pick(panel.index)}
        ></button>
      </li>
    }
  </ol>
}

fn is_rethought(panel: Int) -> Bool { game.rethink is some(rethink) and rethink.panels.has(panel) }

view Frame(panel: Panel) {
  <p class="meant">
    <b class="panel-number">"{panel.index + 1}"</b>
    <span>"“{panel.intended.words}”"</span>
  </p>
  <div class="picture">
    <Scene
      panel={panel.index}
      gesture={panel.gesture}
      reply={panel.reply}
      deeds={panel.cabin}
      aria-hidden="true"
    />
    <span class="gesture">{panel.gesture.label}</span>
    if is_rethought(panel.index) { <span class="stamp">"Reconsidered"</span> }
  </div>
  <div class="answer">
    <p class="seen">{panel.reply.seen}</p>
    <Deeds prompted={panel.prompted}/>
  </div>
}

pub view Deeds(prompted: [Prompted]) {
  for entry in prompted {
    <p class="deed">
      if entry.is_left_over { <span class="still-done">"Still done"</span> " " }
      {entry.deed.account}
    </p>
  }
}

pub view Pips() {
  <nav class="pips" aria-label="Panels">
    for index in 0..panel_count {
      if game.panels.get(index) is some(panel) {
        <button
          class="plain pip"
          class.rethought={is_rethought(index)}
          aria-label="Panel {index + 1}: {panel.gesture.label}"
          aria-current={game.revisiting == index}
          on.click={game.revisit(index)}
        >
          <GestureIcon gesture={panel.gesture}/>
          <span>"{index + 1}"</span>
        </button>
      } else {
        <span class="pip blank" class.next={game.chooser_panel == index} aria-hidden="true">
          "{index + 1}"
        </span>
      }
    }
  </nav>
}
