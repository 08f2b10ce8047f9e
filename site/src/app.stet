import ./game
import ./views/chooser { Chooser }
import ./views/stage { Stage }
import ./views/strip { Pips, Strip }

view Page() {
  <div class="page dark" on.keydown.escape={if game.revisiting is not none { game.carry_on() }}>
    <header class="masthead"><h1>"Thumbs Up " <em>"Through Glass"</em></h1></header>
    <main>
      <div class="window">
        <Stage/>
        <div class="beside">
          if game.choosing is some(panel) { <Chooser panel={panel}/> }
        </div>
        <Pips/>
      </div>
      if not game.panels.is_empty() {
        <section aria-labelledby="so-far">
          <hgroup>
            <h2 id="so-far">"The conversation so far"</h2>
            <p>
              "Does one of her answers look a little off? Go back to any panel and mime it differently. She'll reconsider the rest, but what she has done stays done."
            </p>
          </hgroup>
          <Strip verb="Go back to" marked={game.revisiting} on.pick={game.revisit(value)}/>
        </section>
      }
    </main>
  </div>
}
