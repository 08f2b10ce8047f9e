import ./game
import ./views/chooser { Chooser }
import ./views/ending { Ending }
import ./views/hatch { AllMimed, Hatch }
import ./views/stage { Stage }
import ./views/strip { Pips, Strip }

view Page() {
  <div class="page dark" on.keydown.escape={if game.revisiting is not none { game.carry_on() }}>
    <header id="top" class="masthead"><h1>"Thumbs Up " <em>"Through Glass"</em></h1></header>
    <main>
      match game.place {
        :window => <AtTheWindow/>
        :hatch => <Hatch/>
        :inside(guess) => <Ending guess={guess}/>
      }
    </main>
  </div>
}

view AtTheWindow() {
  <div class="window">
    <Stage/>
    <div class="beside">
      if game.choosing is some(panel) { <Chooser panel={panel}/> } else { <AllMimed/> }
    </div>
    <Pips/>
  </div>
  if not game.panels.is_empty() {
    <section class="so-far">
      <hgroup>
        <h2>"The conversation so far"</h2>
        <p>
          "Does one of her answers look a little off? Go back to any panel and mime it differently. She'll reconsider the rest, but what she has done stays done."
        </p>
      </hgroup>
      <Strip verb="Go back to" marked={game.revisiting} on.pick={game.revisit(value)}/>
    </section>
  }
}
