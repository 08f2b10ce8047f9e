import ./game
import ./views/chooser { Chooser }
import ./views/stage { Stage }

view Page() {
  <div class="page dark">
    <header class="masthead"><h1>"Thumbs Up " <em>"Through Glass"</em></h1></header>
    <main class="window">
      <Stage/>
      if game.choosing is some(panel) { <Chooser panel={panel}/> }
    </main>
  </div>
}
