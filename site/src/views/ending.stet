// The ending, which prints the two understandings side by side.
import ../debrief
import ../game
import ../replies { reply_to }
import ../stories { epilogue }
import ../art/figure { GestureIcon }
import ../art/scene { Reunion }
import ../transcripts { Line, Transcripts }
import ./errand { Best }
import ./threads { Threads }

pub view Ending(guess: Size?) {
  live both = game.walk.transcripts()
  live outcome = debrief.outcome(game.walk)

  parting = @both.parting()

  <article class="ending">
    <header>
      <div class="picture"><Reunion outcome={@outcome} deeds={game.deeds}/></div>
      <div class="news">
        <p class="eyebrow">"{game.story.day}, inside"</p>
        <h2 id="heading" tabindex="-1">
          if parting is some(panel) {
            "You parted ways at panel {panel + 1}."
          } else {
            "It was the same conversation."
          }
        </h2>
        <p class="verdict">{debrief.verdict(guess, parting)}</p>
        <p class="epilogue">{epilogue(game.errand.matter, @outcome)}</p>
        <Score both={@both}/>
        if game.story.is_off_script() { <ErrandResult both={@both}/> }
      </div>
    </header>
    <div class="printout">
      <section class="chart">
        <h3>
          "What "
          <span class="yours">"you"</span>
          " and "
          <span class="hers">"Noor"</span>
          " each thought the topic was"
        </h3>
        <Threads both={@both}/>
      </section>
      <div class="transcripts" style.--lines="{@both.yours.size}">
        <Transcript both={@both} is_hers={false}/>
        <Transcript both={@both} is_hers={true}/>
      </div>
      if parting is some(panel) { <Parting panel={panel} both={@both}/> }
      <Aftermath/>
    </div>
    <footer>
      <button class="ghost" on.click={Window.print()}>"Print both versions"</button>
      if parting is none or game.story.is_off_script() {
        <button on.click={game.go(:window)}>"Back to the window"</button>
      }
      if parting is some(panel) {
        <button class="primary" on.click={game.return_to(panel)}>
          "Go back out to panel {panel + 1}"
        </button>
      }
      if game.story.next() is some(next) {
        <button class.primary={parting is none} on.click={game.move_on_to(next)}>
          "On to {next.day}"
        </button>
      }
    </footer>
  </article>
}

view Score(both: Transcripts) {
  matter = debrief.matter_tally(game.walk)
  all = both.tally()

  <dl class="score">
    <div>
      <dt>"The repair"</dt>
      <dd>
        if game.conversation.has_done(game.errand.repair.deed) { "Done" } else { "Not done" }
      </dd>
    </div>
    <div><dt>"The other thing"</dt><dd>"{matter.understood} of {matter.total} lines"</dd></div>
    <div>
      <dt>"In agreement"</dt><dd>"{all.understood} of {all.total.with_noun("panel", "panels")}"</dd>
    </div>
    <div><dt>"Corrections"</dt><dd>"{game.walk.corrections()}"</dd></div>
  </dl>
}

view ErrandResult(both: Transcripts) {
  missing = game.errand.lines().filter(line => not both.is_across(line))

  <div class="result">
    <p class="errand-verdict">{debrief.errand_verdict(game.errand, both)}</p>
    if not missing.is_empty() {
      <p class="missing">"Not across: {missing.map(line => "“{line.gloss}”").join(", ")}"</p>
    }
    <Best/>
  </div>
}

// Each is a list that reads by itself. A subgrid keeps the two level, line for line.
view Transcript(both: Transcripts, is_hers: Bool) {
  <section class={if is_hers { "hers" } else { "yours" }}>
    <h3>
      if is_hers { "What Noor understood" } else { "What you meant" }
    </h3>
    <ol>
      for panel, line in if is_hers { both.hers } else { both.yours } key panel {
        <li class.apart={not both.agree_at(panel)} class.parting={both.parting() == panel}>
          <Mimed panel={panel} line={line}/>
          <div>
            <p class="words">"“{line.meaning.words}”"</p>
            if is_hers {
              <p class="aside">"Her answer meant: " <i>{reply_to(line.meaning).meant}</i></p>
            } else if both.parting() == panel {
              <p class="here">"Here you parted ways"</p>
            }
            if is_hers and not both.agree_at(panel) {
              <span class="sr-only">"You didn't mean that."</span>
            }
          </div>
        </li>
      }
    </ol>
  </section>
}

view Mimed(panel: Int, line: Line) {
  <div class="mimed">
    <GestureIcon gesture={line.gesture}/>
    <span class="gesture">"{panel + 1}. {line.gesture.label}"</span>
  </div>
}

view Parting(panel: Size, both: Transcripts) {
  <section class="note why">
    <h3>"What happened in panel {panel + 1}"</h3>
    <p>{debrief.explanation(panel, game.errand.opening, both)}</p>
    <details>
      <summary>"What would have worked?"</summary>
      <p>{debrief.what_would_have_worked(panel, game.errand.opening, both)}</p>
    </details>
  </section>
}

view Aftermath() {
  <section class="note aftermath">
    <h3>"What can't be taken back"</h3>
    if game.deeds.is_empty() {
      <p>"Nothing. She never lifted a finger, except to answer."</p>
    }
    <ul>
      for deed in game.deeds {
        <li>
          {deed.account}
          if not game.walk.has_asked_for(deed) {
            " " <b class="deed">"You never asked for that."</b>
          }
        </li>
      }
    </ul>
  </section>
}
