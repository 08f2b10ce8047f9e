// The way inside, and the question that's asked before you can hear her side.
import ../game
import ./strip { Strip }

// This takes the chooser's place once every panel has been mimed.
pub view AllMimed() {
  <div class="all-mimed">
    <p class="eyebrow">"All twelve panels"</p>
    <h2>"That went well. Probably."</h2>
    <p>
      if game.story.is_off_script() {
        "That's all that you have air for, and she has answered all of it. "
      } else {
        "You've said everything that you came to say, and she has answered all of it. "
      }
      "Whether it was the same conversation is another matter."
    </p>
    <p>
      "You can still go back to any panel and correct it. Or go inside, and find out what she thinks you said."
    </p>
    <button class="primary" on.click={game.go(:hatch)}>"Go to the hatch"</button>
  </div>
}

pub view Hatch() {
  var suspect: Size? = none

  <section>
    <hgroup>
      <p class="eyebrow">"While the airlock fills"</p>
      <h2 id="heading" tabindex="-1">"Where did you part ways?"</h2>
      <p>
        "Pick the first panel that you think she took differently from how you meant it. It's often a little before things began to look odd."
      </p>
    </hgroup>
    <Strip verb="Suspect" marked={@suspect} on.pick={@suspect = Size.of(value)}/>
    <div class="guess">
      <button class="ghost" on.click={game.go(:window)}>"Back to the window"</button>
      <button on.click={game.go(:inside(none))}>"We never parted"</button>
      <button class="primary" disabled={@suspect is none} on.click={game.go(:inside(@suspect))}>
        if @suspect is some(panel) { "It was panel {panel + 1}" } else { "Pick a panel" }
      </button>
    </div>
  </section>
}
