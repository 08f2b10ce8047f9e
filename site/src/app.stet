import widgets/dialog
import widgets/tabs
import ./conversation { Conversation }
import ./game
import ./logbook { Logbook }
import ./saves
import ./views/chooser { Chooser }
import ./views/ending { Ending }
import ./views/errand { ErrandLines, ErrandPicker }
import ./views/hatch { AllMimed, Hatch }
import ./views/masthead { Masthead }
import ./views/stage { Stage }
import ./views/strip { Pips, Strip }

// Starting over is the logbook's only way to lose a deed, and it takes a yes about that very
// spacewalk, as it stood when the question was asked.
claim before Logbook.start_over(_, seen) { masthead.is_sure_of_starting_over(seen) returned true }

// No handler makes a logbook of its own, to put in place of the saved one.
claim never uses Logbook.new except [saves.earlier_save]
claim never uses Logbook.read except [saves.earlier_save, saves.saved]

// What reaches the logbook is the player's pick.
claim before Logbook.mime(_, seen, panel, gesture, meaning) {
  game.what_to_mime returned some((seen.story, panel, gesture, meaning))
}

// The only panel that's ever cut is the one that the player has gone back to.
claim before Logbook.cut(_, seen, panel) { game.what_to_cut returned some((seen.story, panel)) }

// No handler goes around saves.stet, to write to storage, to show Noor a gesture or to cut one.
claim never uses Storage.set except [
  saves.mime,
  saves.cut,
  saves.go,
  saves.choose_errand,
  saves.start_over,
  saves.remember,
]

claim never uses Conversation.mime except [saves.mime]
claim never uses Conversation.cut except [saves.cut]

view Page() {
  <div class="page dark" on.keydown.escape={if game.revisiting is not none { game.carry_on() }}>
    <Masthead/>
    <main>
      <tabs.Panel id="walks">
        match game.place {
          :window => <AtTheWindow key={game.story}/>
          // Another tab may cut the panel that you suspect.
          :hatch => <Hatch key={(game.story, game.panels.size)}/>
          :inside(guess) => <Ending key={game.story} guess={guess}/>
        }
      </tabs.Panel>
    </main>
    <dialog.ConfirmDialog/>
  </div>
}

view AtTheWindow() {
  if game.walk.can_choose_errand() { <ErrandPicker/> }
  <div class="window">
    <Stage/>
    <div class="beside">
      if game.story.is_off_script() { <ErrandLines/> }
      if game.chooser_panel is some(panel) { <Chooser panel={panel}/> } else { <AllMimed/> }
    </div>
    <Pips/>
  </div>
  if not game.panels.is_empty() {
    <section class="so-far">
      <hgroup>
        <h2>"The conversation so far"</h2>
        <p>
          "Does one of her answers look a little off? Go back to any panel and mime it differently. She'll reconsider the rest, but what she has done stays done."
        </p>
      </hgroup>
      <Strip verb="Go back to" marked={game.revisiting} on.pick={game.revisit(value)}/>
    </section>
  }
}
