// The title, the choice of spacewalk, and the buttons that apply wherever you are.
import icons { Icon }
import widgets/dialog
import widgets/tabs
import ../conversation { panel_count }
import ../game
import ../saves
import ../stories { Story }
import ../walk { Walk }
import ./help { Help }

pub view Masthead() {
  var is_help_open = false

  <header id="top">
    <h1>"Thumbs Up " <em>"Through Glass"</em></h1>
    <tabs.Tabs
      id="walks"
      class="walks"
      aria-label="Spacewalks"
      items={Story.all}
      selected={game.story}
      on.select={game.switch_to(value)}
    >
      view label(story) {
        <span class="walk">
          <b>{story.title}</b>
          <small>
            "{story.day} · " <span class="progress">{progress(saves.logbook.walk(story))}</span>
          </small>
        </span>
      }
    </tabs.Tabs>
    <div class="tools">
      <button class="ghost" on.click={@is_help_open = true}>
        <Icon name={icons.circle_question_mark}/><span>"How to play"</span>
      </button>
      <button class="ghost" disabled={game.panels.is_empty()} on.click={await ask_to_start_over()}>
        <Icon name={icons.rotate_ccw}/><span>"Start over"</span>
      </button>
    </div>
  </header>
  if @is_help_open { <Help on.close={@is_help_open = false}/> }
}

// It gives nothing away until you've been inside.
fn progress(walk: Walk) -> Text {
  mimed = walk.conversation.gestures.size
  if walk.place is :inside(_) {
    if walk.transcripts().parting() is none { "understood" } else { "misread" }
  } else if mimed == 0 {
    "new"
  } else {
    "{mimed} of {panel_count}"
  }
}

fn ask_to_start_over() {
  // Another tab may change it while the question is open.
  seen = game.walk
  if await is_sure_of_starting_over(seen) { game.start_over(seen) }
}

pub fn is_sure_of_starting_over(seen: Walk) -> Bool {
  claim if result {
    any dialog.confirm(title, _, _, _, _) returned true { title == start_over_question(seen.story) }
  }

  await dialog.confirm(
    start_over_question(seen.story),
    detail: "This isn't a correction. The whole conversation is forgotten, and you begin with an untouched cabin.",
    accept: "Forget it all",
    is_destructive: true,
  )
}

fn start_over_question(story: Story) -> Text { "Start {story.day} over?" }
