// How to play, with one gesture read three ways as the example.
import widgets/dialog
import ../art/figure { GestureIcon }
import ../meanings { Topic }
import ../noor

pub view Help(on.close) {
  <dialog.Dialog class="help" aria-label="How to play" on.close={on.close()}>
    // Otherwise the button would take the focus, and scroll the help to its end.
    <h2 tabindex="-1" autofocus>"How to play"</h2>
    <p>
      "On the first three spacewalks, you have twelve lines to get through the glass, and a dozen gestures to do it with. Pick a gesture for each line, mime it, and watch how Noor takes it."
    </p>
    <div class="example">
      <GestureIcon gesture={:twist}/>
      <dl>
        for topic in [Topic.supper, Topic.valve, Topic.tomato] {
          <dt>"If she's thinking about {topic.phrase}"</dt>
          <dd>"“{noor.reading(:twist, topic).words}”"</dd>
        }
      </dl>
    </div>
    <ul>
      <li>
        <b>"She can't read your mind. "</b>
        "She takes the meaning that fits her topic. Only if none does will she suppose that you've changed the subject."
      </li>
      <li>
        <b>"You can correct any panel. "</b>
        "She reconsiders every gesture after it, but whatever she has physically done stays done."
      </li>
      <li>
        <b>"Then you compare notes. "</b>
        "Guess where the two of you parted ways, and read both versions side by side."
      </li>
    </ul>
    <h3>"Off Script"</h3>
    <ul>
      <li>
        <b>"Choose an errand: "</b>
        "a repair, a personal matter and what's on her mind. It has five lines, to say in any order. Your first mime fixes it, until you start over."
      </li>
      <li>
        <b>"Pick a gesture, and then what you mean by it. "</b>
        "Any of its meanings will do, even outside the errand, so you can steer her to another topic. She sees only the gesture. The list shows which lines you've said, and not which she understood."
      </li>
      <li>
        <b>"Correct a gesture, a meaning or both. "</b>
        "Each counts as one correction. A new meaning alone changes nothing for her."
      </li>
      <li>
        <b>"Cut a wasted panel. "</b>
        "Go back to it, and choose “Cut this panel”. The later panels move up, and she reads them afresh, but whatever she has physically done stays done. A cut counts as one correction, and frees a panel to use again. You can't cut your only panel."
      </li>
      <li>
        <b>"Go to the hatch after any panel. "</b>
        "You can come back out to correct panels or add more, up to twelve."
      </li>
      <li>
        <b>"Get all five across. "</b>
        "A line is across if, in some panel, you meant it and she understood it. The repair goes by what she did, and the last scene by how much of the personal matter reached her. You never asked for a deed unless you've meant it, even in a panel since corrected or cut."
      </li>
      <li>
        <b>"See what would have worked. "</b>
        "If no one gesture could have said the line where you parted, the ending gives a shortest run that would."
      </li>
      <li>
        <b>"Try for par, "</b>
        "the fewest panels that can do the errand. Every panel counts, unless you cut it. Go inside with it done, and your fewest goes in the record, which outlasts reloads and starting over. You'll see it as you choose your next errand."
      </li>
    </ul>
    <button class="primary" on.click={on.close()}>"Got it"</button>
  </dialog.Dialog>
}
