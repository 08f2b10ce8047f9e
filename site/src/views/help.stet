// How to play, with one gesture read three ways as the example.
import widgets/dialog
import ../art/figure { GestureIcon }
import ../meanings { Topic }
import ../noor

pub view Help(on.close) {
  <dialog.Dialog class="help" aria-label="How to play" on.close={on.close()}>
    <h2>"How to play"</h2>
    <p>
      "You have twelve lines to get through the glass, and a dozen gestures to do it with. Pick a gesture for each line, mime it, and watch how Noor takes it."
    </p>
    <div class="example">
      <GestureIcon gesture={:twist}/>
      <dl>
        for topic in [Topic.supper, Topic.valve, Topic.tomato] {
          <dt>"If she's thinking about {topic.phrase}"</dt>
          <dd>"“{noor.reading(:twist, topic).words}”"</dd>
        }
      </dl>
    </div>
    <ul>
      <li>
        <b>"She can't read your mind. "</b>
        "She takes the meaning that fits her topic. Only if none does will she suppose that you've changed the subject."
      </li>
      <li>
        <b>"You can correct any panel. "</b>
        "She reconsiders every gesture after it, but whatever she has physically done stays done."
      </li>
      <li>
        <b>"Then you compare notes. "</b>
        "Guess where the two of you parted ways, and read both versions side by side."
      </li>
    </ul>
    <button class="primary" on.click={on.close()}>"Got it"</button>
  </dialog.Dialog>
}
