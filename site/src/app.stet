import ./art/scene { Scene }
import ./deeds { Deed }
import ./gestures { Gesture }
import ./noor
import ./replies { reply_to }

view Page() {
  <main class="dark flow">
    <h1>"Thumbs Up Through Glass"</h1>
    <div style.display="grid" style.grid-template-columns="1fr 1fr">
      for panel, gesture in Gesture.all key panel {
        reply = reply_to(noor.reading(gesture, if panel % 3 == 2 { :supper } else { :valve }))
        <figure>
          <Scene panel={panel} gesture={gesture} reply={reply} deeds={Deed.all[..panel + 1]}/>
          <figcaption>{reply.seen}</figcaption>
        </figure>
      }
    </div>
  </main>
}
