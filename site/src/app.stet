import ./art/figure { GestureIcon }
import ./gestures { Gesture }

view Page() {
  <main class="dark flow">
    <h1>"Thumbs Up Through Glass"</h1>
    <div class="columns">
      for gesture in Gesture.all {
        <figure><GestureIcon gesture={gesture}/><figcaption>{gesture.label}</figcaption></figure>
      }
    </div>
  </main>
}
