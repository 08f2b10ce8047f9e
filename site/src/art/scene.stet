// One picture: you outside, Noor inside, and the window between you.
import ../deeds { Deed }
import ../gestures { Gesture }
import ../replies { Mood, Reply, Stance }
import ../stories { Outcome }
import ./cabin { Cabin, Clutter }
import ./figure { You }
import ./portrait { Noor }
import ./poses { Pose }

const hull = "M282 -10H810V470H282Q246 230 282 -10Z"
const window = "M410 44H682a90 90 0 0 1 90 90V320a90 90 0 0 1 -90 90H410a90 90 0 0 1 -90 -90V134a90 90 0 0 1 90 -90Z"
const stars = scatter_stars()

fn scatter_stars() -> Text {
  var path = ""
  for i in 0..36 { path.add("M{i * 97 % 271} {i * i * 53 % 337}h0") }
  path
}

// The Earth turns a little with each panel. With no gesture, you're just hanging there.
pub view Scene(panel: Int, gesture: Gesture?, reply: Reply, deeds: [Deed], ...svg) {
  pose = gesture.map(shown => poses.pose_of(shown)) else Pose {}

  // A figure is drawn afresh whenever this changes, which makes it go through its motions again.
  moment = "{panel} {gesture?.name else ""} {reply.seen}"

  <svg viewBox="0 0 800 450" data-gesture={gesture?.name} ...>
    <Space panel={panel}/>
    <Cabin deeds={deeds}/>
    <g transform="translate(532 248) scale(-0.98 0.98)">
      <g class="floating her"><Noor key={moment} stance={reply.stance} mood={reply.mood}/></g>
    </g>
    <Clutter deeds={deeds}/>
    <Hull/>
    <path class="tether" d="M180 310C40 300 60 400 170 410S270 440 298 416"/>
    <circle class="anchor" cx="300" cy="414" r="9"/>
    <g transform="translate(196 206) rotate(3)">
      <g class="floating"><You key={moment} pose={pose}/></g>
    </g>
  </svg>
}

// The last picture, with both of you on the same side of the glass.
pub view Reunion(outcome: Outcome, deeds: [Deed]) {
  (gesture, stance, mood) = match outcome {
    :missed => (Gesture.thumb, Stance.hand_on_head, Mood.worried)
    :partly => (Gesture.heart, Stance.shrug, Mood.pleased)
    :untold => (Gesture.heart, Stance.thumb_up, Mood.calm)
    :unfinished => (Gesture.heart, Stance.hand_on_heart, Mood.tender)
    :wholly => (Gesture.thumb, Stance.thumb_up, Mood.delighted)
  }

  <svg viewBox="0 0 800 450" role="img" aria-label="You and Noor, together in the cabin">
    <Space panel={12}/>
    <Cabin deeds={deeds}/>
    <g transform="translate(606 272) scale(-0.8 0.8)">
      <g class="floating her"><Noor stance={stance} mood={mood}/></g>
    </g>
    <g transform="translate(414 262) scale(0.74) rotate(-5)">
      <g class="floating"><You pose={Pose { ..poses.pose_of(gesture), marks: "" }}/></g>
    </g>
    <Clutter deeds={deeds}/>
    <Hull/>
    <path class="tether" d="M130 250C60 300 120 380 190 370S270 440 298 416"/>
    <circle class="anchor" cx="130" cy="250" r="7"/>
    <circle class="anchor" cx="300" cy="414" r="9"/>
  </svg>
}

view Space(panel: Int) {
  <rect class="space" width="302" height="450"/>
  <path class="stars" d={stars}/>
  <g transform="translate(40 690)">
    <circle class="air" r="356"/>
    <circle class="sea" r="344"/>
    <g class="globe" style.rotate="{-4 * panel}deg">
      <path
        class="land"
        d="M-20 -326q50 -14 84 0t10 34t-60 10t-34 -44ZM130 -300q50 10 76 44t-20 30t-66 -24t10 -50ZM250 -216q40 40 56 90t-40 10t-16 -100Z"
      />
      <path
        class="cloud"
        d="M-40 -270q50 -12 90 0M84 -318q30 6 50 18M120 -240q40 10 70 40M226 -240q20 16 34 40M270 -110q16 30 18 60"
      />
    </g>
  </g>
}

// The hull has the window cut out of it, so it hides whatever spills over the cabin's edges.
view Hull() {
  <path class="sheen" d="M320 196L480 30H522L320 240ZM320 260L542 30H554L320 273Z"/>
  <path class="hull" d="{hull}{window}"/>
  <path class="frame edge" d={window}/>
  <path class="frame" d={window}/>
  <path class="bolts" d={window} pathLength="240"/>
  <path class="hazard" d="M330 440H800"/>
}
