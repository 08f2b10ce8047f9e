// The two astronauts share a pair of jointed arms. This file draws those, and you in your suit.
import ../gestures { Gesture }
import ./poses { Arm, Pose }

const shoulder_x = 44

// Their colors are the variables --sleeve, --cuff and --hand, which the figure sets. Both forearms
// are drawn last, so that they can cross in front of the upper arms.
pub view Arms(pose: Pose) {
  <Sleeve path="M{-shoulder_x} 6L{pose.trailing.elbow.0} {pose.trailing.elbow.1}"/>
  <Sleeve path="M{shoulder_x} 6L{pose.leading.elbow.0} {pose.leading.elbow.1}"/>
  <Forearm arm={pose.trailing}/>
  <Forearm arm={pose.leading}/>
  <path class="marks edge" d={pose.marks}/>
  <path class="marks" d={pose.marks}/>
}

// Stroking a path twice, wide in ink and then narrower in color, leaves an outline.
view Sleeve(path: Str) {
  <path class="sleeve edge" d={path}/>
  <path class="sleeve" d={path}/>
}

// It's drawn from the elbow, and its hand from the wrist, so that CSS can swing them there.
view Forearm(arm: Arm) {
  (elbow_x, elbow_y) = arm.elbow
  reach = "{arm.wrist.0 - elbow_x} {arm.wrist.1 - elbow_y}"
  flip = if arm.is_flipped { -1 } else { 1 }

  <g class={arm.motion.name} transform="translate({elbow_x} {elbow_y})">
    <g class="forearm">
      <Sleeve path="M0 0L{reach}"/>
      <g transform="translate({reach}) rotate({arm.angle}) scale({flip} 1)">
        <g class="hand">
          <path class="fingers edge" d={arm.hand.outline}/>
          <path class="fingers" d={arm.hand.outline}/>
          <path class="creases" d={arm.hand.creases}/>
        </g>
        <rect class="cuff" x="-16" y="-4" width="32" height="11" rx="5"/>
      </g>
    </g>
  </g>
}

pub view You(pose: Pose) {
  legs = "M-22 112L-34 172L-84 204M24 112L30 176L-12 226"
  boots = "M-96 202l14 28M-24 228l26 14"

  <g class="you">
    <rect class="gear" x="-76" y="-56" width="112" height="156" rx="22"/>
    <path class="legs edge" d={legs}/>
    <path class="legs" d={legs}/>
    <path class="boots edge" d={boots}/>
    <path class="boots" d={boots}/>
    <path class="stripe" d="M-47 146l36 7M9 150l37 -4"/>
    <rect class="suit" x="-52" y="-18" width="104" height="144" rx="34"/>
    <path class="stripe" d="M-49 102h98"/>
    <rect class="gear" x="-22" y="26" width="54" height="40" rx="7"/>
    <path class="dials" d="M-10 39h0M4 39h0M18 39h0"/>
    <path class="creases" d="M-11 54h32"/>
    <rect class="gear" x="-38" y="-24" width="76" height="20" rx="10"/>
    <circle class="suit" cy="-64" r="53"/>
    <rect class="visor" x="-30" y="-98" width="78" height="68" rx="33"/>
    <path class="visor-shade" d="M-24 -50q36 12 68 -10q-6 27 -35 27q-24 0 -33 -17Z"/>
    <path class="glint" d="M-16 -70q2 -14 18 -17M14 -87h2"/>
    <rect class="gear" x="-60" y="-80" width="17" height="32" rx="7"/>
    <Arms pose={pose}/>
  </g>
}

// You from the waist up, small enough for a button.
pub view GestureIcon(gesture: Gesture) {
  <svg viewBox="-130 -126 342 246" aria-hidden="true" data-gesture={gesture.name}>
    <You pose={poses.pose_of(gesture)}/>
  </svg>
}
