// Noor in her shirtsleeves. She's drawn facing right, as you are, and the scene turns her round.
import ../replies { Mood, Stance }
import ./figure { Arms }
import ./poses { Pose, arm, mirrored, symmetric }

// A face is three paths. The eyes are thick strokes, so a very short one is an open eye.
data Face {
  brows: Text,
  eyes: Text = "M-8 -62v3M20 -62v3",
  mouth: Text,
  is_mouth_open: Bool = false,
}

const smiling_eyes = "M-13 -59q5 -7 10 0M15 -59q5 -7 10 0"
const level_brows = "M-16 -74q7 -4 14 -1M14 -75q7 -3 14 1"
const sad_brows = "M-17 -71q9 -1 14 -8M15 -79q5 7 14 8"

table face_of(mood: Mood) -> Face {
  :calm      => Face { brows: level_brows, mouth: "M-1 -38q8 3 16 0" }
  :pleased   => Face { brows: level_brows, mouth: "M-6 -41q13 13 26 0" }
  :delighted => Face { brows: level_brows, eyes: smiling_eyes, mouth: "M-7 -43h28q-2 16 -14 16t-14 -16Z", is_mouth_open: true }
  :wry       => Face { brows: "M-16 -71h14M14 -79q7 -7 14 0", mouth: "M-3 -37q14 3 22 -6" }
  :worried   => Face { brows: sad_brows, mouth: "M-2 -35q9 -6 18 0" }
  :stricken  => Face { brows: sad_brows, eyes: "M-8 -64v6M20 -64v6", mouth: "M0 -32q0 -11 7 -11t7 11Z", is_mouth_open: true }
  :tearful   => Face { brows: sad_brows, mouth: "M-4 -37q4 -4 7 0t8 0t7 0" }
  :tender    => Face { brows: sad_brows, eyes: smiling_eyes, mouth: "M-3 -40q10 9 20 0" }
  :cross     => Face { brows: "M-16 -76l14 6M14 -70l14 -6", mouth: "M-1 -36q8 -3 16 0" }
}

fn pose_of(stance: Stance) -> Pose {
  thumb_up = arm((74, 58), (100, 22), :thumb, 80, motion: :jab)

  match stance {
    :waiting => Pose {}
    :thumb_up => Pose { leading: thumb_up }
    :both_thumbs => symmetric(thumb_up)
    :palm_out => Pose { leading: arm((102, 26), (148, -14), :open, 14) }
    :hand_on_heart => Pose { trailing: arm((-62, 72), (-8, 56), :flat, 52) }
    :hand_to_mouth => Pose { leading: arm((62, 66), (32, 12), :flat, -24) }
    :counting => Pose {
      leading: arm((76, 62), (84, 14), :open, 0),
      trailing: arm((-48, 74), (18, 42), :finger, 52, motion: :jab),
    }
    :shrug => symmetric(arm((70, 58), (108, 30), :open, 62, motion: :jab))
    :arms_folded => Pose {
      leading: arm((60, 62), (-22, 62), :fist, -84),
      trailing: arm((-60, 66), (22, 78), :fist, 84),
    }
    :hand_on_head => Pose { trailing: mirrored(arm((98, -24), (68, -72), :flat, -48)) }
  }
}

pub view Noor(stance: Stance, mood: Mood) {
  <g class="noor">
    <path
      class="hair"
      d="M-38 -44c-34 2 -40 -34 -20 -46c-10 -28 18 -46 38 -36c12 -20 48 -16 54 4c28 0 36 32 22 46c12 16 2 34 -16 34Z"
    />
    <path class="shirt" d="M-46 170V22q0 -32 32 -34h28q32 2 32 34V170Z"/>
    <path class="skin" d="M-12 -30V-12q12 16 26 0V-30Z"/>
    <path class="seam" d="M1 0V170M-46 112h92"/>
    <circle class="badge-patch" cx="24" cy="34" r="10"/>
    <ellipse class="skin" cx="2" cy="-60" rx="38" ry="40"/>
    <path
      class="hair"
      d="M-38 -58c-8 -44 30 -56 56 -44c16 4 24 18 22 32c-8 -4 -14 -12 -16 -20c-12 10 -36 6 -46 6c-2 12 -8 20 -16 26Z"
    />
    <Features mood={mood}/>
    <Arms pose={pose_of(stance)}/>
  </g>
}

view Features(mood: Mood) {
  face = face_of(mood)

  <g class="face" data-mood={mood.name}>
    <path class="cheeks" class.flushed={mood is :tender | :delighted} d="M-19 -47h4M28 -47h3"/>
    <path class="line" d="{face.brows}M9 -56q5 7 -1 8"/>
    <path class="eyes" class.shut={face.eyes == smiling_eyes} d={face.eyes}/>
    <path class="line" class.open={face.is_mouth_open} d={face.mouth}/>
    if mood == :tearful {
      <circle class="tear" cx="-17" cy="-55" r="5"/>
      <circle class="tear" cx="30" cy="-55" r="5"/>
      <circle class="tear" cx="58" cy="-52" r="4"/>
    }
  </g>
}
