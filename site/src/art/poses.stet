// Where the arms go for each gesture. A figure's origin is between its shoulders, and its leading
// arm is the one on the side of the glass, toward positive x.
import ../gestures { Gesture }

// A hand is drawn from the wrist with its fingers up, as thick strokes. The creases are thin lines.
pub table Hand | outline: Str                                         | creases: Str {
  fist         | "M-10 -4V-26H10V-4Z"                                 | "M-6 -29v8M1 -29v8M8 -29v8"
  flat         | "M-10 -4V-42L-3 -48L4 -46L10 -40V-4ZM-10 -8L-22 -23" | "M-6 -47v18M1 -50v21M8 -45v16"
  open         | "M-10 -4V-22H10V-4ZM-10 -22L-17 -43M-3 -22L-5 -50M4 -22L7 -49M10 -22L19 -40M-10 -8L-27 -19" | ""
  finger       | "M-10 -4V-25H10V-4ZM-9 -24V-52"                      | "M-3 -28v8M3 -28v8M9 -28v8"
  thumb        | "M-10 -4V-27H11V-4ZM-10 -8L-33 -11L-32 -14L-10 -17"  | "M-6 -30v11M1 -30v11M8 -30v11"
  pinch        | "M-10 -4V-22H10V-4ZM-6 -22L-12 -42L-33 -41M-10 -8L-22 -14L-34 -23" | "M2 -25v8M8 -25v8"
  grip         | "M-10 -4V-18H10V-4ZM-10 -12L-23 -26L-19 -40M-4 -20L-7 -38M4 -20L7 -38M10 -12L23 -26L19 -40" | ""
}

// How an arm moves while its gesture is on the stage. Each is a class in figure.css.
pub type Motion = still | jab | orbit | turn | wiggle | sweep | rock

// The angle is the hand's, in degrees clockwise from fingers up. Flipping it moves the thumb
// across.
pub data Arm {
  elbow: (Int, Int),
  wrist: (Int, Int),
  hand: Hand,
  angle: Int,
  motion: Motion = :still,
  is_flipped: Bool = false,
}

// The marks are the comic's motion lines, as an SVG path.
pub data Pose { leading: Arm = resting, trailing: Arm = mirrored(resting), marks: Text = "" }

const resting = Arm { elbow: (78, 52), wrist: (84, 96), hand: :fist, angle: 175, is_flipped: true }

pub fn arm(
  elbow: (Int, Int),
  wrist: (Int, Int),
  hand: Hand,
  angle: Int,
  motion: Motion = :still,
) -> Arm {
  Arm { elbow, wrist, hand, angle, motion }
}

pub fn mirrored(of: Arm) -> Arm {
  Arm {
    ..of,
    elbow: (-of.elbow.0, of.elbow.1),
    wrist: (-of.wrist.0, of.wrist.1),
    angle: -of.angle,
    is_flipped: not of.is_flipped,
  }
}

// Both arms do the same thing.
pub fn symmetric(leading: Arm, marks: Str = "") -> Pose {
  Pose { leading, trailing: mirrored(leading), marks }
}

pub fn pose_of(gesture: Gesture) -> Pose {
  match gesture {
    :point => Pose {
      leading: arm((86, 24), (124, 4), :finger, 72, motion: :jab),
      marks: "M182 -24l22 -7M176 -42l13 -15M186 -5l19 5",
    }
    :circle => Pose {
      leading: arm((90, 38), (116, -2), :finger, 28, motion: :orbit),
      marks: "M104 -42a46 46 0 1 1 58 18m14 6l-14 -6l7 -14",
    }
    :twist => Pose {
      leading: arm((88, 46), (122, 10), :grip, 42, motion: :turn),
      marks: "M116 -48a48 48 0 0 1 66 12m2 -15l-2 15l-15 -2M190 -8a48 48 0 0 1 -36 42m12 9l-12 -9l8 -13",
    }
    :pinch => Pose {
      leading: Arm { ..arm((88, 44), (104, -6), :pinch, 0, motion: :jab), is_flipped: true },
      marks: "M162 -78v24m-8 -8l8 8l8 -8M162 2v-24m-8 8l8 -8l8 8",
    }
    :flutter => symmetric(
      arm((86, 42), (98, -8), :open, 8, motion: :wiggle),
      marks: "M92 -72q-7 -8 0 -16t0 -16M112 -72q-7 -8 0 -16t0 -16M132 -60q-7 -8 0 -16t0 -16"
        + "M-92 -72q7 -8 0 -16t0 -16M-112 -72q7 -8 0 -16t0 -16",
    )
    :wrist => Pose {
      leading: arm((104, 22), (62, 18), :finger, -128, motion: :jab),
      trailing: arm((-56, 72), (30, 76), :fist, 88),
      marks: "M120 -52a24 24 0 1 1 0.1 0M120 -90v14l10 6",
    }
    :cross => symmetric(
      arm((62, 78), (-30, 16), :flat, -56, motion: :jab),
      marks: "M108 -62l40 40M148 -62l-40 40",
    )
    :soar => Pose {
      leading: arm((92, -2), (124, -44), :flat, 52, motion: :sweep),
      marks: "M104 52q52 -16 78 -92M128 58q42 -18 62 -66M176 -88l20 -18m-16 0h16v16",
    }
    :cradle => Pose {
      leading: arm((74, 50), (14, 74), :flat, -84, motion: :rock),
      trailing: Arm { ..arm((-70, 62), (6, 98), :flat, 72, motion: :rock), is_flipped: true },
      marks: "M108 44q8 30 -12 54M126 46q8 34 -14 62M-102 54q-4 28 14 48",
    }
    :heart => Pose {
      trailing: arm((-62, 72), (-4, 58), :flat, 52, motion: :jab),
      marks: "M122 -16c-44 -30 -18 -62 0 -38c18 -24 44 8 0 38Z",
    }
    :palm => Pose {
      leading: arm((104, 38), (146, 2), :open, 14),
      marks: "M132 -66l-6 -14M158 -70v-16M184 -64l8 -14",
    }
    :thumb => Pose {
      leading: arm((80, 52), (116, 24), :thumb, 84, motion: :jab),
      marks: "M124 -26v-20M104 -22l-10 -14M144 -22l12 -14",
    }
  }
}
