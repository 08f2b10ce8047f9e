// The dozen things that can be done with two arms in a pressure suit.

pub table Gesture | label: Str      | motion: Str {
  point           | "Point"         | "You point through the glass."
  circle          | "Circle"        | "You draw a circle in the dark."
  twist           | "Twist"         | "You twist an invisible something."
  pinch           | "Pinch"         | "You hold a finger and thumb almost together."
  flutter         | "Flutter"       | "You flutter your fingers."
  wrist           | "Tap wrist"     | "You tap your wrist."
  cross           | "Cross arms"    | "You cross your arms in an X."
  soar            | "Soar"          | "You send a flat hand soaring away."
  cradle          | "Cradle"        | "You rock something in your arms."
  heart           | "Hand on heart" | "You put a hand on your heart."
  palm            | "Palm on glass" | "You press your palm to the glass."
  thumb           | "Thumbs up"     | "You give a thumbs up."
}
