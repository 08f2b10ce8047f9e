import ./gestures { Gesture }
import ./helpers { solution }
import ./noor

test "every story can be understood word for word" {
  script = each(Script.all)
  expect noor.understand(script.opening, solution(script))
    == script.beats().map(beat => beat.meaning)
}

test "every story has at least three lines where a fair gesture is misread" {
  script = each(Script.all)
  var topic = script.opening, traps = 0
  for beat in script.beats() {
    fair = Gesture.all.filter(gesture => noor.can_mean(gesture, beat.meaning))
    if fair.any(gesture => noor.reading(gesture, topic) != beat.meaning) { traps += 1 }
    topic = beat.meaning.topic
  }

  expect traps >= 3
}

test "every story asks for its repair, and raises its personal matter" {
  script = each(Script.all)
  expect script.beats().any(beat => beat.meaning == script.repair.deed.cause)
  expect script.beats().count(beat => beat.meaning.topic == script.matter.topic) >= 6
}
