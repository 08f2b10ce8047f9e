import ./gestures { Gesture }
import ./helpers { solution }
import ./noor

test "every story can be understood word for word" {
  story = each(Story.all)
  expect noor.understand(story.opening, solution(story)) == story.beats().map(beat => beat.meaning)
}

test "every story has at least three lines where a fair gesture is misread" {
  story = each(Story.all)
  var topic = story.opening, traps = 0
  for beat in story.beats() {
    fair = Gesture.all.filter(gesture => noor.can_mean(gesture, beat.meaning))
    if fair.any(gesture => noor.reading(gesture, topic) != beat.meaning) { traps += 1 }
    topic = beat.meaning.topic
  }

  expect traps >= 3
}

test "every story asks for its repair, and raises its personal matter" {
  story = each(Story.all)
  expect story.beats().any(beat => beat.meaning == story.repair.cause)
  expect story.beats().count(beat => beat.meaning.topic == story.matter) >= 6
}
