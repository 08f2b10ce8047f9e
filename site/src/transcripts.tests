import ./helpers { mimed, obvious_monday, solution }
import ./stories { Script }

test "the obvious Monday parts at the sixth panel, and meets again at the tenth" {
  both = Transcripts(Script.drip.lines(), mimed(:supper, obvious_monday))
  expect both.parting() == 5
  expect both.yours[5..9].map(line => line.meaning) == [:going_home, :on_friday, :for_good, :sorry]
  expect both.hers[5..9].map(line => line.meaning)
    == [:spraying, :minutes_left, :unstoppable, :in_my_suit]
  expect both.agree_at(9)
  expect both.tally() == Tally { understood: 8, total: 12 }
  expect both.tally(topic: :home) == Tally { understood: 2, total: 6 }
}

test "versions that agree never part, and nor do empty ones" {
  script = each(Script.all)
  expect Transcripts(script.lines(), mimed(script.opening, solution(script))).parting() is none
  expect Transcripts(script.lines(), mimed(script.opening, [])).parting() is none
}

test "a wrong meaning under the right topic is a parting too" {
  expect Transcripts(Script.drip.lines(), mimed(:supper, [:point, :pinch])).parting() == 1
}

test "what you meant makes no difference to her side" (gestures: [Gesture; 12], opening: Topic) {
  conversation = mimed(opening, gestures)
  monday = Transcripts(Script.drip.lines(), conversation)
  thursday = Transcripts(Script.dead_air.lines(), conversation)
  expect monday.hers == thursday.hers and monday.yours != thursday.yours
}
