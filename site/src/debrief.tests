import ./helpers { mimed, obvious_monday, solution }

fn monday(gestures: [Gesture]) -> Transcripts {
  Transcripts(Script.drip.lines(), mimed(:supper, gestures))
}

// Monday's solution, with one gesture changed.
fn monday_but(panel: Int, gesture: Gesture) -> Transcripts {
  var gestures = solution(:drip)
  gestures[panel] = gesture
  monday(gestures)
}

test "the outcome goes by the personal matter alone" {
  expect scripted_outcome(:home, monday(solution(:drip))) == :wholly
  expect scripted_outcome(:home, monday_but(2, :wrist)) == :wholly
  expect scripted_outcome(:home, monday_but(8, :thumb)) == :partly
  expect scripted_outcome(:home, monday(obvious_monday)) == :missed
}

test "a guess can be right, early, late, or about a parting that never came" {
  expect verdict(5, 5) == "You found the very moment."
  expect verdict(4, 5) == "You guessed panel 5, but she was still with you then."
  expect verdict(6, 5)
    == "You guessed panel 7, but it had already happened, quietly, 1 panel earlier."
  expect verdict(none, 0) == "You thought that she had followed every word. So did she."
  expect verdict(0, none) == "You suspected panel 1, but she was with you all the way."
  expect verdict(none, none) == "You said that you never parted, and you were right."
}

test "a misreading is explained by the topic that she kept, or the one that she left" {
  expect explanation(5, :supper, monday(obvious_monday))
    == "She was thinking about the valve, where Soar means “spraying away”."
  expect explanation(0, :supper, monday_but(0, :soar))
    == "She was thinking about supper, where Soar means nothing. So she took it for “an astronaut like you”, and a change of subject."
}

test "there's always a remedy for the parting, and following them ends in agreement" (
  script: Script,
  gestures: [Gesture; 12],
) {
  var conversation = mimed(script.opening, gestures), mended = -1
  while Transcripts(script.lines(), conversation).parting() is some(panel) {
    expect panel > mended
    remedy = remedies(panel, script.opening, Transcripts(script.lines(), conversation))[0]
    expect conversation.mime(panel, remedy)
    mended = panel
  }

  expect conversation.has_done(script.repair.deed)
}

test "a line counts once, and only if she understood it in a panel where you meant it" {
  // She understands "flying home" in the first panel, and you mean it in the last.
  apart = Transcripts([:soup, :tend_gerald, :going_home], mimed(:valve, [:circle, :flutter, :soar]))
  expect off_script_tally(:home, apart).understood == 0
    and off_script_outcome(:home, apart) == :partly

  twice = Transcripts([:on_friday, :on_friday, :sorry], mimed(:home, [:wrist, :wrist, :heart]))
  expect off_script_tally(:home, twice) == Tally { understood: 1, total: 3 }
  expect off_script_outcome(:home, twice) == :untold

  parted = Transcripts([:on_friday, :on_friday, :love_you], mimed(:home, [:wrist, :wrist, :heart]))
  expect off_script_outcome(:home, parted) == :missed
}

test "what would have worked is each single gesture, or else a shortest run" {
  (opening, line, advice) = each(
    (Topic.home, Meaning.going_home, "Circle or Soar."),
    (Topic.valve, Meaning.on_friday, "Circle and then Tap wrist."),
    (Topic.supper, Meaning.loose_bulb, "Point, Cradle and then Twist."),
  )
  expect what_would_have_worked(0, opening, Transcripts([line], mimed(opening, [:thumb]))) == advice
}
