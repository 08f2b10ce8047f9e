import ./helpers { mimed }

test "a correction changes how she reads the later gestures, but not the earlier ones" {
  var conversation = mimed(:valve, [:flutter, :soar, :wrist])
  expect conversation.understood() == [:dripping, :spraying, :minutes_left]
  expect conversation.mime(1, :circle)
  expect conversation.understood() == [:dripping, :going_home, :on_friday]
}

test "a correction leaves her deeds done, and she acts on what she now understands" {
  var conversation = mimed(:valve, [:soar, :wrist, :heart])
  alarm = Done { deed: :pulled_alarm, panel: 2 }
  expect conversation.done == [alarm]
  expect conversation.mime(0, :circle)
  expect conversation.done == [alarm, Done { deed: :inked_calendar, panel: 1 }]
}

test "taking back the very gesture that prompted a deed doesn't undo it" {
  var conversation = mimed(:tomato, [:circle])
  expect conversation.mime(0, :cross)
  expect conversation.has_done(:picked_tomato)
}

test "she does a thing once, however often she's asked" {
  expect mimed(:valve, [:twist, :twist]).done.size == 1
}

test "a panel can't be skipped, repeated as it was, or added after the last" {
  var conversation = mimed(:valve, [:thumb])
  expect not conversation.mime(2, :point) and not conversation.mime(-1, :point)
  expect not conversation.mime(0, :thumb) and conversation.corrections == 0
  var full = mimed(:valve, List.filled(12, Gesture.thumb))
  expect full.is_complete() and not full.mime(12, :point)
}

type Panel = Int where 0 <= it < 14

test "after any corrections, she understands what she would have the first time" (
  opening: Topic,
  first_try: List<Gesture>,
  corrections: List<(Panel, Gesture)>,
) {
  var conversation = mimed(opening, first_try[..min(first_try.size, panel_count)])
  for (panel, gesture) in corrections {
    done_before = copy conversation.done
    _ = conversation.mime(panel, gesture)
    expect conversation.done[..done_before.size] == done_before

    fresh = mimed(opening, conversation.gestures)
    expect conversation.understood() == fresh.understood()
    expect fresh.done.all(done => conversation.has_done(done.deed))
  }
}
