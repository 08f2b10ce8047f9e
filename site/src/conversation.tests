import ./helpers { mimed }

test "a correction changes how she reads the later gestures, but not the earlier ones" {
  var conversation = mimed(:valve, [:flutter, :soar, :wrist])
  expect conversation.understood() == [:dripping, :spraying, :minutes_left]
  expect conversation.mime(1, :circle)
  expect conversation.understood() == [:dripping, :going_home, :on_friday]
}

test "a correction leaves her deeds done, and she acts on what she now understands" {
  var conversation = mimed(:valve, [:soar, :wrist, :heart])
  alarm = Done { deed: :pulled_alarm, panel: 2 }
  expect conversation.done == [alarm]
  expect conversation.mime(0, :circle)
  expect conversation.done == [alarm, Done { deed: :inked_calendar, panel: 1 }]
}

test "taking back the very gesture that prompted a deed doesn't undo it" {
  var conversation = mimed(:tomato, [:circle])
  expect conversation.mime(0, :cross)
  expect conversation.has_done(:picked_tomato)
}

test "she does a thing once, however often she's asked" {
  expect mimed(:valve, [:twist, :twist]).done.size == 1
}

test "a panel can't be skipped, repeated as it was, or added after the last" {
  var conversation = mimed(:valve, [:thumb])
  expect not conversation.mime(2, :point) and not conversation.mime(-1, :point)
  expect not conversation.mime(0, :thumb) and conversation.corrections == 0
  var full = mimed(:valve, List.filled(12, Gesture.thumb))
  expect full.is_complete() and not full.mime(12, :point)
}

type Panel = Int where 0 <= it < 14

test "after any corrections, she understands what she would have the first time" (
  opening: Topic,
  first_try: List<Gesture>,
  corrections: List<(Panel, Gesture)>,
) {
  var conversation = mimed(opening, first_try[..min(first_try.size, panel_count)])
  for (panel, gesture) in corrections {
    done_before = copy conversation.done
    _ = conversation.mime(panel, gesture)
    expect conversation.done[..done_before.size] == done_before

    fresh = mimed(opening, conversation.gestures)
    expect conversation.understood() == fresh.understood()
    expect fresh.done.all(done => conversation.has_done(done.deed))
  }
}

test "after a cut she reads the later gestures afresh, and acts on them" {
  var conversation = mimed(:valve, [:circle, :twist])
  expect conversation.understood() == [:going_home, :door_key] and conversation.done.is_empty()
  conversation.cut(0)
  expect conversation.understood() == [:turn_it] and conversation.corrections == 1
  expect conversation.done == [Done { deed: :shut_valve, panel: 0 }]
  expect not conversation.can_cut(0)
}

test "whichever panel is cut, her deeds stay done, each in a panel that remains" {
  (cut, valve_panel, alarm_panel) = each((0, 0, 2), (1, 1, 2), (2, 1, 2), (3, 1, 2))
  var conversation = mimed(:valve, [:flutter, :twist, :soar, :heart])
  conversation.cut(cut)
  expect conversation.done == [
    Done { deed: :shut_valve, panel: valve_panel },
    Done { deed: :pulled_alarm, panel: alarm_panel },
  ]
}

test "after any cuts, it's as if those panels had never been mimed, but for her deeds" (
  opening: Topic,
  first_try: List<Gesture>,
  cuts: List<Panel>,
) {
  var remaining: List<Gesture> = first_try[..min(first_try.size, panel_count)]
  var conversation = mimed(opening, remaining)
  for panel in cuts {
    if not conversation.can_cut(panel) { continue }
    done_before = conversation.deeds()
    conversation.cut(panel)
    remaining = remaining[..panel] + remaining[panel + 1..]

    fresh = mimed(opening, remaining)
    expect conversation.gestures == remaining and conversation.understood() == fresh.understood()
    expect conversation.deeds()
      == done_before + fresh.deeds().filter(deed => not done_before.has(deed))
  }
}
