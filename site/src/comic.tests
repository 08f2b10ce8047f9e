import ./helpers { mimed }
import ./stories { Script }

test "a deed stays in the pictures, from its own panel on, when its reason has been corrected" {
  var conversation = mimed(:valve, [:soar, :wrist, :heart, :thumb])
  expect conversation.mime(0, :circle)
  strip = panels(Script.gerald.lines(), conversation)
  both: List<Deed> = [:pulled_alarm, :inked_calendar]
  expect strip.map(panel => panel.cabin) == [[], [:inked_calendar], both, both]
  expect strip[1].prompted == [Prompted { deed: :inked_calendar, is_left_over: false }]
  expect strip[2].prompted == [Prompted { deed: :pulled_alarm, is_left_over: true }]
}

test "a deed keeps its panel when a correction asks for it in an earlier one" {
  var conversation = mimed(:valve, [:point, :twist])
  expect conversation.mime(0, :twist)
  expect panels(Script.gerald.lines(), conversation).map(panel => panel.cabin)
    == [[], [:shut_valve]]
}
