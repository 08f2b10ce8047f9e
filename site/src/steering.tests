test "a run can pass through other topics, and take the lines in any order" {
  expect shortest_run(:valve, [:going_home]) == some([:circle])
  expect shortest_run(:supper, [:loose_bulb]) == some([:point, :cradle, :twist])
  expect shortest_run(:valve, [:on_friday, :dripping]) == some([:flutter, :circle, :wrist])
}

test "no lines take no gestures, and too many can't be done" {
  expect shortest_run(:supper, []) == some([])
  expect shortest_run(:child, [
    :fit_fuse, :dripping, :turn_it, :lamp_out, :loose_bulb, :godmother, :terrified, :all_along,
    :marry_me,
  ]) is none
}

test "any line can be reached from any topic" {
  topic = each(Topic.all)
  for line in Meaning.all {
    run = shortest_run(topic, [line]) else panic("there's no way to {line.name}")
    expect noor.understand(topic, run).last() == line
  }
}
