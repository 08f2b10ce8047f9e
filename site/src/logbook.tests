import ./helpers { Said, solution, valve_and_home }

const monday_errand = Errand { repair: :valve, matter: :home, opening: :supper }
const quick_errand = Errand { ..monday_errand, opening: :valve }

fn do_errand(edit logbook: Logbook, errand: Errand, panels: [Said]) {
  logbook.start_over(logbook.walk(:off_script))
  expect logbook.choose(logbook.walk(:off_script), errand)
  for panel, (gesture, meaning) in panels {
    expect logbook.mime(logbook.walk(:off_script), panel, gesture, meaning)
  }

  expect logbook.go(logbook.walk(:off_script), :inside(none))
}

test "the record counts every panel that was mimed, even after the errand was done" {
  var logbook = Logbook()
  do_errand(edit logbook, monday_errand, valve_and_home + [(:thumb, :delicious)])
  expect logbook.record.best(monday_errand) == 7
}

test "a cut that spoils the errand isn't recorded, though its deeds are still done" {
  var logbook = Logbook()
  do_errand(edit logbook, monday_errand, valve_and_home)
  expect logbook.go(logbook.walk(:off_script), :window)
  expect logbook.cut(logbook.walk(:off_script), each(0..6))
  expect logbook.go(logbook.walk(:off_script), :inside(none))
  expect logbook.walk(:off_script).conversation.has_done(:shut_valve)
  expect logbook.record.best(monday_errand) == 6
  expect Logbook.read(json.encode(logbook)) == logbook
}

test "a cut is refused if the panels have moved since they were seen" {
  var logbook = Logbook()
  do_errand(edit logbook, monday_errand, valve_and_home)
  expect logbook.go(logbook.walk(:off_script), :window)
  seen = logbook.walk(:off_script)
  expect logbook.cut(seen, 2) and not logbook.cut(seen, 2)
  expect logbook.walk(:off_script).meant().size == 5
}

test "a script doesn't go in the record, though it gets the same five lines across" {
  var logbook = Logbook()
  for panel, gesture in solution(:drip) {
    expect logbook.mime(logbook.walk(:drip), panel, gesture, none)
  }

  expect logbook.go(logbook.walk(:drip), :inside(none)) and logbook.record.done_count() == 0
}

test "damage to Off Script or to the record loses only the part that's damaged" {
  var logbook = Logbook()
  expect logbook.mime(logbook.walk(:drip), 0, :circle, none)
  do_errand(edit logbook, quick_errand, valve_and_home[1..])
  do_errand(edit logbook, monday_errand, valve_and_home)
  (part, damage, keeps_walk, entries) = each(
    (`"that_valve"`, `"soup"`, false, 2),
    (`"that_valve",`, "", false, 2),
    (`"own_words"`, `"other_words"`, false, 2),
    (`"rewordings":0`, `"rewordings":-1`, false, 2),
    ("},5]", "},0]", true, 1),
    ("},5]", "},13]", true, 1),
    (`"opening":"valve"`, `"opening":"lunch"`, true, 1),
    (`"fewest":`, `"fewest":3,"was":`, true, 0),
    (`"record":`, `"record":null,"was":`, true, 0),
  )
  salvaged = Logbook.read(json.encode(logbook).replace(part, damage)) else panic("nothing was kept")
  expect salvaged.walk(:drip) == logbook.walk(:drip)
  expect salvaged.walk(:off_script)
    == if keeps_walk { logbook.walk(:off_script) } else { Walk(:off_script) }
  expect salvaged.record.done_count() == entries
  expect entries == 0 or salvaged.record.best(monday_errand) == 6
}
