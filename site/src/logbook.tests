import ./helpers { Said, solution, valve_and_home }

const monday_errand = Errand { repair: :valve, matter: :home, opening: :supper }
const quick_errand = Errand { ..monday_errand, opening: :valve }

fn do_errand(edit logbook: Logbook, errand: Errand, panels: [Said]) {
  expect logbook.start_over(logbook.walk(:off_script)) != :out_of_date
  expect logbook.choose_errand(logbook.walk(:off_script), errand) != :out_of_date
  for panel, (gesture, meaning) in panels {
    expect logbook.mime(logbook.walk(:off_script), panel, gesture, meaning) == :changed
  }

  expect logbook.go(logbook.walk(:off_script), :inside(none)) == :changed
}

test "the record counts every panel that was mimed, even after the errand was done" {
  var logbook = Logbook()
  do_errand(edit logbook, monday_errand, valve_and_home + [(:thumb, :delicious)])
  expect logbook.record.best(monday_errand) == 7
}

test "a cut that spoils the errand isn't recorded, though its deeds are still done" {
  var logbook = Logbook()
  do_errand(edit logbook, monday_errand, valve_and_home)
  expect logbook.go(logbook.walk(:off_script), :window) == :changed
  expect logbook.cut(logbook.walk(:off_script), each(0..6)) == :changed
  expect logbook.go(logbook.walk(:off_script), :inside(none)) == :changed
  expect logbook.walk(:off_script).conversation.has_done(:shut_valve)
  expect logbook.record.best(monday_errand) == 6
  expect Logbook.read(json.encode(logbook)) == logbook
}

test "a cut is refused if the panels have moved since they were seen" {
  var logbook = Logbook()
  do_errand(edit logbook, monday_errand, valve_and_home)
  expect logbook.go(logbook.walk(:off_script), :window) == :changed
  seen = logbook.walk(:off_script)
  expect logbook.cut(seen, 2) == :changed and logbook.cut(seen, 2) == :out_of_date
  expect logbook.walk(:off_script).meant().size == 5
}

type Move = mime | cut | go | choose | start_over

fn make(edit logbook: Logbook, seen: Walk, move: Move) -> Effect {
  match move {
    :mime => logbook.mime(seen, 1, :flutter, Meaning.static)
    :cut => logbook.cut(seen, 1)
    :go => logbook.go(seen, :hatch)
    :choose => logbook.choose_errand(seen, quick_errand)
    :start_over => logbook.start_over(seen)
  }
}

test "every move says whether it changed its walk, left it as it was, or was out of date" {
  move = each(Move.all)
  var logbook = Logbook()
  for panel, (gesture, meaning) in valve_and_home[..if move == :choose { 0 } else { 2 }] {
    expect logbook.mime(logbook.walk(:off_script), panel, gesture, meaning) == :changed
  }

  seen = copy logbook.walk(:off_script)
  expect make(edit logbook, seen, move) == :changed
  after = copy logbook
  expect make(edit logbook, seen, move) == :out_of_date and logbook == after
  expect make(edit logbook, after.walk(:off_script), move) == :unchanged and logbook == after
}

test "a script doesn't go in the record, though it gets the same five lines across" {
  var logbook = Logbook()
  for panel, gesture in solution(:drip) {
    expect logbook.mime(logbook.walk(:drip), panel, gesture, none) == :changed
  }

  expect logbook.go(logbook.walk(:drip), :inside(none)) == :changed
    and logbook.record.done_count() == 0
}

test "damage to Off Script or to the record loses only the part that's damaged" {
  var logbook = Logbook()
  expect logbook.mime(logbook.walk(:drip), 0, :circle, none) == :changed
  do_errand(edit logbook, quick_errand, valve_and_home[1..])
  do_errand(edit logbook, monday_errand, valve_and_home)
  (part, damage, keeps_walk, entries) = each(
    (`"that_valve"`, `"soup"`, false, 2),
    (`"that_valve",`, "", false, 2),
    (`"own_words"`, `"other_words"`, false, 2),
    (`"rewordings":0`, `"rewordings":-1`, false, 2),
    ("},5]", "},0]", true, 1),
    ("},5]", "},13]", true, 1),
    (`"opening":"valve"`, `"opening":"lunch"`, true, 1),
    (`"fewest":`, `"fewest":3,"was":`, true, 0),
    (`"record":`, `"record":null,"was":`, true, 0),
  )
  salvaged = Logbook.read(json.encode(logbook).replace(part, damage)) else panic("nothing was kept")
  expect salvaged.walk(:drip) == logbook.walk(:drip)
  expect salvaged.walk(:off_script)
    == if keeps_walk { logbook.walk(:off_script) } else { Walk(:off_script) }
  expect salvaged.record.done_count() == entries
  expect entries == 0 or salvaged.record.best(monday_errand) == 6
}
