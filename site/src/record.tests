test "the record keeps the fewest panels for each errand, and counts each errand once" {
  errand = Errand { repair: :valve, matter: :home, opening: :supper }
  other = Errand { ..errand, opening: :valve }
  var record = Record()
  record.note(errand, 8)
  record.note(other, 6)
  expect record.best(errand) == 8 and record.done_count() == 2 and record.at_par_count() == 0
  record.note(errand, 6)
  record.note(errand, 7)
  expect record.best(errand) == 6 and record.done_count() == 2 and record.at_par_count() == 1
  expect record.best(Errand { ..errand, matter: :us }) is none
}
