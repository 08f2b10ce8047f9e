import ./noor

test Errand.par {
  Errand { repair: :valve, matter: :home, opening: :supper } => 6
  Errand { repair: :lamp, matter: :child, opening: :supper } => 7
  Errand { repair: :radio, matter: :us, opening: :radio }    => 5
  Errand { repair: :valve, matter: :us, opening: :home }     => 10
}

test "the 63 errands have pars from 5 to 10" {
  expect Set.of(all).size == 63 and all.size == 63
  expect [5, 6, 7, 8, 9, 10].map(par => all.count(errand => errand.par() == par))
    == [10, 11, 18, 14, 7, 3]
}

test "each errand's route gets all five lines across, and the repair done" {
  errand = each(all)
  understood = noor.understand(errand.opening, errand.route())
  expect Set.of(errand.lines()).size == 5 and errand.lines().all(line => understood.has(line))
  expect understood.has(errand.repair.deed.cause)
}
