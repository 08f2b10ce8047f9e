test "no two meanings look alike, so a misreading always leaves a clue" {
  expect Set.of(Meaning.all.map(meaning => reply_to(meaning).seen)).size == Meaning.all.size
}
