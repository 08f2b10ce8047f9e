// Joins two or more items as a sentence would, as in "a, b and c".
pub fn in_series(items: [Text], last_link: Str) -> Text {
  require items.size >= 2

  last = items.size - 1
  "{items[..last].join(", ")} {last_link} {items[last]}"
}

expect in_series(["a", "b"], "and") == "a and b"
expect in_series(["a", "b", "c"], "and then") == "a, b and then c"
