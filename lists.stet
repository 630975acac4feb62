// Returns the texts sorted, and without repeats.
pub fn in_order(texts: [Text]) -> List<Text> {
  var sorted = texts.sorted()
  sorted.dedup()
  sorted
}
