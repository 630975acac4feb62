// Returns the texts sorted, and without repeats.
pub fn in_order(texts: [Text]) -> List<Text> {
  claim every text in texts { result.has(text) }
  claim every text in result { texts.has(text) }
  claim every at in 1..result.size { result[at - 1] < result[at] }

  var sorted = texts.sorted()
  sorted.dedup()
  sorted
}
