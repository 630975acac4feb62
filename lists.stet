// Returns the texts sorted, and without repeats.
pub fn in_order(texts: [Text]) -> List<Text> {
  claim every text in texts { result.has(text) }
  claim every text in result { texts.has(text) }
  claim every at in 1..result.size { result[at - 1] < result[at] }

  var sorted = texts.sorted()
  sorted.dedup()
  sorted
}

// Only drops an item that's equal to the one before it.
pub fn without_repeats<T: Equal + Copy>(take items: List<T>) -> List<T> {
  var kept = items
  kept.dedup()
  kept
}
