// Returns the texts sorted, and without repeats.
pub fn in_order(texts: [Text]) -> List<Text> {
  claim every text in texts { result.has(text) }
  claim every text in result { texts.has(text) }
  claim every at in 1..result.size { result[at - 1] < result[at] }

  var sorted = texts.sorted()
  sorted.dedup()
  sorted
}

pub spec fn are_different(texts: [Text]) -> Bool {
  every later in 0..texts.size {
    every earlier in 0..later { texts[earlier] != texts[later] }
  }
}

// Returns the first text that's the same as an earlier one.
pub fn first_repeat(texts: [Text]) -> Text? {
  claim if result is none { are_different(texts) }

  var seen = Set<Text>()
  for text in texts {
    if seen.has(text) { return text }
    seen.add(text)
  }

  none
}
