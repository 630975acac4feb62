fn sample() -> Pairings {
  var pairings = Pairings.new()
  expect pairings.add("A/B", :romantic, ["A", "B"])
  expect pairings.add("A & B", :platonic, ["A", "B"])
  expect pairings.add("A/C", :romantic, ["C", "A"])
  expect pairings.add("A/B/C", :romantic, ["A", "B", "C"])
  expect pairings.add("A/A", :romantic, ["A", "A"])
  pairings
}

expect sample().matching(:romantic, [["B"], ["A"]]) == ["A/B"]
expect sample().matching(:platonic, [["B"], ["A"]]) == ["A & B"]
expect sample().matching(:romantic, [["C"], ["B"], ["A"]]) == ["A/B/C"]
expect sample().matching(:romantic, [["A"], ["A"]]) == ["A/A"]
expect sample().matching(:romantic, [["B"], ["C"]]) == []

// A place that's ambiguous matches with any of its meanings, and one that's unknown with none.
expect sample().matching(:romantic, [["A"], ["B", "C"]]) == ["A/B", "A/C"]
expect sample().matching(:romantic, [["A"], ["B"], []]) == []
