fn sample() -> Pairings {
  var pairings = Pairings.new()
  expect pairings.add("A/B", :romantic, ["A", "B"])
  expect pairings.add("A & B", :platonic, ["A", "B"])
  expect pairings.add("A/C", :romantic, ["C", "A"])
  expect pairings.add("A/B/C", :romantic, ["A", "B", "C"])
  expect pairings.add("A/A", :romantic, ["A", "A"])
  pairings
}

fn matching(bond: Bond, places: [List<Text>]) -> List<Text> {
  sample().matching(bond, places.map(place => Set.of(place)))
}

expect matching(:romantic, [["B"], ["A"]]) == ["A/B"]
expect matching(:platonic, [["B"], ["A"]]) == ["A & B"]
expect matching(:romantic, [["C"], ["B"], ["A"]]) == ["A/B/C"]
expect matching(:romantic, [["A"], ["A"]]) == ["A/A"]
expect matching(:romantic, [["B"], ["C"]]) == []

// A place that's ambiguous matches with any of its meanings, and one that's unknown with none.
expect matching(:romantic, [["A"], ["B", "C"]]) == ["A/B", "A/C"]
expect matching(:romantic, [["A"], ["B"], []]) == []

// One place can't stand for two members at once.
expect matching(:romantic, [["A"], ["A"], ["B", "C"]]) == ["A/B", "A/C"]
expect matching(:romantic, [["A"], ["B", "C"], ["B", "C"]]) == ["A/B", "A/B/C", "A/C"]
