test "a tag that can be reached two ways gets the shorter chain" {
  vocabulary = Vocabulary.compile([
    :tag("A"),
    :tag("B"),
    :tag("C"),
    :tag("D"),
    :tag("Narrower"),
    :broader("A", "B"),
    :broader("B", "C"),
    :broader("C", "D"),
    :broader("A", "C"),
    :broader("Narrower", "A"),
  ])

  var chains = Chains()
  follow(vocabulary, [Implied { tag: "A", chain: [] }], edit chains)
  expect chains.keys() == ["A", "B", "C", "D"]
  expect chains["D"]
    == [Step { from: "A", link: :broader, to: "C" }, Step { from: "C", link: :broader, to: "D" }]
}
