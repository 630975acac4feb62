fn problems_of(rules: [Rule]) -> List<Problem> {
  _ = Vocabulary.compile(rules) catch bad { return bad.problems }
  []
}

test "a synonym can come before its tag, and name it in any case" {
  vocabulary = Vocabulary.compile([:synonym("MCD", "death"), :tag("Death")])
  expect vocabulary.sense_of("mcd") == :synonym("Death")
  expect vocabulary.sense_of("death") == :standard("Death")
  expect vocabulary.sense_of("taxes") == :unknown
}

test "saying the same thing twice is no problem" {
  synonym = Rule.synonym("MCD", "Death")
  expect problems_of([:tag("Death"), :tag("Death"), synonym, synonym]) == []
  expect problems_of([:tag("Death"), :synonym("death", "Death")]) == []
}

test "every problem is reported, with its rule" {
  expect problems_of([
    :tag("Angst"),
    :tag("Fluff"),
    :tag("ANGST"),
    :tag(" "),
    :synonym("feels", "Angst"),
    :synonym("Feels", "Fluff"),
    :synonym("Fluff", "Angst"),
    :synonym("all the feels", "feels"),
    :synonym("", "Angst"),
  ])
    == [
      :clash(2, "ANGST"),
      :blank(3),
      :clash(5, "Feels"),
      :clash(6, "Fluff"),
      :not_standard(7, "feels"),
      :blank(8),
    ]
}

test "both ends of a broader rule have to be standard tags" {
  expect problems_of([:tag("Angst"), :broader("Angst", "Mood"), :broader("Woe", "Angst")])
    == [:not_standard(1, "Mood"), :not_standard(2, "Woe")]
}

test "a cycle is refused, and names just its own tags" {
  tags: List<Rule> = [:tag("A"), :tag("B"), :tag("C"), :tag("D"), :tag("E")]
  line: List<Rule> = [
    :broader("D", "C"),
    :broader("C", "B"),
    :broader("B", "A"),
    :broader("A", "E"),
  ]
  expect problems_of(tags + line) == []
  expect problems_of(tags + line + [:broader("A", "C")]) == [:cycle(["A", "B", "C"])]
}

test "a refusal reads as one line for each problem" {
  bad = BadRules {
    problems: [
      :blank(0),
      :not_standard(1, "Woe"),
      :clash(2, "Feels"),
      :cycle(["A", "B"]),
      :too_few_members(3),
      :repeated_member(4, "OC"),
    ],
  }

  expect "{bad}".lines() == [
    "rule 0 has a blank name",
    `rule 1: "Woe" isn't a standard tag`,
    `rule 2: another rule says something else about "Feels"`,
    "these tags imply each other: A, B",
    "rule 3: a pairing needs at least two members",
    `rule 4: a pairing of three or more can't repeat "OC", who may be one person or two`,
  ]
}

test "an ambiguous name can't also be a standard tag or a synonym" {
  rules: List<Rule> = [:tag("Batman"), :tag("Dick"), :meaning("Robin", "Batman", "Dick")]
  expect problems_of(rules) == []
  expect problems_of(rules + [:tag("robin")]) == [:clash(2, "Robin")]
  expect problems_of(rules + [:synonym("robin", "Dick")]) == [:clash(3, "robin")]
  expect problems_of(rules + [:meaning("Robin", "Sherwood", "Dick")])
    == [:not_standard(3, "Sherwood")]
}

test "a pairing has one list of members, and they have one pairing of each kind" {
  rules: List<Rule> = [
    :tag("A"),
    :tag("B"),
    :tag("C"),
    :tag("AB"),
    :tag("Other"),
    :pairing("AB", :romantic, ["A", "B"]),
  ]
  expect problems_of(rules + [:pairing("AB", :romantic, ["b", "a"])]) == []
  expect problems_of(rules + [:pairing("Other", :platonic, ["A", "B"])]) == []
  expect problems_of(rules + [:pairing("Other", :romantic, ["B", "A"])]) == [:clash(6, "Other")]
  expect problems_of(rules + [:pairing("AB", :romantic, ["A", "C"])]) == [:clash(6, "AB")]
  expect problems_of(rules + [:pairing("Other", :romantic, ["A"])]) == [:too_few_members(6)]
  expect problems_of(rules + [:pairing("Other", :romantic, ["A", "Z"])]) == [:not_standard(6, "Z")]
  expect problems_of(rules + [:pairing(each("AB", "Other"), :romantic, ["b", "A", "B"])])
    == [:repeated_member(6, "B")]
  expect problems_of(rules + [:broader("A", "AB")]) == [:cycle(["A", "AB"])]
}

test "a qualifier isn't blank, and has one kind on each side" {
  no = Rule.qualifier("No", :before, :denial)
  expect problems_of([no, :qualifier("NO", :before, :label)]) == [:clash(1, "NO")]
  expect problems_of([no, :qualifier(" ", :before, :label)]) == [:blank(1)]
  expect problems_of([no, :qualifier("NO", :before, :denial)]) == []
  expect problems_of([no, :qualifier("NO", :after, :label)]) == []
  expect problems_of([no, :tag("No")]) == []
}
