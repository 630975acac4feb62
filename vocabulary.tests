fn problems_of(rules: [Rule]) -> List<Problem> {
  _ = Vocabulary.compile(rules) catch bad { return bad.problems }
  []
}

test "a synonym can come before its tag, and name it in any case" {
  vocabulary = Vocabulary.compile([:synonym("MCD", "death"), :tag("Death")])
  expect vocabulary.sense_of("mcd") == :synonym("Death")
  expect vocabulary.sense_of("DEATH") == :standard("Death")
  expect vocabulary.sense_of("taxes") == :unknown
}

test "saying the same thing twice is no problem" {
  synonym = Rule.synonym("MCD", "Death")
  expect problems_of([:tag("Death"), :tag("Death"), synonym, synonym]) == []
  expect problems_of([:tag("Death"), :synonym("death", "Death")]) == []
}

test "every problem is reported, with its rule" {
  expect problems_of([
    :tag("Angst"),
    :tag("Fluff"),
    :tag("ANGST"),
    :tag(" "),
    :synonym("feels", "Angst"),
    :synonym("Feels", "Fluff"),
    :synonym("Fluff", "Angst"),
    :synonym("all the feels", "feels"),
    :synonym("", "Angst"),
  ])
    == [
      :clash(2, "ANGST"),
      :blank(3),
      :clash(5, "Feels"),
      :clash(6, "Fluff"),
      :not_standard(7, "feels"),
      :blank(8),
    ]
}
