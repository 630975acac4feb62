import ./rules { Rule }

fn sample() -> Vocabulary {
  tags: List<Text> = ["A", "B", "A/B", "Y/N", "A/N", "Dark!A", "Dark Couple"]
  rules: List<Rule> = [
    :pairing("A/B", :romantic, ["A", "B"]),
    :pairing("Dark Couple", :romantic, ["Dark!A", "B"]),
    :qualifier("#", :before, :label),
    :qualifier("Dark!", :before, :variant),
    :qualifier("No", :before, :denial),
    :qualifier("(mentioned)", :after, :mention),
  ]

  Vocabulary.compile(tags.map(tag => Rule.tag(tag)) + rules)
}

fn said(wording: Str) -> List<(Text, Stance)> {
  drafts = drafts_in(sample(), wording)
  (drafts.typed + drafts.rewordings)
    .filter(draft => draft.stance is not :literal)
    .map(draft => (draft.text, draft.stance))
}

expect said(each("", "A", "A/OC", "Dark!A")) == []
expect said("Dark!A/OC") == [("A/OC", :guessed)]
expect said("#OC & #OC") == [("OC", :stated), ("OC & OC", :stated)]
expect said("#OC & /") == [("/", :guessed), ("OC", :stated), ("OC & /", :stated)]

test "a denial covers a declared couple, and leaves the rest of the list in doubt" {
  expect said("Y/N & No B/A & OC") == [
    ("A", :denied),
    ("B", :denied),
    ("B/A", :denied),
    ("OC", :guessed),
    ("Y/N", :stated),
    ("Y/N & B/A & OC", :guessed),
  ]
}

test "a pairing is quoted as it was typed, and named without any qualifiers" {
  expect drafts_in(sample(), " #OC / Dark!B").typed.first_where(draft => draft.joined is not none)
    == Draft {
      text: "OC / B",
      stance: :stated,
      joined: Joined { bond: :romantic, names: ["OC", "B"] },
      quote: Quote { outer: " #OC / Dark!B", inner: "OC / Dark!B" },
    }
}

expect said(each("Y/#N", "B/Y/Dark!N", "No B/Y/#N")).has(("y/n", :guessed))
expect not said("No Y/#N").has(("y/n", :guessed))

// A pairing's name isn't guessed at in that way, even if it begins as another known name does.
expect not said("#A/B/OC").has(("a/b", :guessed))

expect said("Dark!A/B") == [("A/B", :stated), ("Dark!A", :stated), ("Dark!A/B", :guessed)]
