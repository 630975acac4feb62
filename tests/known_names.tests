// The owner's cases of known names that have a qualifier's words, and others on the same rules.

import ../rules { BadRules, Rule }
import ../storytags { exclude, exclude_allowing_mentions, resolve }
import ../vocabulary { Vocabulary }

fn archive(more: [Rule] = []) -> Vocabulary {
  tags: List<Text> = [
    "Rape/Non-Con",
    "Sexual Violence",
    "Hurt/No Comfort",
    "Past Abuse/Trauma",
    "Death",
    "Suicide",
    "Implied Character Death",
    "Referenced Suicide",
    "Angst",
    "Harry Potter",
    "Draco Malfoy",
    "Ron Weasley",
    "Dark!Harry",
    "Drarry",
    "Steve",
    "OC",
    "Threesome",
    "Steve/OC/OC",
  ]

  rules: List<Rule> = [
    :synonym("Noncon", "Rape/Non-Con"),
    :synonym("Harry", "Harry Potter"),
    :synonym("Draco", "Draco Malfoy"),
    :synonym("Ron", "Ron Weasley"),
    :broader("Rape/Non-Con", "Sexual Violence"),
    :broader("Suicide", "Death"),
    :broader("Implied Character Death", "Death"),
    :broader("Dark!Harry", "Harry Potter"),
    :broader("Steve/OC/OC", "Steve"),
    :broader("Steve/OC/OC", "OC"),
    :broader("Steve/OC/OC", "Threesome"),
    :pairing("Drarry", :romantic, ["Harry Potter", "Draco Malfoy"]),
    :qualifier("tw:", :before, :label),
    :qualifier("Graphic", :before, :variant),
    :qualifier("past", :before, :variant),
    :qualifier("Dark!", :before, :variant),
    :qualifier("Implied/Referenced", :before, :mention),
    :qualifier("Mentioned/Implied", :before, :mention),
    :qualifier("No", :before, :denial),
    :qualifier("Non-", :before, :denial),
    :qualifier("(mentioned)", :after, :mention),
  ]

  Vocabulary.compile(tags.map(tag => Rule.tag(tag)) + rules + more)
}

data Answer { implied: List<Text> = [], possible: List<Text> = [], mentioned: List<Text> = [] }

fn answer(tags: [Text], more: [Rule] = []) -> Answer {
  resolution = resolve(archive(more), tags)
  Answer {
    implied: resolution.implied.map(each => each.tag),
    possible: resolution.possible,
    mentioned: resolution.mentioned.map(each => each.tag),
  }
}

// What the two ways of excluding do with a story.
type Outcome = hidden | hidden_unless_allowed | shown

fn excluding(wording: Str, tags: [Text], more: [Rule] = []) -> Outcome {
  vocabulary = archive(more)
  filed_under = resolve(vocabulary, tags).terms
  ways = [exclude(vocabulary, wording), exclude_allowing_mentions(vocabulary, wording)]
  match ways.map(way => way.terms.any(term => filed_under.has(term))) {
    [true, true] => :hidden
    [true, false] => :hidden_unless_allowed
    [false, false] => :shown
    else => panic("allowing mentions hid a story")
  }
}

const noncon: List<Text> = ["Rape/Non-Con", "Sexual Violence"]
const drarry: List<Text> = ["Draco Malfoy", "Drarry", "Harry Potter"]

test "a known name in another order is guessed at under a label, a variant or a mention" {
  wording =
    each("Graphic Non-Con/Rape", "Implied/Referenced Non-Con/Rape", "Non-Con/Rape (mentioned)")
  expect answer([wording]) == Answer { possible: noncon }
  expect excluding(each("Rape/Non-Con", "Sexual Violence", "Noncon"), [wording]) == :hidden
}

test "it isn't guessed at if it's denied" {
  wording = each("No Rape/Non-Con", "No Non-Con/Rape", "No tw: Non-Con/tw: Rape")
  expect answer([wording]) == Answer {} and excluding("Noncon", [wording]) == :shown
}

expect answer(["No No Comfort/Hurt"]) == Answer {}

// A qualifier with no name to leave is a name itself, so this has a part too many.
expect answer([each("Non-Con/Rape/Graphic", "Non-Con/(mentioned)/Rape")]) == Answer {}

test "a guess at a mentioned pairing leaves out what the mention certainly means" {
  more: List<Rule> = [:synonym("Harry/Draco", "Drarry"), :synonym("Dark!Draco", "Draco Malfoy")]
  expect answer(["Dark!Draco/Harry (mentioned)"], more) == Answer { mentioned: drarry }
}

test "a guess survives whatever words the known name has" {
  expect excluding("Hurt/No Comfort", ["No Comfort/Hurt (mentioned)"]) == :hidden
  expect excluding("Past Abuse/Trauma", ["Graphic Trauma/Past Abuse"]) == :hidden
  short: List<Rule> = [:synonym("HP/Dark One", "Drarry"), :qualifier("Dark", :before, :variant)]
  expect excluding("Drarry", ["past HP/Dark One/Angst"], short) == :hidden
  expect answer(["past HP/Dark One/Angst"], short)
    == Answer { implied: ["Angst"], possible: drarry }
}

test "a pairing with a known variant of a name might be the one with that name" {
  wording = each("Dark!Harry/Draco", "Draco/Dark!Harry", "past Dark!Harry/Draco")
  expect answer([wording])
    == Answer { implied: ["Dark!Harry", "Draco Malfoy", "Harry Potter"], possible: ["Drarry"] }
  expect excluding("Drarry", [wording]) == :hidden
  expect excluding("Harry/Ron", ["Dark!Harry/Ron"]) == :hidden
}

test "it's no guess at a pairing with other members" {
  expect excluding("Drarry", [each("Dark!Harry/Ron", "Dark!Harry/Draco/Ron")]) == :shown
  expect excluding("Drarry", ["Dark!Harry", "Draco"]) == :shown
  wizard: List<Rule> = [:tag("Wizard"), :broader("Wizard", "Harry Potter")]
  expect excluding("Drarry", ["Wizard/Draco"], wizard) == :shown
}

test "a guess at a pairing isn't listed as unknown" {
  expect resolve(archive(), ["Dark!Harry/Ron"]).unknown.map(each => each.name) == ["Dark!Harry/Ron"]
}

test "the other name takes its place in a list too, and may itself be joined names" {
  expect excluding(each("Harry/Ron", "OC & Harry/Ron"), ["Dark!Harry/Ron & OC"]) == :hidden
  expect excluding("Angst/Trauma/Abuse", ["Past Abuse/Trauma/Angst"]) == :hidden
}

test "a mention or a denial of a variant's pairing leaves the other in doubt" {
  wording = each("Dark!Harry/Draco (mentioned)", "No Dark!Harry/Draco")
  expect excluding("Drarry", [wording]) == :hidden
}

test "a pairing whose names are all denied is no guess at another" {
  dark: List<Rule> = [
    :tag("Dark Drarry"),
    :pairing("Dark Drarry", :romantic, ["Dark!Harry", "Draco Malfoy"]),
  ]
  expect answer([each("No Dark!Harry/Draco", "No Dark!Harry/No Draco")], dark) == Answer {}
}

test "with too many mixes to list, the barest one and each declared one are still guesses" {
  size = each(8, 9, 40)
  bare = List.filled_by(size, at => "Name {at}")
  dark = bare.map(name => "Dark!{name}")
  more = (bare + dark).map(tag => Rule.tag(tag))
    + [Rule.tag("Crowd"), Rule.pairing("Crowd", :romantic, bare[..3] + dark[3..])]
  story = [dark.join("/")]
  expect answer(story, more).possible == (bare[..3] + ["Crowd"]).sorted()
  expect excluding(bare.reversed().join("/"), story, more) == :hidden
  expect excluding((dark[..3] + bare[3..]).join("/"), story, more)
    == if size <= 8 { :hidden } else { :shown }
}

test "a variant that overlaps a known name loses no guess at a pairing" {
  more: List<Rule> = [
    :tag("Harry/OC"),
    :tag("Trio"),
    :pairing("Trio", :romantic, ["Harry Potter", "OC", "Steve"]),
  ]
  expect excluding("Trio", ["Dark!Harry/OC/Steve"], more) == :hidden
}

test "a known name with a qualifier in its middle is a guess, whatever words it has" {
  wording = each("Graphic Rape/Graphic Non-Con", "tw: Rape/tw: Non-Con")
  expect answer([wording]) == Answer { possible: noncon }
  expect excluding(each("Rape/Non-Con", "Sexual Violence", "Noncon"), [wording]) == :hidden
  expect excluding("Past Abuse/Trauma", ["Past Abuse/Graphic Trauma"]) == :hidden
}

test "so it is in a longer tag, and whatever other names overlap it" {
  wording = each("Rape/Graphic Non-Con/Dub-Con", "tw: Rape/tw: Non-Con/Dub-Con")
  more = each(List<Rule>(), [Rule.tag("Non-Con/Dub-Con")], [Rule.tag("Graphic Non-Con")])
  expect excluding("Noncon", [wording], more) == :hidden
}

expect answer(["Dark!past Harry"]) == Answer { implied: ["Harry Potter"], possible: ["Dark!Harry"] }

test "a known name that a qualifier with a sign would cut counts as it would without it" {
  expect answer(["Mentioned/Implied Character Death"])
    == Answer { implied: ["Death", "Implied Character Death"] }
  expect excluding("Death", ["Mentioned/Implied Character Death"]) == :hidden
  expect answer(["Implied/Referenced Suicide"])
    == Answer { implied: ["Referenced Suicide"], mentioned: ["Death", "Suicide"] }
  expect answer(["Mentioned/Implied Death"]) == Answer { mentioned: ["Death"] }
}

test "a known name that's all inside a qualifier isn't cut by it" {
  expect answer(["Mentioned/Implied Death"], [:tag("Mentioned"), :tag("Implied")])
    == Answer { mentioned: ["Death"] }
}

test "a pairing of three or more can't repeat a member" {
  expect archive([:pairing("Steve/OC/OC", :romantic, ["Steve", "OC", "OC"])]) fails BadRules { .. }
  expect archive([:tag("OCs"), :pairing("OCs", :romantic, ["OC", "OC", "OC"])]) fails BadRules {
    ..,
  }
}

expect answer(["OC/OC"], [:tag("OCs"), :pairing("OCs", :romantic, ["OC", "OC"])])
  == Answer { implied: ["OC", "OCs"] }

test "such a trio can be a plain tag, and a typed pairing can still repeat a name" {
  expect answer(["Steve/OC"]) == Answer { implied: ["OC", "Steve"] }
  expect excluding("Threesome", ["Steve/OC"]) == :shown
  expect excluding("Threesome", [each("Steve/OC/OC", "OC/Steve/OC")]) == :hidden
  expect answer(["Harry/Draco/Harry"]) == Answer { implied: drarry }
}

test "a mention holds up no name, so it hides a story as its name would once that's resolved" {
  tags: List<Text> = [
    "Batman", "Stranger Things", "Dick Grayson", "Robin Buckley", "Nancy", "Ronance",
  ]
  more = tags.map(tag => Rule.tag(tag)) + [
    Rule.meaning("Robin", "Batman", "Dick Grayson"),
    Rule.meaning("Robin", "Stranger Things", "Robin Buckley"),
    Rule.broader("Nancy", "Stranger Things"),
    Rule.pairing("Ronance", :romantic, ["Robin Buckley", "Nancy"]),
  ]
  expect excluding("Ronance", ["Batman", "Robin/Nancy"], more) == :hidden
  expect excluding("Ronance", ["Batman", "Robin/Nancy (mentioned)"], more) == :shown
  expect excluding("Dick Grayson", ["Batman", "Robin/Nancy (mentioned)"], more)
    == :hidden_unless_allowed
}

test "the limits that README.md gives" {
  expect answer(["Implied Graphic Character Death"]) == Answer {}
  expect answer(
    [each("Rape/Graphic Non-Con", "tw: Rape/Graphic Non-Con")],
    [:tag("Rape/Graphic Non-Con")],
  ) == Answer { implied: ["Rape/Graphic Non-Con"] }
  expect excluding("Drarry", ["Dark!Harry/Draco"], [:tag("Dark!Harry/Draco")]) == :shown
  expect exclude(archive(), each("Non-Con/Rape", "Dark!Harry/Draco")).tags == []
}

test "a known name that ends in a sign is guessed at like any other" {
  expect answer(["OC/Y/tw: N/ (mentioned)"], [:tag("Y/N/")]).possible.has("Y/N/")
}

test "a denial in a known name's middle leaves it in doubt, unless it's denied from the start too" {
  expect answer(["Angst/Rape/No Non-Con"]) == Answer { implied: ["Angst"], possible: noncon }
  expect excluding("Noncon", ["Angst/Rape/No Non-Con"]) == :hidden
  expect answer(["No Rape/No Non-Con"]) == Answer {}
  expect excluding("Noncon", ["No Rape/No Non-Con"]) == :shown
}

test "a known variant gives its place in a pairing that a qualifier's sign would cut too" {
  story: List<Text> = ["Mentioned/Implied Character Death/Dark!Harry"]
  expect excluding("Harry/Implied Character Death/Mentioned", story) == :hidden
  expect excluding("Ron/Implied Character Death/Mentioned", story) == :shown
}

test "a known name with a mention's words in it is no variant, so it gives no other its place" {
  story: List<Text> = ["Harry (mentioned)/Draco"]
  expect excluding("Drarry", story) == :hidden
  more: List<Rule> = [:tag("Harry (mentioned)")]
  expect answer(story, more) == Answer { implied: ["Draco Malfoy", "Harry (mentioned)"] }
  expect excluding("Drarry", story, more) == :shown
}

test "a reader's own word can pass for a qualifier" {
  expect exclude(archive(), "Non-Con/Rape").tags == []
  expect exclude_allowing_mentions(archive(), "Non-Con/Rape").tags == []
  expect excluding("Non-Con/Rape", ["Non-Con/Rape"]) == :hidden
  expect excluding("Non-Con/Rape", [each("Rape/Non-Con", "Noncon")]) == :shown
}

test "a repeated name is ignored in a declared pairing, and counts in an undeclared one" {
  expect excluding("Harry/Ron", ["Ron/Harry"]) == :hidden
  expect excluding("Harry/Ron", ["Harry/Ron/Harry"]) == :shown
  expect excluding("Drarry", ["Harry/Draco/Harry"]) == :hidden
}

test "a couple that's a plain tag isn't matched by its members' synonyms until it's a pairing" {
  (couple, story) = ("Ron Weasley/OC", each("Ron/OC", "OC/Ron"))
  expect excluding(couple, [story]) == :hidden

  as_tag: List<Rule> = [:tag(couple)]
  expect excluding(couple, [story], as_tag) == :shown
  expect excluding(couple, ["OC/Ron Weasley"], as_tag) == :hidden

  as_pairing = as_tag + [Rule.pairing(couple, :romantic, ["Ron Weasley", "OC"])]
  expect excluding(couple, [story], as_pairing) == :hidden
}

test "more spaces make no difference, but a missing one does, and so does a Turkish dotted capital" {
  more: List<Rule> = [:tag("Robin (DCU)"), :tag("İntihar")]
  expect answer(["robin  (dcu)"], more) == Answer { implied: ["Robin (DCU)"] }
  expect answer([each("Robin(DCU)", "intihar")], more) == Answer {}
}
