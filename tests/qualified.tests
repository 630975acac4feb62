// The owner's cases of qualifiers, and others on the same rules.

import ../chains { Step }
import ../rules { BadRules, Rule }
import ../storytags { Unknown, exclude, resolve }
import ../vocabulary { Vocabulary }

fn archive(more: [Rule] = []) -> Vocabulary {
  tags: List<Text> = [
    "Death",
    "Major Character Death",
    "Suicide",
    "Violence",
    "Angst",
    "Rape/Non-Con",
    "Hurt/Comfort",
    "Powers",
    "No Powers",
    "Batman",
    "Stranger Things",
    "Dick Grayson",
    "Robin Buckley",
    "Harry Potter",
    "Draco Malfoy",
    "Ron Weasley",
    "Drarry",
  ]

  rules: List<Rule> = [
    :synonym("MCD", "Major Character Death"),
    :synonym("Non-Con", "Rape/Non-Con"),
    :synonym("Harry", "Harry Potter"),
    :synonym("Draco", "Draco Malfoy"),
    :synonym("Ron", "Ron Weasley"),
    :broader("Major Character Death", "Death"),
    :broader("Suicide", "Death"),
    :pairing("Drarry", :romantic, ["Harry Potter", "Draco Malfoy"]),
    :meaning("Robin", "Batman", "Dick Grayson"),
    :meaning("Robin", "Stranger Things", "Robin Buckley"),
    :qualifier("tw:", :before, :label),
    :qualifier("#", :before, :label),
    :qualifier("Dark!", :before, :variant),
    :qualifier("past", :before, :variant),
    :qualifier("Graphic", :before, :variant),
    :qualifier("Implied/Referenced", :before, :mention),
    :qualifier("No", :before, :denial),
    :qualifier("(mentioned)", :after, :mention),
    :qualifier("-free", :after, :denial),
  ]

  Vocabulary.compile(tags.map(tag => Rule.tag(tag)) + rules + more)
}

data Answer { implied: List<Text> = [], possible: List<Text> = [], mentioned: List<Text> = [] }

fn answer(tags: [Text], more: [Rule] = []) -> Answer {
  resolution = resolve(archive(more), tags)
  Answer {
    implied: resolution.implied.map(each => each.tag),
    possible: resolution.possible,
    mentioned: resolution.mentioned.map(each => each.tag),
  }
}

fn unknown(tags: [Text]) -> List<Text> { resolve(archive(), tags).unknown.map(each => each.name) }

fn ambiguous(tags: [Text]) -> List<(Text, List<Text>)> {
  resolve(archive(), tags).ambiguous.map(each => (each.name, each.meanings))
}

fn is_hidden(excluded: Str, tags: [Text], more: [Rule] = []) -> Bool {
  filed_under = resolve(archive(more), tags).terms
  exclude(archive(more), excluded).terms.any(term => filed_under.has(term))
}

const deaths: List<Text> = ["Death", "Major Character Death"]
const drarry: List<Text> = ["Draco Malfoy", "Drarry", "Harry Potter"]
const robins: List<Text> = ["Dick Grayson", "Robin Buckley"]

test "a label or a variant leaves a name to count as it would alone" {
  expect answer([each("TW:mcd", "#tw: past MCD", "#".repeat(10_000) + "MCD")])
    == Answer { implied: deaths }
  expect unknown(["tw: spiders"]) == ["spiders"] and is_hidden("spiders", ["tw: spiders"])
  expect answer(["Robin", "#Batman"]) == Answer { implied: ["Batman", "Dick Grayson"] }
  expect answer([each("past Harry/Draco", "Draco/Dark!Harry")]) == Answer { implied: drarry }
  expect answer(["#Comfort/Hurt"]) == Answer { possible: ["Hurt/Comfort"] }
}

test "a qualifier has to be on its own side, stand apart and leave a name" {
  wording = each("pastMCD", "MCD past", "tw:")
  expect answer([wording]) == Answer {} and unknown([wording]) == [wording]
}

test "a chain takes one step to the bare name, which doesn't count toward the shortest" {
  expect resolve(archive(), ["TW:mcd"]).implied[0].chain == [
    Step { from: "TW:mcd", link: :qualifier, to: "mcd" },
    Step { from: "mcd", link: :synonym, to: "Major Character Death" },
    Step { from: "Major Character Death", link: :broader, to: "Death" },
  ]

  expect resolve(archive(), ["MCD", "OC / # past death "]).implied[0].chain == [
    Step { from: "OC / # past death ", link: :part, to: "# past death" },
    Step { from: "# past death", link: :qualifier, to: "death" },
    Step { from: "death", link: :spelling, to: "Death" },
  ]

  expect resolve(archive(), [" past Draco/Dark!Harry"]).implied[1].chain == [
    Step { from: " past Draco/Dark!Harry", link: :qualifier, to: "Draco/Dark!Harry" },
    Step { from: "Draco/Dark!Harry", link: :pairing, to: "Drarry" },
  ]
}

test "a denied name gives nothing and hides nothing" {
  wording = each("No MCD", "#no mcd", "MCD-free", "No Rape/Non-Con")
  expect answer([wording]) == Answer {}
  expect not is_hidden(each("Death", "MCD", "Non-Con"), [wording])
}

expect answer(["No MCD", "Suicide"]) == Answer { implied: ["Death", "Suicide"] }
expect answer([each("No Graphic Violence", "No No Violence")]) == Answer { possible: ["Violence"] }
expect answer(["#No Powers"]) == Answer { implied: ["No Powers"] }
expect unknown(["No spiders"]) == ["spiders"] and not is_hidden("spiders", ["No spiders"])
expect ambiguous(["Robin", "No Batman"]) == [("Robin", robins)]

test "a denial covers a declared pairing, and leaves other names beyond it in doubt" {
  expect answer(["No Harry/Draco"]) == Answer {}
  expect not is_hidden(each("Draco", "Harry/Draco"), ["No Harry/Draco"])
  expect answer(["Angst & No MCD"]) == Answer { implied: ["Angst"] }
  expect answer(["No Angst & MCD"]) == Answer { possible: deaths }
  expect answer(["No Angst & No MCD"]) == Answer {}
  expect answer(["No Harry/Ron"]) == Answer { possible: ["Ron Weasley"] }
  expect is_hidden("Ron/Harry", ["past Harry/Ron"]) and not is_hidden("Ron/Harry", ["No Harry/Ron"])
}

test "a mentioned name hides its story, and its tags are listed unless they're implied" {
  wording = "Implied/Referenced Suicide"
  expect answer([wording]) == Answer { mentioned: ["Death", "Suicide"] }
    and unknown([wording]) == []
  expect is_hidden("Death", [wording])
  expect answer([wording, "MCD"]) == Answer { implied: deaths, mentioned: ["Suicide"] }
  expect answer(["Angst/Implied/Referenced Rape/Non-Con"])
    == Answer { implied: ["Angst"], mentioned: ["Rape/Non-Con"] }
  expect resolve(archive(), [wording]).mentioned[0].chain == [
    Step { from: wording, link: :qualifier, to: "Suicide" },
    Step { from: "Suicide", link: :spelling, to: "Suicide" },
    Step { from: "Suicide", link: :broader, to: "Death" },
  ]
}

test "a mention is filed apart from the thing itself, and no standard tag can pass for it" {
  expect resolve(archive(), ["Angst (mentioned)"]).terms
    == ["%Term mention: Angst", "%Term mention: angst", "angst (mentioned)"]
  lookalike: Text = "%Term mention: Angst"
  expect not is_hidden("Angst", [lookalike], [:tag(lookalike)])
  expect not is_hidden(lookalike, ["Angst (mentioned)"], [:tag(lookalike)])
  expect is_hidden(lookalike, ["L"], [:tag(lookalike), :synonym("L", lookalike)])
}

test "a mention neither settles nor holds up a name" {
  expect ambiguous(["Robin", "Batman (mentioned)"]) == [("Robin", robins)]
  expect answer(["Robin", "Stranger Things", "Batman (mentioned)"])
    == Answer { implied: ["Robin Buckley", "Stranger Things"], mentioned: ["Batman"] }
}

test "a mentioned name is resolved or listed as usual" {
  expect answer(["Robin (mentioned)", "Batman"])
    == Answer { implied: ["Batman"], mentioned: ["Dick Grayson"] }
  expect answer(["Robin (mentioned)"]) == Answer { possible: robins }
  expect ambiguous(["Robin (mentioned)"]) == [("Robin", robins)]
}

test "a mention covers a pairing only from its very start or end" {
  expect answer(["Harry/Draco (mentioned)"]) == Answer { mentioned: drarry }
  expect answer(["Harry (mentioned)/Draco"])
    == Answer { implied: ["Draco Malfoy"], possible: ["Drarry", "Harry Potter"] }
  expect answer(["MCD & Suicide (mentioned)"])
    == Answer { possible: deaths, mentioned: ["Suicide"] }
  expect is_hidden("Ron/Harry", ["Harry/Ron (mentioned)"])
}

test "a guess at a mention is possible, unless the mention certainly means it" {
  expect answer(["Comfort/Hurt (mentioned)"]) == Answer { possible: ["Hurt/Comfort"] }
  wording = each("Harry/Draco (mentioned)", "Draco/Harry (mentioned)", "Harry/#Draco (mentioned)")
  expect answer([wording], [:synonym("Harry/Draco", "Drarry")]) == Answer { mentioned: drarry }
}

test "a name is listed once for its tag, without its qualifiers" {
  wording = "No spiders & Harry/Dark!Ron & #spiders"
  expect resolve(archive(), [wording]).unknown
    == [Unknown { wording, name: "Harry/Ron" }, Unknown { wording, name: "spiders" }]
  expect ambiguous(["Dark!Robin/#Robin"]) == [("Robin", robins)]
}

test "a guessed name takes every meaning, and neither it nor a denied one is listed as ambiguous" {
  expect answer(["Batman", "No Dark!Robin"]) == Answer { implied: ["Batman"], possible: robins }
  expect ambiguous([each("No Robin", "No Dark!Robin")]) == []
}

test "a pairing's short name is found under qualifiers, unless it's denied" {
  short: List<Rule> = [:synonym("H/D", "Drarry")]
  expect answer([each("past H/D", "OC & #H/D")], short) == Answer { implied: drarry }
  expect answer([each("OC/past H/D", "H/Dark!D", "No Angst/H/D")], short)
    == Answer { possible: drarry }
  expect answer([each("No H/D", "No D/H", "No H/#D")], short) == Answer {}
}

test "a known name with a qualifier's words in it is still guessed at" {
  more: List<Rule> = [:synonym("Hurt/No Comfort", "Angst"), :synonym("Dark!H/D", "Drarry")]
  expect answer([each("No Comfort/Hurt", "#No Comfort/Hurt")], more)
    == Answer { possible: ["Angst"] }
  expect answer([each("Dark!H/D/OC", "D/Dark!H")], more) == Answer { possible: drarry }
}

test "two known names that overlap both count, even in a pairing" {
  more: List<Rule> = [
    :tag("Dark!Harry"),
    :synonym("Harry Jr.", "Harry Potter"),
    :qualifier("Jr.", :after, :variant),
  ]
  expect answer(["Dark!Harry Jr./Draco"], more) == Answer { implied: ["Dark!Harry"] + drarry }
}

test "a reader's labels are ignored" {
  expect exclude(archive(), "tw: death").tags == ["Death"] and is_hidden("tw: death", ["MCD"])
  expect exclude(archive(), "#Draco/#Harry") == exclude(archive(), "Draco/Harry")
  expect exclude(archive(), each("#No Powers", "No #Powers")).tags == ["No Powers"]
  expect exclude(archive([:synonym("tw: rape", "Violence")]), "tw: rape/non-con").tags
    == ["Rape/Non-Con"]
}

test "with any other qualifier, a reader excludes only that wording" {
  expect exclude(archive(), each("Dark!Harry", "No MCD", "Draco/Dark!Harry")).tags == []
  expect is_hidden("Dark!Harry", [each("#Dark!Harry", "Dark!Harry/Draco")])
  expect not is_hidden("Dark!Harry", ["Harry"])
  expect is_hidden("No MCD", ["no mcd"]) and not is_hidden("No MCD", ["MCD"])
}

expect is_hidden("Implied/Referenced Rape/Non-Con", ["Angst/Implied/Referenced #Rape/Non-Con"])

test "a qualified wording matches as a part, and in any order, even if its pairing has a name" {
  excluded = each("Dark!Harry", "#Draco Malfoy/Dark!Harry")
  story = each("Dark!Harry/Draco", "Angst & Dark!Harry/Draco")
  expect is_hidden(excluded, [story], [:synonym("Harry/Draco", "Drarry")])
  expect is_hidden("Dick Grayson/Dark!Harry", ["Dark!Harry/Robin", "Batman"])
}

test "a qualifier needs a wording and one kind on its side, and may be a tag too" {
  expect archive([
    each(Rule.qualifier("NO", :before, :label), Rule.qualifier(" ", :after, :label)),
  ]) fails BadRules { .. }
  more: List<Rule> = [
    :qualifier("NO", :before, :denial),
    :qualifier("NO", :after, :label),
    :tag("Past"),
  ]
  expect answer(["past"], more) == Answer { implied: ["Past"] }
  expect answer(["past MCD"], more) == Answer { implied: deaths }
}

test "the limits that README.md and NOTES.md give" {
  expect not is_hidden("Dark!Harry", [
    each("Dark!Harry Potter", "past Dark!Harry", "Dark!Harry (mentioned)"),
  ])
  expect is_hidden("Dark!Harry", ["past Dark!Harry (mentioned)"], [:tag("Dark!Harry")])
  expect answer(["Hurt/#Comfort"]) == Answer { possible: ["Hurt/Comfort"] }
  expect answer(["No/MCD"]) == Answer { implied: deaths }
  expect answer(["No Harry/Dark!Draco"]) == Answer { possible: drarry }
  expect answer(["No Harry/No Draco", "No Angst & No Harry/Draco"]) == Answer {}
}
