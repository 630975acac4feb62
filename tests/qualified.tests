// The owner's cases of qualifiers, and others on the same rules.

import ../chains { Step }
import ../rules { BadRules, Rule }
import ../storytags { Unknown }
import ./helpers/answers { Answer }
import ./helpers/archives { deaths, drarry, noncon, qualified, robins }

test "a label or a variant leaves a name to count as it would alone" {
  expect qualified.answer([each("TW:mcd", "#tw: past MCD", "#".repeat(10_000) + "MCD")])
    == Answer { implied: deaths }
  expect qualified.unknown(["tw: spiders"]) == ["spiders"]
    and qualified.excluding("spiders", ["tw: spiders"]) == :hidden
  expect qualified.answer(["Robin", "#Batman"]) == Answer { implied: ["Batman", "Dick Grayson"] }
  expect qualified.answer([each("past Harry/Draco", "Draco/Dark!Harry")])
    == Answer { implied: drarry }
  expect qualified.answer(["#Comfort/Hurt"]) == Answer { possible: ["Hurt/Comfort"] }
}

test "a qualifier has to be on its own side, stand apart and leave a name" {
  wording = each("pastMCD", "MCD past", "tw:")
  expect qualified.answer([wording]) == Answer {} and qualified.unknown([wording]) == [wording]
}

test "a chain takes one step to the bare name, which doesn't count toward the shortest" {
  expect qualified.resolve(["TW:mcd"]).implied[0].chain == [
    Step { from: "TW:mcd", link: :qualifier, to: "mcd" },
    Step { from: "mcd", link: :synonym, to: "Major Character Death" },
    Step { from: "Major Character Death", link: :broader, to: "Death" },
  ]

  expect qualified.resolve(["MCD", "OC / # past death "]).implied[0].chain == [
    Step { from: "OC / # past death ", link: :part, to: "# past death" },
    Step { from: "# past death", link: :qualifier, to: "death" },
    Step { from: "death", link: :spelling, to: "Death" },
  ]

  expect qualified.resolve([" past Draco/Dark!Harry"]).implied[1].chain == [
    Step { from: " past Draco/Dark!Harry", link: :qualifier, to: "Draco/Dark!Harry" },
    Step { from: "Draco/Dark!Harry", link: :pairing, to: "Drarry" },
  ]
}

test "a denied name gives nothing and hides nothing" {
  wording = each("No MCD", "#no mcd", "MCD-free", "No Rape/Non-Con")
  expect qualified.answer([wording]) == Answer {}
  expect qualified.excluding(each("Death", "MCD", "Non-Con"), [wording]) == :shown
}

expect qualified.answer(["No MCD", "Suicide"]) == Answer { implied: ["Death", "Suicide"] }

expect qualified.answer([each("No Graphic Violence", "No No Violence")])
  == Answer { possible: ["Violence"] }

expect qualified.unknown(["No spiders"]) == ["spiders"]
  and qualified.excluding("spiders", ["No spiders"]) == :shown

expect qualified.ambiguous(["Robin", "No Batman"]) == [("Robin", robins)]

test "a denial covers a declared pairing, and leaves other names beyond it in doubt" {
  expect qualified.answer(["No Harry/Draco"]) == Answer {}
  expect qualified.excluding(each("Draco", "Harry/Draco"), ["No Harry/Draco"]) == :shown
  expect qualified.answer(["Angst & No MCD"]) == Answer { implied: ["Angst"] }
  expect qualified.answer(["No Angst & MCD"]) == Answer { possible: deaths }
  expect qualified.answer(["No Angst & No MCD"]) == Answer {}
  expect qualified.answer(["No Harry/Ron"]) == Answer { possible: ["Ron Weasley"] }
  expect qualified.excluding("Ron/Harry", ["past Harry/Ron"]) == :hidden
    and qualified.excluding("Ron/Harry", ["No Harry/Ron"]) == :shown
}

test "a mentioned name hides its story, and its tags are listed unless they're implied" {
  wording = "Implied/Referenced Suicide"
  expect qualified.answer([wording]) == Answer { mentioned: ["Death", "Suicide"] }
    and qualified.unknown([wording]) == []
  expect qualified.excluding("Death", [wording]) == :hidden_unless_allowed
  expect qualified.answer([wording, "MCD"]) == Answer { implied: deaths, mentioned: ["Suicide"] }
  expect qualified.answer(["Angst/Implied/Referenced Rape/Non-Con"])
    == Answer { implied: ["Angst"], mentioned: noncon }
  expect qualified.resolve([wording]).mentioned[0].chain == [
    Step { from: wording, link: :qualifier, to: "Suicide" },
    Step { from: "Suicide", link: :spelling, to: "Suicide" },
    Step { from: "Suicide", link: :broader, to: "Death" },
  ]
}

test "a mention is filed apart from the thing itself, and no standard tag can pass for it" {
  expect qualified.resolve(["Angst (mentioned)"]).terms
    == ["%Term mention: Angst", "%Term mention: angst", "angst (mentioned)"]
  lookalike: Text = "%Term mention: Angst"
  expect qualified.plus([:tag(lookalike)]).excluding("Angst", [lookalike]) == :shown
  expect qualified.plus([:tag(lookalike)]).excluding(lookalike, ["Angst (mentioned)"]) == :shown
  expect qualified.plus([:tag(lookalike), :synonym("L", lookalike)]).excluding(lookalike, ["L"])
    == :hidden
}

test "a mention neither settles nor holds up a name" {
  expect qualified.ambiguous(["Robin", "Batman (mentioned)"]) == [("Robin", robins)]
  expect qualified.answer(["Robin", "Stranger Things", "Batman (mentioned)"])
    == Answer { implied: ["Robin Buckley", "Stranger Things"], mentioned: ["Batman"] }
}

test "a mentioned name is resolved or listed as usual" {
  expect qualified.answer(["Robin (mentioned)", "Batman"])
    == Answer { implied: ["Batman"], mentioned: ["Dick Grayson"] }
  expect qualified.answer(["Robin (mentioned)"])
    == Answer { possible: robins + ["Stranger Things"] }
  expect qualified.ambiguous(["Robin (mentioned)"]) == [("Robin", robins)]
}

test "a mention covers a pairing only from its very start or end" {
  expect qualified.answer(["Harry/Draco (mentioned)"]) == Answer { mentioned: drarry }
  expect qualified.answer(["Harry (mentioned)/Draco"])
    == Answer { implied: ["Draco Malfoy"], possible: ["Drarry", "Harry Potter"] }
  expect qualified.answer(["MCD & Suicide (mentioned)"])
    == Answer { possible: deaths, mentioned: ["Suicide"] }
  expect qualified.excluding("Ron/Harry", ["Harry/Ron (mentioned)"]) == :hidden_unless_allowed
}

test "a guess at a mention is possible, unless the mention certainly means it" {
  expect qualified.answer(["Comfort/Hurt (mentioned)"]) == Answer { possible: ["Hurt/Comfort"] }
  wording = each("Harry/Draco (mentioned)", "Draco/Harry (mentioned)", "Harry/#Draco (mentioned)")
  expect qualified.plus([:synonym("Harry/Draco", "Drarry")]).answer([wording])
    == Answer { mentioned: drarry }
}

test "a name is listed once for its tag, without its qualifiers" {
  wording = "No spiders & Harry/Dark!Ron & #spiders"
  expect qualified.resolve([wording]).unknown
    == [Unknown { wording, name: "Harry/Ron" }, Unknown { wording, name: "spiders" }]
  expect qualified.ambiguous(["Dark!Robin/#Robin"]) == [("Robin", robins)]
}

test "a guessed name takes every meaning, and neither it nor a denied one is listed as ambiguous" {
  expect qualified.answer(["Batman", "No Dark!Robin"])
    == Answer { implied: ["Batman"], possible: robins + ["Stranger Things"] }
  expect qualified.ambiguous([each("No Robin", "No Dark!Robin")]) == []
}

test "a pairing's short name is found under qualifiers, unless it's denied" {
  archive = qualified.plus([:synonym("H/D", "Drarry")])
  expect archive.answer([each("past H/D", "OC & #H/D")]) == Answer { implied: drarry }
  expect archive.answer([each("OC/past H/D", "H/Dark!D", "No Angst/H/D")])
    == Answer { possible: drarry }
  expect archive.answer([each("No H/D", "No D/H", "No H/#D")]) == Answer {}
}

test "a known name with a qualifier's words in it is still guessed at" {
  archive = qualified.plus([:synonym("Hurt/No Comfort", "Angst"), :synonym("Dark!H/D", "Drarry")])
  expect archive.answer([each("No Comfort/Hurt", "#No Comfort/Hurt")])
    == Answer { possible: ["Angst"] }
  expect archive.answer([each("Dark!H/D/OC", "D/Dark!H")]) == Answer { possible: drarry }
}

test "a reader's labels are ignored" {
  expect qualified.exclude("tw: death").tags == ["Death"]
    and qualified.excluding("tw: death", ["MCD"]) == :hidden
  expect qualified.exclude("#Draco/#Harry") == qualified.exclude("Draco/Harry")
  expect qualified.exclude(each("#No Powers", "No #Powers")).tags == ["No Powers"]
  expect qualified.plus([:synonym("tw: rape", "Violence")]).exclude("tw: rape/non-con").tags
    == ["Rape/Non-Con"]
}

test "with any other qualifier, a reader excludes only that wording" {
  expect qualified.exclude(each("Dark!Harry", "No MCD", "Draco/Dark!Harry")).tags == []
  expect qualified.excluding("Dark!Harry", [each("#Dark!Harry", "Dark!Harry/Draco")]) == :hidden
  expect qualified.excluding("Dark!Harry", ["Harry"]) == :shown
  expect qualified.excluding("No MCD", ["no mcd"]) == :hidden
    and qualified.excluding("No MCD", ["MCD"]) == :shown
}

expect qualified.excluding("Implied/Referenced Rape/Non-Con", [
  "Angst/Implied/Referenced #Rape/Non-Con",
]) == :hidden

test "a qualified wording matches as a part, and in any order, even if its pairing has a name" {
  excluded = each("Dark!Harry", "#Draco Malfoy/Dark!Harry")
  story = each("Dark!Harry/Draco", "Angst & Dark!Harry/Draco")
  expect qualified.plus([:synonym("Harry/Draco", "Drarry")]).excluding(excluded, [story]) == :hidden
  expect qualified.excluding("Dick Grayson/Dark!Harry", ["Dark!Harry/Robin", "Batman"]) == :hidden
}

test "a qualifier needs a wording and one kind on its side, and may be a tag too" {
  expect qualified.plus([
    each(Rule.qualifier("NO", :before, :label), Rule.qualifier(" ", :after, :label)),
  ]).compile() fails BadRules { .. }
  archive = qualified.plus([
    :qualifier("NO", :before, :denial),
    :qualifier("NO", :after, :label),
    :tag("Past"),
  ])
  expect archive.answer(["past"]) == Answer { implied: ["Past"] }
  expect archive.answer(["past MCD"]) == Answer { implied: deaths }
}

test "a reader's qualified wording has no synonyms or further qualifiers, until it's a tag" {
  story = each("Dark!Harry Potter", "past Dark!Harry", "Dark!Harry (mentioned)")
  expect qualified.excluding("Dark!Harry", [story]) == :shown
  expect qualified.with_tags(["Dark!Harry"])
      .excluding("Dark!Harry", ["past Dark!Harry (mentioned)"])
    == :hidden_unless_allowed
}

test "even a label in a known name's middle leaves it only possible" {
  expect qualified.answer(["Hurt/#Comfort"]) == Answer { possible: ["Hurt/Comfort"] }
}

test "a qualifier with a sign between it and the name is a name itself" {
  expect qualified.answer(["No/MCD"]) == Answer { implied: deaths }
}

test "a variant on a member leaves a denied pairing in doubt, and a second denial doesn't" {
  expect qualified.answer(["No Harry/Dark!Draco"]) == Answer { possible: drarry }
  expect qualified.answer(["No Harry/No Draco", "No Angst & No Harry/Draco"]) == Answer {}
}
