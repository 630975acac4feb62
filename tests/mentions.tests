// A mentioned name is listed apart, and still hides its story from an ordinary exclusion.

import ../chains { Step }
import ./helpers/answers { Answer }
import ./helpers/archives { deaths, drarry, lookalikes, noncon, qualified, robins }

test "a mentioned name hides its story, and its tags are listed unless they're implied" {
  wording = "Implied/Referenced Suicide"
  expect qualified.answer([wording]) == Answer { mentioned: ["Death", "Suicide"] }
    and qualified.unknown([wording]) == []
  expect qualified.excluding("Death", [wording]) == :hidden_unless_allowed
  expect qualified.answer([wording, "MCD"]) == Answer { implied: deaths, mentioned: ["Suicide"] }
  expect qualified.answer(["Angst/Implied/Referenced Rape/Non-Con"])
    == Answer { implied: ["Angst"], mentioned: noncon }
  expect qualified.resolve([wording]).mentioned[0].chain == [
    Step { from: wording, link: :qualifier, to: "Suicide" },
    Step { from: "Suicide", link: :spelling, to: "Suicide" },
    Step { from: "Suicide", link: :broader, to: "Death" },
  ]
}

test "a mention is filed apart from the thing itself, and no standard tag can pass for it" {
  expect qualified.resolve(["Angst (mentioned)"]).terms
    == ["%Term mention: Angst", "%Term mention: angst", "angst (mentioned)"]
  lookalike: Text = "%Term mention: Angst"
  expect qualified.plus([:tag(lookalike)]).excluding("Angst", [lookalike]) == :shown
  expect qualified.plus([:tag(lookalike)]).excluding(lookalike, ["Angst (mentioned)"]) == :shown
  expect qualified.plus([:tag(lookalike), :synonym("L", lookalike)]).excluding(lookalike, ["L"])
    == :hidden
}

test "a mention neither settles nor holds up a name" {
  expect qualified.ambiguous(["Robin", "Batman (mentioned)"]) == [("Robin", robins)]
  expect qualified.answer(["Robin", "Stranger Things", "Batman (mentioned)"])
    == Answer { implied: ["Robin Buckley", "Stranger Things"], mentioned: ["Batman"] }
}

test "a mention holds up no name, so it hides a story as its name would once that's resolved" {
  expect qualified.excluding("Ronance", ["Batman", "Robin/Nancy Wheeler"]) == :hidden
  expect qualified.excluding("Ronance", ["Batman", "Robin/Nancy Wheeler (mentioned)"]) == :shown
  expect qualified.excluding("Dick Grayson", ["Batman", "Robin/Nancy Wheeler (mentioned)"])
    == :hidden_unless_allowed
}

test "a mentioned name is resolved or listed as usual" {
  expect qualified.answer(["Robin (mentioned)", "Batman"])
    == Answer { implied: ["Batman"], mentioned: ["Dick Grayson"] }
  expect qualified.answer(["Robin (mentioned)"])
    == Answer { possible: robins + ["Stranger Things"] }
  expect qualified.ambiguous(["Robin (mentioned)"]) == [("Robin", robins)]
}

test "a mention covers a pairing only from its very start or end" {
  expect qualified.answer(["Harry/Draco (mentioned)"]) == Answer { mentioned: drarry }
  expect qualified.answer(["Harry (mentioned)/Draco"])
    == Answer { implied: ["Draco Malfoy"], possible: ["Drarry", "Harry Potter"] }
  expect qualified.answer(["MCD & Suicide (mentioned)"])
    == Answer { possible: deaths, mentioned: ["Suicide"] }
  expect qualified.excluding("Ron/Harry", ["Harry/Ron (mentioned)"]) == :hidden_unless_allowed
}

test "a guess at a mention is possible, unless the mention certainly means it" {
  expect qualified.answer(["Comfort/Hurt (mentioned)"]) == Answer { possible: ["Hurt/Comfort"] }
  wording = each("Harry/Draco (mentioned)", "Draco/Harry (mentioned)", "Harry/#Draco (mentioned)")
  expect qualified.plus([:synonym("Harry/Draco", "Drarry")]).answer([wording])
    == Answer { mentioned: drarry }
}

test "a guess at a mentioned pairing leaves out what the mention certainly means" {
  archive =
    lookalikes.plus([:synonym("Harry/Draco", "Drarry"), :synonym("Dark!Draco", "Draco Malfoy")])
  expect archive.answer(["Dark!Draco/Harry (mentioned)"]) == Answer { mentioned: drarry }
}
