// Where a qualifier is found, and what a label or a variant does to its name.

import ../chains { Step }
import ../rules { BadRules, Rule }
import ../storytags { Unknown }
import ./helpers/answers { Answer }
import ./helpers/archives { deaths, drarry, qualified, robins }

test "a label or a variant leaves a name to count as it would alone" {
  expect qualified.answer([each("TW:mcd", "#tw: past MCD", "#".repeat(10_000) + "MCD")])
    == Answer { implied: deaths }
  expect qualified.unknown(["tw: spiders"]) == ["spiders"]
    and qualified.excluding("spiders", ["tw: spiders"]) == :hidden
  expect qualified.answer(["Robin", "#Batman"]) == Answer { implied: ["Batman", "Dick Grayson"] }
  expect qualified.answer([each("past Harry/Draco", "Draco/Dark!Harry")])
    == Answer { implied: drarry }
  expect qualified.answer(["#Comfort/Hurt"]) == Answer { possible: ["Hurt/Comfort"] }
}

test "a qualifier has to be on its own side, stand apart and leave a name" {
  wording = each("pastMCD", "MCD past", "tw:")
  expect qualified.answer([wording]) == Answer {} and qualified.unknown([wording]) == [wording]
}

test "a qualifier with a sign between it and the name is a name itself" {
  expect qualified.answer(["No/MCD"]) == Answer { implied: deaths }
}

test "a qualifier needs a wording and one kind on its side, and may be a tag too" {
  expect qualified.plus([
    each(Rule.qualifier("NO", :before, :label), Rule.qualifier(" ", :after, :label)),
  ]).compile() fails BadRules { .. }
  archive = qualified.plus([
    :qualifier("NO", :before, :denial),
    :qualifier("NO", :after, :label),
    :tag("Past"),
  ])
  expect archive.answer(["past"]) == Answer { implied: ["Past"] }
  expect archive.answer(["past MCD"]) == Answer { implied: deaths }
}

test "a chain takes one step to the bare name, which doesn't count toward the shortest" {
  expect qualified.resolve(["TW:mcd"]).implied[0].chain == [
    Step { from: "TW:mcd", link: :qualifier, to: "mcd" },
    Step { from: "mcd", link: :synonym, to: "Major Character Death" },
    Step { from: "Major Character Death", link: :broader, to: "Death" },
  ]

  expect qualified.resolve(["MCD", "OC / # past death "]).implied[0].chain == [
    Step { from: "OC / # past death ", link: :part, to: "# past death" },
    Step { from: "# past death", link: :qualifier, to: "death" },
    Step { from: "death", link: :spelling, to: "Death" },
  ]

  expect qualified.resolve([" past Draco/Dark!Harry"]).implied[1].chain == [
    Step { from: " past Draco/Dark!Harry", link: :qualifier, to: "Draco/Dark!Harry" },
    Step { from: "Draco/Dark!Harry", link: :pairing, to: "Drarry" },
  ]
}

test "a name is listed once for its tag, without its qualifiers" {
  wording = "No spiders & Harry/Dark!Ron & #spiders"
  expect qualified.resolve([wording]).unknown
    == [Unknown { wording, name: "Harry/Ron" }, Unknown { wording, name: "spiders" }]
  expect qualified.ambiguous(["Dark!Robin/#Robin"]) == [("Robin", robins)]
}
