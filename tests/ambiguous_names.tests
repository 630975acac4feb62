// An ambiguous name is resolved only when the story's other tags leave one meaning.

import ../chains { Step }
import ../storytags { Ambiguous }
import ./helpers/archives { no_rules, plain, robins }

test "a name is resolved by its world, even one that's only implied" {
  expect plain.answer(["robin", "Nancy Wheeler"]).implied
    == ["Nancy Wheeler", "Robin Buckley", "Stranger Things"]
  expect plain.ambiguous(["robin", "Nancy Wheeler"]) == []
  expect plain.chain_to("Dick Grayson", ["robin", "Batman"])
    == [Step { from: "robin", link: :meaning("Batman"), to: "Dick Grayson" }]
}

test "two worlds that agree leave one meaning" {
  expect plain.answer(["Robin", "Batman", "Teen Titans"]).implied.has("Dick Grayson")
}

test "a name with no world implies nothing, and could mean anything" {
  resolution = plain.resolve(["ROBIN"])
  expect resolution.implied == []
  expect resolution.possible == ["Dick Grayson", "Robin Buckley", "Stranger Things"]
  expect resolution.ambiguous
    == [Ambiguous { wording: "ROBIN", name: "ROBIN", meanings: ["Dick Grayson", "Robin Buckley"] }]
}

// Even a name with only one known meaning needs its world.
expect plain.ambiguous(["Kory"]) == [("Kory", ["Starfire"])]

// Names don't settle each other just because they could be in the same world.
expect plain.answer(["Robin", "Steve"]).implied == []

test "a crossover leaves the name ambiguous" {
  tags: List<Text> = ["Robin", "Batman", "Stranger Things"]
  expect plain.answer(tags).implied == ["Batman", "Stranger Things"]
  expect plain.ambiguous(tags) == [("Robin", robins)]
  expect plain.resolve(tags).possible == ["Dick Grayson", "Robin Buckley"]
}

test "a resolved name can bring in the world that resolves another" {
  expect plain.answer(["Raven", "Kory", "Batman"]).implied
    == ["Batman", "Raven (Titans)", "Starfire", "Teen Titans"]
}

test "a resolved name can bring in the world of a rival meaning" {
  expect plain.answer(["Steve", "Marvel"]).implied.has("Steve Rogers")
  expect plain.ambiguous(["Steve", "Marvel", "Nance"])
    == [("Steve", ["Steve Harrington", "Steve Rogers"])]
  expect plain.answer(["Steve", "Marvel", "Nance"]).implied
    == ["Marvel", "Nancy Wheeler", "Stranger Things"]
}

test "a pairing with an ambiguous member is only possible" {
  resolution = plain.resolve(["Robin/Nancy Wheeler", "Batman"])
  expect resolution.possible == ["Dick Grayson", "Nancy Wheeler/Robin Buckley", "Robin Buckley"]
  expect resolution.ambiguous.map(each => (each.wording, each.name))
    == [("Robin/Nancy Wheeler", "Robin")]
  expect resolution.unknown == []
}

test "a pairing that no choice of meanings gives isn't possible, and holds up no name" {
  archive = no_rules.with_tags(["A", "B", "C", "P", "Q", "W", "Trio"]).plus([
    :pairing("Trio", :romantic, ["A", "B", "C"]),
    :meaning("x", "W", "B"),
    :meaning("x", "W", "C"),
    :meaning("y", "W", "P"),
    :meaning("y", "Trio", "Q"),
  ])

  resolution = archive.resolve(["W", "A/A/x", "y"])
  expect resolution.implied.map(each => each.tag) == ["A", "P", "W"]
  expect resolution.possible == ["B", "C"]
  expect resolution.ambiguous.map(each => each.name) == ["x"]

  // A name that's typed twice can mean two people.
  expect archive.resolve(["W", "A/x/x", "y"]).possible == ["B", "C", "P", "Q", "Trio"]
}

test "a story is hidden while one of its names might mean the excluded tag" {
  expect plain.excluding("Robin Buckley", ["Robin"]) == :hidden
  expect plain.excluding("Stranger Things", ["Robin"]) == :hidden
  expect plain.excluding("Ronance", ["Robin/Nancy Wheeler", "Batman"]) == :hidden
  expect plain.excluding("Robin Buckley", ["Robin", "Batman"]) == :shown
}

test "a reader's ambiguous name excludes all of its meanings" {
  expect plain.exclude("robin").tags == ["Dick Grayson", "Robin Buckley"]
  expect plain.excluding("robin", [each("Dick Grayson", "Ronance", "Robin")]) == :hidden
}

// Wording is matched even where the story rules out some of what the reader meant.
expect plain.excluding("Robin", ["Robin", "Batman"]) == :hidden
