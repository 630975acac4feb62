import ./tests/helpers/answers { hides }
import ./tests/helpers/archives { no_rules, plain, robins }

expect plain.answer([]).implied == []
expect plain.answer(["death"]).implied == ["Death"]
expect plain.answer(["mcd"]).implied == ["Death", "Major Character Death"]

test "a chain begins with the author's own wording" {
  expect plain.chain_to("Death", [" mCd "]) == [
    Step { from: " mCd ", link: :synonym, to: "Major Character Death" },
    Step { from: "Major Character Death", link: :broader, to: "Death" },
  ]
}

test "a tag that the author typed is its own reason" {
  expect plain.chain_to("Death", ["MCD", "death"])
    == [Step { from: "death", link: :spelling, to: "Death" }]
}

test "an unknown tag comes back as it was typed, once" {
  expect plain.resolve(["i'm SO  sorry", "MCD", "i'm SO  sorry"]).unknown
    == [Unknown { wording: "i'm SO  sorry", name: "i'm SO  sorry" }]
}

test "order doesn't choose between two equally good chains" {
  expect plain.resolve(["MCD", "mcd"]) == plain.resolve(["mcd", "MCD"])
}

test "a name is resolved by its world, even one that's only implied" {
  expect plain.answer(["robin", "Nancy Wheeler"]).implied
    == ["Nancy Wheeler", "Robin Buckley", "Stranger Things"]
  expect plain.ambiguous(["robin", "Nancy Wheeler"]) == []
  expect plain.chain_to("Dick Grayson", ["robin", "Batman"])
    == [Step { from: "robin", link: :meaning("Batman"), to: "Dick Grayson" }]
}

test "two worlds that agree leave one meaning" {
  expect plain.answer(["Robin", "Batman", "Teen Titans"]).implied.has("Dick Grayson")
}

test "a name with no world implies nothing, and could mean anything" {
  resolution = plain.resolve(["ROBIN"])
  expect resolution.implied == []
  expect resolution.possible == ["Dick Grayson", "Robin Buckley", "Stranger Things"]
  expect resolution.ambiguous
    == [Ambiguous { wording: "ROBIN", name: "ROBIN", meanings: ["Dick Grayson", "Robin Buckley"] }]
}

// Even a name with only one known meaning needs its world.
expect plain.ambiguous(["Kory"]) == [("Kory", ["Starfire"])]

// Names don't settle each other just because they could be in the same world.
expect plain.answer(["Robin", "Steve"]).implied == []

test "a crossover leaves the name ambiguous" {
  tags: List<Text> = ["Robin", "Batman", "Stranger Things"]
  expect plain.answer(tags).implied == ["Batman", "Stranger Things"]
  expect plain.ambiguous(tags) == [("Robin", robins)]
  expect plain.resolve(tags).possible == ["Dick Grayson", "Robin Buckley"]
}

test "a resolved name can bring in the world that resolves another" {
  expect plain.answer(["Raven", "Kory", "Batman"]).implied
    == ["Batman", "Raven (Titans)", "Starfire", "Teen Titans"]
}

test "a resolved name can bring in the world of a rival meaning" {
  expect plain.answer(["Steve", "Marvel"]).implied.has("Steve Rogers")
  expect plain.ambiguous(["Steve", "Marvel", "Nance"])
    == [("Steve", ["Steve Harrington", "Steve Rogers"])]
  expect plain.answer(["Steve", "Marvel", "Nance"]).implied
    == ["Marvel", "Nancy Wheeler", "Stranger Things"]
}

test "a pairing implies its members, and so their world" {
  expect plain.answer(["Ronance"]).implied
    == ["Nancy Wheeler", "Nancy Wheeler/Robin Buckley", "Robin Buckley", "Stranger Things"]
  expect plain.chain_to("Robin Buckley", ["Ronance"]).map(step => step.link) == [:synonym, :member]
  expect plain.answer(["Ronance", "Steve"]).implied.has("Steve Harrington")
}

test "a typed pairing is found in either order, by any of its members' names" {
  wording = each("Robin Buckley / nancy wheeler", "Nancy Wheeler/Robin", "Robin/Nancy Wheeler")
  expect plain.answer([wording]).implied == plain.answer(["Ronance"]).implied
  expect plain.chain_to("Nancy Wheeler/Robin Buckley", [wording])
    == [Step { from: wording, link: :pairing, to: "Nancy Wheeler/Robin Buckley" }]
}

test "a part's chain begins with the whole tag" {
  expect plain.chain_to("Dick Grayson", ["robin / OC", "Batman"]) == [
    Step { from: "robin / OC", link: :part, to: "robin" },
    Step { from: "robin", link: :meaning("Batman"), to: "Dick Grayson" },
  ]
}

test "a pairing with an ambiguous member is only possible" {
  resolution = plain.resolve(["Robin/Nancy Wheeler", "Batman"])
  expect resolution.possible == ["Dick Grayson", "Nancy Wheeler/Robin Buckley", "Robin Buckley"]
  expect resolution.ambiguous.map(each => (each.wording, each.name))
    == [("Robin/Nancy Wheeler", "Robin")]
  expect resolution.unknown == []
}

test "a pairing that no choice of meanings gives isn't possible, and holds up no name" {
  archive = no_rules.with_tags(["A", "B", "C", "P", "Q", "W", "Trio"]).plus([
    :pairing("Trio", :romantic, ["A", "B", "C"]),
    :meaning("x", "W", "B"),
    :meaning("x", "W", "C"),
    :meaning("y", "W", "P"),
    :meaning("y", "Trio", "Q"),
  ])

  resolution = archive.resolve(["W", "A/A/x", "y"])
  expect resolution.implied.map(each => each.tag) == ["A", "P", "W"]
  expect resolution.possible == ["B", "C"]
  expect resolution.ambiguous.map(each => each.name) == ["x"]

  // A name that's typed twice can mean two people.
  expect archive.resolve(["W", "A/x/x", "y"]).possible == ["B", "C", "P", "Q", "Trio"]
}

test "friends aren't a couple, and nor are three people" {
  wording = each("Nancy Wheeler & Robin", "Nancy Wheeler/Robin/Steve")
  expect not plain.answer([wording]).implied.has("Nancy Wheeler/Robin Buckley")
  expect plain.answer([wording]).implied.has("Robin Buckley")
  expect plain.resolve([wording]).unknown == [Unknown { wording, name: wording }]
}

test "a couple is found in a list" {
  archive = plain.with_tags(["Hurt"])
  wording = "Robin/Nancy Wheeler & Steve/OC & hurt/comfort"
  expect archive.answer([wording]).implied
    == (archive.answer(["Ronance"]).implied + ["Hurt/Comfort", "Steve Harrington"]).sorted()
  expect archive.resolve([wording]).unknown == [Unknown { wording, name: "OC" }]
}

test "a name that's in two couples of one tag is listed once" {
  wording = each("OC/Steve & OC/Robin & Robin/Steve", "OC & Robin & Steve & OC/Robin/Steve")
  resolution = plain.resolve([wording])
  expect resolution.unknown.count(each => each.name == "OC") == 1
  expect resolution.ambiguous.map(each => each.name) == ["Robin", "Steve"]
}

expect plain.with_tags(["Hurt"]).answer(["hurt / comfort"]).implied == ["Hurt/Comfort"]

// Excluding a tag excludes its synonyms and what's narrower, but not what's broader.
expect plain.excluding(each("mcd", "Major Character Death", "DEATH"), [
  each("MCD", "major character death"),
]) == :hidden

expect plain.excluding("MCD", ["Death"]) == :shown
expect plain.excluding("Death", []) == :shown

// Excluding a character excludes their pairings, but not the other way round.
expect plain.excluding("Robin Buckley", [each("Ronance", "OC/Robin Buckley")]) == :hidden

expect plain.excluding(each("Ronance", "Robin/Nancy Wheeler"), [
  each("Ronance", "Nancy Wheeler/Robin"),
]) == :hidden

expect plain.excluding("Robin/Nancy Wheeler", ["Robin Buckley", "Nancy Wheeler"]) == :shown

// A stray sign or parenthesis doesn't get a tag past an exclusion.
expect plain.excluding("Death", [each("MCD/", "& MCD", "OC/MCD &", "sad :(/Raven (Titans)/MCD")])
  == :hidden

expect plain.excluding("Ronance", ["Robin Buckley/Nancy Wheeler &"]) == :hidden

test "a known name with a sign in it is still that name in a longer tag" {
  archive = plain.with_tags(["Hurt"])
  expect archive.excluding(each("Y/N", "Reader", "Mystique/Reader"), [
    each("Mystique/Y/N", "y/n/Mystique"),
  ]) == :hidden
  expect archive.excluding("Hurt/Comfort", [each("Hurt/Comfort/Angst", "Hurt/Comfort/")]) == :hidden
  expect archive.excluding("Dungeons & Dragons", [
    each("Dungeons & Dragons & MCD", "MCD/Dungeons&Dragons"),
  ]) == :hidden
  expect archive.answer(["Hurt/Comfort/MCD"]).implied
    == archive.answer(["Hurt/Comfort", "MCD"]).implied
}

test "a pairing's own name is cut in a longer tag, whatever kind of name it is" {
  archive = no_rules.with_tags(["A", "B", "C", "A/B", "Trio"]).plus([
    :pairing("A/B", :romantic, ["A", "B"]),
    :pairing("Trio", :romantic, ["A", "B", "C"]),
    :synonym("B/A", "A/B"),
    :meaning("C/A", "B", "A/B"),
  ])

  expect archive.answer([each("A/B/C", "B/A/C", "C/A/B")]).implied == ["A", "B", "C", "Trio"]
}

test "one name and a sign aren't a pairing" {
  archive = no_rules.with_tags(["A", "Twins"]).plus([:pairing("Twins", :romantic, ["A", "A"])])
  expect archive.answer(["A/"]).implied == ["A"]
  expect archive.answer(["A/A"]).implied == ["A", "Twins"]
}

test "a story is hidden while one of its names might mean the excluded tag" {
  expect plain.excluding("Robin Buckley", ["Robin"]) == :hidden
  expect plain.excluding("Stranger Things", ["Robin"]) == :hidden
  expect plain.excluding("Ronance", ["Robin/Nancy Wheeler", "Batman"]) == :hidden
  expect plain.excluding("Robin Buckley", ["Robin", "Batman"]) == :shown
}

test "a reader's ambiguous name excludes all of its meanings" {
  expect plain.exclude("robin").tags == ["Dick Grayson", "Robin Buckley"]
  expect plain.excluding("robin", [each("Dick Grayson", "Ronance", "Robin")]) == :hidden
}

test "a tag that no rule mentions is excluded by its wording" {
  expect plain.exclude("Spiders").tags == []
  expect plain.excluding("Spiders", [each("SPIDERS", "snakes & spiders")]) == :hidden
  expect plain.excluding("Spiders", ["Snakes"]) == :shown
  expect plain.excluding("OC/MCD", ["major character death / oc"]) == :hidden
  expect plain.excluding("OC/MCD", ["OC & MCD"]) == :shown
  expect plain.exclude("MCD/") == Exclusion { tags: [], terms: ["%Term mention: mcd/", "mcd/"] }
}

test "beyond eight resolved names, a reader's mix matches by just the sign and the number of names" {
  size = each(8, 9)
  story: List<Text> = ["Batman", List.filled(size, "Robin").join("/")]
  others = "/Nancy Wheeler".repeat(size - 1)
  expect plain.excluding("Robin{others}", story) == if size == 9 { :hidden } else { :shown }
  expect plain.excluding("Robin{others}/Starfire", story) == :shown
  expect plain.excluding("Robin{others}".replace("/", "&"), story) == :shown

  // These aren't mixes, so they're still matched exactly.
  expect plain.excluding("Dick Grayson{others}", story) == :shown
  expect plain.excluding("Robin" + "/Steve".repeat(size - 1), story) == :shown
}

test "a story that was filed before its tag was declared is still hidden by that wording" {
  expect hides(plain.exclude("MCD"), no_rules.resolve(["mcd"]))
}

// Wording is matched even where the story rules out some of what the reader meant.
expect plain.excluding("Robin", ["Robin", "Batman"]) == :hidden

expect plain.resolve(["", " "]).terms == []

test "a control character or a blank Braille cell doesn't get a tag past an exclusion" {
  expect plain.excluding("Death", [
    each("MCD\u{0}", "M\u{7f}CD", "Major\u{2800}Character Death\u{2800}"),
  ]) == :hidden
}

test "a known name matches another order of its parts, whether or not its own are alphabetical" {
  archive = no_rules.with_tags(["Dom/sub", "Hurt/Comfort"])
  expect archive.resolve(["sub/Dom"]).terms == ["Dom/sub", "dom", "dom/sub", "sub", "sub/dom"]
  expect archive.exclude("Dom/sub").terms
    == ["%Term mention: Dom/sub", "%Term mention: dom/sub", "Dom/sub", "dom/sub"]
  expect archive.resolve(["Comfort/Hurt"]).terms
    == ["Hurt/Comfort", "comfort", "comfort/hurt", "hurt"]
  expect archive.exclude("Hurt/Comfort").terms == [
    "%Term mention: Hurt/Comfort",
    "%Term mention: hurt/comfort",
    "Hurt/Comfort",
    "hurt/comfort",
  ]
}
