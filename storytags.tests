import tasks
import ./chains { Step }
import ./rules { Rule }

fn archive() -> Vocabulary {
  Vocabulary.compile([
    :tag("Death"),
    :tag("Major Character Death"),
    :synonym("MCD", "Major Character Death"),
    :broader("Major Character Death", "Death"),

    :tag("Batman"),
    :tag("Stranger Things"),
    :tag("Teen Titans"),
    :tag("Marvel"),
    :tag("Dick Grayson"),
    :tag("Robin Buckley"),
    :tag("Steve Harrington"),
    :tag("Steve Rogers"),
    :tag("Nancy Wheeler"),
    :tag("Starfire"),
    :tag("Raven (Titans)"),
    :tag("Mystique"),
    :broader("Robin Buckley", "Stranger Things"),
    :broader("Nancy Wheeler", "Stranger Things"),
    :broader("Steve Harrington", "Stranger Things"),
    :broader("Starfire", "Teen Titans"),
    :broader("Mystique", "Marvel"),
    :meaning("Robin", "Batman", "Dick Grayson"),
    :meaning("Robin", "Teen Titans", "Dick Grayson"),
    :meaning("Robin", "Stranger Things", "Robin Buckley"),
    :meaning("Steve", "Stranger Things", "Steve Harrington"),
    :meaning("Steve", "Marvel", "Steve Rogers"),
    :meaning("Kory", "Batman", "Starfire"),
    :meaning("Raven", "Teen Titans", "Raven (Titans)"),
    :meaning("Raven", "Marvel", "Mystique"),
    :meaning("Nance", "Marvel", "Nancy Wheeler"),

    :tag("Nancy Wheeler/Robin Buckley"),
    :pairing("Nancy Wheeler/Robin Buckley", :romantic, ["Nancy Wheeler", "Robin Buckley"]),
    :synonym("Ronance", "Nancy Wheeler/Robin Buckley"),
    :tag("Hurt/Comfort"),
    :tag("Hurt"),
    :tag("Dungeons & Dragons"),
    :tag("Reader"),
    :synonym("Y/N", "Reader"),
    :tag("Mystique/Reader"),
    :pairing("Mystique/Reader", :romantic, ["Mystique", "Reader"]),
  ])
}

fn implied(tags: [Text]) -> List<Text> { resolve(archive(), tags).implied.map(each => each.tag) }

fn chain_to(tag: Str, tags: [Text]) -> List<Step> {
  resolution = resolve(archive(), tags)
  found = resolution.implied.first_where(each => each.tag == tag) else panic("it isn't implied")
  found.chain
}

expect implied([]) == []
expect implied(["death"]) == ["Death"]
expect implied(["mcd"]) == ["Death", "Major Character Death"]

test "a chain begins with the author's own wording" {
  expect chain_to("Death", [" mCd "]) == [
    Step { from: " mCd ", link: :synonym, to: "Major Character Death" },
    Step { from: "Major Character Death", link: :broader, to: "Death" },
  ]
}

test "a tag that the author typed is its own reason" {
  expect chain_to("Death", ["MCD", "death"])
    == [Step { from: "death", link: :spelling, to: "Death" }]
}

test "an unknown tag comes back as it was typed, once" {
  expect resolve(archive(), ["i'm SO  sorry", "MCD", "i'm SO  sorry"]).unknown
    == [Unknown { wording: "i'm SO  sorry", name: "i'm SO  sorry" }]
}

test "order doesn't choose between two equally good chains" {
  expect resolve(archive(), ["MCD", "mcd"]) == resolve(archive(), ["mcd", "MCD"])
}

fn still_ambiguous(tags: [Text]) -> List<Text> {
  resolve(archive(), tags).ambiguous.map(each => "{each.name}: {each.meanings.join(", ")}")
}

test "a name is resolved by its world, even one that's only implied" {
  expect implied(["robin", "Nancy Wheeler"])
    == ["Nancy Wheeler", "Robin Buckley", "Stranger Things"]
  expect still_ambiguous(["robin", "Nancy Wheeler"]) == []
  expect chain_to("Dick Grayson", ["robin", "Batman"])
    == [Step { from: "robin", link: :meaning("Batman"), to: "Dick Grayson" }]
}

test "two worlds that agree leave one meaning" {
  expect implied(["Robin", "Batman", "Teen Titans"]).has("Dick Grayson")
}

test "a name with no world implies nothing, and could mean anything" {
  resolution = resolve(archive(), ["ROBIN"])
  expect resolution.implied == []
  expect resolution.possible == ["Dick Grayson", "Robin Buckley", "Stranger Things"]
  expect resolution.ambiguous
    == [Ambiguous { wording: "ROBIN", name: "ROBIN", meanings: ["Dick Grayson", "Robin Buckley"] }]
}

// Even a name with only one known meaning needs its world.
expect still_ambiguous(["Kory"]) == ["Kory: Starfire"]

// Names don't settle each other just because they could be in the same world.
expect implied(["Robin", "Steve"]) == []

test "a crossover leaves the name ambiguous" {
  tags: List<Text> = ["Robin", "Batman", "Stranger Things"]
  expect implied(tags) == ["Batman", "Stranger Things"]
  expect still_ambiguous(tags) == ["Robin: Dick Grayson, Robin Buckley"]
  expect resolve(archive(), tags).possible == ["Dick Grayson", "Robin Buckley"]
}

test "a resolved name can bring in the world that resolves another" {
  expect implied(["Raven", "Kory", "Batman"])
    == ["Batman", "Raven (Titans)", "Starfire", "Teen Titans"]
}

test "a resolved name can bring in the world of a rival meaning" {
  expect implied(["Steve", "Marvel"]).has("Steve Rogers")
  expect still_ambiguous(["Steve", "Marvel", "Nance"]) == ["Steve: Steve Harrington, Steve Rogers"]
  expect implied(["Steve", "Marvel", "Nance"]) == ["Marvel", "Nancy Wheeler", "Stranger Things"]
}

test "a pairing implies its members, and so their world" {
  expect implied(["Ronance"])
    == ["Nancy Wheeler", "Nancy Wheeler/Robin Buckley", "Robin Buckley", "Stranger Things"]
  expect chain_to("Robin Buckley", ["Ronance"]).map(step => step.link) == [:synonym, :member]
  expect implied(["Ronance", "Steve"]).has("Steve Harrington")
}

test "a typed pairing is found in either order, by any of its members' names" {
  wording = each("Robin Buckley / nancy wheeler", "Nancy Wheeler/Robin", "Robin/Nancy Wheeler")
  expect implied([wording]) == implied(["Ronance"])
  expect chain_to("Nancy Wheeler/Robin Buckley", [wording])
    == [Step { from: wording, link: :pairing, to: "Nancy Wheeler/Robin Buckley" }]
}

test "a part's chain begins with the whole tag" {
  expect chain_to("Dick Grayson", ["robin / OC", "Batman"]) == [
    Step { from: "robin / OC", link: :part, to: "robin" },
    Step { from: "robin", link: :meaning("Batman"), to: "Dick Grayson" },
  ]
}

test "a pairing with an ambiguous member is only possible" {
  resolution = resolve(archive(), ["Robin/Nancy Wheeler", "Batman"])
  expect resolution.possible == ["Dick Grayson", "Nancy Wheeler/Robin Buckley", "Robin Buckley"]
  expect resolution.ambiguous.map(each => (each.wording, each.name))
    == [("Robin/Nancy Wheeler", "Robin")]
  expect resolution.unknown == []
}

test "a pairing that no choice of meanings gives isn't possible, and holds up no name" {
  tags: List<Text> = ["A", "B", "C", "P", "Q", "W", "Trio"]
  vocabulary = Vocabulary.compile(
    tags.map(tag => Rule.tag(tag)) + [
      :pairing("Trio", :romantic, ["A", "B", "C"]),
      :meaning("x", "W", "B"),
      :meaning("x", "W", "C"),
      :meaning("y", "W", "P"),
      :meaning("y", "Trio", "Q"),
    ]
  )

  resolution = resolve(vocabulary, ["W", "A/A/x", "y"])
  expect resolution.implied.map(each => each.tag) == ["A", "P", "W"]
  expect resolution.possible == ["B", "C"]
  expect resolution.ambiguous.map(each => each.name) == ["x"]

  // A name that's typed twice can mean two people.
  expect resolve(vocabulary, ["W", "A/x/x", "y"]).possible == ["B", "C", "P", "Q", "Trio"]
}

test "friends aren't a couple, and nor are three people" {
  wording = each("Nancy Wheeler & Robin", "Nancy Wheeler/Robin/Steve")
  expect not implied([wording]).has("Nancy Wheeler/Robin Buckley")
  expect implied([wording]).has("Robin Buckley")
  expect resolve(archive(), [wording]).unknown == [Unknown { wording, name: wording }]
}

test "a couple is found in a list" {
  wording = "Robin/Nancy Wheeler & Steve/OC & hurt/comfort"
  expect implied([wording])
    == (implied(["Ronance"]) + ["Hurt/Comfort", "Steve Harrington"]).sorted()
  expect resolve(archive(), [wording]).unknown == [Unknown { wording, name: "OC" }]
}

test "a name that's in two couples of one tag is listed once" {
  wording = each("OC/Steve & OC/Robin & Robin/Steve", "OC & Robin & Steve & OC/Robin/Steve")
  resolution = resolve(archive(), [wording])
  expect resolution.unknown.count(each => each.name == "OC") == 1
  expect resolution.ambiguous.map(each => each.name) == ["Robin", "Steve"]
}

expect implied(["hurt / comfort"]) == ["Hurt/Comfort"]

fn is_hidden(excluded: Str, tags: [Text]) -> Bool {
  filed_under = resolve(archive(), tags).terms
  exclude(archive(), excluded).terms.any(term => filed_under.has(term))
}

// Excluding a tag excludes its synonyms and what's narrower, but not what's broader.
expect is_hidden(each("mcd", "Major Character Death", "DEATH"), [
  each("MCD", "major character death"),
])

expect not is_hidden("MCD", ["Death"])
expect not is_hidden("Death", [])

// Excluding a character excludes their pairings, but not the other way round.
expect is_hidden("Robin Buckley", [each("Ronance", "OC/Robin Buckley")])
expect is_hidden(each("Ronance", "Robin/Nancy Wheeler"), [each("Ronance", "Nancy Wheeler/Robin")])
expect not is_hidden("Robin/Nancy Wheeler", ["Robin Buckley", "Nancy Wheeler"])

// A stray sign or parenthesis doesn't get a tag past an exclusion.
expect is_hidden("Death", [each("MCD/", "& MCD", "OC/MCD &", "sad :(/Raven (Titans)/MCD")])
expect is_hidden("Ronance", ["Robin Buckley/Nancy Wheeler &"])

test "a known name with a sign in it is still that name in a longer tag" {
  expect is_hidden(each("Y/N", "Reader", "Mystique/Reader"), [each("Mystique/Y/N", "y/n/Mystique")])
  expect is_hidden("Hurt/Comfort", [each("Hurt/Comfort/Angst", "Hurt/Comfort/")])
  expect is_hidden("Dungeons & Dragons", [each("Dungeons & Dragons & MCD", "MCD/Dungeons&Dragons")])
  expect implied(["Hurt/Comfort/MCD"]) == implied(["Hurt/Comfort", "MCD"])
}

test "a pairing's own name is cut in a longer tag, whatever kind of name it is" {
  vocabulary = Vocabulary.compile(
    ["A", "B", "C", "A/B", "Trio"].map(tag => Rule.tag(tag)) + [
      :pairing("A/B", :romantic, ["A", "B"]),
      :pairing("Trio", :romantic, ["A", "B", "C"]),
      :synonym("B/A", "A/B"),
      :meaning("C/A", "B", "A/B"),
    ]
  )

  expect resolve(vocabulary, [each("A/B/C", "B/A/C", "C/A/B")]).implied.map(each => each.tag)
    == ["A", "B", "C", "Trio"]
}

test "one name and a sign aren't a pairing" {
  vocabulary =
    Vocabulary.compile([:tag("A"), :tag("Twins"), :pairing("Twins", :romantic, ["A", "A"])])
  expect resolve(vocabulary, ["A/"]).implied.map(each => each.tag) == ["A"]
  expect resolve(vocabulary, ["A/A"]).implied.map(each => each.tag) == ["A", "Twins"]
}

test "a story is hidden while one of its names might mean the excluded tag" {
  expect is_hidden("Robin Buckley", ["Robin"])
  expect is_hidden("Stranger Things", ["Robin"])
  expect is_hidden("Ronance", ["Robin/Nancy Wheeler", "Batman"])
  expect not is_hidden("Robin Buckley", ["Robin", "Batman"])
}

test "a reader's ambiguous name excludes all of its meanings" {
  expect exclude(archive(), "robin").tags == ["Dick Grayson", "Robin Buckley"]
  expect is_hidden("robin", [each("Dick Grayson", "Ronance", "Robin")])
}

test "a tag that no rule mentions is excluded by its wording" {
  expect exclude(archive(), "Spiders").tags == []
  expect is_hidden("Spiders", [each("SPIDERS", "snakes & spiders")])
  expect not is_hidden("Spiders", ["Snakes"])
  expect is_hidden("OC/MCD", ["major character death / oc"])
  expect not is_hidden("OC/MCD", ["OC & MCD"])
  expect exclude(archive(), "MCD/")
    == Exclusion { tags: [], terms: ["%Term mention: mcd/", "mcd/"] }
}

test "beyond eight resolved names, a reader's mix matches by just the sign and the number of names" {
  size = each(8, 9)
  story: List<Text> = ["Batman", List.filled(size, "Robin").join("/")]
  others = "/Nancy Wheeler".repeat(size - 1)
  expect is_hidden("Robin{others}", story) == (size == 9)
  expect not is_hidden("Robin{others}/Starfire", story)
  expect not is_hidden("Robin{others}".replace("/", "&"), story)

  // These aren't mixes, so they're still matched exactly.
  expect not is_hidden("Dick Grayson{others}", story)
  expect not is_hidden("Robin" + "/Steve".repeat(size - 1), story)
}

test "a story that was filed before its tag was declared is still hidden by that wording" {
  filed_under = resolve(Vocabulary.compile([]), ["mcd"]).terms
  expect exclude(archive(), "MCD").terms.any(term => filed_under.has(term))
}

// Wording is matched even where the story rules out some of what the reader meant.
expect is_hidden("Robin", ["Robin", "Batman"])

expect resolve(archive(), ["", " "]).terms == []

test "a control character or a blank Braille cell doesn't get a tag past an exclusion" {
  expect is_hidden("Death", [each("MCD\u{0}", "M\u{7f}CD", "Major\u{2800}Character Death\u{2800}")])
}

test "a known name matches another order of its parts, whether or not its own are alphabetical" {
  vocabulary = Vocabulary.compile([:tag("Dom/sub"), :tag("Hurt/Comfort")])
  expect resolve(vocabulary, ["sub/Dom"]).terms == ["Dom/sub", "dom", "dom/sub", "sub", "sub/dom"]
  expect exclude(vocabulary, "Dom/sub").terms
    == ["%Term mention: Dom/sub", "%Term mention: dom/sub", "Dom/sub", "dom/sub"]
  expect resolve(vocabulary, ["Comfort/Hurt"]).terms
    == ["Hurt/Comfort", "comfort", "comfort/hurt", "hurt"]
  expect exclude(vocabulary, "Hurt/Comfort").terms == [
    "%Term mention: Hurt/Comfort",
    "%Term mention: hurt/comfort",
    "Hurt/Comfort",
    "hurt/comfort",
  ]
}

test "a long tag isn't copied for each thing that a name in it might mean" {
  set_time_limit(120s)
  var rules = List<Rule>()
  for at in 0..1000 {
    rules.extend([:tag("World {at}"), :tag("Sam {at}"), :meaning("Sam", "World {at}", "Sam {at}")])
  }

  vocabulary = Vocabulary.compile(rules)
  wording = "Sam/" + "x".repeat(200_000)
  limits = tasks.Limits { memory: 32 << 20 }
  expect tasks.isolated(limits: limits, () => resolve(vocabulary, [wording]).possible.size) == 1000
}
