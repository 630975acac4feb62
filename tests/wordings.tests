// The owner's cases of wordings that mustn't get past an exclusion.

import ../rules { Rule }
import ../storytags { Unknown, exclude, resolve }
import ../vocabulary { Vocabulary }

fn archive(more: [Rule] = []) -> Vocabulary {
  tags: List<Text> = [
    "Angst", "Self-Harm", "Hawai'i", "Sexual Violence", "Rape/Non-Con", "Marvel", "Stranger Things",
    "Harry Potter", "Draco Malfoy", "Ron Weasley", "Bucky Barnes", "Steve Rogers",
    "Steve Harrington", "Eddie Munson", "OC", "Drarry", "Trio", "Steve Rogers/OC",
  ]

  rules: List<Rule> = [
    :synonym("Harry", "Harry Potter"),
    :synonym("Draco", "Draco Malfoy"),
    :synonym("Ron", "Ron Weasley"),
    :synonym("Bucky", "Bucky Barnes"),
    :synonym(`James "Bucky" Barnes`, "Bucky Barnes"),
    :synonym("Noncon", "Rape/Non-Con"),
    :synonym("H/D", "Drarry"),
    :synonym("Harry/Draco", "Drarry"),
    :broader("Rape/Non-Con", "Sexual Violence"),
    :broader("Eddie Munson", "Stranger Things"),
    :pairing("Drarry", :romantic, ["Harry Potter", "Draco Malfoy"]),
    :pairing("Trio", :romantic, ["Steve Rogers", "OC", "Bucky Barnes"]),
    :meaning("Steve", "Marvel", "Steve Rogers"),
    :meaning("Steve", "Stranger Things", "Steve Harrington"),
  ]

  Vocabulary.compile(tags.map(tag => Rule.tag(tag)) + rules + more)
}

fn implied(tags: [Text]) -> List<Text> { resolve(archive(), tags).implied.map(each => each.tag) }

fn possible(tags: [Text]) -> List<Text> { resolve(archive(), tags).possible }

fn unknown(tags: [Text]) -> List<Text> { resolve(archive(), tags).unknown.map(each => each.name) }

fn is_hidden(excluded: Str, tags: [Text]) -> Bool {
  filed_under = resolve(archive(), tags).terms
  exclude(archive(), excluded).terms.any(term => filed_under.has(term))
}

test "a part with nothing visible in it is no member of a pairing" {
  expect implied(["Draco/Harry/\u{200b}"]) == ["Draco Malfoy", "Drarry", "Harry Potter"]
  expect unknown(["Draco/Harry/\u{200b}"]) == []
}

test "both curly apostrophes are straight ones" {
  expect implied([each("Hawai\u{2018}i", "Hawai\u{2019}i")]) == ["Hawai'i"]
}

test "a part is quoted without the spaces around it, of any kind" {
  wording = each("Harry/\u{3000}somebody", "somebody\u{a0}/Harry")
  expect implied([wording]) == ["Harry Potter"]
  expect resolve(archive(), [wording]).unknown == [Unknown { wording, name: "somebody" }]
}

test "a phone's quotes and dashes are the plain ones" {
  bucky = "James \u{201c}Bucky\u{201d} Barnes"
  harm = each("Self\u{2013}Harm", "Self\u{2011}Harm")
  expect implied([bucky, harm]) == ["Bucky Barnes", "Self-Harm"]
  expect resolve(archive(), [bucky, harm]).implied.map(each => each.chain[0].from) == [bucky, harm]
  expect unknown(["Self Harm"]) == ["Self Harm"]
}

test "a resolved name in an undeclared pairing matches as its meaning, and as itself" {
  exclusions: List<Text> = [
    "Steve Harrington/Eddie Munson",
    "Eddie Munson/Steve Harrington",
    "Eddie Munson/Steve",
    "Steve Rogers/Eddie Munson",
    "Steve Harrington & Eddie Munson",
  ]

  expect exclusions.filter(each => is_hidden(each, ["Steve/Eddie Munson"])) == exclusions[..3]
  expect exclusions.filter(each => is_hidden(each, ["Steve/Eddie Munson", "Marvel"]))
    == ["Eddie Munson/Steve"]
}

// An ambiguous name that the reader types matches only the same name.
expect not is_hidden("Steve/Eddie Munson", ["Steve Harrington/Eddie Munson"])

test "a known name's parts in another order might mean that name" {
  expect implied(["Non-Con/Rape"]) == []
  expect possible(["Non-Con/Rape"]) == ["Rape/Non-Con", "Sexual Violence"]
  expect unknown(["Non-Con/Rape"]) == ["Non-Con", "Rape"]
  excluded = each("Rape/Non-Con", "Noncon", "Sexual Violence")
  expect is_hidden(excluded, ["Non-Con/Rape"]) and is_hidden(excluded, ["Non-Con/Rape & Angst"])
  expect not is_hidden(excluded, ["Non-Con & Rape"])
}

expect is_hidden(each("Drarry", "Harry"), ["D/H"])

test "a reader who types another order excludes the known name" {
  expect exclude(archive(), "Non-Con/Rape").tags == ["Rape/Non-Con"]
  expect is_hidden("Non-Con/Rape", ["Noncon"])
}

test "a part can have a sign of its own, and is compared by its wording" {
  vocabulary = archive([:tag("D & D"), :tag("D & D/Ron"), :tag("H/D & Angst"), :tag("A (B/C)/E")])
  expect exclude(vocabulary, each("Ron/d&d", "ron \u{ff0f} D & D")).tags == ["D & D/Ron"]
  expect exclude(vocabulary, "Angst & H/D").tags == ["H/D & Angst"]
  expect exclude(vocabulary, "E/A (B/C)").tags == ["A (B/C)/E"]
  expect exclude(vocabulary, each("Ron Weasley/D & D", "Angst & D/H", "C)/A (B/E")).tags == []
}

test "a pairing's short name in a longer tag might mean that pairing" {
  expect implied(["H/D/Angst"]) == ["Angst"]
  expect possible(["H/D/Angst"]) == ["Draco Malfoy", "Drarry", "Harry Potter"]
  expect unknown(["H/D/Angst"]) == ["D", "H"]
  expect is_hidden(each("Drarry", "Harry"), [each("H/D/Angst", "H/D/")])
  expect not is_hidden("H/D/Angst", ["Drarry"])
}

test "a pairing's name that spells out its members is just those people in a longer tag" {
  expect implied(["Harry/Draco/Ron"]) == ["Draco Malfoy", "Harry Potter", "Ron Weasley"]
  expect possible(["Harry/Draco/Ron"]) == []
  expect not is_hidden("Drarry", ["Harry/Draco/Ron"])
}

test "a short name is found beside the other sign, but not in parentheses or a known name" {
  vocabulary = archive([
    :tag("Friends"),
    :pairing("Friends", :platonic, ["Harry Potter", "Ron Weasley"]),
    :synonym("H&R", "Friends"),
    :tag("H/D/Fest"),
  ])

  expect resolve(vocabulary, [each("H & R/Angst", "Angst/h&r", "H&R&")]).possible.has("Friends")
  expect resolve(vocabulary, ["OC & Angst/H \u{ff0f} D"]).possible.has("Drarry")
  wording = each("H/D/Fest", "H/D/Fest/Angst", "Angst & H/D/Fest", "Angst (H/D/OC)/OC", "H & D/OC")
  expect resolve(vocabulary, [wording]).possible == []
}

test "a tag with a known name kept whole might mean the pairing that it gives when it's all cut" {
  expect implied(["Steve Rogers/OC/Bucky"]) == ["Bucky Barnes", "Steve Rogers/OC"]
  expect possible(["Steve Rogers/OC/Bucky"]) == ["OC", "Steve Rogers", "Trio"]
  expect is_hidden("Trio", [each("Steve Rogers/OC/Bucky", "Steve Rogers/OC/Bucky & Angst")])
  expect is_hidden("Steve Rogers/OC/Bucky", ["Trio"])
  expect possible(["Steve Rogers/OC"]) == []
}

test "the limits that README.md gives" {
  expect not is_hidden("Steve Harrington/Eddie Munson & Ron", ["Steve/Eddie Munson & Ron"])
  expect is_hidden("Steve Harrington/Eddie Munson", ["Steve/Eddie Munson & Ron"])
  expect possible([each("Non-Con/Rape/Angst", "D/H/Angst", "Steve Rogers/OC/Ron")]) == []
  expect exclude(archive(), "Non-Con/Rape & Angst").tags == []

  vocabulary = archive([:synonym("B/B", "Bucky Barnes")])
  expect resolve(vocabulary, ["Steve Rogers/OC/B/B"]).possible == []
}
