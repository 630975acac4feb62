// What a reader hides by a wording that's unknown, an undeclared pairing or has qualifiers.

import ../storytags { Exclusion }
import ./helpers/answers { hides }
import ./helpers/archives { lookalikes, no_rules, plain, qualified, signed }

test "a tag that no rule mentions is excluded by its wording" {
  expect plain.exclude("Spiders").tags == []
  expect plain.excluding("Spiders", [each("SPIDERS", "snakes & spiders")]) == :hidden
  expect plain.excluding("Spiders", ["Snakes"]) == :shown
  expect plain.excluding("OC/MCD", ["major character death / oc"]) == :hidden
  expect plain.excluding("OC/MCD", ["OC & MCD"]) == :shown
  expect plain.exclude("MCD/") == Exclusion { tags: [], terms: ["%Term mention: mcd/", "mcd/"] }
}

test "a story that was filed before its tag was declared is still hidden by that wording" {
  expect hides(plain.exclude("MCD"), no_rules.resolve(["mcd"]))
}

expect plain.resolve(["", " "]).terms == []

test "a resolved name in an undeclared pairing matches as its meaning, and as itself" {
  by_meaning = each("Steve Harrington/Eddie Munson", "Eddie Munson/Steve Harrington")
  expect signed.excluding(by_meaning, ["Steve/Eddie Munson"]) == :hidden
  expect signed.excluding("Eddie Munson/Steve", ["Steve/Eddie Munson"]) == :hidden
  other = each("Steve Rogers/Eddie Munson", "Steve Harrington & Eddie Munson")
  expect signed.excluding(other, ["Steve/Eddie Munson"]) == :shown

  crossover: List<Text> = ["Steve/Eddie Munson", "Marvel"]
  expect signed.excluding("Eddie Munson/Steve", crossover) == :hidden
  expect signed.excluding(each(by_meaning, other), crossover) == :shown
}

// An ambiguous name that the reader types matches only the same name.
expect signed.excluding("Steve/Eddie Munson", ["Steve Harrington/Eddie Munson"]) == :shown

test "beyond eight resolved names, a reader's mix matches by just the sign and the number of names" {
  size = each(8, 9)
  story: List<Text> = ["Batman", List.filled(size, "Robin").join("/")]
  others = "/Nancy Wheeler".repeat(size - 1)
  expect plain.excluding("Robin{others}", story) == if size == 9 { :hidden } else { :shown }
  expect plain.excluding("Robin{others}/Starfire", story) == :shown
  expect plain.excluding("Robin{others}".replace("/", "&"), story) == :shown

  // These aren't mixes, so they're still matched exactly.
  expect plain.excluding("Dick Grayson{others}", story) == :shown
  expect plain.excluding("Robin" + "/Steve".repeat(size - 1), story) == :shown
}

test "a couple in an undeclared list matches by its meanings alone, but not as an item of the list" {
  story: List<Text> = ["Steve/Eddie Munson & Ron"]
  expect signed.excluding("Steve Harrington/Eddie Munson", story) == :hidden
  expect signed.excluding("Steve Harrington/Eddie Munson & Ron", story) == :shown
}

test "a couple that's a plain tag isn't matched by its members' synonyms until it's a pairing" {
  (couple, story) = ("Ron Weasley/OC", each("Ron/OC", "OC/Ron"))
  expect lookalikes.excluding(couple, [story]) == :hidden

  as_tag = lookalikes.with_tags([couple])
  expect as_tag.excluding(couple, [story]) == :shown
  expect as_tag.excluding(couple, ["OC/Ron Weasley"]) == :hidden

  as_pairing = as_tag.plus([:pairing(couple, :romantic, ["Ron Weasley", "OC"])])
  expect as_pairing.excluding(couple, [story]) == :hidden
}

test "a reader's labels are ignored" {
  expect qualified.exclude("tw: death").tags == ["Death"]
    and qualified.excluding("tw: death", ["MCD"]) == :hidden
  expect qualified.exclude("#Draco/#Harry") == qualified.exclude("Draco/Harry")
  expect qualified.exclude(each("#No Powers", "No #Powers")).tags == ["No Powers"]
  expect qualified.plus([:synonym("tw: rape", "Violence")]).exclude("tw: rape/non-con").tags
    == ["Rape/Non-Con"]
}

test "with any other qualifier, a reader excludes only that wording" {
  expect qualified.exclude(each("Dark!Harry", "No MCD", "Draco/Dark!Harry")).tags == []
  expect qualified.excluding("Dark!Harry", [each("#Dark!Harry", "Dark!Harry/Draco")]) == :hidden
  expect qualified.excluding("Dark!Harry", ["Harry"]) == :shown
  expect qualified.excluding("No MCD", ["no mcd"]) == :hidden
    and qualified.excluding("No MCD", ["MCD"]) == :shown
}

expect qualified.excluding("Implied/Referenced Rape/Non-Con", [
  "Angst/Implied/Referenced #Rape/Non-Con",
]) == :hidden

test "a qualified wording matches as a part, and in any order, even if its pairing has a name" {
  excluded = each("Dark!Harry", "#Draco Malfoy/Dark!Harry")
  story = each("Dark!Harry/Draco", "Angst & Dark!Harry/Draco")
  expect qualified.plus([:synonym("Harry/Draco", "Drarry")]).excluding(excluded, [story]) == :hidden
  expect qualified.excluding("Dick Grayson/Dark!Harry", ["Dark!Harry/Robin", "Batman"]) == :hidden
}

test "a reader's qualified wording has no synonyms or further qualifiers, until it's a tag" {
  story = each("Dark!Harry Potter", "past Dark!Harry", "Dark!Harry (mentioned)")
  expect qualified.excluding("Dark!Harry", [story]) == :shown
  expect qualified.with_tags(["Dark!Harry"])
      .excluding("Dark!Harry", ["past Dark!Harry (mentioned)"])
    == :hidden_unless_allowed
}

test "a reader's own word can pass for a qualifier" {
  expect lookalikes.exclude("Non-Con/Rape").tags == []
  expect lookalikes.exclude_allowing_mentions("Non-Con/Rape").tags == []
  expect lookalikes.excluding("Non-Con/Rape", ["Non-Con/Rape"]) == :hidden
  expect lookalikes.excluding("Non-Con/Rape", [each("Rape/Non-Con", "Noncon")]) == :shown
}

test "a reader's wording is only guessed at as a whole" {
  expect signed.exclude("Non-Con/Rape & Angst").tags == []
}

test "a reader's qualified wording keeps its spaces, and each qualifier stays on its own name" {
  expect qualified.excluding("Dark!Harry", ["Dark! Harry"]) == :shown
  expect qualified.excluding("past Draco/Harry", ["past Harry/Draco"]) == :shown
}

test "an undeclared pairing isn't matched by the meanings of a name that's still ambiguous" {
  expect plain.excluding("Steve Harrington/OC", ["Steve/OC"]) == :shown
}

test "a couple that's a plain tag is still matched by synonyms if its parts are alphabetical" {
  archive = plain.with_tags(["OC", "Bucky Barnes/OC"])
  expect archive.excluding("Bucky Barnes/OC", ["Bucky/OC"]) == :hidden
}
