// The owner's cases of known names that have a qualifier's words, and others on the same rules.

import ../rules { Rule }
import ./helpers/answers { Answer }
import ./helpers/archives { drarry, lookalikes, noncon }

test "a known name in another order is guessed at under a label, a variant or a mention" {
  wording =
    each("Graphic Non-Con/Rape", "Implied/Referenced Non-Con/Rape", "Non-Con/Rape (mentioned)")
  expect lookalikes.answer([wording]) == Answer { possible: noncon }
  expect lookalikes.excluding(each("Rape/Non-Con", "Sexual Violence", "Noncon"), [wording])
    == :hidden
}

test "it isn't guessed at if it's denied" {
  wording = each("No Rape/Non-Con", "No Non-Con/Rape", "No tw: Non-Con/tw: Rape")
  expect lookalikes.answer([wording]) == Answer {}
    and lookalikes.excluding("Noncon", [wording]) == :shown
}

expect lookalikes.answer(["No No Comfort/Hurt"]) == Answer {}

// A qualifier with no name to leave is a name itself, so this has a part too many.
expect lookalikes.answer([each("Non-Con/Rape/Graphic", "Non-Con/(mentioned)/Rape")]) == Answer {}

test "a guess survives whatever words the known name has" {
  expect lookalikes.excluding("Hurt/No Comfort", ["No Comfort/Hurt (mentioned)"]) == :hidden
  expect lookalikes.excluding("Past Abuse/Trauma", ["Graphic Trauma/Past Abuse"]) == :hidden
  archive =
    lookalikes.plus([:synonym("HP/Dark One", "Drarry"), :qualifier("Dark", :before, :variant)])
  expect archive.excluding("Drarry", ["past HP/Dark One/Angst"]) == :hidden
  expect archive.answer(["past HP/Dark One/Angst"])
    == Answer { implied: ["Angst"], possible: drarry }
}

test "a pairing with a known variant of a name might be the one with that name" {
  wording = each("Dark!Harry/Draco", "Draco/Dark!Harry", "past Dark!Harry/Draco")
  expect lookalikes.answer([wording])
    == Answer { implied: ["Dark!Harry", "Draco Malfoy", "Harry Potter"], possible: ["Drarry"] }
  expect lookalikes.excluding("Drarry", [wording]) == :hidden
  expect lookalikes.excluding("Harry/Ron", ["Dark!Harry/Ron"]) == :hidden
}

test "it's no guess at a pairing with other members" {
  expect lookalikes.excluding("Drarry", [each("Dark!Harry/Ron", "Dark!Harry/Draco/Ron")]) == :shown
  expect lookalikes.excluding("Drarry", ["Dark!Harry", "Draco"]) == :shown
  archive = lookalikes.plus([:tag("Wizard"), :broader("Wizard", "Harry Potter")])
  expect archive.excluding("Drarry", ["Wizard/Draco"]) == :shown
}

test "a guess at a pairing isn't listed as unknown" {
  expect lookalikes.resolve(["Dark!Harry/Ron"]).unknown.map(each => each.name) == ["Dark!Harry/Ron"]
}

test "the other name takes its place in a list too, and may itself be joined names" {
  expect lookalikes.excluding(each("Harry/Ron", "OC & Harry/Ron"), ["Dark!Harry/Ron & OC"])
    == :hidden
  expect lookalikes.excluding("Angst/Trauma/Abuse", ["Past Abuse/Trauma/Angst"]) == :hidden
}

test "a mention or a denial of a variant's pairing leaves the other in doubt" {
  wording = each("Dark!Harry/Draco (mentioned)", "No Dark!Harry/Draco")
  expect lookalikes.excluding("Drarry", [wording]) == :hidden
}

test "a pairing whose names are all denied is no guess at another" {
  archive = lookalikes.plus([
    :tag("Dark Drarry"),
    :pairing("Dark Drarry", :romantic, ["Dark!Harry", "Draco Malfoy"]),
  ])
  expect archive.answer([each("No Dark!Harry/Draco", "No Dark!Harry/No Draco")]) == Answer {}
}

test "with too many mixes to list, the barest one and each declared one are still guesses" {
  size = each(8, 9, 40)
  bare = List.filled_by(size, at => "Name {at}")
  dark = bare.map(name => "Dark!{name}")
  archive = lookalikes.with_tags(bare + dark + ["Crowd"])
    .plus([:pairing("Crowd", :romantic, bare[..3] + dark[3..])])
  story = [dark.join("/")]
  expect archive.answer(story).possible == (bare[..3] + ["Crowd"]).sorted()
  expect archive.excluding(bare.reversed().join("/"), story) == :hidden
  expect archive.excluding((dark[..3] + bare[3..]).join("/"), story)
    == if size <= 8 { :hidden } else { :shown }
}

test "a variant that overlaps a known name loses no guess at a pairing" {
  archive = lookalikes.plus([
    :tag("Harry/OC"),
    :tag("Trio"),
    :pairing("Trio", :romantic, ["Harry Potter", "OC", "Steve"]),
  ])
  expect archive.excluding("Trio", ["Dark!Harry/OC/Steve"]) == :hidden
}

test "a known name with a qualifier in its middle is a guess, whatever words it has" {
  wording = each("Graphic Rape/Graphic Non-Con", "tw: Rape/tw: Non-Con")
  expect lookalikes.answer([wording]) == Answer { possible: noncon }
  expect lookalikes.excluding(each("Rape/Non-Con", "Sexual Violence", "Noncon"), [wording])
    == :hidden
  expect lookalikes.excluding("Past Abuse/Trauma", ["Past Abuse/Graphic Trauma"]) == :hidden
}

test "so it is in a longer tag, and whatever other names overlap it" {
  wording = each("Rape/Graphic Non-Con/Dub-Con", "tw: Rape/tw: Non-Con/Dub-Con")
  more = each(List<Rule>(), [Rule.tag("Non-Con/Dub-Con")], [Rule.tag("Graphic Non-Con")])
  expect lookalikes.plus(more).excluding("Noncon", [wording]) == :hidden
}

expect lookalikes.answer(["Dark!past Harry"])
  == Answer { implied: ["Harry Potter"], possible: ["Dark!Harry"] }

test "a qualifier between two plain words isn't in a name's middle" {
  expect lookalikes.answer(["Implied Graphic Character Death"]) == Answer {}
}

test "a reader's known variant gives no other name its place" {
  expect lookalikes.exclude("Dark!Harry/Draco").tags == []
}

test "a known name that ends in a sign is guessed at like any other" {
  expect lookalikes.plus([:tag("Y/N/")]).answer(["OC/Y/tw: N/ (mentioned)"]).possible.has("Y/N/")
}

test "a denial in a known name's middle leaves it in doubt, unless it's denied from the start too" {
  expect lookalikes.answer(["Angst/Rape/No Non-Con"])
    == Answer { implied: ["Angst"], possible: noncon }
  expect lookalikes.excluding("Noncon", ["Angst/Rape/No Non-Con"]) == :hidden
  expect lookalikes.answer(["No Rape/No Non-Con"]) == Answer {}
  expect lookalikes.excluding("Noncon", ["No Rape/No Non-Con"]) == :shown
}

test "a known variant gives its place in a pairing that a qualifier's sign would cut too" {
  story: List<Text> = ["Mentioned/Implied Character Death/Dark!Harry"]
  expect lookalikes.excluding("Harry/Implied Character Death/Mentioned", story) == :hidden
  expect lookalikes.excluding("Ron/Implied Character Death/Mentioned", story) == :shown
}

test "a known name with a mention's words in it is no variant, so it gives no other its place" {
  story: List<Text> = ["Harry (mentioned)/Draco"]
  expect lookalikes.excluding("Drarry", story) == :hidden
  archive = lookalikes.plus([:tag("Harry (mentioned)")])
  expect archive.answer(story) == Answer { implied: ["Draco Malfoy", "Harry (mentioned)"] }
  expect archive.excluding("Drarry", story) == :shown
}
