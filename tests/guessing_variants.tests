// A pairing with a known variant such as "Dark!Harry" might be the one with the name inside it.

import ./helpers/answers { Answer }
import ./helpers/archives { lookalikes }

test "a pairing with a known variant of a name might be the one with that name" {
  wording = each("Dark!Harry/Draco", "Draco/Dark!Harry", "past Dark!Harry/Draco")
  expect lookalikes.answer([wording])
    == Answer { implied: ["Dark!Harry", "Draco Malfoy", "Harry Potter"], possible: ["Drarry"] }
  expect lookalikes.excluding("Drarry", [wording]) == :hidden
  expect lookalikes.excluding("Harry/Ron", ["Dark!Harry/Ron"]) == :hidden
}

test "it's no guess at a pairing with other members" {
  expect lookalikes.excluding("Drarry", [each("Dark!Harry/Ron", "Dark!Harry/Draco/Ron")]) == :shown
  expect lookalikes.excluding("Drarry", ["Dark!Harry", "Draco"]) == :shown
  archive = lookalikes.plus([:tag("Wizard"), :broader("Wizard", "Harry Potter")])
  expect archive.excluding("Drarry", ["Wizard/Draco"]) == :shown
}

test "a guess at a pairing isn't listed as unknown" {
  expect lookalikes.resolve(["Dark!Harry/Ron"]).unknown.map(each => each.name) == ["Dark!Harry/Ron"]
}

test "the other name takes its place in a list too, and may itself be joined names" {
  expect lookalikes.excluding(each("Harry/Ron", "OC & Harry/Ron"), ["Dark!Harry/Ron & OC"])
    == :hidden
  expect lookalikes.excluding("Angst/Trauma/Abuse", ["Past Abuse/Trauma/Angst"]) == :hidden
}

test "a known variant gives its place in a pairing that a qualifier's sign would cut too" {
  story: List<Text> = ["Mentioned/Implied Character Death/Dark!Harry"]
  expect lookalikes.excluding("Harry/Implied Character Death/Mentioned", story) == :hidden
  expect lookalikes.excluding("Ron/Implied Character Death/Mentioned", story) == :shown
}

test "a mention or a denial of a variant's pairing leaves the other in doubt" {
  wording = each("Dark!Harry/Draco (mentioned)", "No Dark!Harry/Draco")
  expect lookalikes.excluding("Drarry", [wording]) == :hidden
}

test "a pairing whose names are all denied is no guess at another" {
  archive = lookalikes.plus([
    :tag("Dark Drarry"),
    :pairing("Dark Drarry", :romantic, ["Dark!Harry", "Draco Malfoy"]),
  ])
  expect archive.answer([each("No Dark!Harry/Draco", "No Dark!Harry/No Draco")]) == Answer {}
}

test "with too many mixes to list, the barest one and each declared one are still guesses" {
  size = each(8, 9, 40)
  bare = List.filled_by(size, at => "Name {at}")
  dark = bare.map(name => "Dark!{name}")
  archive = lookalikes.with_tags(bare + dark + ["Crowd"])
    .plus([:pairing("Crowd", :romantic, bare[..3] + dark[3..])])
  story = [dark.join("/")]
  expect archive.answer(story).possible == (bare[..3] + ["Crowd"]).sorted()
  expect archive.excluding(bare.reversed().join("/"), story) == :hidden
  expect archive.excluding((dark[..3] + bare[3..]).join("/"), story)
    == if size <= 8 { :hidden } else { :shown }
}

test "a known name with a mention's words in it is no variant, so it gives no other its place" {
  story: List<Text> = ["Harry (mentioned)/Draco"]
  expect lookalikes.excluding("Drarry", story) == :hidden
  archive = lookalikes.plus([:tag("Harry (mentioned)")])
  expect archive.answer(story) == Answer { implied: ["Draco Malfoy", "Harry (mentioned)"] }
  expect archive.excluding("Drarry", story) == :shown
}

test "a reader's known variant gives no other name its place" {
  expect lookalikes.exclude("Dark!Harry/Draco").tags == []
}
