// A tag might mean a pairing whose short name it cuts up, or that a known name in it overlaps.

import ./helpers/answers { Answer }
import ./helpers/archives { drarry, lookalikes, plain, qualified, signed }

test "a pairing's short name in a longer tag might mean that pairing" {
  expect signed.answer(["H/D/Angst"]).implied == ["Angst"]
  expect signed.answer(["H/D/Angst"]).possible == ["Draco Malfoy", "Drarry", "Harry Potter"]
  expect signed.unknown(["H/D/Angst"]) == ["D", "H"]
  expect signed.excluding(each("Drarry", "Harry"), [each("H/D/Angst", "H/D/")]) == :hidden
  expect signed.excluding("H/D/Angst", ["Drarry"]) == :shown
}

test "a pairing's name that spells out its members is just those people in a longer tag" {
  expect signed.answer(["Harry/Draco/Ron"]).implied
    == ["Draco Malfoy", "Harry Potter", "Ron Weasley"]
  expect signed.answer(["Harry/Draco/Ron"]).possible == []
  expect signed.excluding("Drarry", ["Harry/Draco/Ron"]) == :shown
}

test "a short name is found beside the other sign, but not in parentheses or a known name" {
  archive = signed.plus([
    :tag("Friends"),
    :pairing("Friends", :platonic, ["Harry Potter", "Ron Weasley"]),
    :synonym("H&R", "Friends"),
    :tag("H/D/Fest"),
  ])

  expect archive.resolve([each("H & R/Angst", "Angst/h&r", "H&R&")]).possible.has("Friends")
  expect archive.resolve(["OC & Angst/H \u{ff0f} D"]).possible.has("Drarry")
  wording = each("H/D/Fest", "H/D/Fest/Angst", "Angst & H/D/Fest", "Angst (H/D/OC)/OC", "H & D/OC")
  expect archive.resolve([wording]).possible == []
}

test "a pairing's short name is found under qualifiers, unless it's denied" {
  archive = qualified.plus([:synonym("H/D", "Drarry")])
  expect archive.answer([each("past H/D", "OC & #H/D")]) == Answer { implied: drarry }
  expect archive.answer([each("OC/past H/D", "H/Dark!D", "No Angst/H/D")])
    == Answer { possible: drarry }
  expect archive.answer([each("No H/D", "No D/H", "No H/#D")]) == Answer {}
}

test "a tag with a known name kept whole might mean the pairing that it gives when it's all cut" {
  expect signed.answer(["Steve Rogers/OC/Bucky"]).implied == ["Bucky Barnes", "Steve Rogers/OC"]
  expect signed.answer(["Steve Rogers/OC/Bucky"]).possible == ["OC", "Steve Rogers", "Trio"]
  expect signed.excluding("Trio", [each("Steve Rogers/OC/Bucky", "Steve Rogers/OC/Bucky & Angst")])
    == :hidden
  expect signed.excluding("Steve Rogers/OC/Bucky", ["Trio"]) == :hidden
  expect signed.answer(["Steve Rogers/OC"]).possible == []
}

test "an overlap gives only a declared pairing, and cuts every known name to find it" {
  expect signed.answer(["Steve Rogers/OC/Ron"]).possible == []
  archive = signed.plus([:synonym("B/B", "Bucky Barnes")])
  expect archive.answer(["Steve Rogers/OC/B/B"]).possible == []
}

test "a variant that overlaps a known name loses no guess at a pairing" {
  archive = lookalikes.plus([
    :tag("Harry/OC"),
    :tag("Trio"),
    :pairing("Trio", :romantic, ["Harry Potter", "OC", "Steve"]),
  ])
  expect archive.excluding("Trio", ["Dark!Harry/OC/Steve"]) == :hidden
}

test "once a name can mean a pairing in any world, a longer tag loses its other meanings" {
  story: List<Text> = ["Gen", "H/C/Angst"]
  archive = plain.with_tags(["Gen"]).plus([:meaning("H/C", "Gen", "Hurt/Comfort")])
  expect archive.excluding("Hurt/Comfort", story) == :hidden

  with_huddy = archive.with_tags(["House MD", "House", "Cuddy", "Huddy"])
    .plus([:pairing("Huddy", :romantic, ["House", "Cuddy"]), :meaning("H/C", "House MD", "Huddy")])
  expect with_huddy.excluding("Hurt/Comfort", story) == :shown
  expect with_huddy.answer(story).possible == ["Cuddy", "House", "Huddy"]
}
