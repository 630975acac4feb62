// The owner's cases of wordings that mustn't get past an exclusion.

import ./helpers/archives { signed }

test "a known name's parts in another order might mean that name" {
  expect signed.answer(["Non-Con/Rape"]).implied == []
  expect signed.answer(["Non-Con/Rape"]).possible == ["Rape/Non-Con", "Sexual Violence"]
  expect signed.unknown(["Non-Con/Rape"]) == ["Non-Con", "Rape"]
  excluded = each("Rape/Non-Con", "Noncon", "Sexual Violence")
  expect signed.excluding(excluded, ["Non-Con/Rape"]) == :hidden
    and signed.excluding(excluded, ["Non-Con/Rape & Angst"]) == :hidden
  expect signed.excluding(excluded, ["Non-Con & Rape"]) == :shown
}

expect signed.excluding(each("Drarry", "Harry"), ["D/H"]) == :hidden

test "a reader who types another order excludes the known name" {
  expect signed.exclude("Non-Con/Rape").tags == ["Rape/Non-Con"]
  expect signed.excluding("Non-Con/Rape", ["Noncon"]) == :hidden
}

test "a part can have a sign of its own, and is compared by its wording" {
  archive = signed.plus([:tag("D & D"), :tag("D & D/Ron"), :tag("H/D & Angst"), :tag("A (B/C)/E")])
  expect archive.exclude(each("Ron/d&d", "ron \u{ff0f} D & D")).tags == ["D & D/Ron"]
  expect archive.exclude("Angst & H/D").tags == ["H/D & Angst"]
  expect archive.exclude("E/A (B/C)").tags == ["A (B/C)/E"]
  expect archive.exclude(each("Ron Weasley/D & D", "Angst & D/H", "C)/A (B/E")).tags == []
}

test "a pairing's short name in a longer tag might mean that pairing" {
  expect signed.answer(["H/D/Angst"]).implied == ["Angst"]
  expect signed.answer(["H/D/Angst"]).possible == ["Draco Malfoy", "Drarry", "Harry Potter"]
  expect signed.unknown(["H/D/Angst"]) == ["D", "H"]
  expect signed.excluding(each("Drarry", "Harry"), [each("H/D/Angst", "H/D/")]) == :hidden
  expect signed.excluding("H/D/Angst", ["Drarry"]) == :shown
}

test "a pairing's name that spells out its members is just those people in a longer tag" {
  expect signed.answer(["Harry/Draco/Ron"]).implied
    == ["Draco Malfoy", "Harry Potter", "Ron Weasley"]
  expect signed.answer(["Harry/Draco/Ron"]).possible == []
  expect signed.excluding("Drarry", ["Harry/Draco/Ron"]) == :shown
}

test "a short name is found beside the other sign, but not in parentheses or a known name" {
  archive = signed.plus([
    :tag("Friends"),
    :pairing("Friends", :platonic, ["Harry Potter", "Ron Weasley"]),
    :synonym("H&R", "Friends"),
    :tag("H/D/Fest"),
  ])

  expect archive.resolve([each("H & R/Angst", "Angst/h&r", "H&R&")]).possible.has("Friends")
  expect archive.resolve(["OC & Angst/H \u{ff0f} D"]).possible.has("Drarry")
  wording = each("H/D/Fest", "H/D/Fest/Angst", "Angst & H/D/Fest", "Angst (H/D/OC)/OC", "H & D/OC")
  expect archive.resolve([wording]).possible == []
}

test "a tag with a known name kept whole might mean the pairing that it gives when it's all cut" {
  expect signed.answer(["Steve Rogers/OC/Bucky"]).implied == ["Bucky Barnes", "Steve Rogers/OC"]
  expect signed.answer(["Steve Rogers/OC/Bucky"]).possible == ["OC", "Steve Rogers", "Trio"]
  expect signed.excluding("Trio", [each("Steve Rogers/OC/Bucky", "Steve Rogers/OC/Bucky & Angst")])
    == :hidden
  expect signed.excluding("Steve Rogers/OC/Bucky", ["Trio"]) == :hidden
  expect signed.answer(["Steve Rogers/OC"]).possible == []
}

test "another order isn't found with one more part, even for a pairing's short name" {
  expect signed.answer([each("Non-Con/Rape/Angst", "D/H/Angst")]).possible == []
}

test "an overlap gives only a declared pairing, and cuts every known name to find it" {
  expect signed.answer(["Steve Rogers/OC/Ron"]).possible == []
  archive = signed.plus([:synonym("B/B", "Bucky Barnes")])
  expect archive.answer(["Steve Rogers/OC/B/B"]).possible == []
}
