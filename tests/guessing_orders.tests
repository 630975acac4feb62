// A known name's parts in another order might mean that name.

import ./helpers/answers { Answer }
import ./helpers/archives { drarry, lookalikes, no_rules, noncon, qualified, signed }

test "a known name's parts in another order might mean that name" {
  expect signed.answer(["Non-Con/Rape"]).implied == []
  expect signed.answer(["Non-Con/Rape"]).possible == ["Rape/Non-Con", "Sexual Violence"]
  expect signed.unknown(["Non-Con/Rape"]) == ["Non-Con", "Rape"]
  excluded = each("Rape/Non-Con", "Noncon", "Sexual Violence")
  expect signed.excluding(excluded, ["Non-Con/Rape"]) == :hidden
    and signed.excluding(excluded, ["Non-Con/Rape & Angst"]) == :hidden
  expect signed.excluding(excluded, ["Non-Con & Rape"]) == :shown
}

expect signed.excluding(each("Drarry", "Harry"), ["D/H"]) == :hidden

test "a reader who types another order excludes the known name" {
  expect signed.exclude("Non-Con/Rape").tags == ["Rape/Non-Con"]
  expect signed.excluding("Non-Con/Rape", ["Noncon"]) == :hidden
}

test "a known name matches another order of its parts, whether or not its own are alphabetical" {
  archive = no_rules.with_tags(["Dom/sub", "Hurt/Comfort"])
  expect archive.resolve(["sub/Dom"]).terms == ["Dom/sub", "dom", "dom/sub", "sub", "sub/dom"]
  expect archive.exclude("Dom/sub").terms
    == ["%Term mention: Dom/sub", "%Term mention: dom/sub", "Dom/sub", "dom/sub"]
  expect archive.resolve(["Comfort/Hurt"]).terms
    == ["Hurt/Comfort", "comfort", "comfort/hurt", "hurt"]
  expect archive.exclude("Hurt/Comfort").terms == [
    "%Term mention: Hurt/Comfort",
    "%Term mention: hurt/comfort",
    "Hurt/Comfort",
    "hurt/comfort",
  ]
}

test "a part can have a sign of its own, and is compared by its wording" {
  archive = signed.plus([:tag("D & D"), :tag("D & D/Ron"), :tag("H/D & Angst"), :tag("A (B/C)/E")])
  expect archive.exclude(each("Ron/d&d", "ron \u{ff0f} D & D")).tags == ["D & D/Ron"]
  expect archive.exclude("Angst & H/D").tags == ["H/D & Angst"]
  expect archive.exclude("E/A (B/C)").tags == ["A (B/C)/E"]
  expect archive.exclude(each("Ron Weasley/D & D", "Angst & D/H", "C)/A (B/E")).tags == []
}

test "another order isn't found with one more part, even for a pairing's short name" {
  expect signed.answer([each("Non-Con/Rape/Angst", "D/H/Angst")]).possible == []
}

test "a known name in another order is guessed at under a label, a variant or a mention" {
  wording =
    each("Graphic Non-Con/Rape", "Implied/Referenced Non-Con/Rape", "Non-Con/Rape (mentioned)")
  expect lookalikes.answer([wording]) == Answer { possible: noncon }
  expect lookalikes.excluding(each("Rape/Non-Con", "Sexual Violence", "Noncon"), [wording])
    == :hidden
}

test "it isn't guessed at if it's denied" {
  wording = each("No Rape/Non-Con", "No Non-Con/Rape", "No tw: Non-Con/tw: Rape")
  expect lookalikes.answer([wording]) == Answer {}
    and lookalikes.excluding("Noncon", [wording]) == :shown
}

expect lookalikes.answer(["No No Comfort/Hurt"]) == Answer {}

// A qualifier with no name to leave is a name itself, so this has a part too many.
expect lookalikes.answer([each("Non-Con/Rape/Graphic", "Non-Con/(mentioned)/Rape")]) == Answer {}

test "a known name with a qualifier's words in it is still guessed at" {
  archive = qualified.plus([:synonym("Hurt/No Comfort", "Angst"), :synonym("Dark!H/D", "Drarry")])
  expect archive.answer([each("No Comfort/Hurt", "#No Comfort/Hurt")])
    == Answer { possible: ["Angst"] }
  expect archive.answer([each("Dark!H/D/OC", "D/Dark!H")]) == Answer { possible: drarry }
}

test "a guess survives whatever words the known name has" {
  expect lookalikes.excluding("Hurt/No Comfort", ["No Comfort/Hurt (mentioned)"]) == :hidden
  expect lookalikes.excluding("Past Abuse/Trauma", ["Graphic Trauma/Past Abuse"]) == :hidden
  archive =
    lookalikes.plus([:synonym("HP/Dark One", "Drarry"), :qualifier("Dark", :before, :variant)])
  expect archive.excluding("Drarry", ["past HP/Dark One/Angst"]) == :hidden
  expect archive.answer(["past HP/Dark One/Angst"])
    == Answer { implied: ["Angst"], possible: drarry }
}
