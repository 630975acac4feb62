// A known name is never cut, unless it's a pairing's own name in a longer tag.

import ./helpers/answers { Answer }
import ./helpers/archives { drarry, lookalikes, no_rules, plain, qualified }

expect plain.with_tags(["Hurt"]).answer(["hurt / comfort"]).implied == ["Hurt/Comfort"]

test "a known name with a sign in it is still that name in a longer tag" {
  archive = plain.with_tags(["Hurt"])
  expect archive.excluding(each("Y/N", "Reader", "Mystique/Reader"), [
    each("Mystique/Y/N", "y/n/Mystique"),
  ]) == :hidden
  expect archive.excluding("Hurt/Comfort", [each("Hurt/Comfort/Angst", "Hurt/Comfort/")]) == :hidden
  expect archive.excluding("Dungeons & Dragons", [
    each("Dungeons & Dragons & MCD", "MCD/Dungeons&Dragons"),
  ]) == :hidden
  expect archive.answer(["Hurt/Comfort/MCD"]).implied
    == archive.answer(["Hurt/Comfort", "MCD"]).implied
}

test "a pairing's own name is cut in a longer tag, whatever kind of name it is" {
  archive = no_rules.with_tags(["A", "B", "C", "A/B", "Trio"]).plus([
    :pairing("A/B", :romantic, ["A", "B"]),
    :pairing("Trio", :romantic, ["A", "B", "C"]),
    :synonym("B/A", "A/B"),
    :meaning("C/A", "B", "A/B"),
  ])

  expect archive.answer([each("A/B/C", "B/A/C", "C/A/B")]).implied == ["A", "B", "C", "Trio"]
}

expect qualified.answer(["#No Powers"]) == Answer { implied: ["No Powers"] }

test "two known names that overlap both count, even in a pairing" {
  archive = qualified.plus([
    :tag("Dark!Harry"),
    :synonym("Harry Jr.", "Harry Potter"),
    :qualifier("Jr.", :after, :variant),
  ])
  expect archive.answer(["Dark!Harry Jr./Draco"]) == Answer { implied: ["Dark!Harry"] + drarry }
}

test "a known name within another's qualified wording counts, and is no member of the pairing" {
  archive = qualified.with_tags(["Dark!Y"])
  expect archive.answer(["Dark!Y/N/Ron"]).implied == ["Dark!Y", "Reader", "Ron Weasley"]
  expect archive.excluding("Y/N/Ron", ["Dark!Y/N/Ron"]) == :hidden
  expect archive.resolve(["Dark!Y/N/Ron"]).terms.has("y/n/ron")
  expect archive.resolve(["Dark!Y/N/Ron (mentioned)"]).terms.has("%Term mention: y/n/ron")
}

test "a known name that a qualifier with a sign would cut counts as it would without it" {
  expect lookalikes.answer(["Mentioned/Implied Character Death"])
    == Answer { implied: ["Death", "Implied Character Death"] }
  expect lookalikes.excluding("Death", ["Mentioned/Implied Character Death"]) == :hidden
  expect lookalikes.answer(["Implied/Referenced Suicide"])
    == Answer { implied: ["Referenced Suicide"], mentioned: ["Death", "Suicide"] }
  expect lookalikes.answer(["Mentioned/Implied Death"]) == Answer { mentioned: ["Death"] }
}

test "a known name that's all inside a qualifier isn't cut by it" {
  expect lookalikes.plus([:tag("Mentioned"), :tag("Implied")]).answer(["Mentioned/Implied Death"])
    == Answer { mentioned: ["Death"] }
}

test "a known name is no guess at another" {
  archive = lookalikes.with_tags(["Rape/Graphic Non-Con"])
  expect archive.answer([each("Rape/Graphic Non-Con", "tw: Rape/Graphic Non-Con")])
    == Answer { implied: ["Rape/Graphic Non-Con"] }
  expect lookalikes.with_tags(["Dark!Harry/Draco"]).excluding("Drarry", ["Dark!Harry/Draco"])
    == :shown
}
