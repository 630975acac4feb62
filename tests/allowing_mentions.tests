// A reader who allows mentions is shown the stories that only mention the tag, and no others.

import ./helpers/answers { hides }
import ./helpers/archives { qualified, robins }

test "a story that only mentions the tag is shown" {
  mention = each("Implied/Referenced Suicide", "tw: Suicide (mentioned)")
  expect qualified.exclude_allowing_mentions("Suicide").tags == ["Suicide"]
  expect qualified.excluding("Suicide", [mention]) == :hidden_unless_allowed
  expect qualified.excluding("Suicide", ["suicide"]) == :hidden
}

test "so is one that mentions something that implies it" {
  death = each("Death", "tw: death")
  expect qualified.exclude_allowing_mentions(death).tags == ["Death"]
  expect qualified.excluding(death, [each("Implied/Referenced Suicide", "MCD (mentioned)")])
    == :hidden_unless_allowed
  expect qualified.excluding(death, [each("No MCD", "Angst")]) == :shown
  expect qualified.excluding(death, [each("MCD", "tw: suicide", "past MCD")]) == :hidden
}

test "a declared pairing may be mentioned, and so may its members" {
  excluded = each("Drarry", "Draco/Harry", "Harry")
  expect qualified.excluding(excluded, [each("Harry/Draco (mentioned)", "Drarry (mentioned)")])
    == :hidden_unless_allowed
  expect qualified.excluding(excluded, ["Harry/Draco"]) == :hidden
}

test "an undeclared pairing or an unknown name may be mentioned" {
  expect qualified.exclude_allowing_mentions(each("Ron/Harry", "spiders")).tags == []
  expect qualified.excluding("Ron/Harry", ["Harry/Ron (mentioned)"]) == :hidden_unless_allowed
  expect qualified.excluding("Ron/Harry", ["past Harry/Ron"]) == :hidden
  expect qualified.excluding("spiders", ["spiders (mentioned)"]) == :hidden_unless_allowed
  expect qualified.excluding("spiders", ["tw: spiders"]) == :hidden
}

test "an ambiguous name that's resolved may be mentioned" {
  expect qualified.exclude_allowing_mentions("Robin").tags == robins
  expect qualified.excluding("Robin", ["Batman", "Robin (mentioned)"]) == :hidden_unless_allowed
  expect qualified.excluding("Robin", ["Batman", "Robin"]) == :hidden

  couple = each("Ron/Dick Grayson", "Ron/Robin")
  expect qualified.excluding(couple, ["Batman", "Robin/Ron (mentioned)"]) == :hidden_unless_allowed
  expect qualified.excluding(couple, ["Batman", "Robin/Ron"]) == :hidden
}

test "a reader can use both ways at once" {
  chosen = [qualified.exclude_allowing_mentions("Death"), qualified.exclude("Drarry")]
  stories: List<Text> = ["MCD (mentioned)", "Drarry (mentioned)", "MCD", "Angst"]
  expect stories.filter(tag => not chosen.any(way => hides(way, qualified.resolve([tag]))))
    == ["MCD (mentioned)", "Angst"]
}

test "with a qualifier other than a label, both ways exclude only that wording" {
  wording = each("Suicide (mentioned)", "Dark!Harry")
  expect qualified.exclude(wording).tags == []
  expect qualified.exclude_allowing_mentions(wording).tags == []
  expect qualified.excluding("Suicide (mentioned)", ["suicide (mentioned)"]) == :hidden
  expect qualified.excluding("Suicide (mentioned)", ["Suicide"]) == :shown
  expect qualified.excluding("Dark!Harry", ["#Dark!Harry"]) == :hidden
  expect qualified.excluding("Dark!Harry", [each("Harry", "Dark!Harry (mentioned)")]) == :shown
}

test "a qualifier anywhere in the reader's wording makes both ways the same" {
  wording = each("Draco/Dark!Harry", "#No MCD", "Angst & past spiders", "MCD (mentioned)/OC")
  expect qualified.exclude_allowing_mentions(wording) == qualified.exclude(wording)
}

test "a mention doesn't let through what the story also has" {
  expect qualified.excluding("Death", ["MCD (mentioned)", each("Suicide", "MCD", "No Dark!MCD")])
    == :hidden
  expect qualified.excluding("spiders", ["spiders (mentioned)", "#spiders"]) == :hidden
  expect qualified.excluding("spiders", ["spiders (mentioned) & spiders"]) == :hidden
  expect qualified.excluding("Ron/Harry", ["Harry/Ron (mentioned)", "Harry/Ron"]) == :hidden
  expect qualified.excluding("Harry", ["Drarry (mentioned)", "Harry"]) == :hidden
  expect qualified.excluding("Drarry", ["Drarry (mentioned)", "Harry", "Draco"])
    == :hidden_unless_allowed
}

test "a name or a pairing that a mention may not cover still hides its story" {
  expect qualified.excluding("Death", ["MCD & Suicide (mentioned)"]) == :hidden
  expect qualified.excluding("Suicide", ["MCD & Suicide (mentioned)"]) == :hidden_unless_allowed
  expect qualified.excluding("spiders", ["spiders & snakes (mentioned)"]) == :hidden
  expect qualified.excluding("Drarry", ["Harry (mentioned)/Draco"]) == :hidden
  expect qualified.excluding("Ron/Harry", ["Harry (mentioned)/Ron"]) == :hidden
  expect qualified.excluding("Harry", ["Harry/Ron (mentioned)"]) == :hidden
  expect qualified.excluding("Ron", ["Harry/Ron (mentioned)"]) == :hidden_unless_allowed

  archive = qualified.plus([:synonym("H/D", "Drarry")])
  expect archive.excluding("Drarry", ["H/D/Angst (mentioned)"]) == :hidden
}

test "what a mention only might mean is possible, so it still hides its story" {
  expect qualified.excluding(each("Robin", "Dick Grayson"), ["Robin (mentioned)"]) == :hidden
  expect qualified.excluding("Hurt/Comfort", ["Comfort/Hurt (mentioned)"]) == :hidden
  expect qualified.excluding("Hurt/Comfort", ["Hurt/Comfort (mentioned)"]) == :hidden_unless_allowed
}

test "a known name has no qualifier, for a story or a reader" {
  archive = qualified.plus([:synonym("Implied/Referenced Suicide", "Suicide")])
  expect archive.excluding("Suicide", ["Implied/Referenced Suicide"]) == :hidden
  expect archive.excluding("No Powers", ["No Powers (mentioned)"]) == :hidden_unless_allowed
}

test "a story that was filed before mentions were set apart is hidden either way" {
  var story = qualified.resolve(["MCD (mentioned)"])
  story.terms = ["Death", "Major Character Death", "mcd", "mcd (mentioned)"]
  expect hides(qualified.exclude("Death"), story)
  expect hides(qualified.exclude_allowing_mentions("Death"), story)
}

test "a plain mention still hides its story if it's of a guess, or of an undeclared couple" {
  archive = qualified.plus([:synonym("H/D", "Drarry")])
  expect archive.excluding("Drarry", ["D/H (mentioned)"]) == :hidden
  expect archive.excluding("Alcohol", ["Implied/Referenced Drugs/Alcohol"]) == :hidden
  expect archive.excluding("Drugs", ["Implied/Referenced Drugs/Alcohol"]) == :hidden_unless_allowed
}
