// The owner's cases of allowing mentions, and others on the same rules.

import ../rules { Rule }
import ../storytags { Exclusion, exclude, exclude_allowing_mentions, resolve }
import ../vocabulary { Vocabulary }

fn archive(more: [Rule] = []) -> Vocabulary {
  tags: List<Text> = [
    "Death",
    "Major Character Death",
    "Suicide",
    "Angst",
    "Batman",
    "Stranger Things",
    "Dick Grayson",
    "Robin Buckley",
    "Harry Potter",
    "Draco Malfoy",
    "Ron Weasley",
    "Drarry",
  ]

  rules: List<Rule> = [
    :synonym("MCD", "Major Character Death"),
    :synonym("Harry", "Harry Potter"),
    :synonym("Draco", "Draco Malfoy"),
    :synonym("Ron", "Ron Weasley"),
    :broader("Major Character Death", "Death"),
    :broader("Suicide", "Death"),
    :pairing("Drarry", :romantic, ["Harry Potter", "Draco Malfoy"]),
    :meaning("Robin", "Batman", "Dick Grayson"),
    :meaning("Robin", "Stranger Things", "Robin Buckley"),
    :qualifier("tw:", :before, :label),
    :qualifier("#", :before, :label),
    :qualifier("Dark!", :before, :variant),
    :qualifier("past", :before, :variant),
    :qualifier("Implied/Referenced", :before, :mention),
    :qualifier("No", :before, :denial),
    :qualifier("(mentioned)", :after, :mention),
  ]

  Vocabulary.compile(tags.map(tag => Rule.tag(tag)) + rules + more)
}

fn ordinary(wording: Str) -> Exclusion { exclude(archive(), wording) }

fn allowing(wording: Str, more: [Rule] = []) -> Exclusion {
  exclude_allowing_mentions(archive(more), wording)
}

fn Exclusion.hides(self, tags: [Text], more: [Rule] = []) -> Bool {
  filed_under = resolve(archive(more), tags).terms
  @terms.any(term => filed_under.has(term))
}

test "a story that only mentions the tag is shown" {
  mention = each("Implied/Referenced Suicide", "tw: Suicide (mentioned)")
  expect allowing("Suicide").tags == ["Suicide"]
  expect not allowing("Suicide").hides([mention]) and allowing("Suicide").hides(["suicide"])
  expect ordinary("Suicide").hides([mention]) and ordinary("Suicide").hides(["suicide"])
}

test "so is one that mentions something that implies it" {
  death = allowing(each("Death", "tw: death"))
  expect death.tags == ["Death"]
  expect not death.hides([each("Implied/Referenced Suicide", "MCD (mentioned)", "No MCD", "Angst")])
  expect death.hides([each("MCD", "tw: suicide", "past MCD")])
}

test "a declared pairing may be mentioned, and so may its members" {
  exclusion = allowing(each("Drarry", "Draco/Harry", "Harry"))
  expect not exclusion.hides([each("Harry/Draco (mentioned)", "Drarry (mentioned)")])
  expect exclusion.hides(["Harry/Draco"])
}

test "an undeclared pairing or an unknown name may be mentioned" {
  (couple, spiders) = (allowing("Ron/Harry"), allowing("spiders"))
  expect couple.tags == [] and spiders.tags == []
  expect not couple.hides(["Harry/Ron (mentioned)"]) and couple.hides(["past Harry/Ron"])
  expect not spiders.hides(["spiders (mentioned)"]) and spiders.hides(["tw: spiders"])
}

test "an ambiguous name that's resolved may be mentioned" {
  robin = allowing("Robin")
  expect robin.tags == ["Dick Grayson", "Robin Buckley"]
  expect not robin.hides(["Batman", "Robin (mentioned)"]) and robin.hides(["Batman", "Robin"])

  couple = allowing(each("Ron/Dick Grayson", "Ron/Robin"))
  expect not couple.hides(["Batman", "Robin/Ron (mentioned)"])
  expect couple.hides(["Batman", "Robin/Ron"])
}

test "a reader can use both ways at once" {
  chosen = [allowing("Death"), ordinary("Drarry")]
  stories: List<Text> = ["MCD (mentioned)", "Drarry (mentioned)", "MCD", "Angst"]
  expect stories.filter(tag => not chosen.any(exclusion => exclusion.hides([tag])))
    == ["MCD (mentioned)", "Angst"]
}

test "with a qualifier other than a label, both ways exclude only that wording" {
  mention = each(ordinary("Suicide (mentioned)"), allowing("Suicide (mentioned)"))
  expect mention.tags == []
  expect mention.hides(["suicide (mentioned)"]) and not mention.hides(["Suicide"])

  variant = each(ordinary("Dark!Harry"), allowing("Dark!Harry"))
  expect variant.tags == [] and variant.hides(["#Dark!Harry"])
  expect not variant.hides([each("Harry", "Dark!Harry (mentioned)")])
}

test "a qualifier anywhere in the reader's wording makes both ways the same" {
  wording = each("Draco/Dark!Harry", "#No MCD", "Angst & past spiders", "MCD (mentioned)/OC")
  expect allowing(wording) == ordinary(wording)
}

test "a mention doesn't let through what the story also has" {
  expect allowing("Death").hides(["MCD (mentioned)", each("Suicide", "MCD", "No Dark!MCD")])
  expect allowing("spiders").hides(["spiders (mentioned)", "#spiders"])
  expect allowing("spiders").hides(["spiders (mentioned) & spiders"])
  expect allowing("Ron/Harry").hides(["Harry/Ron (mentioned)", "Harry/Ron"])
  expect allowing("Harry").hides(["Drarry (mentioned)", "Harry"])
  expect not allowing("Drarry").hides(["Drarry (mentioned)", "Harry", "Draco"])
}

test "a name or a pairing that a mention may not cover still hides its story" {
  expect allowing("Death").hides(["MCD & Suicide (mentioned)"])
  expect not allowing("Suicide").hides(["MCD & Suicide (mentioned)"])
  expect allowing("spiders").hides(["spiders & snakes (mentioned)"])
  expect allowing("Drarry").hides(["Harry (mentioned)/Draco"])
  expect allowing("Ron/Harry").hides(["Harry (mentioned)/Ron"])
  expect allowing("Harry").hides(["Harry/Ron (mentioned)"])
  expect not allowing("Ron").hides(["Harry/Ron (mentioned)"])

  short: List<Rule> = [:synonym("H/D", "Drarry")]
  expect allowing("Drarry", short).hides(["H/D/Angst (mentioned)"], short)
}

test "what a mention only might mean is possible, so it still hides its story" {
  expect allowing(each("Robin", "Dick Grayson")).hides(["Robin (mentioned)"])
  more: List<Rule> = [:tag("Hurt/Comfort")]
  expect allowing("Hurt/Comfort", more).hides(["Comfort/Hurt (mentioned)"], more)
  expect not allowing("Hurt/Comfort", more).hides(["Hurt/Comfort (mentioned)"], more)
}

test "a known name has no qualifier, for a story or a reader" {
  more: List<Rule> = [:tag("No Powers"), :synonym("Implied/Referenced Suicide", "Suicide")]
  expect allowing("Suicide", more).hides(["Implied/Referenced Suicide"], more)
  expect not allowing("No Powers", more).hides(["No Powers (mentioned)"], more)
}

test "a story that was filed before mentions were set apart is hidden either way" {
  filed_under: List<Text> = ["Death", "Major Character Death", "mcd", "mcd (mentioned)"]
  expect each(ordinary("Death"), allowing("Death")).terms.any(term => filed_under.has(term))
}
