// A known name with a qualifier in its middle might mean that name.

import ../rules { Rule }
import ./helpers/answers { Answer }
import ./helpers/archives { lookalikes, noncon, qualified }

test "even a label in a known name's middle leaves it only possible" {
  expect qualified.answer(["Hurt/#Comfort"]) == Answer { possible: ["Hurt/Comfort"] }
}

test "a known name with a qualifier in its middle is a guess, whatever words it has" {
  wording = each("Graphic Rape/Graphic Non-Con", "tw: Rape/tw: Non-Con")
  expect lookalikes.answer([wording]) == Answer { possible: noncon }
  expect lookalikes.excluding(each("Rape/Non-Con", "Sexual Violence", "Noncon"), [wording])
    == :hidden
  expect lookalikes.excluding("Past Abuse/Trauma", ["Past Abuse/Graphic Trauma"]) == :hidden
}

test "so it is in a longer tag, and whatever other names overlap it" {
  wording = each("Rape/Graphic Non-Con/Dub-Con", "tw: Rape/tw: Non-Con/Dub-Con")
  more = each(List<Rule>(), [Rule.tag("Non-Con/Dub-Con")], [Rule.tag("Graphic Non-Con")])
  expect lookalikes.plus(more).excluding("Noncon", [wording]) == :hidden
}

expect lookalikes.answer(["Dark!past Harry"])
  == Answer { implied: ["Harry Potter"], possible: ["Dark!Harry"] }

test "a known name that ends in a sign is guessed at like any other" {
  expect lookalikes.plus([:tag("Y/N/")]).answer(["OC/Y/tw: N/ (mentioned)"]).possible.has("Y/N/")
}

test "a denial in a known name's middle leaves it in doubt, unless it's denied from the start too" {
  expect lookalikes.answer(["Angst/Rape/No Non-Con"])
    == Answer { implied: ["Angst"], possible: noncon }
  expect lookalikes.excluding("Noncon", ["Angst/Rape/No Non-Con"]) == :hidden
  expect lookalikes.answer(["No Rape/No Non-Con"]) == Answer {}
  expect lookalikes.excluding("Noncon", ["No Rape/No Non-Con"]) == :shown
}

test "a qualifier between two plain words isn't in a name's middle" {
  expect lookalikes.answer(["Implied Graphic Character Death"]) == Answer {}
}
