// A denied name gives nothing, and a name that may not be denied is only possible.

import ./helpers/answers { Answer }
import ./helpers/archives { deaths, drarry, qualified, robins }

test "a denied name gives nothing and hides nothing" {
  wording = each("No MCD", "#no mcd", "MCD-free", "No Rape/Non-Con")
  expect qualified.answer([wording]) == Answer {}
  expect qualified.excluding(each("Death", "MCD", "Non-Con"), [wording]) == :shown
}

expect qualified.answer(["No MCD", "Suicide"]) == Answer { implied: ["Death", "Suicide"] }

expect qualified.answer([each("No Graphic Violence", "No No Violence")])
  == Answer { possible: ["Violence"] }

expect qualified.unknown(["No spiders"]) == ["spiders"]
  and qualified.excluding("spiders", ["No spiders"]) == :shown

expect qualified.ambiguous(["Robin", "No Batman"]) == [("Robin", robins)]

test "a denial covers a declared pairing, and leaves other names beyond it in doubt" {
  expect qualified.answer(["No Harry/Draco"]) == Answer {}
  expect qualified.excluding(each("Draco", "Harry/Draco"), ["No Harry/Draco"]) == :shown
  expect qualified.answer(["Angst & No MCD"]) == Answer { implied: ["Angst"] }
  expect qualified.answer(["No Angst & MCD"]) == Answer { possible: deaths }
  expect qualified.answer(["No Angst & No MCD"]) == Answer {}
  expect qualified.answer(["No Harry/Ron"]) == Answer { possible: ["Ron Weasley"] }
  expect qualified.excluding("Ron/Harry", ["past Harry/Ron"]) == :hidden
    and qualified.excluding("Ron/Harry", ["No Harry/Ron"]) == :shown
}

test "a variant on a member leaves a denied pairing in doubt, and a second denial doesn't" {
  expect qualified.answer(["No Harry/Dark!Draco"]) == Answer { possible: drarry }
  expect qualified.answer(["No Harry/No Draco", "No Angst & No Harry/Draco"]) == Answer {}
}

test "a guessed name takes every meaning, and neither it nor a denied one is listed as ambiguous" {
  expect qualified.answer(["Batman", "No Dark!Robin"])
    == Answer { implied: ["Batman"], possible: robins + ["Stranger Things"] }
  expect qualified.ambiguous([each("No Robin", "No Dark!Robin")]) == []
}

test "a denial covers a declared pairing even by a meaning that the story rules out" {
  expect qualified.excluding("Nancy Wheeler", ["Batman", "No Robin/Nancy Wheeler"]) == :shown
  expect qualified.excluding("Nancy Wheeler", ["Batman", "No Dick Grayson/Nancy Wheeler"])
    == :hidden
}
