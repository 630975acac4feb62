// The owner's cases of qualifiers, and others on the same rules.

import ./helpers/answers { Answer }
import ./helpers/archives { drarry, qualified }

test "a pairing's short name is found under qualifiers, unless it's denied" {
  archive = qualified.plus([:synonym("H/D", "Drarry")])
  expect archive.answer([each("past H/D", "OC & #H/D")]) == Answer { implied: drarry }
  expect archive.answer([each("OC/past H/D", "H/Dark!D", "No Angst/H/D")])
    == Answer { possible: drarry }
  expect archive.answer([each("No H/D", "No D/H", "No H/#D")]) == Answer {}
}

test "a known name with a qualifier's words in it is still guessed at" {
  archive = qualified.plus([:synonym("Hurt/No Comfort", "Angst"), :synonym("Dark!H/D", "Drarry")])
  expect archive.answer([each("No Comfort/Hurt", "#No Comfort/Hurt")])
    == Answer { possible: ["Angst"] }
  expect archive.answer([each("Dark!H/D/OC", "D/Dark!H")]) == Answer { possible: drarry }
}

test "even a label in a known name's middle leaves it only possible" {
  expect qualified.answer(["Hurt/#Comfort"]) == Answer { possible: ["Hurt/Comfort"] }
}
