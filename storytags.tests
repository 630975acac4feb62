// Synonyms, broader tags and chains. The examples of the other rules are in tests/.

import ./chains { Step }
import ./tests/helpers/archives { plain }

expect plain.answer([]).implied == []
expect plain.answer(["death"]).implied == ["Death"]
expect plain.answer(["mcd"]).implied == ["Death", "Major Character Death"]

test "a chain begins with the author's own wording" {
  expect plain.chain_to("Death", [" mCd "]) == [
    Step { from: " mCd ", link: :synonym, to: "Major Character Death" },
    Step { from: "Major Character Death", link: :broader, to: "Death" },
  ]
}

test "a tag that the author typed is its own reason" {
  expect plain.chain_to("Death", ["MCD", "death"])
    == [Step { from: "death", link: :spelling, to: "Death" }]
}

test "an unknown tag comes back as it was typed, once" {
  expect plain.resolve(["i'm SO  sorry", "MCD", "i'm SO  sorry"]).unknown
    == [Unknown { wording: "i'm SO  sorry", name: "i'm SO  sorry" }]
}

test "order doesn't choose between two equally good chains" {
  expect plain.resolve(["MCD", "mcd"]) == plain.resolve(["mcd", "MCD"])
}

test "a part's chain begins with the whole tag" {
  expect plain.chain_to("Dick Grayson", ["robin / OC", "Batman"]) == [
    Step { from: "robin / OC", link: :part, to: "robin" },
    Step { from: "robin", link: :meaning("Batman"), to: "Dick Grayson" },
  ]
}

// Excluding a tag excludes its synonyms and what's narrower, but not what's broader.
expect plain.excluding(each("mcd", "Major Character Death", "DEATH"), [
  each("MCD", "major character death"),
]) == :hidden

expect plain.excluding("MCD", ["Death"]) == :shown
expect plain.excluding("Death", []) == :shown
