import ./chains { Step }
import ./tests/helpers/archives { no_rules, plain }

expect plain.answer([]).implied == []
expect plain.answer(["death"]).implied == ["Death"]
expect plain.answer(["mcd"]).implied == ["Death", "Major Character Death"]

test "a chain begins with the author's own wording" {
  expect plain.chain_to("Death", [" mCd "]) == [
    Step { from: " mCd ", link: :synonym, to: "Major Character Death" },
    Step { from: "Major Character Death", link: :broader, to: "Death" },
  ]
}

test "a tag that the author typed is its own reason" {
  expect plain.chain_to("Death", ["MCD", "death"])
    == [Step { from: "death", link: :spelling, to: "Death" }]
}

test "an unknown tag comes back as it was typed, once" {
  expect plain.resolve(["i'm SO  sorry", "MCD", "i'm SO  sorry"]).unknown
    == [Unknown { wording: "i'm SO  sorry", name: "i'm SO  sorry" }]
}

test "order doesn't choose between two equally good chains" {
  expect plain.resolve(["MCD", "mcd"]) == plain.resolve(["mcd", "MCD"])
}

test "a part's chain begins with the whole tag" {
  expect plain.chain_to("Dick Grayson", ["robin / OC", "Batman"]) == [
    Step { from: "robin / OC", link: :part, to: "robin" },
    Step { from: "robin", link: :meaning("Batman"), to: "Dick Grayson" },
  ]
}

// Excluding a tag excludes its synonyms and what's narrower, but not what's broader.
expect plain.excluding(each("mcd", "Major Character Death", "DEATH"), [
  each("MCD", "major character death"),
]) == :hidden

expect plain.excluding("MCD", ["Death"]) == :shown
expect plain.excluding("Death", []) == :shown

test "a known name matches another order of its parts, whether or not its own are alphabetical" {
  archive = no_rules.with_tags(["Dom/sub", "Hurt/Comfort"])
  expect archive.resolve(["sub/Dom"]).terms == ["Dom/sub", "dom", "dom/sub", "sub", "sub/dom"]
  expect archive.exclude("Dom/sub").terms
    == ["%Term mention: Dom/sub", "%Term mention: dom/sub", "Dom/sub", "dom/sub"]
  expect archive.resolve(["Comfort/Hurt"]).terms
    == ["Hurt/Comfort", "comfort", "comfort/hurt", "hurt"]
  expect archive.exclude("Hurt/Comfort").terms == [
    "%Term mention: Hurt/Comfort",
    "%Term mention: hurt/comfort",
    "Hurt/Comfort",
    "hurt/comfort",
  ]
}
