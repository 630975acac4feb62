import ./chains { Step }

fn archive() -> Vocabulary {
  Vocabulary.compile([
    :tag("Death"),
    :tag("Major Character Death"),
    :synonym("MCD", "Major Character Death"),
    :broader("Major Character Death", "Death"),
  ])
}

fn implied(tags: [Text]) -> List<Text> { resolve(archive(), tags).implied.map(each => each.tag) }

fn chain_to(tag: Str, tags: [Text]) -> List<Step> {
  resolution = resolve(archive(), tags)
  found = resolution.implied.first_where(each => each.tag == tag) else panic("it isn't implied")
  found.chain
}

expect implied([]) == []
expect implied(["death"]) == ["Death"]
expect implied(["mcd"]) == ["Death", "Major Character Death"]

test "a chain begins with the author's own wording" {
  expect chain_to("Death", [" mCd "]) == [
    Step { from: " mCd ", link: :synonym, to: "Major Character Death" },
    Step { from: "Major Character Death", link: :broader, to: "Death" },
  ]
}

test "a tag that the author typed is its own reason" {
  expect chain_to("Death", ["MCD", "death"])
    == [Step { from: "death", link: :spelling, to: "Death" }]
}

test "an unknown tag comes back as it was typed, once" {
  expect resolve(archive(), ["i'm SO  sorry", "MCD", "i'm SO  sorry"]).unknown
    == [Unknown { wording: "i'm SO  sorry", name: "i'm SO  sorry" }]
}

test "order doesn't choose between two equally good chains" {
  expect resolve(archive(), ["MCD", "mcd"]) == resolve(archive(), ["mcd", "MCD"])
}
