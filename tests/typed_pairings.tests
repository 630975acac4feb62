// How joined names are split, and which declared pairing they give.

import ../chains { Step }
import ../rules { BadRules }
import ../storytags { Unknown }
import ./helpers/answers { Answer }
import ./helpers/archives { drarry, lookalikes, no_rules, plain, signed }

test "a pairing implies its members, and so their world" {
  expect plain.answer(["Ronance"]).implied
    == ["Nancy Wheeler", "Nancy Wheeler/Robin Buckley", "Robin Buckley", "Stranger Things"]
  expect plain.chain_to("Robin Buckley", ["Ronance"]).map(step => step.link) == [:synonym, :member]
  expect plain.answer(["Ronance", "Steve"]).implied.has("Steve Harrington")
}

test "a typed pairing is found in either order, by any of its members' names" {
  wording = each("Robin Buckley / nancy wheeler", "Nancy Wheeler/Robin", "Robin/Nancy Wheeler")
  expect plain.answer([wording]).implied == plain.answer(["Ronance"]).implied
  expect plain.chain_to("Nancy Wheeler/Robin Buckley", [wording])
    == [Step { from: wording, link: :pairing, to: "Nancy Wheeler/Robin Buckley" }]
}

test "friends aren't a couple, and nor are three people" {
  wording = each("Nancy Wheeler & Robin", "Nancy Wheeler/Robin/Steve")
  expect not plain.answer([wording]).implied.has("Nancy Wheeler/Robin Buckley")
  expect plain.answer([wording]).implied.has("Robin Buckley")
  expect plain.resolve([wording]).unknown == [Unknown { wording, name: wording }]
}

test "a couple is found in a list" {
  archive = plain.with_tags(["Hurt"])
  wording = "Robin/Nancy Wheeler & Steve/OC & hurt/comfort"
  expect archive.answer([wording]).implied
    == (archive.answer(["Ronance"]).implied + ["Hurt/Comfort", "Steve Harrington"]).sorted()
  expect archive.resolve([wording]).unknown == [Unknown { wording, name: "OC" }]
}

test "a name that's in two couples of one tag is listed once" {
  wording = each("OC/Steve & OC/Robin & Robin/Steve", "OC & Robin & Steve & OC/Robin/Steve")
  resolution = plain.resolve([wording])
  expect resolution.unknown.count(each => each.name == "OC") == 1
  expect resolution.ambiguous.map(each => each.name) == ["Robin", "Steve"]
}

// Excluding a character excludes their pairings, but not the other way round.
expect plain.excluding("Robin Buckley", [each("Ronance", "OC/Robin Buckley")]) == :hidden

expect plain.excluding(each("Ronance", "Robin/Nancy Wheeler"), [
  each("Ronance", "Nancy Wheeler/Robin"),
]) == :hidden

expect plain.excluding("Robin/Nancy Wheeler", ["Robin Buckley", "Nancy Wheeler"]) == :shown

// A stray sign or parenthesis doesn't get a tag past an exclusion.
expect plain.excluding("Death", [each("MCD/", "& MCD", "OC/MCD &", "sad :(/Raven (Titans)/MCD")])
  == :hidden

expect plain.excluding("Ronance", ["Robin Buckley/Nancy Wheeler &"]) == :hidden

test "a part with nothing visible in it is no member of a pairing" {
  expect signed.answer(["Draco/Harry/\u{200b}"]).implied
    == ["Draco Malfoy", "Drarry", "Harry Potter"]
  expect signed.unknown(["Draco/Harry/\u{200b}"]) == []
}

test "a part is quoted without the spaces around it, of any kind" {
  wording = each("Harry/\u{3000}somebody", "somebody\u{a0}/Harry")
  expect signed.answer([wording]).implied == ["Harry Potter"]
  expect signed.resolve([wording]).unknown == [Unknown { wording, name: "somebody" }]
}

test "one name and a sign aren't a pairing" {
  archive = no_rules.with_tags(["A", "Twins"]).plus([:pairing("Twins", :romantic, ["A", "A"])])
  expect archive.answer(["A/"]).implied == ["A"]
  expect archive.answer(["A/A"]).implied == ["A", "Twins"]
}

test "a pairing of three or more can't repeat a member" {
  expect lookalikes.plus([:pairing("Steve/OC/OC", :romantic, ["Steve", "OC", "OC"])])
    .compile() fails BadRules { .. }
  expect lookalikes.plus([:tag("OCs"), :pairing("OCs", :romantic, ["OC", "OC", "OC"])])
    .compile() fails BadRules { .. }
}

expect lookalikes.plus([:tag("OCs"), :pairing("OCs", :romantic, ["OC", "OC"])]).answer(["OC/OC"])
  == Answer { implied: ["OC", "OCs"] }

test "such a trio can be a plain tag, and a typed pairing can still repeat a name" {
  expect lookalikes.answer(["Steve/OC"]) == Answer { implied: ["OC", "Steve"] }
  expect lookalikes.excluding("Threesome", ["Steve/OC"]) == :shown
  expect lookalikes.excluding("Threesome", [each("Steve/OC/OC", "OC/Steve/OC")]) == :hidden
  expect lookalikes.answer(["Harry/Draco/Harry"]) == Answer { implied: drarry }
}

test "a repeated name is ignored in a declared pairing, and counts in an undeclared one" {
  expect lookalikes.excluding("Harry/Ron", ["Ron/Harry"]) == :hidden
  expect lookalikes.excluding("Harry/Ron", ["Harry/Ron/Harry"]) == :shown
  expect lookalikes.excluding("Drarry", ["Harry/Draco/Harry"]) == :hidden
}

test "a tag isn't split at a comma or inside parentheses, even those of two faces" {
  expect plain.excluding("Death", [each("Angst, Suicide", "Angst (MCD)", "sad :(/MCD/happy :)")])
    == :shown
}

test "one more part makes another pairing, even if it's no character" {
  expect plain.excluding("Drarry", ["Harry/Draco/Angst"]) == :shown
}
