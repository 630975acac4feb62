// Which wordings are the same name.

import ./helpers/answers { Answer }
import ./helpers/archives { lookalikes, plain, qualified, signed }

test "both curly apostrophes are straight ones" {
  expect signed.answer([each("Hawai\u{2018}i", "Hawai\u{2019}i")]).implied == ["Hawai'i"]
}

test "a phone's quotes and dashes are the plain ones" {
  bucky = "James \u{201c}Bucky\u{201d} Barnes"
  harm = each("Self\u{2013}Harm", "Self\u{2011}Harm")
  expect signed.answer([bucky, harm]).implied == ["Bucky Barnes", "Self-Harm"]
  expect signed.resolve([bucky, harm]).implied.map(each => each.chain[0].from) == [bucky, harm]
  expect signed.unknown(["Self Harm"]) == ["Self Harm"]
}

test "a control character or a blank Braille cell doesn't get a tag past an exclusion" {
  expect plain.excluding("Death", [
    each("MCD\u{0}", "M\u{7f}CD", "Major\u{2800}Character Death\u{2800}"),
  ]) == :hidden
}

test "more spaces make no difference, but a missing one does, and so does a Turkish dotted capital" {
  archive = lookalikes.plus([:tag("Robin (DCU)"), :tag("İntihar")])
  expect archive.answer(["robin  (dcu)"]) == Answer { implied: ["Robin (DCU)"] }
  expect archive.answer([each("Robin(DCU)", "intihar")]) == Answer {}
}

test "a Turkish dotless i has no capital, and words that are run together are another name" {
  expect plain.with_tags(["Kayıp"]).excluding("Kayıp", ["KAYIP"]) == :shown
  expect qualified.excluding("Major Character Death", ["#MajorCharacterDeath"]) == :shown
  expect qualified.excluding("Suicide", ["tw : suicide"]) == :shown
}
