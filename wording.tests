test "differences that a reader wouldn't count are ignored" {
  expect key_of(
    each(
      "Major Character Death",
      "MAJOR CHARACTER DEATH",
      "  major \t character\u{a0}death\n",
      "Major Charac\u{200b}ter De\u{ad}ath",
      "Ｍａｊｏｒ\u{3000}Character Death",
    )
  ) == "major character death"
}

expect key_of("Hurt / Comfort") == key_of("Hurt/Comfort")
expect key_of("Dungeons & Dragons") == key_of("Dungeons&Dragons")
expect key_of("T\u{2019}Challa") == key_of("T'Challa")
expect key_of("E\u{301}owyn") == key_of("Éowyn")
expect key_of(" \u{200b} ") == ""

// Accents, punctuation and the gaps between words can tell two names apart.
expect key_of("Rose") != key_of("Rosé")
expect key_of("A/B") != key_of("A & B")
expect key_of("the rapist") != key_of("therapist")

test "spaces around a wording never matter" (wording: Text) {
  expect key_of("  {wording} ") == key_of(wording)
}

expect split_at("Harry / Draco", :romantic) == ["Harry", "Draco"]
expect split_at("Harry/Draco & Ron", :platonic) == ["Harry/Draco", "Ron"]
expect split_at("魏无羡\u{ff0f}蓝忘机", :romantic) == ["魏无羡", "蓝忘机"]
expect split_at("/A// /B/", :romantic) == ["A", "B"]
expect split_at("Saber (Fate/Zero)/Iri", :romantic) == ["Saber (Fate/Zero)", "Iri"]
expect split_at("sad :(/Angst", :romantic) == ["sad :(", "Angst"]
expect split_at("happy :)/Fluff", :romantic) == ["happy :)", "Fluff"]

test "each part is a piece of the wording" (wording: Text, bond: Bond) {
  expect split_at(wording, bond).all(part => wording.contains(part))
}
