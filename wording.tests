test "differences that a reader wouldn't count are ignored" {
  expect key_of(
    each(
      "Major Character Death",
      "MAJOR CHARACTER DEATH",
      "  major \t character\u{a0}death\n",
      "Major Charac\u{200b}ter De\u{ad}ath",
      "Ｍａｊｏｒ\u{3000}Character Death",
    )
  ) == "major character death"
}

expect key_of("Hurt / Comfort") == key_of("Hurt/Comfort")
expect key_of("Dungeons & Dragons") == key_of("Dungeons&Dragons")
expect key_of("T\u{2019}Challa") == key_of("T'Challa")
expect key_of("E\u{301}owyn") == key_of("Éowyn")
expect key_of(" \u{200b} ") == ""

// Accents, punctuation and the gaps between words can tell two names apart.
expect key_of("Rose") != key_of("Rosé")
expect key_of("A/B") != key_of("A & B")
expect key_of("the rapist") != key_of("therapist")

test "spaces around a wording never matter" (wording: Text) {
  expect key_of("  {wording} ") == key_of(wording)
}
