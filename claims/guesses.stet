// What a wording might mean, for the claims. It shares only wording.stet and name_indexes.stet with
// the code that guesses.

part of guesses

// A story that has the phrase might have `tag` for it.
pub spec fn might_hold(vocabulary: Vocabulary, phrase: Phrase, tag: Str) -> Bool {
  opaque
  match phrase.stance {
    :stated | :mentioned =>
      might_be(vocabulary, phrase, tag) or might_contain(vocabulary, phrase, tag)
    :guessed => stands_for(vocabulary, :all, Chains(), phrase, tag)
      or might_be(vocabulary, phrase, tag)
      or might_contain(vocabulary, phrase, tag)
    :denied_as_a_whole => might_contain(vocabulary, phrase, tag)
    :denied | :literal => false
  }
}

// The phrase is another order of a name for `tag`, or is one but for qualifiers in its middle, or
// gives that pairing if a known name in it is cut.
pub spec fn might_be(vocabulary: Vocabulary, phrase: Phrase, tag: Str) -> Bool {
  opaque
  Joined { bond, .. } = phrase.joined else return false
  text = phrase.name.text
  is_reordered(vocabulary, key_of(text), bond, tag)
    or means(vocabulary, :all, Chains(), text, tag)
    or any sign in Bond.all { is_overlapped(vocabulary, text, sign, tag) }
}

// Splitting the phrase cuts up a short name for the pairing `tag`.
spec fn might_contain(vocabulary: Vocabulary, phrase: Phrase, tag: Str) -> Bool {
  opaque
  Joined { bond, .. } = phrase.joined else return false
  if vocabulary.sense_of(key_of(phrase.name.text)) is not :unknown { return false }
  any name in names_cut(phrase.name.text, bond, vocabulary.compounds, vocabulary.pairing_names) {
    is_short_name(vocabulary, name, tag)
  }
}

spec fn is_reordered(vocabulary: Vocabulary, key: Str, bond: Bond, tag: Str) -> Bool {
  opaque
  any name in vocabulary.orders.others_of(key, bond) {
    means(vocabulary, :all, Chains(), name, tag)
  }
}

spec fn is_overlapped(vocabulary: Vocabulary, text: Str, sign: Bond, tag: Str) -> Bool {
  opaque
  keeps_a_sign(text, sign, vocabulary.compounds)
    and can_pair(vocabulary, sign, split_at(text, sign, no_compounds), tag)
}

// `name` can mean the pairing `tag`, and its parts can't mean the members.
spec fn is_short_name(vocabulary: Vocabulary, name: Str, tag: Str) -> Bool {
  opaque
  means(vocabulary, :all, Chains(), name, tag)
    and vocabulary.pairings.has(tag)
    and not any sign in Bond.all { spells_out(vocabulary, name, sign, tag) }
}

spec fn spells_out(vocabulary: Vocabulary, name: Str, sign: Bond, tag: Str) -> Bool {
  opaque
  any bond in Bond.all {
    can_pair(vocabulary, bond, split_at(name, sign, vocabulary.compounds), tag)
  }
}

// Some choice of the names' meanings, in any world, gives the members of `tag` and nobody else.
spec fn can_pair(vocabulary: Vocabulary, bond: Bond, names: [Str], tag: Str) -> Bool {
  opaque
  names.size >= 2 and any people: List<Text> {
    people.size == names.size
      and (every at in 0..names.size { means(vocabulary, :all, Chains(), names[at], people[at]) })
      and vocabulary.pairings.declares(tag, bond, people)
  }
}
