// Says which names a tag holds and what they stand for, for the claims. It's in terms of the
// author's text, and takes no notice of what the code has looked up.

import ../chains { Chains }
import ../meanings { Reading }
import ../pairing_keys { crowd_key, joined_key, mixed_keys, most_mixed }
import ../phrases { Name, Phrase, phrases_in }
import ../rules { Bond }
import ../typed_pairings { Joined }
import ../vocabulary { Vocabulary }
import ../wording { key_of, split_at }

// A known name is never split, and any other is split at "&" before "/".
pub spec fn bond_of(vocabulary: Vocabulary, text: Str) -> Bond? {
  if not (key_of(text) returns _ and vocabulary.sense_of(key_of(text)) is :unknown) { return none }
  if has_parts(vocabulary, text, :platonic) { return :platonic }
  if has_parts(vocabulary, text, :romantic) { return :romantic }
  none
}

// Asking whether the calls return, here and above, gives `bond_of` a value for every text.
pub spec fn has_parts(vocabulary: Vocabulary, text: Str, bond: Bond) -> Bool {
  split_at(text, bond, vocabulary.compounds) returns _
    and split_at(text, bond, vocabulary.compounds).size > 0
}

pub spec fn is_part_of(vocabulary: Vocabulary, whole: Str, part: Str) -> Bool {
  bond_of(vocabulary, whole) is some(bond)
    and any each in split_at(whole, bond, vocabulary.compounds) { each == part }
}

// `name` is the whole tag, one of its parts, or a part of one of those.
pub spec fn is_name_in(vocabulary: Vocabulary, wording: Str, name: Str) -> Bool {
  name == wording or is_part_of(vocabulary, wording, name) or any part: Text {
    is_part_of(vocabulary, wording, part) and is_part_of(vocabulary, part, name)
  }
}

// The claims on `phrases_in` say which phrases those are.
pub spec fn is_phrase_in(vocabulary: Vocabulary, wording: Str, phrase: Phrase) -> Bool {
  opaque
  phrases_in(vocabulary, wording) returns _ and phrases_in(vocabulary, wording).has(phrase)
}

// Without this, a tag could seem to have no phrases.
pub spec fn are_read(vocabulary: Vocabulary, tags: [Text]) -> Bool {
  every wording in tags { phrases_in(vocabulary, wording) returns _ }
}

pub spec fn is_in_story(vocabulary: Vocabulary, tags: [Text], phrase: Phrase) -> Bool {
  tags.has(phrase.wording) and is_phrase_in(vocabulary, phrase.wording, phrase)
}

// `name` is a spelling or a synonym of `tag`, or has it as a meaning that counts.
pub spec fn means(
  vocabulary: Vocabulary,
  reading: Reading,
  found: Chains,
  name: Str,
  tag: Str,
) -> Bool {
  match vocabulary.sense_of(key_of(name)) {
    :standard(meant) | :synonym(meant) => meant == tag
    :ambiguous(meanings) => any meaning in meanings {
      meaning.tag == tag and reading.counts(found, meanings, meaning)
    }
    :unknown => false
  }
}

// `phrase` joins names that mean the members of the pairing `tag`, and nobody else.
pub spec fn pairs(
  vocabulary: Vocabulary,
  reading: Reading,
  found: Chains,
  phrase: Phrase,
  tag: Str,
) -> Bool {
  opaque
  Joined { bond, names } = phrase.joined else return false
  names.size >= 2 and any people: List<Text> {
    people.size == names.size
      and (every at in 0..names.size {
        means(vocabulary, reading, found, names[at].text, people[at])
      })
      and vocabulary.pairings.declares(tag, bond, people)
  }
}

pub spec fn stands_for(
  vocabulary: Vocabulary,
  reading: Reading,
  found: Chains,
  phrase: Phrase,
  tag: Str,
) -> Bool {
  opaque
  if phrase.joined is none {
    means(vocabulary, reading, found, phrase.name.text, tag)
  } else {
    pairs(vocabulary, reading, found, phrase, tag)
  }
}

// `term` is the key of `phrase`, or of the names that it joins. A blank text has no terms.
pub spec fn is_wording_term(vocabulary: Vocabulary, phrase: Phrase, term: Str) -> Bool {
  opaque
  key_of(phrase.name.text) != ""
    and (term == key_of(phrase.name.text) or is_joined_term(vocabulary, phrase.joined, term))
}

pub spec fn is_joined_term(vocabulary: Vocabulary, joined: Joined<Name>?, term: Str) -> Bool {
  Joined { bond, names } = joined else return false
  names.size >= 2 and any keys: List<Text> {
    keys.size == names.size
      and (every at in 0..names.size { is_standard_key(vocabulary, names[at].text, keys[at]) })
      and term == joined_key(bond, keys)
  }
}

// A synonym has the key of its standard tag.
pub spec fn is_standard_key(vocabulary: Vocabulary, name: Str, key: Str) -> Bool {
  key
    == if vocabulary.sense_of(key_of(name)) is :standard(tag) | :synonym(tag) {
      key_of(tag)
    } else {
      key_of(name)
    }
}

// `term` is a key of the names that `phrase` joins, with some that are resolved as their meanings.
pub spec fn is_resolved_term(
  vocabulary: Vocabulary,
  settled: Reading,
  certain: Chains,
  phrase: Phrase,
  term: Str,
) -> Bool {
  opaque
  Joined { bond, names } = phrase.joined else return false
  names.size >= 2 and any typed: List<Text> {
    any meant: List<Text> {
      are_keys_of(vocabulary, settled, certain, names, typed, meant)
        and mixed_keys(bond, typed, meant).has(term)
    }
  }
}

pub spec fn are_keys_of(
  vocabulary: Vocabulary,
  settled: Reading,
  certain: Chains,
  names: [Name],
  typed: [Text],
  meant: [Text],
) -> Bool {
  opaque
  typed.size == names.size and meant.size == names.size and every at in 0..names.size {
    is_standard_key(vocabulary, names[at].text, typed[at])
      and is_meant_key(vocabulary, settled, certain, names[at].text, meant[at])
  }
}

// A name has the key of what it means, or its own if it means nothing for certain.
pub spec fn is_meant_key(
  vocabulary: Vocabulary,
  settled: Reading,
  certain: Chains,
  name: Str,
  key: Str,
) -> Bool {
  opaque
  (any tag: Text {
    means(vocabulary, settled, certain, name, tag) and key == key_of(tag)
  })
    or (key == key_of(name)
      and every tag: Text { not means(vocabulary, settled, certain, name, tag) })
}

// `phrase` joins more names than are ever mixed, of both kinds, and `term` is the key of any so
// many.
pub spec fn is_crowd_term(vocabulary: Vocabulary, phrase: Phrase, term: Str) -> Bool {
  opaque
  Joined { bond, names } = phrase.joined else return false
  names.size > most_mixed
    and (any name in names { vocabulary.sense_of(key_of(name.text)) is :ambiguous(_) })
    and (any name in names {
      vocabulary.sense_of(key_of(name.text)) is :standard(_) | :synonym(_)
    })
    and term == crowd_key(bond, names.size)
}
