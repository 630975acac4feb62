// Finds what a wording that no rule mentions might mean, beyond the names that it's split into.
//
// A guess takes every meaning of an ambiguous name, so it's the same in any story. These need only
// a phrase's bare words. The guesses that depend on a tag's qualifiers begin in rewordings.stet.

part claims/guesses

import ./chains { Chains }
import ./name_indexes { no_compounds }
import ./phrases { Phrase }
import ./claims/names { means, stands_for }
import ./rules { Bond }
import ./senses { meanings_of, tags_named, tags_of }
import ./typed_pairings { Joined }
import ./vocabulary { Vocabulary }
import ./wording { keeps_a_sign, key_of, names_cut, split_at }

// Returns the standard tags that a story might have for one of its phrases.
pub fn guesses_in(vocabulary: Vocabulary, phrase: Phrase) -> List<Text> {
  proved require phrase.is_from(vocabulary)
  claim every tag: Text { result.has(tag) == might_hold(vocabulary, phrase, tag) }

  match phrase.stance {
    :stated | :mentioned => guesses_for(vocabulary, phrase) + guesses_inside(vocabulary, phrase)
    :guessed => tags_meant_by(vocabulary, phrase) + guesses_inside(vocabulary, phrase)
    // "No Angst/H/D" may not deny H/D.
    :denied_as_a_whole => guesses_inside(vocabulary, phrase)
    :denied | :literal => []
  }
}

// Returns the standard tags that a phrase can mean in any world, or might mean as a whole. That's
// all that a reader excludes by it.
pub fn tags_meant_by(vocabulary: Vocabulary, phrase: Phrase) -> List<Text> {
  proved require phrase.is_from(vocabulary)
  claim every tag: Text {
    result.has(tag)
      == (stands_for(vocabulary, :all, Chains(), phrase, tag) or might_be(vocabulary, phrase, tag))
  }

  tags_of(vocabulary, phrase, :all, Chains()) + guesses_for(vocabulary, phrase)
}

fn guesses_inside(vocabulary: Vocabulary, phrase: Phrase) -> List<Text> {
  proved require phrase.is_from(vocabulary)
  claim every tag: Text { result.has(tag) == might_contain(vocabulary, phrase, tag) }

  joined = phrase.joined else return []
  if phrase.name.sense is not :unknown { return [] }
  names = names_cut(phrase.name.text, joined.bond, vocabulary.compounds, vocabulary.pairing_names)
  names.flat_map(name => pairings_lost(vocabulary, name))
}

fn guesses_for(vocabulary: Vocabulary, phrase: Phrase) -> List<Text> {
  proved require phrase.is_from(vocabulary)
  claim every tag: Text { result.has(tag) == might_be(vocabulary, phrase, tag) }

  joined = phrase.joined else return []
  own = tags_named(phrase.name, :all, Chains()).keys()
  overlapped = Bond.all.flat_map(bond => pairings_overlapped(vocabulary, phrase.name.text, bond))
  prove every tag: Text {
    own.has(tag) == means(vocabulary, :all, Chains(), phrase.name.text, tag)
  }

  prove every tag: Text {
    overlapped.has(tag)
      == any sign in Bond.all { is_overlapped(vocabulary, phrase.name.text, sign, tag) }
  }

  own + tags_reordered(vocabulary, phrase.name.key, joined.bond) + overlapped
}

fn tags_reordered(vocabulary: Vocabulary, key: Str, bond: Bond) -> List<Text> {
  claim every tag: Text { result.has(tag) == is_reordered(vocabulary, key, bond, tag) }

  vocabulary.orders.others_of(key, bond).flat_map(name => meanings_of(vocabulary, name))
}

// If a known name with the bond's sign is kept whole in the text, returns the pairings that the
// text gives when that name is cut too.
fn pairings_overlapped(vocabulary: Vocabulary, text: Str, bond: Bond) -> List<Text> {
  claim every tag: Text {
    result.has(tag) == is_overlapped(vocabulary, text, bond, tag)
  }

  if not keeps_a_sign(text, bond, vocabulary.compounds) { return [] }
  pairings_of(vocabulary, bond, split_at(text, bond, no_compounds))
}

// Returns the pairings that a name can mean, and whose members its parts can't. So cutting "H/D"
// loses one, and cutting "Harry/Draco" doesn't.
pub fn pairings_lost(vocabulary: Vocabulary, name: Str) -> List<Text> {
  claim every tag: Text { result.has(tag) == is_short_name(vocabulary, name, tag) }

  spelled_out = Bond.all.flat_map(sign => pairings_spelled_out(vocabulary, name, sign))
  meanings_of(vocabulary, name)
    .filter(tag => vocabulary.pairings.has(tag) and not spelled_out.has(tag))
}

fn pairings_spelled_out(vocabulary: Vocabulary, name: Str, sign: Bond) -> List<Text> {
  claim every tag: Text { result.has(tag) == spells_out(vocabulary, name, sign, tag) }

  parts = split_at(name, sign, vocabulary.compounds)
  Bond.all.flat_map(bond => pairings_of(vocabulary, bond, parts))
}

// Returns the pairings that some joined names can mean in any world.
pub fn pairings_of(vocabulary: Vocabulary, bond: Bond, names: [Str]) -> List<Text> {
  claim every tag: Text { result.has(tag) == can_pair(vocabulary, bond, names, tag) }

  if names.size < 2 { return [] }
  vocabulary.pairings.matching(bond, names.map(name => Set.of(meanings_of(vocabulary, name))))
}
