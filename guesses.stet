// Finds what a wording that no rule mentions might mean, beyond the names that it's split into.
//
// A guess takes every meaning of an ambiguous name, so it's the same in any story.

import ./mentions { Mention, meanings_of }
import ./rules { Bond }
import ./vocabulary { Vocabulary }
import ./wording { keeps_a_sign, names_cut, no_compounds, split_at }

// Returns the standard tags that a story might have for one of its mentions.
pub fn guesses_in(vocabulary: Vocabulary, mention: Mention) -> List<Text> {
  joined = mention.joined else return []
  names = names_cut(mention.name.text, joined.bond, vocabulary.compounds, vocabulary.pairing_names)
  guesses_for(vocabulary, mention) + names.flat_map(name => pairings_lost(vocabulary, name))
}

// Returns the standard tags that a mention might mean as a whole, which is all that a reader
// excludes by it.
pub fn guesses_for(vocabulary: Vocabulary, mention: Mention) -> List<Text> {
  joined = mention.joined else return []
  reordered = vocabulary.orders.others_of(mention.name.key, joined.bond)
  reordered.flat_map(name => meanings_of(vocabulary, name).keys())
    + Bond.all.flat_map(bond => pairings_overlapped(vocabulary, mention.name.text, bond))
}

// If a known name with the bond's sign is kept whole in the text, returns the pairings that the
// text gives when that name is cut too.
fn pairings_overlapped(vocabulary: Vocabulary, text: Str, bond: Bond) -> List<Text> {
  if not keeps_a_sign(text, bond, vocabulary.compounds) { return [] }
  pairings_of(vocabulary, bond, split_at(text, bond, no_compounds))
}

// Returns the pairings that a name can mean, and whose members its parts can't. So cutting "H/D"
// loses one, and cutting "Harry/Draco" doesn't.
fn pairings_lost(vocabulary: Vocabulary, name: Str) -> List<Text> {
  spelled_out = Bond.all.flat_map(sign => {
    parts = split_at(name, sign, vocabulary.compounds)
    Bond.all.flat_map(bond => pairings_of(vocabulary, bond, parts))
  })

  meanings_of(vocabulary, name)
    .keys()
    .filter(tag => vocabulary.pairings.has(tag) and not spelled_out.has(tag))
}

fn pairings_of(vocabulary: Vocabulary, bond: Bond, names: [Str]) -> List<Text> {
  if names.size < 2 { return [] }
  vocabulary.pairings.matching(bond, names.map(name => meanings_of(vocabulary, name)))
}
