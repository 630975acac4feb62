// Finds what a wording that no rule mentions might mean, beyond the names that it's split into.
//
// A guess takes every meaning of an ambiguous name, so it's the same in any story.

import ./mentions { Mention, meanings_of }
import ./vocabulary { Vocabulary }

// Returns the standard tags that a mention might mean as a whole.
pub fn guesses_for(vocabulary: Vocabulary, mention: Mention) -> List<Text> {
  joined = mention.joined else return []
  vocabulary.orders.others_of(mention.name.key, joined.bond)
    .flat_map(name => meanings_of(vocabulary, name).keys())
}
