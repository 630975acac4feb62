// Says which names a tag holds, for the claims. It's in terms of the author's text, and shares only
// `key_of` and `split_at` with the code that finds them.

import ./rules { Bond }
import ./vocabulary { Vocabulary }
import ./wording { key_of, split_at }

// A known name is never split, and any other is split at "&" before "/".
pub spec fn bond_of(vocabulary: Vocabulary, text: Str) -> Bond? {
  if vocabulary.sense_of(key_of(text)) is not :unknown { return none }
  if split_at(text, :platonic).size > 0 { return :platonic }
  if split_at(text, :romantic).size > 0 { return :romantic }
  none
}

pub spec fn is_part_of(vocabulary: Vocabulary, whole: Str, part: Str) -> Bool {
  bond_of(vocabulary, whole) is some(bond) and any each in split_at(whole, bond) { each == part }
}

// `name` is the whole tag, one of its parts, or a part of one of those.
pub spec fn is_name_in(vocabulary: Vocabulary, wording: Str, name: Str) -> Bool {
  name == wording or is_part_of(vocabulary, wording, name) or any part: Text {
    is_part_of(vocabulary, wording, part) and is_part_of(vocabulary, part, name)
  }
}

pub spec fn is_in_story(vocabulary: Vocabulary, tags: [Text], name: Str) -> Bool {
  any wording in tags { is_name_in(vocabulary, wording, name) }
}
