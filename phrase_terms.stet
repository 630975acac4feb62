// Makes the search terms for a phrase's own words, as opposed to the standard tags that it means.

import ./chains { Chains, is_within }
import ./claims/names {
  are_keys_of, is_crowd_term, is_joined_term, is_meant_key, is_resolved_term, is_standard_key,
  is_wording_term, means,
}
import ./pairing_keys { crowd_key, joined_key, mixed_keys, most_mixed }
import ./phrases { Name, Phrase, are_from }
import ./senses { tags_named }
import ./typed_pairings { Joined }
import ./vocabulary { Vocabulary }
import ./wording { key_of }

// Returns search terms for the words themselves, so that even a tag that no volunteer has seen can
// be excluded. Joined names also get one that's the same in any order, and for any synonyms.
pub fn wording_terms(phrase: Phrase) -> List<Text> {
  claim every vocabulary: Vocabulary {
    if phrase.is_from(vocabulary) {
      every term: Text {
        result.has(term) == is_wording_term(vocabulary, phrase, term)
      }
    }
  }

  key = phrase.name.key
  if key.is_empty() { return [] }
  joined = phrase.joined else return [key]
  if joined.names.size < 2 { [key] } else { [key, joined_term(joined)] }
}

fn joined_term(joined: Joined<Name>) -> Text {
  claim every vocabulary: Vocabulary {
    if joined.names.size >= 2 and are_from(vocabulary, joined) {
      every term: Text { (term == result) == is_joined_term(vocabulary, joined, term) }
    }
  }

  keys = joined.names.map(name => standard_key(name))
  prove every vocabulary: Vocabulary {
    every at in 0..keys.size {
      if joined.names[at].is_from(vocabulary) {
        every key: Text {
          (key == keys[at]) == is_standard_key(vocabulary, joined.names[at].text, key)
        }
      }
    }
  }

  joined_key(joined.bond, keys)
}

fn standard_key(name: Name) -> Text {
  if name.sense is :standard(tag) | :synonym(tag) { key_of(tag) } else { name.key }
}

// Returns the further terms that a story's joined names get from those that are resolved.
pub fn resolved_terms(phrase: Phrase, certain: Chains, suggested: Chains) -> List<Text> {
  claim every vocabulary: Vocabulary {
    if phrase.is_from(vocabulary) and is_within(certain, suggested) {
      every term: Text {
        result.has(term) == is_resolved_term(vocabulary, :settled(suggested), certain, phrase, term)
      }
    }
  }

  joined = phrase.joined else return []
  if joined.names.size < 2 { return [] }
  (typed, meant) = keys_of(joined, certain, suggested)
  mixed_keys(joined.bond, typed, meant)
}

// Returns the keys of the names as they're typed, and as they're meant.
fn keys_of(joined: Joined<Name>, certain: Chains, suggested: Chains) -> (List<Text>, List<Text>) {
  claim every vocabulary: Vocabulary {
    if are_from(vocabulary, joined) and is_within(certain, suggested) {
      are_keys_of(vocabulary, :settled(suggested), certain, joined.names, result.0, result.1)
        and every typed: List<Text> {
          every meant: List<Text> {
            if are_keys_of(vocabulary, :settled(suggested), certain, joined.names, typed, meant) {
              typed == result.0 and meant == result.1
            }
          }
        }
    }
  }

  (
    joined.names.map(name => standard_key(name)),
    joined.names.map(name => meant_key(name, certain, suggested)),
  )
}

fn meant_key(name: Name, certain: Chains, suggested: Chains) -> Text {
  claim every vocabulary: Vocabulary {
    if name.is_from(vocabulary) and is_within(certain, suggested) {
      every key: Text {
        (key == result) == is_meant_key(vocabulary, :settled(suggested), certain, name.text, key)
      }
    }
  }

  tags = tags_named(name, :settled(suggested), certain)

  // A settled name has just one meaning, so it doesn't matter which comes first.
  prove every vocabulary: Vocabulary {
    if name.is_from(vocabulary) and is_within(certain, suggested) {
      every tag: Text {
        means(vocabulary, :settled(suggested), certain, name.text, tag)
          == (tags.keys().first() == tag)
      }
    }
  }

  if tags.keys().first() is some(tag) { key_of(tag) } else { name.key }
}

// Returns the further term that a reader needs if their names could be a mix that a story has too
// many of to be filed under.
pub fn crowd_terms(phrase: Phrase) -> List<Text> {
  claim every vocabulary: Vocabulary {
    if phrase.is_from(vocabulary) {
      every term: Text { result.has(term) == is_crowd_term(vocabulary, phrase, term) }
    }
  }

  Joined { bond, names } = phrase.joined else return []
  is_mix = names.any(name => name.sense is :ambiguous(_))
    and names.any(name => name.sense is :standard(_) | :synonym(_))
  if is_mix and names.size > most_mixed { [crowd_key(bond, names.size)] } else { [] }
}
