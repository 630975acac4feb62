// Finds the standard tags that a name or a typed pairing stands for, with no guessing.

import ./chains { Chains }
import ./claims/names { means, pairs, stands_for }
import ./meanings { Reading }
import ./phrases { Name, Phrase, look_up }
import ./vocabulary { Link, Vocabulary }

// A standard tag that a phrase stands for, and why. It doesn't quote the author, since a long tag
// can have thousands of these.
pub data Start { link: Link, tag: Text }

pub fn starts_of(
  vocabulary: Vocabulary,
  phrase: Phrase,
  reading: Reading,
  found: Chains,
) -> List<Start> {
  proved require phrase.is_from(vocabulary)
  claim every tag: Text {
    (any start in result { start.tag == tag })
      == stands_for(vocabulary, reading, found, phrase, tag)
  }

  if phrase.joined is not none {
    return pairings_joined(vocabulary, phrase, reading, found)
      .map(tag => Start { link: :pairing, tag })
  }

  match phrase.name.sense {
    :standard(tag) => [Start { link: :spelling, tag }]
    :synonym(tag) => [Start { link: :synonym, tag }]
    :ambiguous(meanings) => reading.choose(found, meanings)
      .map(each => Start { link: :meaning(each.world), tag: each.tag })
    :unknown => []
  }
}

pub fn tags_of(
  vocabulary: Vocabulary,
  phrase: Phrase,
  reading: Reading,
  found: Chains,
) -> List<Text> {
  proved require phrase.is_from(vocabulary)
  claim every tag: Text {
    result.has(tag) == stands_for(vocabulary, reading, found, phrase, tag)
  }

  starts_of(vocabulary, phrase, reading, found).map(start => start.tag)
}

fn pairings_joined(
  vocabulary: Vocabulary,
  phrase: Phrase,
  reading: Reading,
  found: Chains,
) -> List<Text> {
  proved require phrase.is_from(vocabulary)
  claim every tag: Text {
    result.has(tag) == pairs(vocabulary, reading, found, phrase, tag)
  }

  prove every tag: Text {
    if pairs(vocabulary, reading, found, phrase, tag) {
      phrase.joined is some(joined) and joined.names.size >= 2
    }
  } by {
    unfold pairs(vocabulary, reading, found, phrase, tag)
  }

  joined = phrase.joined else return []

  // "A/" isn't the pairing "A/A".
  if joined.names.size < 2 { return [] }
  places = joined.names.map(name => tags_named(name, reading, found))
  prove every at in 0..places.size {
    every tag: Text {
      places[at].has(tag) == means(vocabulary, reading, found, joined.names[at].text, tag)
    }
  }

  vocabulary.pairings.matching(joined.bond, places)
}

pub fn tags_named(name: Name, reading: Reading, found: Chains) -> Set<Text> {
  claim every vocabulary: Vocabulary {
    if name.is_from(vocabulary) {
      every tag: Text {
        result.has(tag) == means(vocabulary, reading, found, name.text, tag)
      }
    }
  }

  match name.sense {
    :standard(tag) | :synonym(tag) => Set.of([tag])
    :ambiguous(meanings) => Set.of(reading.choose(found, meanings).map(meaning => meaning.tag))
    :unknown => Set<Text>()
  }
}

// Returns the standard tags that a name can mean in any world.
pub fn meanings_of(vocabulary: Vocabulary, name: Str) -> List<Text> {
  claim every tag: Text {
    result.has(tag) == means(vocabulary, :all, Chains(), name, tag)
  }

  tags_named(look_up(vocabulary, name), :all, Chains()).keys()
}
