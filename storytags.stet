// Works out what a story's freely typed tags imply.

import ./chains { Chains, Implied, follow }
import ./mentions { mentions_in }
import ./vocabulary { Vocabulary }

// A name that no rule mentions. `wording` is the whole tag that it's in, as the author typed it.
pub data Unknown { wording: Text, name: Text }

// What a story's tags come to.
pub data Resolution {
  // The standard tags that the story certainly has, sorted.
  implied: List<Implied>,
  unknown: List<Unknown>,
}

// Works out what a story's tags imply. Their order and any repeats make no difference.
export fn resolve(vocabulary: Vocabulary, tags: [Text]) -> Resolution {
  var wordings = tags.sorted()
  wordings.dedup()
  mentions = wordings.flat_map(wording => mentions_in(vocabulary, wording))
  var certain = Chains()
  follow(vocabulary, mentions.flat_map(mention => mention.starts()), edit certain)
  Resolution {
    implied: certain.map((tag, chain) => Implied { tag, chain }).sorted_by(each => each.tag[..]),
    unknown: mentions
      .filter(mention => mention.sense is :unknown)
      .map(mention => Unknown { wording: mention.wording, name: mention.name }),
  }
}
