// Works out what a story's freely typed tags imply.

part promises

import ./chains { Chains, Implied, Step, is_closed, listed }
import ./inference { certain_tags, is_earned, is_sound, possible_tags, suggested_tags }
import ./lists { in_order }
import ./meanings { Reading, keeps_open }
import ./mentions { Mention, mention_of, mentions_in_all }
import ./names { is_name_in }
import ./vocabulary { Sense, Vocabulary }
import ./wording { key_of }

// A name that the story's other tags don't settle, and the standard tags that it could mean.
// `wording` is the whole tag that it's in, as the author typed it.
pub data Ambiguous { wording: Text, name: Text, meanings: List<Text> }

// A name that no rule mentions, or a pairing of known names that nobody has declared. `wording` is
// the whole tag that it's in, as the author typed it.
pub data Unknown { wording: Text, name: Text }

// What a story's tags come to.
pub data Resolution {
  // The standard tags that the story certainly has, sorted.
  implied: List<Implied>,
  // The further ones that it might have, depending on what its ambiguous names mean, sorted.
  possible: List<Text>,
  ambiguous: List<Ambiguous>,
  unknown: List<Unknown>,
  // What the search index should file the story under. They aren't for showing.
  terms: List<Text>,
}

// What it comes to when a reader excludes a tag.
pub data Exclusion {
  // The standard tags that the reader could mean. If there are none, only stories with the same
  // wording are hidden, and the reader should be told so.
  tags: List<Text>,
  // Hide each story that's filed under any of these.
  terms: List<Text>,
}

// Works out what a story's tags imply. Their order and any repeats make no difference.
export fn resolve(vocabulary: Vocabulary, tags: [Text]) -> Resolution {
  claim result.covers(vocabulary, tags) and result.is_closed(vocabulary)
  claim result.is_justified(vocabulary) and result.quotes(tags)

  // This is what `order_never_matters` rests on.
  claim result == resolve_in_order(vocabulary, in_order(tags))

  resolve_in_order(vocabulary, in_order(tags))
}

// Works out what to hide from a reader who excludes a tag, however they write it. An ambiguous name
// excludes all of its meanings.
export fn exclude(vocabulary: Vocabulary, wording: Str) -> Exclusion {
  claim match vocabulary.sense_of(key_of(wording)) {
    :standard(tag) | :synonym(tag) => result.terms.has(tag)
    :ambiguous(meanings) => every meaning in meanings { result.terms.has(meaning.tag) }
    :unknown => true
  }

  mention = mention_of(vocabulary, wording)
  tags = in_order(mention.starts(vocabulary, :all, Chains()).map(start => start.tag))
  Exclusion { terms: in_order(tags + mention.wording_terms()), tags }
}

fn resolve_in_order(vocabulary: Vocabulary, tags: [Text]) -> Resolution {
  claim result.covers(vocabulary, tags) and result.is_closed(vocabulary)
  claim result.is_justified(vocabulary) and result.quotes(tags)

  mentions = mentions_in_all(vocabulary, tags)
  suggested = suggested_tags(vocabulary, mentions)
  certain = certain_tags(vocabulary, mentions, suggested)

  // Rivals are ruled out by `suggested`, which is only safe if it has every certain tag.
  if not certain.all((tag, _) => suggested.has(tag)) { panic("a certain tag is always suggested") }
  possible = possible_tags(vocabulary, mentions, certain, suggested)
  resolution = Resolution {
    implied: listed(certain),
    possible: only_possible(certain, possible),
    ambiguous: ambiguous_names(mentions, certain, suggested),
    unknown: unknown_names(vocabulary, mentions),
    terms: terms_of(mentions, possible),
  }

  // This ties the answer to the sets that the lemmas talk about.
  prove resolution.lists(certain, possible)
  prove every wording in tags { is_name_in(vocabulary, wording, wording) }
  proof covering(resolution, vocabulary, tags, mentions, certain, suggested, possible)
  proof justifying(resolution, vocabulary, tags, mentions, certain, suggested, possible)
  resolution
}

fn only_possible(certain: Chains, possible: Chains) -> List<Text> {
  claim every tag: Text {
    result.has(tag) == (possible.has(tag) and not certain.has(tag))
  }

  possible.keys().filter(tag => not certain.has(tag)).sorted()
}

fn terms_of(mentions: [Mention], possible: Chains) -> List<Text> {
  claim every tag, _ in possible { result.has(tag) }

  in_order(possible.keys() + mentions.flat_map(mention => mention.wording_terms()))
}

fn ambiguous_names(mentions: [Mention], certain: Chains, suggested: Chains) -> List<Ambiguous> {
  claim every each in result {
    any mention in mentions { mention.wording == each.wording }
  }

  mentions.filter_map(mention => {
    :ambiguous(all) = mention.name.sense else return none
    if not Reading.settled(suggested).choose(certain, all).is_empty() { return none }
    remaining = Reading.remaining(certain, suggested).choose(certain, all)
    meanings = in_order(remaining.map(meaning => meaning.tag))
    Ambiguous { wording: mention.wording, name: mention.name.text, meanings }
  })
}

fn unknown_names(vocabulary: Vocabulary, mentions: [Mention]) -> List<Unknown> {
  proved require every mention in mentions { mention.is_from(vocabulary) }
  claim every each in result {
    any mention in mentions { mention.wording == each.wording }
  }

  mentions
    .filter(mention => is_unknown(vocabulary, mention))
    .map(mention => Unknown { wording: mention.wording, name: mention.name.text })
}

fn is_unknown(vocabulary: Vocabulary, mention: Mention) -> Bool {
  proved require mention.is_from(vocabulary)

  joined = mention.joined else return mention.name.sense is :unknown

  // If one of its names is unknown, that's what is reported.
  joined.names.all(name => name.sense is not :unknown)
    and mention.starts(vocabulary, :all, Chains()).is_empty()
}
