// Works out what a story's freely typed tags imply.

part claims/storytags, proofs/storytags

import ./chains { Chains, Implied, Step, is_closed, is_within, listed }
import ./guesses { might_be, might_hold, tags_meant_by }
import ./inference {
  Findings, gives, has_each_mention, leaves_open, infer, is_complete, is_earned, is_found,
  is_guessed, is_sound, stands_for_more, stays_sound,
}
import ./lists { in_order }
import ./meanings { Reading }
import ./phrase_terms { crowd_terms, resolved_terms, wording_terms }
import ./phrases { Phrase, Story }
import ./claims/names {
  are_read, is_crowd_term, is_in_story, is_resolved_term, is_wording_term, means, pairs, stands_for,
}
import ./requests { phrases_excluded }
import ./senses { starts_of }
import ./terms { Presence, are_terms, has_term, terms_for }
import ./typed_pairings { Joined }
import ./vocabulary { Sense, Vocabulary }
import ./wording { key_of }

// A name that the story's other tags don't settle, and the standard tags that it could mean.
// `wording` is the whole tag that it's in, as the author typed it.
pub data Ambiguous { wording: Text, name: Text, meanings: List<Text> }

// A name that no rule mentions, or a pairing of known names that nobody has declared. `wording` is
// the whole tag that it's in, as the author typed it, and `name` has no qualifiers.
pub data Unknown { wording: Text, name: Text }

// What a story's tags come to.
pub data Resolution {
  // The standard tags that the story certainly has, sorted.
  implied: List<Implied>,
  // The further ones that it might have, by an ambiguous name or a guess at a wording, sorted.
  possible: List<Text>,
  // The further ones that it only touches on, sorted.
  mentioned: List<Implied>,
  ambiguous: List<Ambiguous>,
  unknown: List<Unknown>,
  // What the search index should file the story under. They aren't for showing.
  terms: List<Text>,
}

// What it comes to when a reader excludes a tag.
pub data Exclusion {
  // The standard tags that the reader could mean. If there are none, only stories with the same
  // wording are hidden, and the reader should be told so.
  tags: List<Text>,
  // Hide each story that's filed under any of these.
  terms: List<Text>,
}

// Works out what a story's tags imply. Their order and any repeats make no difference.
export fn resolve(vocabulary: Vocabulary, tags: [Text]) -> Resolution {
  claim result.is_exact(vocabulary, tags) and are_read(vocabulary, tags)
  claim result.covers(vocabulary, tags) and result.is_closed(vocabulary)
  claim result.is_justified(vocabulary) and result.quotes(tags)
  claim result.covers_pairings(vocabulary, tags) and result.covers_guesses(vocabulary, tags)
  claim result.covers_qualified(vocabulary, tags)

  // This is what `order_never_matters` rests on.
  claim result == resolve_in_order(vocabulary, in_order(tags))

  resolution = resolve_in_order(vocabulary, in_order(tags))
  proof keeps_promises(resolution, vocabulary, in_order(tags), tags)
  proof covering_pairings(resolution, vocabulary, tags)
  proof covering_qualified(resolution, vocabulary, tags)
  resolution
}

// Works out what to hide from a reader who excludes a tag, however they write it. An ambiguous name
// excludes all of its meanings. Labels are ignored, and any other qualifier leaves only the
// wording.
export fn exclude(vocabulary: Vocabulary, wording: Str) -> Exclusion {
  claim match vocabulary.sense_of(key_of(wording)) {
    :standard(tag) | :synonym(tag) => result.rules_out(tag)
    :ambiguous(meanings) => every meaning in meanings { result.rules_out(meaning.tag) }
    :unknown => true
  }

  claim result.is_exact(vocabulary, phrases_excluded(vocabulary, wording), true)

  phrases = phrases_excluded(vocabulary, wording)
  exclusion = exclusion_of(vocabulary, phrases, hides_mentions: true)

  prove every tag: Text {
    if means(vocabulary, :all, Chains(), wording, tag) {
      excludes_tag(vocabulary, phrases[0], tag) and exclusion.rules_out(tag)
    }
  }

  exclusion
}

// Like `exclude`, but shows a story that only mentions the tag. A wording that has a qualifier
// other than a label already says what the reader minds, so it hides just what `exclude` would.
export fn exclude_allowing_mentions(vocabulary: Vocabulary, wording: Str) -> Exclusion {
  claim every tag: Text {
    if means(vocabulary, :all, Chains(), wording, tag) { has_term(result.terms, :full, tag) }
  }

  spec asked = phrases_excluded(vocabulary, wording)
  claim result.is_exact(vocabulary, asked, is_qualified(asked))

  phrases = phrases_excluded(vocabulary, wording)
  exclusion_of(vocabulary, phrases, hides_mentions: phrases.any(each => each.stance is :literal))
}

fn exclusion_of(vocabulary: Vocabulary, phrases: [Phrase], hides_mentions: Bool) -> Exclusion {
  proved require every phrase in phrases { phrase.is_from(vocabulary) }
  claim result.is_exact(vocabulary, phrases, hides_mentions)

  tags = tags_excluded(vocabulary, phrases)
  subjects = tags + words_excluded(phrases)
  Exclusion { terms: terms_for(subjects, if hides_mentions { subjects } else { [] }), tags }
}

fn tags_excluded(vocabulary: Vocabulary, phrases: [Phrase]) -> List<Text> {
  proved require every phrase in phrases { phrase.is_from(vocabulary) }
  claim every tag: Text {
    result.has(tag) == any phrase in phrases { excludes_tag(vocabulary, phrase, tag) }
  }

  in_order(phrases.flat_map(phrase => {
    if phrase.stance is :stated { tags_meant_by(vocabulary, phrase) } else { List<Text>() }
  }))
}

fn words_excluded(phrases: [Phrase]) -> List<Text> {
  claim every vocabulary: Vocabulary {
    if every phrase in phrases { phrase.is_from(vocabulary) } {
      every term: Text {
        result.has(term) == any phrase in phrases { excludes_words(vocabulary, phrase, term) }
      }
    }
  }

  phrases.flat_map(phrase => wording_terms(phrase))
    + phrases.flat_map(phrase => crowd_terms(phrase))
}

fn resolve_in_order(vocabulary: Vocabulary, tags: [Text]) -> Resolution {
  claim result.is_exact(vocabulary, tags) and result.quotes(tags) and are_read(vocabulary, tags)

  story = Story.read(vocabulary, tags)
  findings = infer(vocabulary, story)
  prove begin_with(findings.certain, story.tags) and begin_with(findings.mentioned, story.tags)
  resolution = report(vocabulary, story, findings)

  // These are the findings that `is_exact` says there are.
  prove findings.follow_from(vocabulary, tags)
    and resolution.lists(findings)
    and lists_open_names(resolution.ambiguous, vocabulary, tags, findings)
    and resolution.is_filed_exactly(vocabulary, tags, findings)
  resolution
}

fn report(vocabulary: Vocabulary, story: Story, findings: Findings) -> Resolution {
  proved require story.is_from(vocabulary)
  claim result.lists(findings)
    and lists_open_names(result.ambiguous, vocabulary, story.tags, findings)
  claim if is_within(findings.certain, findings.possible)
      and is_within(findings.certain, findings.suggested) {
    result.is_filed_exactly(vocabulary, story.tags, findings)
  }

  claim if begin_with(findings.certain, story.tags) and begin_with(findings.mentioned, story.tags) {
    result.quotes(story.tags)
  }

  Resolution {
    implied: listed(findings.certain),
    possible: only_possible(findings.certain, findings.possible),
    mentioned: only_mentioned(findings.possible, findings.mentioned),
    ambiguous: ambiguous_names(vocabulary, story, findings),
    unknown: unknown_names(vocabulary, story.phrases),
    terms: terms_of(story.phrases, findings),
  }
}

fn only_possible(certain: Chains, possible: Chains) -> List<Text> {
  claim every tag: Text {
    result.has(tag) == (possible.has(tag) and not certain.has(tag))
  }

  possible.keys().filter(tag => not certain.has(tag)).sorted()
}

fn only_mentioned(possible: Chains, mentioned: Chains) -> List<Implied> {
  claim every each in result { mentioned.get(each.tag) == each.chain }
  claim every tag: Text {
    (any each in result { each.tag == tag }) == (mentioned.has(tag) and not possible.has(tag))
  }

  listed(mentioned).filter(each => not possible.has(each.tag))
}

fn terms_of(phrases: [Phrase], findings: Findings) -> List<Text> {
  claim every tag, _ in findings.possible { has_term(result, :full, tag) }
  claim every tag, _ in findings.mentioned { has_term(result, :mention, tag) }
  claim are_terms(result) and every vocabulary: Vocabulary {
    if (every phrase in phrases { phrase.is_from(vocabulary) })
        and is_within(findings.certain, findings.suggested) {
      every presence: Presence {
        every subject: Text {
          has_term(result, presence, subject)
            == (is_found_as(findings, presence, subject) or any phrase in phrases {
              is_presence_of(phrase, presence) and is_term_of(vocabulary, findings, phrase, subject)
            })
        }
      }
    }
  }

  terms_for(
    findings.possible.keys() + words_present(phrases, findings, :full),
    findings.mentioned.keys() + words_present(phrases, findings, :mention),
  )
}

fn words_present(phrases: [Phrase], findings: Findings, presence: Presence) -> List<Text> {
  claim every vocabulary: Vocabulary {
    if (every phrase in phrases { phrase.is_from(vocabulary) })
        and is_within(findings.certain, findings.suggested) {
      every subject: Text {
        result.has(subject) == any phrase in phrases {
          is_presence_of(phrase, presence) and is_term_of(vocabulary, findings, phrase, subject)
        }
      }
    }
  }

  phrases.flat_map(phrase => {
    own: Presence = if phrase.stance is :mentioned { :mention } else { :full }
    if own == presence { words_of(phrase, findings) } else { List<Text>() }
  })
}

fn words_of(phrase: Phrase, findings: Findings) -> List<Text> {
  claim every vocabulary: Vocabulary {
    if phrase.is_from(vocabulary) and is_within(findings.certain, findings.suggested) {
      every term: Text {
        result.has(term) == is_term_of(vocabulary, findings, phrase, term)
      }
    }
  }

  if phrase.stance.is_denied() { return [] }
  wording_terms(phrase) + resolved_terms(phrase, findings.certain, findings.suggested)
}

fn ambiguous_names(vocabulary: Vocabulary, story: Story, findings: Findings) -> List<Ambiguous> {
  proved require story.is_from(vocabulary)
  claim every each in result { story.tags.has(each.wording) }
  claim lists_open_names(result, vocabulary, story.tags, findings)

  var open = story.phrases.filter_map(phrase => as_ambiguous(phrase, findings))
  prove every each in open { each.is_open(vocabulary, findings) }
  prove lists_open_names(open, vocabulary, story.tags, findings)
  open.dedup()  // A tag's phrases are sorted, and it can have a name under several qualifiers.
  open
}

fn as_ambiguous(phrase: Phrase, findings: Findings) -> Ambiguous? {
  claim (result is not none)
    == (phrase.can_be_resolved() and is_unsettled(phrase.name.sense, findings))
  claim if result is some(each) {
    each.wording == phrase.wording and each.name == phrase.name.text
  }

  claim every vocabulary: Vocabulary {
    if result is some(each) and phrase.name.is_from(vocabulary) {
      each.is_open(vocabulary, findings)
    }
  }

  if not phrase.can_be_resolved() { return none }
  Findings { suggested, certain, .. } = findings
  :ambiguous(all) = phrase.name.sense else return none
  if not Reading.settled(suggested).choose(certain, all).is_empty() { return none }
  remaining = Reading.remaining(certain, suggested).choose(certain, all)
  meanings = in_order(remaining.map(meaning => meaning.tag))
  Ambiguous { wording: phrase.wording, name: phrase.name.text, meanings }
}

fn unknown_names(vocabulary: Vocabulary, phrases: [Phrase]) -> List<Unknown> {
  proved require every phrase in phrases { phrase.is_from(vocabulary) }
  claim every each in result {
    any phrase in phrases { phrase.wording == each.wording }
  }

  var unknown = phrases.filter_map(phrase => {
    if not is_unknown(vocabulary, phrase) { return none }
    Unknown { wording: phrase.wording, name: phrase.name.text }
  })

  unknown.dedup()
  unknown
}

fn is_unknown(vocabulary: Vocabulary, phrase: Phrase) -> Bool {
  proved require phrase.is_from(vocabulary)

  if phrase.stance is :literal or not phrase.is_typed { return false }
  if phrase.name.sense is not :unknown { return false }
  joined = phrase.joined else return true

  // If one of its names is unknown, that's what is reported.
  joined.names.all(name => name.sense is not :unknown)
    and starts_of(vocabulary, phrase, :all, Chains()).is_empty()
}
