// What a mention or a denial must never do to a story.

part of proved

// If `allowed` has all that the story's stated names could mean or imply, it has every implied tag.
// So none is there just for a name that's mentioned, denied or guessed.
pub proof fn only_stated_names_imply(vocabulary: Vocabulary, tags: [Text], allowed: Chains) {
  require is_complete(vocabulary, tags, :all, allowed)
  claim if resolve(vocabulary, tags) returns story {
    every each in story.implied { allowed.has(each.tag) }
  }

  prove every findings: Findings {
    if findings.follow_from(vocabulary, tags) { is_within(findings.certain, allowed) }
  } by {
    stays_complete(vocabulary, tags, :all, :settled(findings.suggested), allowed)
  }
}

// `more` adds some tags that only deny. The story has the same standard tags in each list, and the
// same terms, apart from any for the very words of those denials.
pub proof fn denials_change_nothing(vocabulary: Vocabulary, tags: [Text], more: [Text]) {
  require only_adds_denials(vocabulary, tags, more)
  claim if resolve(vocabulary, tags) returns before {
    if resolve(vocabulary, more) returns after {
      is_unchanged(vocabulary, tags, more, before, after)
    }
  }

  if resolve(vocabulary, tags) returns before {
    if resolve(vocabulary, more) returns after {
      exact_answers_agree(vocabulary, tags, more, before, after)
    }
  }
}

spec fn only_adds_denials(vocabulary: Vocabulary, tags: [Text], more: [Text]) -> Bool {
  (every wording in tags { more.has(wording) }) and every phrase: Phrase {
    if is_in_story(vocabulary, more, phrase) {
      tags.has(phrase.wording) or phrase.stance is :denied | :literal
    }
  }
}

spec fn is_unchanged(
  vocabulary: Vocabulary,
  tags: [Text],
  more: [Text],
  before: Resolution,
  after: Resolution,
) -> Bool {
  have_same_tags(before, after) and every presence: Presence {
    every subject: Text {
      if has_term(before.terms, presence, subject) {
        has_term(after.terms, presence, subject)
      } else if has_term(after.terms, presence, subject) {
        is_added_wording(vocabulary, tags, more, subject)
      } else {
        true
      }
    }
  }
}

spec fn have_same_tags(before: Resolution, after: Resolution) -> Bool {
  every tag: Text {
    before.has(tag) == after.has(tag)
      and before.possible.has(tag) == after.possible.has(tag)
      and before.mentions(tag) == after.mentions(tag)
  }
}

// The term is for some words in an added tag, with their denial left on.
spec fn is_added_wording(vocabulary: Vocabulary, tags: [Text], more: [Text], term: Str) -> Bool {
  any phrase: Phrase {
    is_in_story(vocabulary, more, phrase)
      and not tags.has(phrase.wording)
      and phrase.stance is :literal
      and any findings: Findings { is_term_of(vocabulary, findings, phrase, term) }
  }
}
