// Spells the terms of the search index, so that a mention can be told from the thing itself.
//
// A term's subject is a standard tag, or the key of some words.

import ./lists { in_order }

// How a subject is in a story. It's `full` unless it's certainly just a mention.
pub type Presence = full | mention

// Its capital keeps it from beginning a key.
const mark = "%Term"

// A full term is just its subject, so an index from before mentions were filed apart still hides
// all that it did. But a standard tag can have any spelling, and mustn't pass for a mention.
fn term_for(presence: Presence, subject: Str) -> Text {
  match presence {
    :full => if subject.starts_with(mark) { "{mark} full: {subject}" } else { subject }
    :mention => "{mark} mention: {subject}"
  }
}

// Returns the terms for some subjects of each presence, sorted.
pub fn terms_for(full: [Text], mentions: [Text]) -> List<Text> {
  claim are_terms(result) and every subject: Text {
    has_term(result, :full, subject) == full.has(subject)
      and has_term(result, :mention, subject) == mentions.has(subject)
  }

  proof spelled_apart()
  in_order(
    full.map(subject => term_for(:full, subject))
      + mentions.map(subject => term_for(:mention, subject))
  )
}

spec fn is_term_for(term: Str, presence: Presence, subject: Str) -> Bool {
  opaque
  term_for(presence, subject) returns _ and term == term_for(presence, subject)
}

// No term is for two things.
proof fn spelled_apart() {
  claim every term: Text {
    every one: Text {
      every other: Text {
        not (is_term_for(term, :full, one) and is_term_for(term, :mention, other))
          and every presence: Presence {
            if is_term_for(term, presence, one) and is_term_for(term, presence, other) {
              one == other
            }
          }
      }
    }
  }
}

pub spec fn has_term(terms: [Text], presence: Presence, subject: Str) -> Bool {
  opaque
  any term in terms { is_term_for(term, presence, subject) }
}

// Each one is for some subject, so `has_term` says all that there is to say of them.
pub spec fn are_terms(terms: [Text]) -> Bool {
  opaque
  every term in terms {
    any presence: Presence {
      any subject: Text { is_term_for(term, presence, subject) }
    }
  }
}

// Two lists share a term just when they have one for the same subject and presence.
pub proof fn sharing(first: [Text], second: [Text]) {
  claim if are_terms(first) {
    (any term in first { second.has(term) }) == any subject: Text {
      (has_term(first, :full, subject) and has_term(second, :full, subject))
        or (has_term(first, :mention, subject) and has_term(second, :mention, subject))
    }
  }
}
