// What a story's order, its ambiguous names and an exclusion must never do to a writer or a reader.

part of proved

// Two stories with the same tags get the same answer, whatever their order and repeats.
pub proof fn order_never_matters(vocabulary: Vocabulary, first: [Text], second: [Text]) {
  require every tag in first { second.has(tag) }
  require every tag in second { first.has(tag) }
  claim if resolve(vocabulary, first) returns one {
    if resolve(vocabulary, second) returns other { one == other }
  }

  same_members_sorted(in_order(first), in_order(second), (a, b) => a < b)
}

// Where no qualifier is found, as when none is declared, a story states each name in the tag just
// as it's written, and the tag says nothing else.
pub proof fn plain_tags_state_their_names(vocabulary: Vocabulary, tags: [Text], wording: Text) {
  require tags.has(wording)
  claim if resolve(vocabulary, tags) returns _ {
    if vocabulary.qualifiers.is_empty() or drafts_in(vocabulary, wording).is_empty() {
      (every phrase: Phrase {
        if is_phrase_in(vocabulary, wording, phrase) {
          phrase.is_plain(vocabulary) and is_in_story(vocabulary, tags, phrase)
        }
      })
        and every name: Text {
          is_name_in(vocabulary, wording, name) == any phrase: Phrase {
            is_phrase_in(vocabulary, wording, phrase) and phrase.name.text == name
          }
        }
    }
  }

  if phrases_in(vocabulary, wording) returns phrases {
    prove are_phrases_for(vocabulary, wording, drafts_in(vocabulary, wording), phrases)
    prove every phrase in phrases { is_phrase_in(vocabulary, wording, phrase) }
  }
}

// A reader excludes a tag by any of its names, as a typed pairing or by a wording that might mean
// it, and `path` leads to that tag in any number of steps or none. A story is hidden if the author
// typed the path's start in one of those ways and didn't deny it, even inside a longer tag, or if
// the story has, might have or mentions it for any other reason.
pub proof fn exclusion_is_dependable(
  vocabulary: Vocabulary,
  excluded: Text,
  tags: [Text],
  path: [Text],
) {
  require path.size > 0 and is_path(vocabulary, path)
  claim if resolve(vocabulary, tags) returns story {
    if exclude(vocabulary, excluded) returns exclusion {
      if can_mean(vocabulary, excluded, path[path.size - 1])
          and (story.touches(path[0])
            or (any typed in tags { is_name_of(vocabulary, typed, path[0]) })
            or any typed: Phrase {
              is_in_story(vocabulary, tags, typed)
                and typed.stance is :stated | :mentioned | :guessed
                and (story.might_stand_for(vocabulary, typed, path[0])
                  or might_hold(vocabulary, typed, path[0]))
            }) {
        hides(exclusion, story)
      }
    }
  }

  // The term that the two have in common is the path's last tag.
  last = path[path.size - 1]
  if exclude(vocabulary, excluded) returns exclusion {
    prove if can_mean(vocabulary, excluded, last) { exclusion.rules_out(last) }
    if resolve(vocabulary, tags) returns story { sharing(exclusion.terms, story.terms) }
  }

  // However the path's start was typed, the story touches it, and so all the rest.
  if resolve(vocabulary, tags) returns story {
    prove every typed in tags {
      if is_name_of(vocabulary, typed, path[0]) { story.has(path[0]) }
    } by {
      known_tag_is_stated(vocabulary, tags, typed)
    }

    follows_the_path(vocabulary, story, path, path.size - 1)
  }
}

// Excluding some words hides a story that has them as a name, even if no rule mentions them.
pub proof fn wording_is_excluded(
  vocabulary: Vocabulary,
  excluded: Text,
  tags: [Text],
  typed: Phrase,
) {
  claim if resolve(vocabulary, tags) returns story {
    if exclude(vocabulary, excluded) returns exclusion {
      if is_in_story(vocabulary, tags, typed)
          and not typed.stance.is_denied()
          and (any phrase in phrases_excluded(vocabulary, excluded) {
            key_of(phrase.name.text) == key_of(typed.name.text)
          })
          and key_of(typed.name.text) != "" {
        hides(exclusion, story)
      }
    }
  }

  // The term that the two have in common is the key.
  if key_of(typed.name.text) returns key {
    prove every phrase: Phrase {
      if key_of(phrase.name.text) == key and key != "" { is_wording_term(vocabulary, phrase, key) }
    }

    if resolve(vocabulary, tags) returns story {
      prove if is_in_story(vocabulary, tags, typed) and not typed.stance.is_denied() and key != "" {
        story.is_filed_under(key)
      }

      if exclude(vocabulary, excluded) returns exclusion { sharing(exclusion.terms, story.terms) }
    }
  }
}

// An ambiguous name is only resolved if the story's other tags leave it one meaning. With the name
// struck out, the story is still in that meaning's world, and in no rival's.
pub proof fn other_tags_leave_one_meaning(
  vocabulary: Vocabulary,
  tags: [Text],
  name: Text,
  others: [Text],
) {
  claim if resolve(vocabulary, tags) returns story {
    if resolve(vocabulary, others) returns rest {
      if vocabulary.sense_of(key_of(name)) is :ambiguous(meanings)
          and is_resolved(vocabulary, tags, story, name)
          and is_struck_out(vocabulary, tags, name, others) {
        leaves_one(meanings, story, rest)
      }
    }
  }

  if resolve(vocabulary, tags) returns story {
    if resolve(vocabulary, others) returns rest {
      if vocabulary.sense_of(key_of(name)) is :ambiguous(meanings)
          and is_resolved(vocabulary, tags, story, name)
          and is_struck_out(vocabulary, tags, name, others) {
        exact_answers_leave_one(vocabulary, tags, name, meanings, others, story, rest)
      }
    }
  }
}

// The story states the name, and either it isn't reported as ambiguous or a chain gives it a
// meaning.
spec fn is_resolved(vocabulary: Vocabulary, tags: [Text], story: Resolution, name: Str) -> Bool {
  (any phrase: Phrase {
    is_in_story(vocabulary, tags, phrase)
      and phrase.stance is :stated
      and phrase.joined is none
      and phrase.name.text == name
  })
    and ((every each in story.ambiguous { each.name != name }) or any each in story.implied {
      any step in each.chain { step.from == name and step.link is :meaning(_) }
    })
}

// `others` has no new names, and lacks only spellings of `name` and what they're joined into. So
// for "Robin/Nancy" and "Batman" without Robin, it could be "Nancy" and "Batman".
spec fn is_struck_out(vocabulary: Vocabulary, tags: [Text], name: Str, others: [Text]) -> Bool {
  says_no_more(vocabulary, others, tags) and every phrase: Phrase {
    if is_in_story(vocabulary, tags, phrase) and phrase.stance is :stated {
      says(vocabulary, others, phrase) or involves(vocabulary, phrase, name)
    }
  }
}

spec fn says_no_more(vocabulary: Vocabulary, fewer: [Text], more: [Text]) -> Bool {
  every phrase: Phrase {
    if is_in_story(vocabulary, fewer, phrase) and phrase.stance is :stated {
      says(vocabulary, more, phrase)
    }
  }
}

// The story states the phrase's words, though perhaps in another tag.
spec fn says(vocabulary: Vocabulary, tags: [Text], phrase: Phrase) -> Bool {
  opaque
  any other: Phrase {
    is_in_story(vocabulary, tags, other)
      and other.stance is :stated
      and other.name.text == phrase.name.text
      and other.joined == phrase.joined
  }
}

// The phrase is a spelling of `name`, or joins that or an unknown name, as a couple in a list is.
spec fn involves(vocabulary: Vocabulary, phrase: Phrase, name: Str) -> Bool {
  joined = phrase.joined else return key_of(phrase.name.text) == key_of(name)
  any inner in joined.names {
    key_of(inner.text) == key_of(name) or vocabulary.sense_of(key_of(inner.text)) is :unknown
  }
}

spec fn leaves_one(meanings: [Meaning], story: Resolution, rest: Resolution) -> Bool {
  any meaning in meanings {
    story.has(meaning.tag) and rest.has(meaning.world) and every rival in meanings {
      if rest.has(rival.world) { rival.tag == meaning.tag }
    }
  }
}

spec fn hides(exclusion: Exclusion, story: Resolution) -> Bool {
  any term in exclusion.terms { story.terms.has(term) }
}

// Each tag directly implies the next.
spec fn is_path(vocabulary: Vocabulary, path: [Text]) -> Bool {
  every at in 1..path.size {
    any edge in vocabulary.edges_from(path[at - 1]) { edge.to == path[at] }
  }
}

spec fn is_name_of(vocabulary: Vocabulary, name: Str, tag: Str) -> Bool {
  vocabulary.sense_of(key_of(name)) is :standard(meant) | :synonym(meant) and meant == tag
}

spec fn can_mean(vocabulary: Vocabulary, name: Str, tag: Str) -> Bool {
  is_name_of(vocabulary, name, tag)
    or (phrases_excluded(vocabulary, name) returns _
      and any phrase in phrases_excluded(vocabulary, name) {
        excludes_tag(vocabulary, phrase, tag)
      })
    or (vocabulary.sense_of(key_of(name)) is :ambiguous(meanings)
      and any meaning in meanings { meaning.tag == tag })
}
