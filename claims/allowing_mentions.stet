// What each way of excluding a tag hides, and what allowing mentions must never do to a reader.

part of proved

// Allowing mentions reports the same tags, and never hides a story that would otherwise be shown.
// If the reader typed a qualifier other than a label, it hides the same stories.
pub proof fn allowing_hides_no_more(vocabulary: Vocabulary, excluded: Text, story: Resolution) {
  claim if exclude(vocabulary, excluded) returns ordinary {
    if exclude_allowing_mentions(vocabulary, excluded) returns allowing {
      (every tag: Text { allowing.tags.has(tag) == ordinary.tags.has(tag) })
        and (if hides(allowing, story) { hides(ordinary, story) })
        and if is_qualified(phrases_excluded(vocabulary, excluded)) {
          hides(allowing, story) == hides(ordinary, story)
        }
    }
  }

  if exclude(vocabulary, excluded) returns ordinary { sharing(ordinary.terms, story.terms) }
  if exclude_allowing_mentions(vocabulary, excluded) returns allowing {
    sharing(allowing.terms, story.terms)
  }
}

// An ordinary exclusion hides a story just when it touches a tag or has some words that the reader
// asked about. How the terms are spelled plays no part.
pub proof fn ordinary_exclusion_is_exact(vocabulary: Vocabulary, excluded: Text, tags: [Text]) {
  claim if resolve(vocabulary, tags) returns story {
    if exclude(vocabulary, excluded) returns exclusion {
      any findings: Findings {
        findings.follow_from(vocabulary, tags)
          and hides(exclusion, story) == any subject: Text {
            is_asked(vocabulary, phrases_excluded(vocabulary, excluded), subject)
              and (story.touches(subject) or any typed: Phrase {
                is_in_story(vocabulary, tags, typed)
                  and is_term_of(vocabulary, findings, typed, subject)
              })
          }
      }
    }
  }

  if resolve(vocabulary, tags) returns story {
    if exclude(vocabulary, excluded) returns exclusion { sharing(exclusion.terms, story.terms) }
  }
}

// With mentions allowed, the `mentioned` list and the words of mentioned names hide nothing, and
// all else hides a story as usual.
pub proof fn allowing_is_exact(vocabulary: Vocabulary, excluded: Text, tags: [Text]) {
  claim if resolve(vocabulary, tags) returns story {
    if exclude_allowing_mentions(vocabulary, excluded) returns exclusion {
      is_qualified(phrases_excluded(vocabulary, excluded)) or any findings: Findings {
        findings.follow_from(vocabulary, tags)
          and hides(exclusion, story) == any subject: Text {
            is_asked(vocabulary, phrases_excluded(vocabulary, excluded), subject)
              and (story.might_have(subject) or any typed: Phrase {
                is_in_story(vocabulary, tags, typed)
                  and typed.stance is not :mentioned
                  and is_term_of(vocabulary, findings, typed, subject)
              })
          }
      }
    }
  }

  if resolve(vocabulary, tags) returns story {
    if exclude_allowing_mentions(vocabulary, excluded) returns exclusion {
      sharing(exclusion.terms, story.terms)
    }
  }
}

// A story that has or might have the start of a path to the excluded tag is hidden, whatever else
// it mentions.
pub proof fn mentions_excuse_nothing(
  vocabulary: Vocabulary,
  excluded: Text,
  tags: [Text],
  path: [Text],
) {
  require path.size > 0 and is_path(vocabulary, path)
  claim if resolve(vocabulary, tags) returns story {
    if exclude_allowing_mentions(vocabulary, excluded) returns exclusion {
      if can_mean(vocabulary, excluded, path[path.size - 1]) and story.might_have(path[0]) {
        hides(exclusion, story)
      }
    }
  }

  last = path[path.size - 1]
  if resolve(vocabulary, tags) returns story {
    follows_the_path(vocabulary, story, path, path.size - 1)
    if exclude_allowing_mentions(vocabulary, excluded) returns exclusion {
      sharing(exclusion.terms, story.terms)
      prove if can_mean(vocabulary, excluded, last) { has_term(exclusion.terms, :full, last) }
      prove if story.might_have(last) { has_term(story.terms, :full, last) }
    }
  }
}
