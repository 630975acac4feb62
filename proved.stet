// Rules about more than one call.

import ./chains { Chains }
import ./lists { in_order }
import ./names { is_in_story, is_name_in, is_wording_term, pairs, stands_for }
import ./storytags { Exclusion, Resolution, exclude, resolve }
import ./vocabulary { Vocabulary }
import ./wording { key_of }

// Two stories with the same tags get the same answer, whatever their order and repeats.
pub proof fn order_never_matters(vocabulary: Vocabulary, first: [Text], second: [Text]) {
  require every tag in first { second.has(tag) }
  require every tag in second { first.has(tag) }
  claim if resolve(vocabulary, first) returns one {
    if resolve(vocabulary, second) returns other { one == other }
  }

  same_members_sorted(in_order(first), in_order(second), (a, b) => a < b)
}

// A reader excludes a tag by any of its names or as a typed pairing, and `path` leads to that tag
// in any number of steps or none. A story is hidden if the author typed the path's start in one of
// those ways, even inside a longer tag, or if the story has or might have it for any other reason.
pub proof fn exclusion_is_dependable(
  vocabulary: Vocabulary,
  excluded: Text,
  tags: [Text],
  path: [Text],
) {
  require path.size > 0 and is_path(vocabulary, path)
  claim if resolve(vocabulary, tags) returns story {
    if exclude(vocabulary, excluded) returns exclusion {
      if can_mean(vocabulary, excluded, path[path.size - 1])
          and (story.might_have(path[0])
            or (any typed in tags { is_name_of(vocabulary, typed, path[0]) })
            or any typed: Text {
              is_in_story(vocabulary, tags, typed)
                and (story.might_mean(vocabulary, typed, path[0])
                  or story.might_pair(vocabulary, typed, path[0]))
            }) {
        hides(exclusion, story)
      }
    }
  }

  if resolve(vocabulary, tags) returns story {
    follows_the_path(vocabulary, story, path, path.size - 1)
  }
}

// Excluding some words hides a story that has them as a name, even if no rule mentions them.
pub proof fn wording_is_excluded(
  vocabulary: Vocabulary,
  excluded: Text,
  tags: [Text],
  typed: Text,
) {
  claim if resolve(vocabulary, tags) returns story {
    if exclude(vocabulary, excluded) returns exclusion {
      if is_in_story(vocabulary, tags, typed)
          and key_of(typed) == key_of(excluded)
          and key_of(typed) != "" {
        hides(exclusion, story)
      }
    }
  }

  prove if key_of(typed) == key_of(excluded) and key_of(typed) != "" {
    is_wording_term(vocabulary, typed, key_of(typed))
      and is_wording_term(vocabulary, excluded, key_of(typed))
  }
}

proof fn follows_the_path(vocabulary: Vocabulary, story: Resolution, path: [Text], at: Int) {
  require 0 <= at < path.size and is_path(vocabulary, path)
  claim if story.is_closed(vocabulary) and story.might_have(path[0]) {
    story.might_have(path[at]) and story.terms.has(path[at])
  }

  if at > 0 { follows_the_path(vocabulary, story, path, at - 1) }
}

spec fn hides(exclusion: Exclusion, story: Resolution) -> Bool {
  any term in exclusion.terms { story.terms.has(term) }
}

// Each tag directly implies the next.
spec fn is_path(vocabulary: Vocabulary, path: [Text]) -> Bool {
  every at in 1..path.size {
    any edge in vocabulary.edges_from(path[at - 1]) { edge.to == path[at] }
  }
}

spec fn is_name_of(vocabulary: Vocabulary, name: Str, tag: Str) -> Bool {
  vocabulary.sense_of(key_of(name)) is :standard(meant) | :synonym(meant) and meant == tag
}

spec fn can_mean(vocabulary: Vocabulary, name: Str, tag: Str) -> Bool {
  is_name_of(vocabulary, name, tag)
    or pairs(vocabulary, :all, Chains(), name, tag)
    or (vocabulary.sense_of(key_of(name)) is :ambiguous(meanings)
      and any meaning in meanings { meaning.tag == tag })
}
