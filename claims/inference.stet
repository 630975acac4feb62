// What it means for the findings to be exactly what a story's tags entail.

part of inference

pub spec fn Findings.follow_from(self, vocabulary: Vocabulary, tags: [Text]) -> Bool {
  is_least(vocabulary, tags, :fitting, Chains(), @suggested)
    and is_least(vocabulary, tags, :settled(@suggested), Chains(), @certain)
    and is_all_possible(vocabulary, tags, @certain, @suggested, @possible)
    and is_within(@certain, @suggested)
    and are_earned(vocabulary, tags, :settled(@suggested), @certain)
    and is_all_mentioned(vocabulary, tags, @certain, @suggested, @mentioned)
}

// `found` is the smallest complete set that has `given`. Tags that only follow from each other,
// such as a meaning and a world that it implies, aren't in it, since it's complete without them.
pub spec fn is_least(
  vocabulary: Vocabulary,
  tags: [Text],
  reading: Reading,
  given: Chains,
  found: Chains,
) -> Bool {
  is_complete(vocabulary, tags, reading, found)
    and is_within(given, found)
    and is_unavoidable(vocabulary, tags, reading, given, found)
}

// `found` is the smallest set that leaves nothing out. It's the only one that the guesses are in.
pub spec fn is_all_possible(
  vocabulary: Vocabulary,
  tags: [Text],
  certain: Chains,
  suggested: Chains,
  found: Chains,
) -> Bool {
  leaves_nothing_out(vocabulary, tags, certain, suggested, found) and every other: Chains {
    if leaves_nothing_out(vocabulary, tags, certain, suggested, other) { is_within(found, other) }
  }
}

pub spec fn leaves_nothing_out(
  vocabulary: Vocabulary,
  tags: [Text],
  certain: Chains,
  suggested: Chains,
  found: Chains,
) -> Bool {
  is_complete(vocabulary, tags, :remaining(certain, suggested), found)
    and is_within(certain, found)
    and every tag: Text {
      if is_guessed(vocabulary, tags, certain, suggested, tag) { found.has(tag) }
    }
}

pub spec fn is_guessed(
  vocabulary: Vocabulary,
  tags: [Text],
  certain: Chains,
  suggested: Chains,
  tag: Str,
) -> Bool {
  any phrase: Phrase {
    is_in_story(vocabulary, tags, phrase)
      and leaves_open(vocabulary, certain, suggested, phrase, tag)
  }
}

// What a mention might mean is possible, unless it certainly means it.
pub spec fn leaves_open(
  vocabulary: Vocabulary,
  certain: Chains,
  suggested: Chains,
  phrase: Phrase,
  tag: Str,
) -> Bool {
  opaque
  if phrase.stance is not :mentioned { return might_hold(vocabulary, phrase, tag) }
  (might_hold(vocabulary, phrase, tag)
      or stands_for(vocabulary, :remaining(certain, suggested), certain, phrase, tag))
    and not stands_for(vocabulary, :settled(suggested), certain, phrase, tag)
}

// `found` is the smallest set that has all that's mentioned, and its chains are sound.
pub spec fn is_all_mentioned(
  vocabulary: Vocabulary,
  tags: [Text],
  certain: Chains,
  suggested: Chains,
  found: Chains,
) -> Bool {
  has_each_mention(vocabulary, tags, certain, suggested, found)
    and (every other: Chains {
      if has_each_mention(vocabulary, tags, certain, suggested, other) { is_within(found, other) }
    })
    and every tag, chain in found {
      is_earned(vocabulary, tags, :settled(suggested), certain, tag, chain)
    }
}

pub spec fn has_each_mention(
  vocabulary: Vocabulary,
  tags: [Text],
  certain: Chains,
  suggested: Chains,
  found: Chains,
) -> Bool {
  is_closed(vocabulary, found) and every tag: Text {
    if gives(vocabulary, tags, :mentioned, :settled(suggested), certain, tag) { found.has(tag) }
  }
}

// Nothing more follows, from the story's names or from a tag that's found.
pub spec fn is_complete(
  vocabulary: Vocabulary,
  tags: [Text],
  reading: Reading,
  found: Chains,
) -> Bool {
  is_closed(vocabulary, found) and every tag: Text {
    if gives(vocabulary, tags, :stated, reading, found, tag) { found.has(tag) }
  }
}

pub spec fn is_unavoidable(
  vocabulary: Vocabulary,
  tags: [Text],
  reading: Reading,
  given: Chains,
  found: Chains,
) -> Bool {
  every other: Chains {
    if is_complete(vocabulary, tags, reading, other) and is_within(given, other) {
      is_within(found, other)
    }
  }
}

// A name or a typed pairing with this stance stands for `tag`.
pub spec fn gives(
  vocabulary: Vocabulary,
  tags: [Text],
  stance: Stance,
  reading: Reading,
  found: Chains,
  tag: Str,
) -> Bool {
  any phrase: Phrase {
    is_in_story(vocabulary, tags, phrase)
      and phrase.stance == stance
      and stands_for(vocabulary, reading, found, phrase, tag)
  }
}

pub spec fn are_earned(
  vocabulary: Vocabulary,
  tags: [Text],
  reading: Reading,
  found: Chains,
) -> Bool {
  every tag, chain in found { is_earned(vocabulary, tags, reading, found, tag, chain) }
}

// The chain is sound, and begins with the author's wording.
pub spec fn is_earned(
  vocabulary: Vocabulary,
  tags: [Text],
  reading: Reading,
  found: Chains,
  tag: Str,
  chain: [Step],
) -> Bool {
  is_sound(vocabulary, reading, found, tag, chain) and tags.has(chain[0].from)
}

// The chain's steps join up, lead to `tag`, and are each backed by the vocabulary.
pub spec fn is_sound(
  vocabulary: Vocabulary,
  reading: Reading,
  found: Chains,
  tag: Str,
  chain: [Step],
) -> Bool {
  chain.size > 0
    and chain[chain.size - 1].to == tag
    and (every at in 1..chain.size { chain[at].from == chain[at - 1].to })
    and every step in chain { is_backed(vocabulary, reading, found, chain[0].from, step) }
}

pub spec fn is_backed(
  vocabulary: Vocabulary,
  reading: Reading,
  found: Chains,
  wording: Str,
  step: Step,
) -> Bool {
  match step.link {
    :spelling => vocabulary.sense_of(key_of(step.from)) is :standard(tag) and tag == step.to
    :synonym => vocabulary.sense_of(key_of(step.from)) is :synonym(tag) and tag == step.to
    :meaning(world) => vocabulary.sense_of(key_of(step.from)) is :ambiguous(meanings)
      and any meaning in meanings {
        meaning.world == world
          and meaning.tag == step.to
          and reading.counts(found, meanings, meaning)
      }
    :broader | :member => is_edge(vocabulary, step)
    :part | :qualifier => picks_out(vocabulary, wording, step)
    :pairing => any phrase: Phrase {
      is_phrase_in(vocabulary, wording, phrase)
        and phrase.bare() == step.from
        and pairs(vocabulary, reading, found, phrase, step.to)
    }
  }
}

// The step leads from some of the author's words to fewer of them.
pub spec fn picks_out(vocabulary: Vocabulary, wording: Str, step: Step) -> Bool {
  opaque
  any phrase: Phrase {
    is_phrase_in(vocabulary, wording, phrase)
      and if step.link is :part {
        step.from == wording and step.to == phrase.qualified()
      } else {
        step.from == phrase.qualified() and step.to == phrase.bare()
      }
  }
}
