// Lemmas on what follows from a story when more tags are found, or more meanings count.

part of inference

// Any meaning that counts in the first reading counts in the second.
pub spec fn counts_no_more(first: Reading, before: Chains, second: Reading, after: Chains) -> Bool {
  every meanings: List<Meaning> {
    every meaning in meanings {
      if first.counts(before, meanings, meaning) { second.counts(after, meanings, meaning) }
    }
  }
}

pub proof fn means_more(
  vocabulary: Vocabulary,
  first: Reading,
  before: Chains,
  second: Reading,
  after: Chains,
) {
  require counts_no_more(first, before, second, after)
  claim every name: Text {
    every tag: Text {
      if means(vocabulary, first, before, name, tag) { means(vocabulary, second, after, name, tag) }
    }
  }
}

pub proof fn pairs_more(
  vocabulary: Vocabulary,
  first: Reading,
  before: Chains,
  second: Reading,
  after: Chains,
) {
  require counts_no_more(first, before, second, after)
  claim every phrase: Phrase {
    every tag: Text {
      if pairs(vocabulary, first, before, phrase, tag) {
        pairs(vocabulary, second, after, phrase, tag)
      }
    }
  }
}

pub proof fn stands_for_more(
  vocabulary: Vocabulary,
  first: Reading,
  before: Chains,
  second: Reading,
  after: Chains,
) {
  require counts_no_more(first, before, second, after)
  claim every phrase: Phrase {
    every tag: Text {
      if stands_for(vocabulary, first, before, phrase, tag) {
        stands_for(vocabulary, second, after, phrase, tag)
      }
    }
  }
}

pub proof fn gives_more(
  vocabulary: Vocabulary,
  tags: [Text],
  first: Reading,
  before: Chains,
  second: Reading,
  after: Chains,
) {
  require counts_no_more(first, before, second, after)
  claim every tag: Text {
    if gives(vocabulary, tags, :stated, first, before, tag) {
      gives(vocabulary, tags, :stated, second, after, tag)
    }
  }

  stands_for_more(vocabulary, first, before, second, after)
}

pub proof fn is_found(
  vocabulary: Vocabulary,
  tags: [Text],
  reading: Reading,
  found: Chains,
  phrase: Phrase,
) {
  require is_complete(vocabulary, tags, reading, found), is_in_story(vocabulary, tags, phrase)
  require phrase.stance is :stated
  claim every tag: Text {
    if pairs(vocabulary, reading, found, phrase, tag) { found.has(tag) }
  }

  claim phrase.joined is not none or match vocabulary.sense_of(key_of(phrase.name.text)) {
    :standard(tag) | :synonym(tag) => found.has(tag)
    :ambiguous(meanings) => every meaning in meanings {
      if reading.counts(found, meanings, meaning) { found.has(meaning.tag) }
    }
    :unknown => true
  }
}

pub proof fn stays_complete(
  vocabulary: Vocabulary,
  tags: [Text],
  wider: Reading,
  narrower: Reading,
  found: Chains,
) {
  require is_complete(vocabulary, tags, wider, found), counts_no_more(narrower, found, wider, found)
  claim is_complete(vocabulary, tags, narrower, found)

  gives_more(vocabulary, tags, narrower, found, wider, found)
}

pub proof fn stays_sound(
  vocabulary: Vocabulary,
  first: Reading,
  before: Chains,
  second: Reading,
  after: Chains,
  tag: Str,
  chain: [Step],
) {
  require counts_no_more(first, before, second, after),
    is_sound(vocabulary, first, before, tag, chain)
  claim is_sound(vocabulary, second, after, tag, chain)

  pairs_more(vocabulary, first, before, second, after)
}

proof fn all_stay_earned(
  vocabulary: Vocabulary,
  tags: [Text],
  reading: Reading,
  starts: [Implied],
  before: Chains,
  after: Chains,
) {
  require is_within(before, after), only_grew_from(vocabulary, starts, before, after)
  require are_earned(vocabulary, tags, reading, before)
  require every start in starts {
    is_earned(vocabulary, tags, reading, before, start.tag, start.chain)
  }

  claim are_earned(vocabulary, tags, reading, after)

  prove every tag, chain in after { is_earned(vocabulary, tags, reading, after, tag, chain) } by {
    stays_earned(
      vocabulary,
      tags,
      reading,
      starts,
      before,
      after,
      tag,
      if before.has(tag) { before[tag] } else { chain },
    )
  }
}

proof fn stays_earned(
  vocabulary: Vocabulary,
  tags: [Text],
  reading: Reading,
  starts: [Implied],
  before: Chains,
  after: Chains,
  tag: Str,
  chain: [Step],
) {
  require is_within(before, after)
  require every start in starts {
    is_earned(vocabulary, tags, reading, before, start.tag, start.chain)
  }

  require is_earned(vocabulary, tags, reading, before, tag, chain)
    or any start in starts { grew_from(vocabulary, start, tag, chain) }
  claim is_earned(vocabulary, tags, reading, after, tag, chain)

  stays_sound(vocabulary, reading, before, reading, after, tag, chain)
}
