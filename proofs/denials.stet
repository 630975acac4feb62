// Why two stories that differ only in their denials have the same findings.

part of proved

proof fn exact_answers_agree(
  vocabulary: Vocabulary,
  tags: [Text],
  more: [Text],
  before: Resolution,
  after: Resolution,
) {
  require before.is_exact(vocabulary, tags), after.is_exact(vocabulary, more)
  require only_adds_denials(vocabulary, tags, more)
  claim is_unchanged(vocabulary, tags, more, before, after)

  prove every one: Findings {
    if one.follow_from(vocabulary, tags)
        and before.lists(one)
        and before.is_filed_exactly(vocabulary, tags, one) {
      is_unchanged(vocabulary, tags, more, before, after)
    }
  } by {
    prove every other: Findings {
      if other.follow_from(vocabulary, more)
          and after.lists(other)
          and after.is_filed_exactly(vocabulary, more, other) {
        is_unchanged(vocabulary, tags, more, before, after)
      }
    } by {
      findings_agree(vocabulary, tags, more, one, other)
      terms_agree(vocabulary, one, other)
      terms_agree(vocabulary, other, one)
      prove have_same_tags(before, after)
    }
  }
}

spec fn say_the_same(vocabulary: Vocabulary, first: [Text], second: [Text]) -> Bool {
  every phrase: Phrase {
    phrase.stance is :denied | :literal
      or is_in_story(vocabulary, first, phrase) == is_in_story(vocabulary, second, phrase)
  }
}

spec fn are_same(first: Chains, second: Chains) -> Bool {
  is_within(first, second) and is_within(second, first)
}

spec fn have_same_worlds(one: Findings, other: Findings) -> Bool {
  are_same(one.suggested, other.suggested) and are_same(one.certain, other.certain)
}

proof fn findings_agree(
  vocabulary: Vocabulary,
  first: [Text],
  second: [Text],
  one: Findings,
  other: Findings,
) {
  require say_the_same(vocabulary, first, second)
  require one.follow_from(vocabulary, first), other.follow_from(vocabulary, second)
  claim have_same_worlds(one, other)
    and are_same(one.possible, other.possible)
    and are_same(one.mentioned, other.mentioned)

  prove is_complete(vocabulary, first, :fitting, other.suggested)
  prove is_complete(vocabulary, second, :fitting, one.suggested)

  // Each set is the least of its kind, so each story's is within the other's.
  is_no_more_certain(vocabulary, first, second, one, other)
  is_no_more_certain(vocabulary, second, first, other, one)
  touches_no_more(vocabulary, first, second, one, other)
  touches_no_more(vocabulary, second, first, other, one)
}

proof fn is_no_more_certain(
  vocabulary: Vocabulary,
  first: [Text],
  second: [Text],
  one: Findings,
  other: Findings,
) {
  require say_the_same(vocabulary, first, second), are_same(one.suggested, other.suggested)
  require one.follow_from(vocabulary, first), other.follow_from(vocabulary, second)
  claim is_within(one.certain, other.certain)

  stays_complete(
    vocabulary,
    second,
    :settled(other.suggested),
    :settled(one.suggested),
    other.certain,
  )
  prove is_complete(vocabulary, first, :settled(one.suggested), other.certain)
}

proof fn touches_no_more(
  vocabulary: Vocabulary,
  first: [Text],
  second: [Text],
  one: Findings,
  other: Findings,
) {
  require say_the_same(vocabulary, first, second), have_same_worlds(one, other)
  require one.follow_from(vocabulary, first), other.follow_from(vocabulary, second)
  claim is_within(one.possible, other.possible) and is_within(one.mentioned, other.mentioned)

  Findings { certain, suggested, .. } = one
  remaining = Reading.remaining(certain, suggested)
  others_remaining = Reading.remaining(other.certain, other.suggested)
  stands_for_more(
    vocabulary,
    :settled(suggested),
    certain,
    :settled(other.suggested),
    other.certain,
  )
  prove has_each_mention(vocabulary, first, certain, suggested, other.mentioned)

  stays_complete(vocabulary, second, others_remaining, remaining, other.possible)
  stays_open(vocabulary, one, other)
  prove leaves_nothing_out(vocabulary, first, certain, suggested, other.possible)
}

proof fn stays_open(vocabulary: Vocabulary, one: Findings, other: Findings) {
  require have_same_worlds(one, other)
  claim every phrase: Phrase {
    every tag: Text {
      if leaves_open(vocabulary, one.certain, one.suggested, phrase, tag) {
        leaves_open(vocabulary, other.certain, other.suggested, phrase, tag)
      }
    }
  }

  Findings { certain, suggested, .. } = one
  others_remaining = Reading.remaining(other.certain, other.suggested)
  stands_for_more(
    vocabulary,
    :remaining(certain, suggested),
    certain,
    others_remaining,
    other.certain,
  )
  stands_for_more(
    vocabulary,
    :settled(other.suggested),
    other.certain,
    :settled(suggested),
    certain,
  )
}

proof fn terms_agree(vocabulary: Vocabulary, one: Findings, other: Findings) {
  require have_same_worlds(one, other)
  claim every phrase: Phrase {
    every term: Text {
      if is_term_of(vocabulary, one, phrase, term) { is_term_of(vocabulary, other, phrase, term) }
    }
  }

  (first, second) = (Reading.settled(one.suggested), Reading.settled(other.suggested))

  // A name that's resolved in the first story is resolved in the second.
  means_more(vocabulary, first, one.certain, second, other.certain)

  // One that isn't resolved in the first isn't in the second either.
  means_more(vocabulary, second, other.certain, first, one.certain)
  prove every name: Text {
    every key: Text {
      if is_meant_key(vocabulary, first, one.certain, name, key) {
        is_meant_key(vocabulary, second, other.certain, name, key)
      }
    }
  }
}
