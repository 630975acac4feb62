// Why an exact answer keeps the other promises.

part of storytags

proof fn keeps_promises(
  resolution: Resolution,
  vocabulary: Vocabulary,
  sorted: [Text],
  tags: [Text],
) {
  require resolution.is_exact(vocabulary, sorted), are_same(sorted, tags)
  claim resolution.is_exact(vocabulary, tags)
    and resolution.covers(vocabulary, tags)
    and resolution.covers_guesses(vocabulary, tags)
    and resolution.is_closed(vocabulary)
    and resolution.is_justified(vocabulary)

  prove every findings: Findings {
    if lists_open_names(resolution.ambiguous, vocabulary, sorted, findings) {
      lists_open_names(resolution.ambiguous, vocabulary, tags, findings)
    }
  }

  prove every findings: Findings {
    if resolution.is_filed_exactly(vocabulary, sorted, findings) {
      resolution.is_filed_exactly(vocabulary, tags, findings)
    }
  }

  prove every findings: Findings {
    if findings.follow_from(vocabulary, sorted) and resolution.lists(findings) {
      findings.follow_from(vocabulary, tags)
        and resolution.covers(vocabulary, tags)
        and resolution.covers_guesses(vocabulary, tags)
        and resolution.is_closed(vocabulary)
        and resolution.is_justified(vocabulary)
    }
  } by {
    follow_in_any_order(vocabulary, sorted, tags, findings)
    covering(resolution, vocabulary, tags, findings)
    closing(resolution, vocabulary, tags, findings)
    justifying(resolution, vocabulary, tags, findings)
  }
}

spec fn are_same(first: [Text], second: [Text]) -> Bool {
  (every tag in first { second.has(tag) }) and every tag in second { first.has(tag) }
}

proof fn follow_in_any_order(
  vocabulary: Vocabulary,
  first: [Text],
  second: [Text],
  findings: Findings,
) {
  require findings.follow_from(vocabulary, first), are_same(first, second)
  claim findings.follow_from(vocabulary, second)

  Findings { certain, suggested, .. } = findings
  complete_in_any_order(vocabulary, first, second, :fitting)
  complete_in_any_order(vocabulary, first, second, :settled(suggested))
  complete_in_any_order(vocabulary, first, second, :remaining(certain, suggested))
  prove every tag: Text {
    is_guessed(vocabulary, first, certain, suggested, tag)
      == is_guessed(vocabulary, second, certain, suggested, tag)
  }

  prove every found: Chains {
    has_each_mention(vocabulary, first, certain, suggested, found)
      == has_each_mention(vocabulary, second, certain, suggested, found)
  }
}

proof fn complete_in_any_order(
  vocabulary: Vocabulary,
  first: [Text],
  second: [Text],
  reading: Reading,
) {
  require are_same(first, second)
  claim every found: Chains {
    is_complete(vocabulary, first, reading, found)
      == is_complete(vocabulary, second, reading, found)
  }
}

proof fn covering(
  resolution: Resolution,
  vocabulary: Vocabulary,
  tags: [Text],
  findings: Findings,
) {
  require findings.follow_from(vocabulary, tags), resolution.lists(findings)
  claim resolution.covers(vocabulary, tags) and resolution.covers_guesses(vocabulary, tags)

  prove every phrase: Phrase {
    if is_in_story(vocabulary, tags, phrase)
        and phrase.stance is :stated
        and phrase.joined is none {
      resolution.accounts_for(vocabulary.sense_of(key_of(phrase.name.text)))
    }
  } by {
    is_found(vocabulary, tags, :settled(findings.suggested), findings.certain, phrase)
    is_found(
      vocabulary,
      tags,
      :remaining(findings.certain, findings.suggested),
      findings.possible,
      phrase,
    )
  }
}

proof fn covering_pairings(resolution: Resolution, vocabulary: Vocabulary, tags: [Text]) {
  require resolution.is_exact(vocabulary, tags)
  claim resolution.covers_pairings(vocabulary, tags)

  prove every findings: Findings {
    if findings.follow_from(vocabulary, tags) and resolution.lists(findings) {
      resolution.covers_pairings(vocabulary, tags)
    }
  } by {
    prove every phrase: Phrase {
      if is_in_story(vocabulary, tags, phrase) and phrase.stance is :stated {
        every tag: Text {
          if resolution.might_pair(vocabulary, phrase, tag) { resolution.might_have(tag) }
        }
      }
    } by {
      pairing_remains(resolution, vocabulary, findings, findings.possible, phrase)
    }
  }
}

proof fn pairing_remains(
  resolution: Resolution,
  vocabulary: Vocabulary,
  findings: Findings,
  found: Chains,
  phrase: Phrase,
) {
  require resolution.lists(findings), is_within(findings.certain, findings.suggested)

  spec reading = Reading.remaining(findings.certain, findings.suggested)
  claim every tag: Text {
    if resolution.might_pair(vocabulary, phrase, tag) {
      pairs(vocabulary, reading, found, phrase, tag)
    }
  }
}

proof fn covering_qualified(resolution: Resolution, vocabulary: Vocabulary, tags: [Text]) {
  require resolution.is_exact(vocabulary, tags)
  claim resolution.covers_qualified(vocabulary, tags)

  prove every findings: Findings {
    if findings.follow_from(vocabulary, tags) and resolution.lists(findings) {
      resolution.covers_qualified(vocabulary, tags)
    }
  } by {
    prove every phrase: Phrase {
      if is_in_story(vocabulary, tags, phrase) and phrase.stance is :mentioned | :guessed {
        every tag: Text {
          if resolution.might_stand_for(vocabulary, phrase, tag) { resolution.touches(tag) }
        }
      }
    } by {
      is_touched(resolution, vocabulary, tags, findings, phrase)
    }
  }
}

proof fn is_touched(
  resolution: Resolution,
  vocabulary: Vocabulary,
  tags: [Text],
  findings: Findings,
  phrase: Phrase,
) {
  require findings.follow_from(vocabulary, tags), resolution.lists(findings)
  require is_in_story(vocabulary, tags, phrase), phrase.stance is :mentioned | :guessed
  claim every tag: Text {
    if resolution.might_stand_for(vocabulary, phrase, tag) { resolution.touches(tag) }
  }

  Findings { certain, suggested, .. } = findings
  remaining = Reading.remaining(certain, suggested)
  pairing_remains(resolution, vocabulary, findings, certain, phrase)

  stands_for_more(vocabulary, remaining, certain, :all, Chains())
  prove every tag: Text {
    if stands_for(vocabulary, remaining, certain, phrase, tag) {
      leaves_open(vocabulary, certain, suggested, phrase, tag)
        or (phrase.stance is :mentioned
          and stands_for(vocabulary, :settled(suggested), certain, phrase, tag))
    }
  }
}

proof fn closing(resolution: Resolution, vocabulary: Vocabulary, tags: [Text], findings: Findings) {
  require findings.follow_from(vocabulary, tags), resolution.lists(findings)
  claim resolution.is_closed(vocabulary)
}

proof fn justifying(
  resolution: Resolution,
  vocabulary: Vocabulary,
  tags: [Text],
  findings: Findings,
) {
  require findings.follow_from(vocabulary, tags), resolution.lists(findings)
  claim resolution.is_justified(vocabulary)

  prove every each in resolution.implied { resolution.justifies(vocabulary, each) } by {
    earned_is_justified(resolution, vocabulary, tags, findings, each)
  }

  prove every each in resolution.mentioned { resolution.justifies(vocabulary, each) } by {
    earned_is_justified(resolution, vocabulary, tags, findings, each)
  }
}

proof fn earned_is_justified(
  resolution: Resolution,
  vocabulary: Vocabulary,
  tags: [Text],
  findings: Findings,
  each: Implied,
) {
  require every tag: Text { resolution.has(tag) == findings.certain.has(tag) }
  require is_within(findings.certain, findings.suggested)
  require is_earned(
    vocabulary,
    tags,
    :settled(findings.suggested),
    findings.certain,
    each.tag,
    each.chain,
  )
  claim resolution.justifies(vocabulary, each)

  stays_sound(
    vocabulary,
    :settled(findings.suggested),
    findings.certain,
    :all,
    Chains(),
    each.tag,
    each.chain,
  )
}
