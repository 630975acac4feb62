// Lemmas for the rules about more than one call.

part of proved

proof fn follows_the_path(vocabulary: Vocabulary, story: Resolution, path: [Text], at: Int) {
  require 0 <= at < path.size and is_path(vocabulary, path)
  claim if story.is_closed(vocabulary) and story.touches(path[0]) {
    story.touches(path[at]) and story.is_filed_under(path[at])
  }

  claim if story.is_closed(vocabulary) and story.might_have(path[0]) { story.might_have(path[at]) }

  if at > 0 { follows_the_path(vocabulary, story, path, at - 1) }
}

proof fn known_tag_is_stated(vocabulary: Vocabulary, tags: [Text], typed: Text) {
  require are_read(vocabulary, tags), tags.has(typed)
  require vocabulary.sense_of(key_of(typed)) is not :unknown
  claim any phrase: Phrase {
    is_in_story(vocabulary, tags, phrase)
      and phrase.stance is :stated
      and phrase.joined is none
      and phrase.name.text == typed
  }

  prove are_phrases_for(
    vocabulary,
    typed,
    drafts_in(vocabulary, typed),
    phrases_in(vocabulary, typed),
  )
  prove drafts_in(vocabulary, typed).is_empty() and is_name_in(vocabulary, typed, typed)
  prove any phrase in phrases_in(vocabulary, typed) {
    phrase.name.text == typed and phrase.is_plain(vocabulary)
  }
}

proof fn exact_answers_leave_one(
  vocabulary: Vocabulary,
  tags: [Text],
  name: Text,
  meanings: [Meaning],
  others: [Text],
  story: Resolution,
  rest: Resolution,
) {
  require story.is_exact(vocabulary, tags), rest.is_exact(vocabulary, others)
  require has_meanings(vocabulary, name, meanings), is_resolved(vocabulary, tags, story, name)
  require is_struck_out(vocabulary, tags, name, others)
  claim leaves_one(meanings, story, rest)

  prove every whole: Findings {
    if whole.follow_from(vocabulary, tags)
        and story.lists(whole)
        and lists_open_names(story.ambiguous, vocabulary, tags, whole) {
      leaves_one(meanings, story, rest)
    }
  } by {
    resolved_is_settled(vocabulary, tags, name, meanings, story, whole)
    prove every without: Findings {
      if without.follow_from(vocabulary, others) and rest.lists(without) {
        leaves_one(meanings, story, rest)
      }
    } by {
      suggests_less(vocabulary, tags, others, whole, without)
      keeps_a_world(vocabulary, tags, name, meanings, others, whole, without)
      prove is_within(without.certain, whole.suggested)
      prove any meaning in meanings { without.certain.has(meaning.world) }
    }
  }
}

spec fn has_meanings(vocabulary: Vocabulary, name: Str, meanings: [Meaning]) -> Bool {
  vocabulary.sense_of(key_of(name)) is :ambiguous(all) and all[..] == meanings
}

proof fn resolved_is_settled(
  vocabulary: Vocabulary,
  tags: [Text],
  name: Text,
  meanings: [Meaning],
  story: Resolution,
  whole: Findings,
) {
  require whole.follow_from(vocabulary, tags),
    story.lists(whole),
    lists_open_names(story.ambiguous, vocabulary, tags, whole)
  require has_meanings(vocabulary, name, meanings), is_resolved(vocabulary, tags, story, name)

  spec reading = Reading.settled(whole.suggested)
  claim any meaning in meanings {
    reading.counts(whole.certain, meanings, meaning) and whole.certain.has(meaning.tag)
  }

  prove every phrase: Phrase {
    if is_in_story(vocabulary, tags, phrase)
        and phrase.stance is :stated
        and phrase.joined is none
        and phrase.name.text == name {
      every meaning in meanings {
        if reading.counts(whole.certain, meanings, meaning) { whole.certain.has(meaning.tag) }
      }
    }
  } by {
    is_found(vocabulary, tags, reading, whole.certain, phrase)
  }

  prove every _, chain in whole.certain {
    every step in chain {
      is_backed(vocabulary, reading, whole.certain, chain[0].from, step)
    }
  }

  prove every each in story.implied {
    every step in each.chain {
      whole.certain.has(each.tag) and whole.certain[each.tag].has(step)
    }
  }

  prove every each in story.implied {
    every step in each.chain {
      if step.from == name and step.link is :meaning(_) {
        not is_unsettled(vocabulary.sense_of(key_of(name)), whole)
      }
    }
  }
}

proof fn suggests_less(
  vocabulary: Vocabulary,
  tags: [Text],
  others: [Text],
  whole: Findings,
  without: Findings,
) {
  require whole.follow_from(vocabulary, tags), without.follow_from(vocabulary, others)
  require says_no_more(vocabulary, others, tags)
  claim is_within(without.suggested, whole.suggested)

  what_is_said_is_found(vocabulary, tags, :fitting, whole.suggested)
  prove is_complete(vocabulary, others, :fitting, whole.suggested)
}

proof fn what_is_said_is_found(
  vocabulary: Vocabulary,
  tags: [Text],
  reading: Reading,
  found: Chains,
) {
  require is_complete(vocabulary, tags, reading, found)
  claim every phrase: Phrase {
    every tag: Text {
      if says(vocabulary, tags, phrase) and stands_for(vocabulary, reading, found, phrase, tag) {
        found.has(tag)
      }
    }
  }
}

// If the other tags gave none of the name's worlds, the name would add nothing to what they give.
proof fn keeps_a_world(
  vocabulary: Vocabulary,
  tags: [Text],
  name: Text,
  meanings: [Meaning],
  others: [Text],
  whole: Findings,
  without: Findings,
) {
  require whole.follow_from(vocabulary, tags), without.follow_from(vocabulary, others)
  require has_meanings(vocabulary, name, meanings), is_struck_out(vocabulary, tags, name, others)
  require is_within(without.suggested, whole.suggested)
  claim is_within(whole.certain, without.certain)
    or any meaning in meanings { without.certain.has(meaning.world) }

  if every meaning in meanings { not without.certain.has(meaning.world) } {
    reading = Reading.settled(whole.suggested)
    stays_complete(vocabulary, others, :settled(without.suggested), reading, without.certain)
    prove every phrase: Phrase {
      if involves(vocabulary, phrase, name) {
        every tag: Text {
          not stands_for(vocabulary, reading, without.certain, phrase, tag)
        }
      }
    } by {
      stands_for_nothing(vocabulary, reading, without.certain, name, meanings, phrase)
    }

    what_is_said_is_found(vocabulary, others, reading, without.certain)
    prove is_complete(vocabulary, tags, reading, without.certain)
  }
}

proof fn stands_for_nothing(
  vocabulary: Vocabulary,
  reading: Reading,
  found: Chains,
  name: Text,
  meanings: [Meaning],
  phrase: Phrase,
) {
  require has_meanings(vocabulary, name, meanings), involves(vocabulary, phrase, name)
  require every meaning in meanings { not reading.counts(found, meanings, meaning) }
  claim every tag: Text { not stands_for(vocabulary, reading, found, phrase, tag) }
}

proof fn backed_by_rules(rules: [Rule], vocabulary: Vocabulary) {
  require vocabulary.is_from(rules)
  claim every wording: Text {
    every step: Step {
      if is_backed(vocabulary, :all, Chains(), wording, step) {
        is_by_rule(rules, vocabulary, wording, step)
      }
    }
  }

  prove every name: Text {
    every tag: Text {
      if means(vocabulary, :all, Chains(), name, tag) { can_name(rules, name, tag) }
    }
  }

  prove every phrase: Phrase {
    every tag: Text {
      if pairs(vocabulary, :all, Chains(), phrase, tag) { pairs_by_rule(rules, phrase, tag) }
    }
  }
}

proof fn has_what_is_given(rules: [Rule], vocabulary: Vocabulary) {
  require every rule in rules { vocabulary.records(rule) }
  claim every key: Text {
    every tag: Text {
      if gives_name(rules, key, tag) {
        vocabulary.sense_of(key) is :standard(meant) | :synonym(meant) and meant == tag
      }
    }
  }

  claim every from: Text {
    every to: Text {
      if gives_edge(rules, from, :broader, to) or gives_edge(rules, from, :member, to) {
        any edge in vocabulary.edges_from(from) { edge.to == to }
      }
    }
  }
}
