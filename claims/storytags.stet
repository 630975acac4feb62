// What the claims on `resolve` and `exclude` mean.

part of storytags

pub spec fn Resolution.has(self, tag: Str) -> Bool {
  any each in @implied { each.tag == tag }
}

pub spec fn Resolution.might_have(self, tag: Str) -> Bool { @has(tag) or @possible.has(tag) }

pub spec fn Resolution.mentions(self, tag: Str) -> Bool {
  any each in @mentioned { each.tag == tag }
}

// The tag is in one of the three lists.
pub spec fn Resolution.touches(self, tag: Str) -> Bool { @might_have(tag) or @mentions(tag) }

// The story has a term for the subject, even if it's just as a mention.
pub spec fn Resolution.is_filed_under(self, subject: Str) -> Bool {
  has_term(@terms, :full, subject) or has_term(@terms, :mention, subject)
}

// The exclusion has the subject's terms, even the one for a mention.
pub spec fn Exclusion.rules_out(self, subject: Str) -> Bool {
  has_term(@terms, :full, subject) and has_term(@terms, :mention, subject)
}

// The answer has all that follows from the story's tags, and nothing else.
pub spec fn Resolution.is_exact(self, vocabulary: Vocabulary, tags: [Text]) -> Bool {
  any findings: Findings {
    findings.follow_from(vocabulary, tags)
      and @lists(findings)
      and lists_open_names(@ambiguous, vocabulary, tags, findings)
      and @is_filed_exactly(vocabulary, tags, findings)
  }
}

pub spec fn Resolution.lists(self, findings: Findings) -> Bool {
  (every tag: Text { @has(tag) == findings.certain.has(tag) })
    and (every tag: Text {
      @possible.has(tag) == (findings.possible.has(tag) and not @has(tag))
    })
    and (every tag: Text {
      @mentions(tag) == (findings.mentioned.has(tag) and not findings.possible.has(tag))
    })
    and (every tag, _ in findings.possible { has_term(@terms, :full, tag) })
    and (every tag, _ in findings.mentioned { has_term(@terms, :mention, tag) })
    and (every each in @mentioned { findings.mentioned.get(each.tag) == each.chain })
    and every each in @implied { findings.certain.get(each.tag) == each.chain }
}

// The list has just the names that aren't settled, each with the meanings that remain.
pub spec fn lists_open_names(
  ambiguous: [Ambiguous],
  vocabulary: Vocabulary,
  tags: [Text],
  findings: Findings,
) -> Bool {
  (every each in ambiguous {
    each.is_open(vocabulary, findings) and any phrase: Phrase {
      is_in_story(vocabulary, tags, phrase) and phrase.can_be_resolved() and each.quotes(phrase)
    }
  })
    and every phrase: Phrase {
      if is_in_story(vocabulary, tags, phrase)
          and phrase.can_be_resolved()
          and is_unsettled(vocabulary.sense_of(key_of(phrase.name.text)), findings) {
        any each in ambiguous { each.quotes(phrase) }
      }
    }
}

pub spec fn Ambiguous.quotes(self, phrase: Phrase) -> Bool {
  @wording == phrase.wording and @name == phrase.name.text
}

pub spec fn Ambiguous.is_open(self, vocabulary: Vocabulary, findings: Findings) -> Bool {
  reading = Reading.remaining(findings.certain, findings.suggested)
  is_unsettled(vocabulary.sense_of(key_of(@name)), findings) and every tag: Text {
    @meanings.has(tag) == means(vocabulary, reading, findings.certain, @name, tag)
  }
}

pub spec fn is_unsettled(sense: Sense, findings: Findings) -> Bool {
  sense is :ambiguous(meanings) and every meaning in meanings {
    not Reading.settled(findings.suggested).counts(findings.certain, meanings, meaning)
  }
}

// The story is filed under the tags that it touches, the terms of its names, and nothing else.
pub spec fn Resolution.is_filed_exactly(
  self,
  vocabulary: Vocabulary,
  tags: [Text],
  findings: Findings,
) -> Bool {
  are_terms(@terms) and every presence: Presence {
    every subject: Text {
      has_term(@terms, presence, subject)
        == (is_found_as(findings, presence, subject) or any phrase: Phrase {
          is_in_story(vocabulary, tags, phrase)
            and is_presence_of(phrase, presence)
            and is_term_of(vocabulary, findings, phrase, subject)
        })
    }
  }
}

pub spec fn is_found_as(findings: Findings, presence: Presence, tag: Str) -> Bool {
  if presence is :full { findings.possible.has(tag) } else { findings.mentioned.has(tag) }
}

pub spec fn is_presence_of(phrase: Phrase, presence: Presence) -> Bool {
  (presence is :mention) == (phrase.stance is :mentioned)
}

pub spec fn is_term_of(
  vocabulary: Vocabulary,
  findings: Findings,
  phrase: Phrase,
  term: Str,
) -> Bool {
  if phrase.stance.is_denied() { return false }
  is_wording_term(vocabulary, phrase, term)
    or is_resolved_term(vocabulary, :settled(findings.suggested), findings.certain, phrase, term)
}

// The exclusion has just the tags that the reader could mean, and the terms for what they asked.
pub spec fn Exclusion.is_exact(
  self,
  vocabulary: Vocabulary,
  asked: [Phrase],
  hides_mentions: Bool,
) -> Bool {
  (every tag: Text {
    @tags.has(tag) == any phrase in asked { excludes_tag(vocabulary, phrase, tag) }
  })
    and are_terms(@terms)
    and every subject: Text {
      has_term(@terms, :full, subject) == is_asked(vocabulary, asked, subject)
        and has_term(@terms, :mention, subject)
          == (hides_mentions and is_asked(vocabulary, asked, subject))
    }
}

// The reader typed a qualifier other than a label.
pub spec fn is_qualified(asked: [Phrase]) -> Bool {
  any phrase in asked { phrase.stance is :literal }
}

// The subject is a tag that the reader could mean, or the reader's words.
pub spec fn is_asked(vocabulary: Vocabulary, asked: [Phrase], subject: Str) -> Bool {
  any phrase in asked {
    excludes_tag(vocabulary, phrase, subject) or excludes_words(vocabulary, phrase, subject)
  }
}

pub spec fn excludes_tag(vocabulary: Vocabulary, phrase: Phrase, tag: Str) -> Bool {
  phrase.stance is :stated
    and (stands_for(vocabulary, :all, Chains(), phrase, tag) or might_be(vocabulary, phrase, tag))
}

pub spec fn excludes_words(vocabulary: Vocabulary, phrase: Phrase, term: Str) -> Bool {
  is_wording_term(vocabulary, phrase, term) or is_crowd_term(vocabulary, phrase, term)
}

// The rest say what writers and readers rely on, in terms of the answer alone.

// Each known name that the story states is accounted for, even one inside "OC/MCD".
pub spec fn Resolution.covers(self, vocabulary: Vocabulary, tags: [Text]) -> Bool {
  every phrase: Phrase {
    if is_in_story(vocabulary, tags, phrase)
        and phrase.stance is :stated
        and phrase.joined is none {
      @accounts_for(vocabulary.sense_of(key_of(phrase.name.text)))
    }
  }
}

spec fn Resolution.accounts_for(self, sense: Sense) -> Bool {
  match sense {
    :standard(tag) | :synonym(tag) => @has(tag)
    // A meaning is only ruled out if the story isn't in its world, and is in another meaning's.
    :ambiguous(meanings) => every meaning in meanings {
      @might_have(meaning.tag)
        or (not @has(meaning.world) and any other in meanings { @has(other.world) })
    }
    :unknown => true
  }
}

// The story might have each pairing that it names, in any order and by any of its members' names.
pub spec fn Resolution.covers_pairings(self, vocabulary: Vocabulary, tags: [Text]) -> Bool {
  every phrase: Phrase {
    every tag: Text {
      if is_in_story(vocabulary, tags, phrase)
          and phrase.stance is :stated
          and @might_pair(vocabulary, phrase, tag) {
        @might_have(tag)
      }
    }
  }
}

pub spec fn Resolution.might_pair(self, vocabulary: Vocabulary, phrase: Phrase, tag: Str) -> Bool {
  opaque
  Joined { bond, names } = phrase.joined else return false
  names.size >= 2 and any people: List<Text> {
    people.size == names.size
      and (every at in 0..names.size { @might_mean(vocabulary, names[at].text, people[at]) })
      and vocabulary.pairings.declares(tag, bond, people)
  }
}

// `name` is a name for `tag`, and the story's worlds don't rule that out.
pub spec fn Resolution.might_mean(self, vocabulary: Vocabulary, name: Str, tag: Str) -> Bool {
  match vocabulary.sense_of(key_of(name)) {
    :standard(meant) | :synonym(meant) => meant == tag
    :ambiguous(meanings) => any meaning in meanings {
      meaning.tag == tag
        and (@has(meaning.world) or every other in meanings { not @has(other.world) })
    }
    :unknown => false
  }
}

// The story might have each tag that one of its wordings might mean, unless it's a mention of it.
pub spec fn Resolution.covers_guesses(self, vocabulary: Vocabulary, tags: [Text]) -> Bool {
  every phrase: Phrase {
    every tag: Text {
      if is_in_story(vocabulary, tags, phrase) and might_hold(vocabulary, phrase, tag) {
        @might_have(tag) or (phrase.stance is :mentioned and @mentions(tag))
      }
    }
  }
}

// The story touches all that a mentioned or guessed name or pairing could mean.
pub spec fn Resolution.covers_qualified(self, vocabulary: Vocabulary, tags: [Text]) -> Bool {
  every phrase: Phrase {
    every tag: Text {
      if is_in_story(vocabulary, tags, phrase)
          and phrase.stance is :mentioned | :guessed
          and @might_stand_for(vocabulary, phrase, tag) {
        @touches(tag)
      }
    }
  }
}

pub spec fn Resolution.might_stand_for(
  self,
  vocabulary: Vocabulary,
  phrase: Phrase,
  tag: Str,
) -> Bool {
  if phrase.joined is none {
    @might_mean(vocabulary, phrase.name.text, tag)
  } else {
    @might_pair(vocabulary, phrase, tag)
  }
}

// The story has whatever its tags imply, and is filed under all that it touches.
pub spec fn Resolution.is_closed(self, vocabulary: Vocabulary) -> Bool {
  every tag: Text {
    if @touches(tag) {
      @is_filed_under(tag) and every edge in vocabulary.edges_from(tag) {
        if @has(tag) {
          @has(edge.to)
        } else if @might_have(tag) {
          @might_have(edge.to)
        } else {
          @touches(edge.to)
        }
      }
    }
  }
}

// Every implied or mentioned tag has a sound chain, in which no name is guessed at.
pub spec fn Resolution.is_justified(self, vocabulary: Vocabulary) -> Bool {
  (every each in @implied { @justifies(vocabulary, each) })
    and every each in @mentioned { @justifies(vocabulary, each) }
}

spec fn Resolution.justifies(self, vocabulary: Vocabulary, each: Implied) -> Bool {
  is_sound(vocabulary, :all, Chains(), each.tag, each.chain)
    and every step in each.chain { @leaves_one_meaning(vocabulary, step) }
}

// If the step resolves a name, the story is in that meaning's world, and in no rival's.
spec fn Resolution.leaves_one_meaning(self, vocabulary: Vocabulary, step: Step) -> Bool {
  :meaning(world) = step.link else return true
  :ambiguous(meanings) = vocabulary.sense_of(key_of(step.from)) else return false
  @has(world) and every meaning in meanings {
    if @has(meaning.world) { meaning.tag == step.to }
  }
}

// Wherever the answer quotes a whole tag, it's one of the author's, byte for byte.
pub spec fn Resolution.quotes(self, tags: [Text]) -> Bool {
  (every each in @implied { each.chain.size > 0 and tags.has(each.chain[0].from) })
    and (every each in @mentioned { each.chain.size > 0 and tags.has(each.chain[0].from) })
    and (every each in @ambiguous { tags.has(each.wording) })
    and every each in @unknown { tags.has(each.wording) }
}

spec fn begin_with(chains: Chains, tags: [Text]) -> Bool {
  every _, chain in chains { chain.size > 0 and tags.has(chain[0].from) }
}
