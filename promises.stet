// What the claims on `resolve` mean, and the lemmas that prove them.

part of storytags

pub spec fn Resolution.has(self, tag: Str) -> Bool {
  any each in @implied { each.tag == tag }
}

pub spec fn Resolution.might_have(self, tag: Str) -> Bool { @has(tag) or @possible.has(tag) }

// Each of the story's tags that the vocabulary knows is accounted for.
pub spec fn Resolution.covers(self, vocabulary: Vocabulary, tags: [Text]) -> Bool {
  every wording in tags { @accounts_for(vocabulary.sense_of(key_of(wording))) }
}

spec fn Resolution.accounts_for(self, sense: Sense) -> Bool {
  match sense {
    :standard(tag) | :synonym(tag) => @has(tag)
    // A meaning is only ruled out if the story isn't in its world, and is in another meaning's.
    :ambiguous(meanings) => every meaning in meanings {
      @might_have(meaning.tag)
        or (not @has(meaning.world) and any other in meanings { @has(other.world) })
    }
    :unknown => true
  }
}

// The story has whatever its tags imply, and is filed under all that it might have.
pub spec fn Resolution.is_closed(self, vocabulary: Vocabulary) -> Bool {
  every tag: Text {
    if @might_have(tag) {
      @terms.has(tag) and every edge in vocabulary.edges_from(tag) {
        if @has(tag) { @has(edge.to) } else { @might_have(edge.to) }
      }
    }
  }
}

// Every implied tag has a sound chain, in which no name is guessed at.
pub spec fn Resolution.is_justified(self, vocabulary: Vocabulary) -> Bool {
  every each in @implied {
    is_sound(vocabulary, each.tag, each.chain)
      and every step in each.chain { @leaves_one_meaning(vocabulary, step) }
  }
}

// If the step resolves a name, the story is in that meaning's world, and in no rival's.
spec fn Resolution.leaves_one_meaning(self, vocabulary: Vocabulary, step: Step) -> Bool {
  :meaning(world) = step.link else return true
  :ambiguous(meanings) = vocabulary.sense_of(key_of(step.from)) else return false
  @has(world) and every meaning in meanings {
    if @has(meaning.world) { meaning.tag == step.to }
  }
}

// Wherever the answer quotes a whole tag, it's one of the author's, byte for byte.
pub spec fn Resolution.quotes(self, tags: [Text]) -> Bool {
  (every each in @implied { each.chain.size > 0 and tags.has(each.chain[0].from) })
    and (every each in @ambiguous { tags.has(each.wording) })
    and every each in @unknown { tags.has(each.wording) }
}

spec fn Resolution.lists(self, certain: Chains, possible: Chains) -> Bool {
  (every tag: Text { @has(tag) == certain.has(tag) })
    and (every tag: Text { @might_have(tag) == possible.has(tag) })
    and (every tag, _ in possible { @terms.has(tag) })
    and every each in @implied { certain.has(each.tag) and certain[each.tag] == each.chain }
}

proof fn covering(
  resolution: Resolution,
  vocabulary: Vocabulary,
  tags: [Text],
  mentions: [Mention],
  certain: Chains,
  suggested: Chains,
  possible: Chains,
) {
  require resolution.lists(certain, possible), every tag, _ in certain { suggested.has(tag) }
  require every wording in tags {
    any mention in mentions { mention.name.text == wording }
  }

  require every mention in mentions { mention.name.is_from(vocabulary) }
  require every mention in mentions {
    if mention.name.sense is :standard(tag) | :synonym(tag) { certain.has(tag) }
  }

  require every mention in mentions {
    if mention.name.sense is :ambiguous(all) { keeps_open(all, certain, suggested, possible) }
  }

  claim resolution.covers(vocabulary, tags)
}

proof fn justifying(
  resolution: Resolution,
  vocabulary: Vocabulary,
  tags: [Text],
  mentions: [Mention],
  certain: Chains,
  suggested: Chains,
  possible: Chains,
) {
  require resolution.lists(certain, possible), every tag, _ in certain { suggested.has(tag) }
  require every tag, chain in certain {
    is_earned(vocabulary, mentions, certain, suggested, tag, chain)
  }

  require every mention in mentions { tags.has(mention.wording) }
  claim resolution.is_justified(vocabulary)
  claim every each in resolution.implied { each.chain.size > 0 and tags.has(each.chain[0].from) }

  prove every each in resolution.implied {
    is_earned(vocabulary, mentions, certain, suggested, each.tag, each.chain)
  }
}
