// Works out which standard tags a story has, and which it might have.

import ./chains { Chains, Implied, Step, follow, grew_from, is_closed, is_edge }
import ./meanings { Reading, keeps_open }
import ./mentions { Mention }
import ./names { stands_for }
import ./vocabulary { Vocabulary }
import ./wording { key_of }

// Returns all that would follow if every meaning that fits one of the story's worlds were taken.
pub fn suggested_tags(vocabulary: Vocabulary, mentions: [Mention]) -> Chains {
  proved require every mention in mentions { mention.is_from(vocabulary) }

  var found = Chains()
  loop {
    starts = mentions.flat_map(mention => mention.starts(vocabulary, :fitting, found))
    if starts.all(start => found.has(start.tag)) { return found }
    follow(vocabulary, starts, edit found)
  }
}

// Returns the tags that the story has for certain. Each round asks about every name before it adds
// any tag, so no name gains by coming first, and no chain leans on its own conclusion.
pub fn certain_tags(vocabulary: Vocabulary, mentions: [Mention], suggested: Chains) -> Chains {
  proved require every mention in mentions { mention.is_from(vocabulary) }
  claim is_closed(vocabulary, result)
  claim every mention in mentions {
    if mention.name.sense is :standard(tag) | :synonym(tag) { result.has(tag) }
  }

  claim every tag, chain in result {
    is_earned(vocabulary, mentions, result, suggested, tag, chain)
  }

  var found = Chains()
  loop {
    invariant is_closed(vocabulary, found)
    invariant every tag, chain in found {
      is_earned(vocabulary, mentions, found, suggested, tag, chain)
    }

    starts = certain_starts(vocabulary, mentions, found, suggested)
    if starts.all(start => found.has(start.tag)) { return found }
    spec before = found
    follow(vocabulary, starts, edit found)
    prove every tag, chain in found {
      is_earned(vocabulary, mentions, found, suggested, tag, chain)
    } by {
      stays_earned(vocabulary, mentions, starts, before, found, suggested, tag, chain)
    }
  }
}

fn certain_starts(
  vocabulary: Vocabulary,
  mentions: [Mention],
  found: Chains,
  suggested: Chains,
) -> List<Implied> {
  proved require every mention in mentions { mention.is_from(vocabulary) }
  claim every mention in mentions {
    if mention.name.sense is :standard(tag) | :synonym(tag) {
      any start in result { start.tag == tag }
    }
  }

  claim every start in result {
    is_earned(vocabulary, mentions, found, suggested, start.tag, start.chain)
  }

  mentions.flat_map(mention => settled_starts(vocabulary, mention, found, suggested))
}

fn settled_starts(
  vocabulary: Vocabulary,
  mention: Mention,
  found: Chains,
  suggested: Chains,
) -> List<Implied> {
  proved require mention.is_from(vocabulary)
  claim if mention.name.sense is :standard(tag) | :synonym(tag) {
    result.size == 1 and result[0].tag == tag
  }

  claim every start in result {
    is_sound(vocabulary, start.tag, start.chain) and start.chain[0].from == mention.wording
  }

  claim every start in result {
    every step in start.chain { is_no_guess(vocabulary, step, found, suggested) }
  }

  mention.starts(vocabulary, :settled(suggested), found)
}

// Returns the certain tags, and all that follows from any meaning that isn't ruled out.
pub fn possible_tags(
  vocabulary: Vocabulary,
  mentions: [Mention],
  certain: Chains,
  suggested: Chains,
) -> Chains {
  proved require every mention in mentions { mention.is_from(vocabulary) }
  claim every tag, _ in certain { result.has(tag) }
  claim if is_closed(vocabulary, certain) { is_closed(vocabulary, result) }
  claim every mention in mentions {
    if mention.name.sense is :ambiguous(all) { keeps_open(all, certain, suggested, result) }
  }

  var found = copy certain
  starts = mentions.flat_map(
    mention => mention.starts(vocabulary, :remaining(certain, suggested), certain)
  )
  prove every mention in mentions {
    if mention.name.sense is :ambiguous(all) {
      every meaning in all {
        if Reading.remaining(certain, suggested).counts(certain, all, meaning) {
          stands_for(
            vocabulary,
            :remaining(certain, suggested),
            certain,
            mention.name.text,
            meaning.tag,
          ) and any start in starts { start.tag == meaning.tag }
        }
      }
    }
  }

  follow(vocabulary, starts, edit found)
  found
}

// The chain's steps join up, lead to `tag`, and are each backed by the vocabulary.
pub spec fn is_sound(vocabulary: Vocabulary, tag: Str, chain: [Step]) -> Bool {
  chain.size > 0
    and chain[chain.size - 1].to == tag
    and (every at in 1..chain.size { chain[at].from == chain[at - 1].to })
    and every step in chain { is_backed(vocabulary, step) }
}

spec fn is_backed(vocabulary: Vocabulary, step: Step) -> Bool {
  match step.link {
    :spelling => vocabulary.sense_of(key_of(step.from)) is :standard(tag) and tag == step.to
    :synonym => vocabulary.sense_of(key_of(step.from)) is :synonym(tag) and tag == step.to
    :meaning(world) => vocabulary.sense_of(key_of(step.from)) is :ambiguous(meanings)
      and any meaning in meanings { meaning.world == world and meaning.tag == step.to }
    :broader | :member => is_edge(vocabulary, step)
    :part | :pairing => true  // Reading typed pairings is only tested.
  }
}

spec fn is_no_guess(
  vocabulary: Vocabulary,
  step: Step,
  certain: Chains,
  suggested: Chains,
) -> Bool {
  :meaning(world) = step.link else return true
  :ambiguous(meanings) = vocabulary.sense_of(key_of(step.from)) else return false
  certain.has(world) and every meaning in meanings {
    if suggested.has(meaning.world) { meaning.tag == step.to }
  }
}

// The chain is sound, begins with the author's wording, and guesses at no name.
pub spec fn is_earned(
  vocabulary: Vocabulary,
  mentions: [Mention],
  certain: Chains,
  suggested: Chains,
  tag: Str,
  chain: [Step],
) -> Bool {
  is_sound(vocabulary, tag, chain)
    and (any mention in mentions { chain[0].from == mention.wording })
    and every step in chain { is_no_guess(vocabulary, step, certain, suggested) }
}

proof fn stays_earned(
  vocabulary: Vocabulary,
  mentions: [Mention],
  starts: [Implied],
  before: Chains,
  after: Chains,
  suggested: Chains,
  tag: Str,
  chain: [Step],
) {
  require every known, _ in before { after.has(known) }
  require every start in starts {
    is_earned(vocabulary, mentions, before, suggested, start.tag, start.chain)
  }

  require is_earned(vocabulary, mentions, before, suggested, tag, chain)
    or any start in starts { grew_from(vocabulary, start, tag, chain) }
  claim is_earned(vocabulary, mentions, after, suggested, tag, chain)

  if starts.first_where(start => grew_from(vocabulary, start, tag, chain)) is some(start) {
    growth_is_sound(vocabulary, start, tag, chain)
    prove every step in chain { is_no_guess(vocabulary, step, before, suggested) }
  }
}

proof fn growth_is_sound(vocabulary: Vocabulary, start: Implied, tag: Str, chain: [Step]) {
  require is_sound(vocabulary, start.tag, start.chain), grew_from(vocabulary, start, tag, chain)
  claim is_sound(vocabulary, tag, chain) and chain[0].from == start.chain[0].from
  claim every step in chain { start.chain.has(step) or step.link is :broader | :member }
}
