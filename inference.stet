// Works out which standard tags a story has, and which it might have.

part claims/inference, proofs/inference

import ./chains {
  Chains, Implied, Step, follow, grew_from, is_closed, is_edge, is_within, only_grew_from,
}
import ./guesses { guesses_in, might_hold }
import ./meanings { Reading }
import ./phrases { Phrase, Story }
import ./claims/names { is_in_story, is_phrase_in, means, pairs, stands_for }
import ./reach { Stance }
import ./senses { Start, starts_of, tags_of }
import ./vocabulary { Meaning, Vocabulary }
import ./wording { key_of }

// Only certain and mentioned tags are explained, so the others' chains lack their beginnings.
pub data Findings {
  // All that would follow if every meaning that fits one of the story's worlds were taken.
  suggested: Chains,
  // The tags that the story has for certain.
  certain: Chains,
  // The certain tags, and all that follows from a guess or from any meaning that isn't ruled out.
  possible: Chains,
  // All that follows from the names that are mentioned. They're no world for any name.
  mentioned: Chains,
}

pub fn infer(vocabulary: Vocabulary, story: Story) -> Findings {
  proved require story.is_from(vocabulary)
  claim result.follow_from(vocabulary, story.tags)

  suggested = deduce(vocabulary, story, :fitting)
  certain = deduce(vocabulary, story, :settled(suggested))
  proof stays_complete(vocabulary, story.tags, :fitting, :settled(suggested), suggested)
  possible = possible_tags(vocabulary, story, certain, suggested)
  mentioned = mentioned_tags(vocabulary, story, certain, suggested)
  Findings { suggested, certain, possible, mentioned }
}

// Each round asks about every name before it adds any tag, so no name gains by coming first, and no
// chain leans on its own conclusion.
fn deduce(vocabulary: Vocabulary, story: Story, reading: Reading) -> Chains {
  proved require story.is_from(vocabulary)
  claim is_least(vocabulary, story.tags, reading, Chains(), result)
  claim if reading is :settled(_) { are_earned(vocabulary, story.tags, reading, result) }

  var found = Chains()
  loop {
    // Nothing is found that a complete answer could do without.
    invariant is_unavoidable(vocabulary, story.tags, reading, Chains(), found)

    // A certain tag's chain stays sound as more is found.
    invariant if reading is :settled(_) { are_earned(vocabulary, story.tags, reading, found) }

    starts = starts_in(vocabulary, story, :stated, reading, found)
    if starts.all(start => found.has(start.tag)) { return found }
    spec before = found
    follow(vocabulary, starts, edit found)
    prove if reading is :settled(_) { are_earned(vocabulary, story.tags, reading, found) } by {
      all_stay_earned(vocabulary, story.tags, reading, starts, before, found)
    }

    prove every other: Chains {
      if is_complete(vocabulary, story.tags, reading, other) { is_within(found, other) }
    } by {
      gives_more(vocabulary, story.tags, reading, before, reading, other)
    }
  }
}

// One round is enough here, since what remains doesn't depend on what's found.
fn possible_tags(
  vocabulary: Vocabulary,
  story: Story,
  certain: Chains,
  suggested: Chains,
) -> Chains {
  proved require story.is_from(vocabulary) and is_closed(vocabulary, certain)
  claim is_all_possible(vocabulary, story.tags, certain, suggested, result)

  reading = Reading.remaining(certain, suggested)
  var found = copy certain
  starts = starts_in(vocabulary, story, :stated, reading, certain)
    + guessed_starts(vocabulary, story, certain, suggested)
  follow(vocabulary, starts, edit found)
  proof gives_more(vocabulary, story.tags, reading, found, reading, certain)
  prove every other: Chains {
    if leaves_nothing_out(vocabulary, story.tags, certain, suggested, other) {
      is_within(found, other)
    }
  } by {
    gives_more(vocabulary, story.tags, reading, certain, reading, other)
  }

  found
}

fn guessed_starts(
  vocabulary: Vocabulary,
  story: Story,
  certain: Chains,
  suggested: Chains,
) -> List<Implied> {
  proved require story.is_from(vocabulary)
  claim every tag: Text {
    (any start in result { start.tag == tag })
      == is_guessed(vocabulary, story.tags, certain, suggested, tag)
  }

  guesses = story.phrases.flat_map(phrase => left_open(vocabulary, phrase, certain, suggested))
  prove every tag in guesses {
    any phrase in story.phrases { leaves_open(vocabulary, certain, suggested, phrase, tag) }
  }

  prove every phrase in story.phrases {
    every tag: Text {
      if leaves_open(vocabulary, certain, suggested, phrase, tag) { guesses.has(tag) }
    }
  }

  guesses.map(tag => Implied { tag, chain: [] })
}

fn left_open(
  vocabulary: Vocabulary,
  phrase: Phrase,
  certain: Chains,
  suggested: Chains,
) -> List<Text> {
  proved require phrase.is_from(vocabulary)
  claim every tag: Text {
    result.has(tag) == leaves_open(vocabulary, certain, suggested, phrase, tag)
  }

  guesses = guesses_in(vocabulary, phrase)
  if phrase.stance is not :mentioned { return guesses }
  settled = tags_of(vocabulary, phrase, :settled(suggested), certain)
  remaining = tags_of(vocabulary, phrase, :remaining(certain, suggested), certain)
  (guesses + remaining).filter(tag => not settled.has(tag))
}

fn mentioned_tags(
  vocabulary: Vocabulary,
  story: Story,
  certain: Chains,
  suggested: Chains,
) -> Chains {
  proved require story.is_from(vocabulary)
  claim is_all_mentioned(vocabulary, story.tags, certain, suggested, result)

  starts = starts_in(vocabulary, story, :mentioned, :settled(suggested), certain)
  var found = Chains()
  follow(vocabulary, starts, edit found)
  prove every tag, chain in found {
    is_earned(vocabulary, story.tags, :settled(suggested), certain, tag, chain)
  } by {
    stays_earned(vocabulary, story.tags, :settled(suggested), starts, certain, certain, tag, chain)
  }

  found
}

fn starts_in(
  vocabulary: Vocabulary,
  story: Story,
  stance: Stance,
  reading: Reading,
  found: Chains,
) -> List<Implied> {
  proved require story.is_from(vocabulary)
  claim every start in result {
    gives(vocabulary, story.tags, stance, reading, found, start.tag)
  }

  claim every tag: Text {
    if gives(vocabulary, story.tags, stance, reading, found, tag) {
      any start in result { start.tag == tag }
    }
  }

  claim if reading is :settled(_) {
    every start in result {
      is_earned(vocabulary, story.tags, reading, found, start.tag, start.chain)
    }
  }

  starts = story.phrases.flat_map(phrase => {
    if phrase.stance == stance {
      earned_starts(vocabulary, phrase, reading, found)
    } else {
      List<Implied>()
    }
  })

  prove every phrase in story.phrases {
    every tag: Text {
      if phrase.stance == stance and stands_for(vocabulary, reading, found, phrase, tag) {
        any start in starts { start.tag == tag }
      }
    }
  }

  starts
}

fn earned_starts(
  vocabulary: Vocabulary,
  phrase: Phrase,
  reading: Reading,
  found: Chains,
) -> List<Implied> {
  proved require phrase.is_from(vocabulary) and is_phrase_in(vocabulary, phrase.wording, phrase)
  claim every tag: Text {
    (any start in result { start.tag == tag })
      == stands_for(vocabulary, reading, found, phrase, tag)
  }

  claim if reading is :settled(_) {
    every start in result {
      is_sound(vocabulary, reading, found, start.tag, start.chain)
        and start.chain[0].from == phrase.wording
    }
  }

  // Each chain has a copy of the author's tag, so one is only made if the answer could use it.
  var starts = starts_of(vocabulary, phrase, reading, found)
  if reading is not :settled(_) {
    return starts.map(start => Implied { tag: start.tag, chain: [] })
  }

  starts.dedup_by(start => start.tag)
  prove every start in starts {
    every step: Step {
      if step.from == phrase.bare() and step.link == start.link and step.to == start.tag {
        is_backed(vocabulary, reading, found, phrase.wording, step)
      }
    }
  }

  starts.map(start => explain(phrase, start))
}

// Returns the start with its chain, which begins with the whole tag.
fn explain(phrase: Phrase, start: Start) -> Implied {
  Start { link, tag } = start
  var chain = List<Step>()
  if phrase.wording != phrase.qualified() {
    chain.push(Step { from: phrase.wording, link: :part, to: phrase.qualified() })
  }

  if phrase.qualified() != phrase.bare() {
    chain.push(Step { from: phrase.qualified(), link: :qualifier, to: phrase.bare() })
  }

  chain.push(Step { from: phrase.bare(), link, to: tag })
  Implied { tag, chain }
}
