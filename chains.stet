// Follows the vocabulary from some standard tags to all that they imply, remembering how.

import ./vocabulary { Edge, Link, Vocabulary }

pub data Step { from: Text, link: Link, to: Text }

// A standard tag, with the steps that lead to it. The first step is from one of the story's tags,
// exactly as the author typed it.
pub data Implied { tag: Text, chain: List<Step> }

// Standard tags, each with its chain.
pub type Chains = Map<Text, List<Step>>

// Returns the tags in sorted order, each with its chain.
pub fn listed(chains: Chains) -> List<Implied> {
  claim every each in result { chains.has(each.tag) and chains[each.tag] == each.chain }
  claim every tag, _ in chains {
    any each in result { each.tag == tag }
  }

  chains.keys().sorted().map(tag => Implied { tag, chain: chains[tag] })
}

// Adds `starts` and everything that they imply. A tag that's there already keeps its chain. The
// search is breadth first, so a new one gets a chain from the nearest start.
pub fn follow(vocabulary: Vocabulary, starts: [Implied], edit chains: Chains) {
  claim every tag, _ in old chains { chains.has(tag) }
  claim every start in starts { chains.has(start.tag) }
  claim if is_closed(vocabulary, old chains) { is_closed(vocabulary, chains) }
  claim only_grew_from(vocabulary, starts, old chains, chains)
  claim every other: Chains {
    if bounds(vocabulary, starts, old chains, other) { is_within(chains, other) }
  }

  // The Map keeps its entries in order, so those from `at` on are the search's queue.
  var at = chains.size
  for start in starts {
    if not chains.has(start.tag) { chains[start.tag] = start.chain }
  }

  while at < chains.size {
    invariant is_prefix(old chains, chains) and (old chains).size <= at
    invariant only_grew_from(vocabulary, starts, old chains, chains)

    invariant if is_closed(vocabulary, old chains) {
      every done in 0..at {
        every edge in vocabulary.edges_from(chains.key_at(done)) { chains.has(edge.to) }
      }
    }

    from = copy chains.key_at(at)
    spec before = chains
    add_neighbors(vocabulary, from, edit chains)
    prove every tag, chain in chains {
      if not before.has(tag) {
        any start in starts { grew_from(vocabulary, start, tag, chain) }
      }
    } by {
      one_step_more(vocabulary, starts, from, before[from], tag, chain)
    }

    at += 1
  }
}

fn add_neighbors(vocabulary: Vocabulary, from: Text, edit chains: Chains) {
  require chains.has(from)
  claim is_prefix(old chains, chains)
  claim every edge in vocabulary.edges_from(from) { chains.has(edge.to) }
  claim every tag, chain in chains {
    (old chains).has(tag) or is_one_step_on(vocabulary, from, (old chains)[from], tag, chain)
  }

  for edge in vocabulary.edges_from(from) {
    if chains.has(edge.to) { continue }
    chains[edge.to] = chains[from] + [Step { from, link: edge.link, to: edge.to }]
  }
}

spec fn is_prefix(before: Chains, after: Chains) -> Bool {
  before.size <= after.size
    and (every at in 0..before.size { after.key_at(at) == before.key_at(at) })
    and every tag, chain in before { after.has(tag) and after[tag] == chain }
}

spec fn is_one_step_on(
  vocabulary: Vocabulary,
  from: Str,
  shorter: [Step],
  tag: Str,
  chain: [Step],
) -> Bool {
  chain.size == shorter.size + 1
    and (every at in 0..shorter.size { chain[at] == shorter[at] })
    and chain[shorter.size].from == from
    and chain[shorter.size].to == tag
    and is_edge(vocabulary, chain[shorter.size])
}

proof fn one_step_more(
  vocabulary: Vocabulary,
  starts: [Implied],
  from: Str,
  shorter: [Step],
  tag: Str,
  chain: [Step],
) {
  require is_one_step_on(vocabulary, from, shorter, tag, chain)
  claim every start in starts {
    if grew_from(vocabulary, start, from, shorter) { grew_from(vocabulary, start, tag, chain) }
  }
}

// Whatever one of these tags implies is here too.
pub spec fn is_closed(vocabulary: Vocabulary, chains: Chains) -> Bool {
  every tag, _ in chains {
    every edge in vocabulary.edges_from(tag) { chains.has(edge.to) }
  }
}

// This is about the tags alone, and not their chains.
pub spec fn is_within(smaller: Chains, larger: Chains) -> Bool {
  every tag, _ in smaller { larger.has(tag) }
}

// `other` has the tags that a search begins with, and whatever its own tags imply.
pub spec fn bounds(
  vocabulary: Vocabulary,
  starts: [Implied],
  before: Chains,
  other: Chains,
) -> Bool {
  is_closed(vocabulary, other)
    and is_within(before, other)
    and every start in starts { other.has(start.tag) }
}

pub spec fn only_grew_from(
  vocabulary: Vocabulary,
  starts: [Implied],
  before: Chains,
  after: Chains,
) -> Bool {
  every tag, chain in after {
    if before.has(tag) {
      before[tag] == chain
    } else {
      any start in starts { grew_from(vocabulary, start, tag, chain) }
    }
  }
}

// The chain is the start's, followed by edges that lead on to `tag`.
pub spec fn grew_from(vocabulary: Vocabulary, start: Implied, tag: Str, chain: [Step]) -> Bool {
  size = start.chain.size
  size <= chain.size
    and (every at in 0..size { chain[at] == start.chain[at] })
    and (every at in size..chain.size {
      is_edge(vocabulary, chain[at])
        and chain[at].from == if at == size { start.tag } else { chain[at - 1].to }
    })
    and tag == if chain.size == size { start.tag } else { chain[chain.size - 1].to }
}

pub spec fn is_edge(vocabulary: Vocabulary, step: Step) -> Bool {
  any edge in vocabulary.edges_from(step.from) { edge.link == step.link and edge.to == step.to }
}
