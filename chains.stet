// Follows the vocabulary from some standard tags to all that they imply, remembering how.

import ./vocabulary { Link, Vocabulary }

pub data Step { from: Text, link: Link, to: Text }

// A standard tag, with the steps that lead to it. The first step is from one of the story's tags,
// exactly as the author typed it.
pub data Implied { tag: Text, chain: List<Step> }

// Standard tags, each with its chain.
pub type Chains = Map<Text, List<Step>>

// Adds `starts` and everything that they imply. A tag that's there already keeps its chain. The
// search is breadth first, so a new one gets a chain from the nearest start.
pub fn follow(vocabulary: Vocabulary, starts: [Implied], edit chains: Chains) {
  var pending = Deque<Implied>()
  for start in starts { pending.push_back(start) }
  while pending.pop_front() is some(next) {
    if chains.has(next.tag) { continue }
    for edge in vocabulary.edges_from(next.tag) {
      step = Step { from: next.tag, link: edge.link, to: edge.to }
      pending.push_back(Implied { tag: edge.to, chain: next.chain + [step] })
    }

    chains[next.tag] = next.chain
  }
}
