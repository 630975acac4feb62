// Finds the names in a story's tags, and looks each one up.

import ./chains { Implied, Step }
import ./vocabulary { Link, Meaning, Sense, Vocabulary }

// A name in one of the story's tags. `wording` is the whole tag, as it was typed.
pub data Mention { wording: Text, name: Text, sense: Sense }

pub fn mentions_in(vocabulary: Vocabulary, wording: Str) -> List<Mention> {
  [Mention { wording, name: wording, sense: vocabulary.sense_of(wording) }]
}

// Returns the standard tags that the name stands for. If it's ambiguous, `choose` says which of its
// meanings count.
pub fn Mention.starts(self, choose: fn([Meaning]) -> List<Meaning>) -> List<Implied> {
  match @sense {
    :standard(tag) => [@start(:spelling, tag)]
    :synonym(tag) => [@start(:synonym, tag)]
    :ambiguous(meanings) => choose(meanings).map(each => @start(:meaning(each.world), each.tag))
    :unknown => []
  }
}

fn Mention.start(self, link: Link, tag: Str) -> Implied {
  Implied { tag, chain: [Step { from: @name, link, to: tag }] }
}
