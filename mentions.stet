// Finds the names in a story's tags, and looks each one up.

import ./chains { Implied, Step }
import ./vocabulary { Link, Sense, Vocabulary }

// A name in one of the story's tags. `wording` is the whole tag, as it was typed.
pub data Mention { wording: Text, name: Text, sense: Sense }

pub fn mentions_in(vocabulary: Vocabulary, wording: Str) -> List<Mention> {
  [Mention { wording, name: wording, sense: vocabulary.sense_of(wording) }]
}

// Returns the standard tags that the name stands for.
pub fn Mention.starts(self) -> List<Implied> {
  match @sense {
    :standard(tag) => [@start(:spelling, tag)]
    :synonym(tag) => [@start(:synonym, tag)]
    :unknown => []
  }
}

fn Mention.start(self, link: Link, tag: Str) -> Implied {
  Implied { tag, chain: [Step { from: @name, link, to: tag }] }
}
