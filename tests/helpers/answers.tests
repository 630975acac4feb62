// Asks the library what the site would, and boils its answers down for comparing.

import ../../chains { Step }
import ../../rules { Rule }
import ../../storytags { Exclusion, Resolution, exclude, exclude_allowing_mentions, resolve }
import ../../vocabulary { Vocabulary }

// The site hides a story that's filed under any of the exclusion's terms.
pub fn hides(exclusion: Exclusion, story: Resolution) -> Bool {
  exclusion.terms.any(term => story.terms.has(term))
}

// A site's rules. They're compiled for each question.
pub data Archive { rules: List<Rule> }

pub fn Archive.plus(self, more: [Rule]) -> Archive { Archive { rules: @rules + more } }

pub fn Archive.with_tags(self, tags: [Text]) -> Archive { @plus(tags.map(tag => Rule.tag(tag))) }

pub fn Archive.compile(self) -> Vocabulary { Vocabulary.compile(@rules) }

pub fn Archive.resolve(self, tags: [Text]) -> Resolution { resolve(@compile(), tags) }

pub fn Archive.exclude(self, wording: Str) -> Exclusion { exclude(@compile(), wording) }

pub fn Archive.exclude_allowing_mentions(self, wording: Str) -> Exclusion {
  exclude_allowing_mentions(@compile(), wording)
}

// A story's standard tags, without their chains.
pub data Answer { implied: List<Text> = [], possible: List<Text> = [], mentioned: List<Text> = [] }

pub fn Archive.answer(self, tags: [Text]) -> Answer {
  story = @resolve(tags)
  Answer {
    implied: story.implied.map(each => each.tag),
    possible: story.possible,
    mentioned: story.mentioned.map(each => each.tag),
  }
}

pub fn Archive.chain_to(self, tag: Str, tags: [Text]) -> List<Step> {
  story = @resolve(tags)
  found = story.implied.first_where(each => each.tag == tag) else panic("it isn't implied")
  found.chain
}

pub fn Archive.unknown(self, tags: [Text]) -> List<Text> {
  @resolve(tags).unknown.map(each => each.name)
}

// Returns each name that's still ambiguous, with the meanings that are left.
pub fn Archive.ambiguous(self, tags: [Text]) -> List<(Text, List<Text>)> {
  @resolve(tags).ambiguous.map(each => (each.name, each.meanings))
}

// What the two ways of excluding do with a story.
pub type Outcome = hidden | hidden_unless_allowed | shown

pub fn Archive.excluding(self, wording: Str, tags: [Text]) -> Outcome {
  story = @resolve(tags)
  match [@exclude(wording), @exclude_allowing_mentions(wording)].map(way => hides(way, story)) {
    [true, true] => :hidden
    [true, false] => :hidden_unless_allowed
    [false, false] => :shown
    else => panic("allowing mentions hid a story")
  }
}
