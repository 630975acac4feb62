// Finds the names and pairings in a story's tags, and looks each one up.

import ./chains { Implied, Step }
import ./rules { Bond }
import ./vocabulary { Link, Meaning, Sense, Vocabulary }
import ./wording { key_of, split_at }

// Some of the author's words, exactly as they were typed.
pub data Name { text: Text, key: Text, sense: Sense }

pub spec fn Name.is_from(self, vocabulary: Vocabulary) -> Bool {
  identical(@sense, vocabulary.sense_of(key_of(@text)))
}

// Names that the author joined with "/" or "&". There's only one in "MCD/".
pub data Joined { bond: Bond, names: List<Name> }

// One of the story's tags, or a part of one. `wording` is the whole tag.
pub data Mention { wording: Text, name: Name, joined: Joined? }

spec fn Mention.is_from(self, vocabulary: Vocabulary) -> Bool {
  @name.is_from(vocabulary)
    and if @joined is some(joined) {
      every name in joined.names { name.is_from(vocabulary) }
    } else {
      true
    }
}

pub fn mentions_in_all(vocabulary: Vocabulary, wordings: [Text]) -> List<Mention> {
  claim every wording in wordings {
    any mention in result { mention.name.text == wording }
  }

  claim every mention in result {
    wordings.has(mention.wording) and mention.name.is_from(vocabulary)
  }

  wordings.flat_map(wording => mentions_in(vocabulary, wording))
}

// Returns the whole tag, and then each of its parts once. A tag is split at "&" before "/", so that
// "A/B & C/D" is two couples.
fn mentions_in(vocabulary: Vocabulary, wording: Str) -> List<Mention> {
  claim result.size > 0 and result[0].name.text == wording
  claim every mention in result {
    mention.wording == wording and mention.name.is_from(vocabulary)
  }

  whole = mention_of(vocabulary, wording)
  parts = names_of(whole.joined)
  smaller_parts = parts.flat_map(part => names_of(part.split(vocabulary)))

  // Repeats are dropped first, since each mention has a copy of the whole tag.
  [whole] + once_each(parts + smaller_parts)
    .map(name => Mention { wording, name, joined: name.split(vocabulary) })
}

fn names_of(joined: Joined?) -> List<Name> { joined?.names else [] }

fn once_each(names: [Name]) -> List<Name> {
  var sorted = names.sorted_by(name => name.text[..])
  sorted.dedup_by(name => name.text)
  sorted
}

pub fn mention_of(vocabulary: Vocabulary, wording: Str) -> Mention {
  claim result.wording == wording and result.name.text == wording
  claim result.is_from(vocabulary)

  name = look_up(vocabulary, wording)
  Mention { wording, joined: name.split(vocabulary), name }
}

fn look_up(vocabulary: Vocabulary, text: Str) -> Name {
  claim result.text == text and result.is_from(vocabulary)

  key = key_of(text)
  Name { text, sense: vocabulary.sense_of(key), key }
}

// A name that volunteers know is never split, since "Hurt/Comfort" isn't a couple.
fn Name.split(self, vocabulary: Vocabulary) -> Joined? {
  claim if result is some(joined) {
    every name in joined.names { name.is_from(vocabulary) }
  }

  if @sense is not :unknown { return none }
  for bond in [Bond.platonic, Bond.romantic] {
    texts = split_at(@text, bond)
    if not texts.is_empty() {
      return Joined { bond, names: texts.map(text => look_up(vocabulary, text)) }
    }
  }

  none
}

// Returns the standard tags that the mention stands for. `choose` says which meanings of an
// ambiguous name count.
pub fn Mention.starts(
  self,
  vocabulary: Vocabulary,
  choose: fn([Meaning]) -> List<Meaning>,
) -> List<Implied> {
  match @name.sense {
    :standard(tag) => [@start(:spelling, tag)]
    :synonym(tag) => [@start(:synonym, tag)]
    :ambiguous(meanings) => choose(meanings).map(each => @start(:meaning(each.world), each.tag))
    :unknown => {
      joined = @joined else return []

      // "A/" isn't the pairing "A/A".
      if joined.names.size < 2 { return [] }
      places = joined.names.map(name => name.tags(choose))
      vocabulary.pairings.matching(joined.bond, places).map(tag => @start(:pairing, tag))
    }
  }
}

// Returns search terms for the words themselves, so that even a tag that no volunteer has seen can
// be excluded. Joined names also get one that's the same in any order, and for any synonyms.
pub fn Mention.wording_terms(self) -> List<Text> {
  key = @name.key
  if key.is_empty() { return [] }
  joined = @joined else return [key]
  names = joined.names.map(name => {
    if name.sense is :standard(tag) | :synonym(tag) { key_of(tag) } else { name.key }
  })

  [key, names.sorted().join(if joined.bond is :romantic { "/" } else { "&" })]
}

fn Name.tags(self, choose: fn([Meaning]) -> List<Meaning>) -> Set<Text> {
  match @sense {
    :standard(tag) | :synonym(tag) => Set.of([tag])
    :ambiguous(meanings) => Set.of(choose(meanings).map(meaning => meaning.tag))
    :unknown => Set<Text>()
  }
}

fn Mention.start(self, link: Link, tag: Str) -> Implied {
  step = Step { from: @name.text, link, to: tag }
  if @name.text == @wording { return Implied { tag, chain: [step] } }
  Implied { tag, chain: [Step { from: @wording, link: :part, to: @name.text }, step] }
}
