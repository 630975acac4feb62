// Finds the names and pairings in a story's tags, and looks each one up.

import ./drafts { Draft, Drafts, Quote, drafts_in }
import ./claims/names { are_read, bond_of, is_in_story, is_name_in, is_part_of }
import ./reach { Stance }
import ./rules { Bond }
import ./typed_pairings { Joined }
import ./vocabulary { Sense, Vocabulary }
import ./wording { key_of, split_at }

// Some of the author's words as they were typed, but for any qualifiers.
pub data Name { text: Text, key: Text, sense: Sense }

pub spec fn Name.is_from(self, vocabulary: Vocabulary) -> Bool {
  key_of(@text) returns _ and @key == key_of(@text) and identical(@sense, vocabulary.sense_of(@key))
}

pub spec fn are_from(vocabulary: Vocabulary, joined: Joined<Name>) -> Bool {
  every name in joined.names { name.is_from(vocabulary) }
}

// One of the story's tags, or a part of one. `wording` is the whole tag.
pub data Phrase {
  wording: Text,
  name: Name,
  joined: Joined<Name>?,
  stance: Stance = :stated,
  quote: Quote? = none,   // A tag with no qualifiers needs none.
  is_typed: Bool = true,  // A rewording isn't, so it's never listed as unknown.
}

pub fn Phrase.qualified(self) -> Str {
  if @quote is some(quote) { quote.outer } else { @name.text }
}

pub fn Phrase.bare(self) -> Str {
  if @joined is not none and @quote is some(quote) { quote.inner } else { @name.text }
}

// A guess takes every meaning of an ambiguous name, and a denial takes none.
pub fn Phrase.can_be_resolved(self) -> Bool { @joined is none and @stance is :stated | :mentioned }

pub spec fn Phrase.is_from(self, vocabulary: Vocabulary) -> Bool {
  @name.is_from(vocabulary) and if @joined is some(joined) { are_from(vocabulary, joined) }
}

// It's read just as it's written.
pub spec fn Phrase.is_plain(self, vocabulary: Vocabulary) -> Bool {
  @stance is :stated and @quote is none and is_split_of(vocabulary, @name.text, @joined)
}

pub spec fn Phrase.is_as_drafted(self, draft: Draft) -> Bool {
  @name.text == draft.text
    and @stance == draft.stance
    and @quote == draft.quote
    and if draft.joined is some(drafted) {
      @joined is some(joined)
        and joined.bond == drafted.bond
        and joined.names.size == drafted.names.size
        and every at, name in joined.names { name.text == drafted.names[at] }
    } else {
      @joined is none or @stance is :literal
    }
}

spec fn is_split_of(vocabulary: Vocabulary, text: Str, split: Joined<Name>?) -> Bool {
  joined = split else return bond_of(vocabulary, text) is none
  parts = split_at(text, joined.bond, vocabulary.compounds)
  bond_of(vocabulary, text) == joined.bond
    and joined.names.size == parts.size
    and every at in 0..parts.size {
      joined.names[at].text == parts[at] and joined.names[at].is_from(vocabulary)
    }
}

spec fn are_parts_of(vocabulary: Vocabulary, text: Str, names: [Name]) -> Bool {
  (every name in names { name.is_from(vocabulary) }) and every part: Text {
    is_part_of(vocabulary, text, part) == any name in names { name.text == part }
  }
}

// A story's tags, and the names in them.
pub data Story { tags: List<Text>, phrases: List<Phrase> }

// It has the phrases of each of the tags, and no others.
pub spec fn Story.is_from(self, vocabulary: Vocabulary) -> Bool {
  (every phrase in @phrases {
    phrase.is_from(vocabulary) and is_in_story(vocabulary, @tags, phrase)
  })
    and every phrase: Phrase {
      if is_in_story(vocabulary, @tags, phrase) { @phrases.has(phrase) }
    }
}

pub fn Story.read(vocabulary: Vocabulary, take tags: List<Text>) -> Story {
  claim result.tags == tags and result.is_from(vocabulary) and are_read(vocabulary, tags)

  Story { phrases: tags.flat_map(wording => phrases_in(vocabulary, wording)), tags }
}

pub fn phrases_in(vocabulary: Vocabulary, wording: Str) -> List<Phrase> {
  claim every phrase in result { phrase.wording == wording and phrase.is_from(vocabulary) }
  claim drafts_in(vocabulary, wording) returns _
  claim are_phrases_for(vocabulary, wording, drafts_in(vocabulary, wording), result)

  Drafts { typed, rewordings } = drafts_in(vocabulary, wording)
  phrases = if typed.is_empty() {
    plain_phrases_in(vocabulary, wording)
  } else {
    typed.map(draft => phrase_from(vocabulary, wording, draft))
  }

  phrases
    + rewordings.map(draft => Phrase { ..phrase_from(vocabulary, wording, draft), is_typed: false })
}

// They're what the author typed, and then its rewordings.
pub spec fn are_phrases_for(
  vocabulary: Vocabulary,
  wording: Str,
  drafts: Drafts,
  phrases: [Phrase],
) -> Bool {
  if drafts.rewordings.is_empty() {
    return are_phrases_of(vocabulary, wording, drafts.typed, phrases)
  }

  count = phrases.size - drafts.rewordings.size
  count >= 0
    and are_phrases_of(vocabulary, wording, drafts.typed, phrases[..count])
    and are_as_drafted(drafts.rewordings, phrases[count..])
}

// A tag with no qualifiers has a plain phrase for each name in it, and no others.
spec fn are_phrases_of(
  vocabulary: Vocabulary,
  wording: Str,
  drafts: [Draft],
  phrases: [Phrase],
) -> Bool {
  if drafts.is_empty() {
    (every phrase in phrases { phrase.is_plain(vocabulary) }) and every name: Text {
      is_name_in(vocabulary, wording, name) == any phrase in phrases { phrase.name.text == name }
    }
  } else {
    are_as_drafted(drafts, phrases)
  }
}

spec fn are_as_drafted(drafts: [Draft], phrases: [Phrase]) -> Bool {
  phrases.size == drafts.size and every at, phrase in phrases { phrase.is_as_drafted(drafts[at]) }
}

fn phrase_from(vocabulary: Vocabulary, wording: Str, draft: Draft) -> Phrase {
  claim result.wording == wording and result.is_from(vocabulary) and result.is_as_drafted(draft)

  Draft { text, stance, quote, .. } = draft
  if stance is :literal and draft.joined is none {
    return Phrase { ..phrase_of(vocabulary, text), wording, stance, quote }
  }

  joined = draft.joined.map(each => Joined {
    bond: each.bond,
    names: each.names.map(name => look_up(vocabulary, name)),
  })

  Phrase { wording, name: look_up(vocabulary, text), joined, stance, quote }
}

// Returns the whole tag, and then each of its parts once. A tag is split at "&" before "/", so that
// "A/B & C/D" is two couples.
fn plain_phrases_in(vocabulary: Vocabulary, wording: Str) -> List<Phrase> {
  claim every phrase in result { phrase.wording == wording and phrase.is_from(vocabulary) }
  claim every phrase in result { phrase.is_plain(vocabulary) }
  claim every name: Text {
    is_name_in(vocabulary, wording, name) == any phrase in result { phrase.name.text == name }
  }

  whole = phrase_of(vocabulary, wording)

  // Repeats are dropped first, since each phrase has a copy of the whole tag.
  names = once_each(names_inside(vocabulary, whole))
  [whole] + names.map(name => Phrase { wording, name, joined: name.split(vocabulary) })
}

fn names_inside(vocabulary: Vocabulary, whole: Phrase) -> List<Name> {
  proved require whole.is_plain(vocabulary)
  claim every name in result { name.is_from(vocabulary) }
  claim every text: Text {
    is_name_in(vocabulary, whole.name.text, text)
      == (text == whole.name.text or any name in result { name.text == text })
  }

  parts = names_of(whole.joined)
  prove are_parts_of(vocabulary, whole.name.text, parts)
  smaller_parts = parts.flat_map(part => part.parts(vocabulary))
  prove every name in smaller_parts { name.is_from(vocabulary) }
  prove every text: Text {
    (any name in smaller_parts { name.text == text })
      == any part in parts { is_part_of(vocabulary, part.text, text) }
  }

  parts + smaller_parts
}

fn Name.parts(self, vocabulary: Vocabulary) -> List<Name> {
  claim if @is_from(vocabulary) { are_parts_of(vocabulary, @text, result) }

  names_of(@split(vocabulary))
}

fn names_of(joined: Joined<Name>?) -> List<Name> { joined?.names else [] }

fn once_each(names: [Name]) -> List<Name> {
  claim every name in result { names.has(name) }
  claim every name in names {
    any kept in result { kept.text == name.text }
  }

  var sorted = names.sorted_by(name => name.text[..])
  sorted.dedup_by(name => name.text)
  sorted
}

// Reads a wording just as it's written, and not its parts.
pub fn phrase_of(vocabulary: Vocabulary, wording: Str) -> Phrase {
  claim result.wording == wording and result.name.text == wording
  claim result.is_from(vocabulary) and result.is_plain(vocabulary)

  name = look_up(vocabulary, wording)
  Phrase { wording, joined: name.split(vocabulary), name }
}

pub fn look_up(vocabulary: Vocabulary, text: Str) -> Name {
  claim result.text == text and result.is_from(vocabulary)

  key = key_of(text)
  Name { text, sense: vocabulary.sense_of(key), key }
}

// A name that volunteers know is never split, since "Hurt/Comfort" isn't a couple.
fn Name.split(self, vocabulary: Vocabulary) -> Joined<Name>? {
  claim if @is_from(vocabulary) { is_split_of(vocabulary, @text, result) }

  if @sense is not :unknown { return none }
  @split_by(vocabulary, :platonic) else @split_by(vocabulary, :romantic)
}

fn Name.split_by(self, vocabulary: Vocabulary, bond: Bond) -> Joined<Name>? {
  texts = split_at(@text, bond, vocabulary.compounds)
  if texts.is_empty() { return none }
  Joined { bond, names: texts.map(text => look_up(vocabulary, text)) }
}
