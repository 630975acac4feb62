// Lists the other wordings that a tag with qualifiers might be, which its author didn't type.
//
// A new kind of guess belongs here if finding it takes the tag's qualifiers, as one more function
// in `rewordings_of_outline` or `rewordings_of_pairing`. If a name's bare words are enough, it
// belongs in guesses.stet, which is asked about every phrase, including these.

import ./attempts { Walk }
import ./disguises { names_in_any_order, names_in_own_order }
import ./drafts { Draft }
import ./name_indexes { no_compounds }
import ./outlines { Group, Outline }
import ./rules { Bond }
import ./scans { Scan, Span }
import ./senses { meanings_of }
import ./statements { Statement }
import ./typed_pairings { Joined, TypedPairing, pairings_meant }
import ./variants { other_pairings, pairings_unlisted, written }
import ./vocabulary { Vocabulary }
import ./wording { split_at }

// A rewording is one of these two. It's usually a guess, so all that it can mean is only possible.
fn guess_at(text: Text, joined: Joined<Text>? = none) -> Draft {
  Draft { text, stance: :guessed, joined }
}

// Or else it's a typed pairing in other words, and keeps that pairing's names and stance.
fn in_other_words(pairing: Draft, text: Text) -> Draft { Draft { ..pairing, text } }

// Returns the known names and declared pairings that an outline hides.
pub fn rewordings_of_outline(
  vocabulary: Vocabulary,
  loose: Scan,
  scan: Scan,
  outline: Outline,
  statement: Statement,
) -> List<Draft> {
  swallowed = outline.groups.flat_map(group => pairings_swallowed(vocabulary, scan, outline, group))
  walk = Walk.of(vocabulary, loose, outline) else return swallowed
  swallowed
    + names_reordered(walk, statement)
    + names_in_own_order(walk).map(text => guess_at(text))
}

// If "Dark!Harry" and "Harry/Draco" are both known, "Dark!Harry/Draco" isn't split. Returns a guess
// at any other declared pairing that such a group gives when it's cut at every sign.
fn pairings_swallowed(
  vocabulary: Vocabulary,
  scan: Scan,
  outline: Outline,
  group: Group,
) -> List<Draft> {
  name = scan.text_of(group.sole_name() else return [])
  text = scan.text_without(group.span, outline.qualifiers)
  if text == name { return [] }
  meant = meanings_of(vocabulary, name)
  Bond.all
    .map(bond => Joined { bond, names: split_at(text, bond, no_compounds).map(part => copy part) })
    .filter(joined => pairings_meant(vocabulary, joined).any(tag => not meant.has(tag)))
    .map(joined => guess_at(text, joined))
}

// Returns each known name whose parts a group or the whole tag has. If that stretch is a mentioned
// pairing, a plain guess would make even what the mention certainly means possible.
fn names_reordered(walk: Walk, statement: Statement) -> List<Draft> {
  var mentions = Map<(Span, Bond), Draft>()
  for (pairing, draft) in statement.pairings {
    if draft.stance is :mentioned { mentions[(pairing.span, pairing.joined.bond)] = draft }
  }

  stretches = walk.outline.groups.map(group => (group.span, Bond.romantic))
    + [(walk.loose.whole(), Bond.platonic)]
  stretches.flat_map(((span, bond)) => {
    names_in_any_order(walk, span, bond).map(text => {
      if mentions.get((span, bond)) is some(draft) {
        in_other_words(draft, text)
      } else {
        guess_at(text)
      }
    })
  })
}

// Returns the other pairings that a typed one might be. One whose names are all denied has none.
pub fn rewordings_of_pairing(
  vocabulary: Vocabulary,
  pairing: TypedPairing,
  draft: Draft,
) -> List<Draft> {
  if draft.stance is :denied { return [] }
  pairings_varied(vocabulary, pairing, draft.stance.is_denied()) + members_alone(pairing, draft)
}

// Returns a guess at each pairing that has another name in place of its variant, as "Harry/Draco"
// has for "Dark!Harry/Draco".
fn pairings_varied(vocabulary: Vocabulary, pairing: TypedPairing, is_denied: Bool) -> List<Draft> {
  bond = pairing.joined.bond
  listed = other_pairings(vocabulary, bond, pairing.forms, is_denied)
    .map(names => guess_at(written(bond, names), Joined { bond, names }))
  unlisted = pairings_unlisted(vocabulary, bond, pairing.forms)
    .filter(tag => not pairings_meant(vocabulary, pairing.joined).has(tag))
  listed + unlisted.map(tag => guess_at(tag))
}

// In "Dark!Y/N/B", the known name "Dark!Y" is no member, but keeps its words in the draft's text.
// Returns such a pairing as just its members, "Y/N/B", so that it's filed and guessed at as that.
fn members_alone(pairing: TypedPairing, draft: Draft) -> List<Draft> {
  Joined { bond, names } = pairing.joined
  name_count = pairing.ends.names.end - pairing.ends.names.start
  if bond is :platonic or name_count <= names.size { return [] }
  [in_other_words(draft, written(bond, names))]
}
