// Lists what a tag with qualifiers says: each name and typed pairing in it, with its stance.

import ./attempts { Walk }
import ./disguises { names_in_any_order, names_in_own_order }
import ./name_indexes { no_compounds }
import ./outlines { Group, Outline, are_qualified, outlines_of }
import ./reach { Stance }
import ./rules { Bond }
import ./senses { meanings_of }
import ./scans { Scan, Span }
import ./statements { Statement, statements_uncut }
import ./typed_pairings { Joined, TypedPairing, pairings_meant }
import ./variants { other_pairings, pairings_unlisted, written }
import ./vocabulary { Vocabulary }
import ./wording { key_of, split_at }

// A phrase that hasn't been looked up. Unless it's literal, its texts have no qualifiers.
pub data Draft { text: Text, stance: Stance, joined: Joined<Text>? = none, quote: Quote? = none }

// Some words as they were typed, with the qualifiers at their two ends and without them.
pub data Quote { outer: Text, inner: Text }

// What a tag says, which is empty if no qualifier comes off it, and what else it might mean. Even a
// qualifier that's part of a known name, and so stays on, can lead to a guess.
pub data Drafts { said: List<Draft> = [], guesses: List<Draft> = [] }

pub spec fn Drafts.is_empty(self) -> Bool { @said.is_empty() and @guesses.is_empty() }

// Returns each draft once, sorted by its text.
pub fn drafts_in(vocabulary: Vocabulary, wording: Str) -> Drafts {
  claim if vocabulary.qualifiers.is_empty() or is_known(vocabulary, wording) { result.is_empty() }

  if cannot_be_qualified(vocabulary, wording) { return Drafts {} }
  loose = Scan.loose(vocabulary, wording) else return Drafts {}
  scan = loose.settled(vocabulary)
  outlines = outlines_of(vocabulary, scan)
  var all = Drafts {}
  for outline in outlines {
    statement = Statement.of(vocabulary, scan, outline)
    all.said += nameless_groups(scan, outline) + literal_drafts(scan, outline)
    all.said += outline.groups.flat_map(
      group => pairings_swallowed(vocabulary, scan, outline, group)
    )
    all.guesses += names_disguised(vocabulary, loose, outline, statement)
    all.add(vocabulary, statement)
  }

  for statement in statements_uncut(vocabulary, loose, scan) { all.add(vocabulary, statement) }

  Drafts {
    said: if are_qualified(outlines) { once_each(all.said) } else { [] },
    guesses: once_each(all.guesses),
  }
}

fn Drafts.add(edit self, vocabulary: Vocabulary, statement: Statement) {
  @said.extend(statement.names)
  for (pairing, draft) in statement.pairings {
    @said.push(draft)
    @guesses += pairings_varied(vocabulary, pairing, draft)
  }
}

fn once_each(drafts: [Draft]) -> List<Draft> {
  Set.of(drafts).keys().sorted_by(draft => draft.text[..])
}

pub fn cannot_be_qualified(vocabulary: Vocabulary, wording: Str) -> Bool {
  vocabulary.qualifiers.is_empty() or is_known(vocabulary, wording)
}

pub fn is_known(vocabulary: Vocabulary, text: Str) -> Bool {
  vocabulary.sense_of(key_of(text)) is not :unknown
}

// A group such as "/" has no names, so it's an unknown one itself.
fn nameless_groups(scan: Scan, outline: Outline) -> List<Draft> {
  outline.groups
    .filter(group => group.members.is_empty() and not group.span.is_empty())
    .map(group => Draft { text: scan.text_of(group.span), stance: :guessed })
}

// Returns the tag, and each part that has more than labels, as a reader might exclude them.
fn literal_drafts(scan: Scan, outline: Outline) -> List<Draft> {
  groups = outline.groups.filter(group => group.members.any(found => found.effect() is not :label))
  names = outline.names.filter(found => found.effect() is not :label)

  // "Dark!Harry" is a part of "Dark!Harry/Draco", even if "Harry/Draco" is a known name.
  others = outline.qualifiers.filter(each => each.kind is not :label)
  pieces = scan.pieces().filter(piece => {
    next = others.partition_point(each => each.span.start < piece.start)
    others.get(next) is some(each) and piece.has(each.span)
  })

  labels = outline.labels
  spans = groups.map(group => group.span) + names.map(found => found.extent) + pieces
  Set.of(spans + [scan.whole()])
    .map(span => Draft { text: scan.text_without(span, labels), stance: :literal })
}

// Returns a guess at each pairing that has another name in place of its variant, as "Harry/Draco"
// has for "Dark!Harry/Draco".
fn pairings_varied(vocabulary: Vocabulary, pairing: TypedPairing, typed: Draft) -> List<Draft> {
  if typed.stance is :denied { return [] }
  Joined { bond, names } = pairing.joined
  var guesses = other_pairings(vocabulary, bond, pairing.forms, typed.stance.is_denied())
    .map(mix => Draft {
      text: written(bond, mix),
      stance: :guessed,
      joined: Joined { bond, names: mix },
    })

  for tag in pairings_unlisted(vocabulary, bond, pairing.forms) {
    if not pairings_meant(vocabulary, pairing.joined).has(tag) { guesses.push(guess_at(tag)) }
  }

  // In "Dark!Y/N/B", the known name "Dark!Y" takes no place, but keeps its words in the text.
  if bond is :romantic and pairing.ends.names.end - pairing.ends.names.start > names.size {
    guesses.push(Draft { ..typed, text: written(bond, names) })
  }

  guesses
}

// Returns a guess at each known name that the outline's bare text wouldn't show.
fn names_disguised(
  vocabulary: Vocabulary,
  loose: Scan,
  outline: Outline,
  statement: Statement,
) -> List<Draft> {
  walk = Walk.of(vocabulary, loose, outline) else return []
  var mentions = Map<(Span, Bond), Draft>()
  for (pairing, draft) in statement.pairings {
    if draft.stance is :mentioned { mentions[(pairing.span, pairing.joined.bond)] = draft }
  }

  stretches =
    outline.groups.map(group => (group.span, Bond.romantic)) + [(loose.whole(), Bond.platonic)]
  reordered = stretches.flat_map(((span, bond)) => {
    names_in_any_order(walk, span, bond).map(text => guess_at(text, mentions.get((span, bond))))
  })

  reordered + names_in_own_order(walk).map(text => guess_at(text))
}

// As another wording of a mentioned pairing, a guess leaves out what the mention certainly means.
fn guess_at(text: Text, mention: Draft? = none) -> Draft {
  if mention is some(draft) { Draft { ..draft, text } } else { Draft { text, stance: :guessed } }
}

// If "Dark!Harry" and "Harry/Draco" are both known, "Dark!Harry/Draco" isn't split. Returns a guess
// at any other declared pairing that such a group gives when it's cut at every sign.
fn pairings_swallowed(
  vocabulary: Vocabulary,
  scan: Scan,
  outline: Outline,
  group: Group,
) -> List<Draft> {
  name = scan.text_of(group.sole_name() else return [])
  text = scan.text_without(group.span, outline.qualifiers)
  if text == name { return [] }
  meant = meanings_of(vocabulary, name)
  Bond.all
    .map(bond => Joined { bond, names: split_at(text, bond, no_compounds).map(part => copy part) })
    .filter(joined => pairings_meant(vocabulary, joined).any(tag => not meant.has(tag)))
    .map(joined => Draft { text, stance: :guessed, joined })
}
