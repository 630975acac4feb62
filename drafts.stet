// Lists what a tag with qualifiers says: each name and typed pairing in it, with its stance.

import ./attempts { Walk }
import ./disguises { names_in_any_order, names_in_own_order }
import ./name_indexes { no_compounds }
import ./outlines { Group, Outline, are_qualified, outlines_of }
import ./reach { Stance, stances_of }
import ./rules { Bond }
import ./senses { meanings_of }
import ./scans { Found, Scan, Span, Uncut }
import ./typed_pairings { Joined, TypedPairing, pairings_meant, typed_pairings_in }
import ./variants { other_pairings, pairings_unlisted, written }
import ./vocabulary { Vocabulary }
import ./wording { key_of, split_at }

// A phrase that hasn't been looked up. Unless it's literal, its texts have no qualifiers.
pub data Draft { text: Text, stance: Stance, joined: Joined<Text>? = none, quote: Quote? = none }

// Some words as they were typed, with the qualifiers at their two ends and without them.
pub data Quote { outer: Text, inner: Text }

// What a tag says, which is empty if no qualifier comes off it, and what else it might mean. Even a
// qualifier that's part of a known name, and so stays on, can lead to a guess.
pub data Drafts { said: List<Draft> = [], guesses: List<Draft> = [] }

pub spec fn Drafts.is_empty(self) -> Bool { @said.is_empty() and @guesses.is_empty() }

// Returns each draft once, sorted by its text.
pub fn drafts_in(vocabulary: Vocabulary, wording: Str) -> Drafts {
  claim if vocabulary.qualifiers.is_empty() or is_known(vocabulary, wording) { result.is_empty() }

  if cannot_be_qualified(vocabulary, wording) { return Drafts {} }
  loose = Scan.loose(vocabulary, wording) else return Drafts {}
  scan = loose.settled(vocabulary)
  outlines = outlines_of(vocabulary, scan)
  all = outlines.map(outline => drafts_of(vocabulary, loose, scan, outline))
    + loose.uncut(vocabulary, scan).flat_map(uncut => {
      outlines_of(vocabulary, uncut.scan).map(outline => drafts_uncut(vocabulary, uncut, outline))
    })

  Drafts {
    said: if are_qualified(outlines) { once_each(all.flat_map(each => each.said)) } else { [] },
    guesses: once_each(all.flat_map(each => each.guesses)),
  }
}

fn once_each(drafts: [Draft]) -> List<Draft> {
  Set.of(drafts).keys().sorted_by(draft => draft.text[..])
}

pub fn cannot_be_qualified(vocabulary: Vocabulary, wording: Str) -> Bool {
  vocabulary.qualifiers.is_empty() or is_known(vocabulary, wording)
}

pub fn is_known(vocabulary: Vocabulary, text: Str) -> Bool {
  vocabulary.sense_of(key_of(text)) is not :unknown
}

// The draft of each of an outline's names, and of each of its joins.
data Statement { names: List<Draft>, joins: List<TypedPairing>, pairings: List<Draft> }

fn Statement.of(vocabulary: Vocabulary, scan: Scan, outline: Outline) -> Statement {
  joins = typed_pairings_in(vocabulary, scan, outline)
  declared = joins.filter(join => {
    join.ends.effect.reaches() and not pairings_meant(vocabulary, join.joined).is_empty()
  })

  stances = stances_of(outline.names, declared.map(join => join.ends))
  names = List.filled_by(stances.size, at => {
    Found { name, extent, .. } = outline.names[at]
    Draft { text: scan.text_of(name), stance: stances[at], quote: quote_of(scan, extent, name) }
  })

  pairings = joins.map(join => Draft {
    text: scan.text_without(join.span, outline.qualifiers),
    stance: join.ends.stance(outline.names, stances),
    joined: join.joined,
    quote: quote_of(scan, join.span, join.inner),
  })

  Statement { names, joins, pairings }
}

// Returns just what's said of the names that a qualifier would cut, and of their pairings.
fn drafts_uncut(vocabulary: Vocabulary, uncut: Uncut, outline: Outline) -> Drafts {
  Statement { names, joins, pairings } = Statement.of(vocabulary, uncut.scan, outline)
  is_cut = outline.names.map(found => uncut.names.has(found.name))
  var drafts = Drafts {}
  for at, name in names {
    if is_cut[at] { drafts.said.push(name) }
  }

  for at, join in joins {
    if not is_cut[join.ends.names.start..join.ends.names.end].has(true) { continue }
    drafts.said.push(pairings[at])
    drafts.guesses.extend(pairings_varied(vocabulary, join, pairings[at]))
  }

  drafts
}

fn drafts_of(vocabulary: Vocabulary, loose: Scan, scan: Scan, outline: Outline) -> Drafts {
  Statement { names, joins, pairings } = Statement.of(vocabulary, scan, outline)

  // A group such as "/" has no names, so it's an unknown one itself.
  strays = outline.groups
    .filter(group => group.members.is_empty() and not group.span.is_empty())
    .map(group => Draft { text: scan.text_of(group.span), stance: :guessed })
  said = names
    + pairings
    + strays
    + outline.groups.flat_map(group => pairings_swallowed(vocabulary, scan, outline, group))
    + literal_drafts(scan, outline)
  var guesses = names_disguised(vocabulary, loose, outline, joins, pairings)
  for at, join in joins {
    guesses.extend(pairings_varied(vocabulary, join, pairings[at]))
  }

  Drafts { said, guesses }
}

// Returns the tag, and each part that has more than labels, as a reader might exclude them.
fn literal_drafts(scan: Scan, outline: Outline) -> List<Draft> {
  groups = outline.groups.filter(group => group.members.any(found => found.effect() is not :label))
  names = outline.names.filter(found => found.effect() is not :label)

  // "Dark!Harry" is a part of "Dark!Harry/Draco", even if "Harry/Draco" is a known name.
  others = outline.qualifiers.filter(each => each.kind is not :label)
  pieces = scan.pieces().filter(piece => {
    next = others.partition_point(each => each.span.start < piece.start)
    others.get(next) is some(each) and piece.has(each.span)
  })

  labels = outline.labels
  spans = groups.map(group => group.span) + names.map(found => found.extent) + pieces
  Set.of(spans + [scan.whole()])
    .map(span => Draft { text: scan.text_without(span, labels), stance: :literal })
}

fn quote_of(scan: Scan, outer: Span, inner: Span) -> Quote {
  typed: Text = if outer == scan.whole() { scan.wording } else { scan.text_of(outer) }
  Quote { outer: typed, inner: if inner == outer { typed } else { scan.text_of(inner) } }
}

// Returns a guess at each pairing that has another name in place of its variant, as "Harry/Draco"
// has for "Dark!Harry/Draco".
fn pairings_varied(vocabulary: Vocabulary, join: TypedPairing, typed: Draft) -> List<Draft> {
  if typed.stance is :denied { return [] }
  Joined { bond, names } = join.joined
  var guesses = other_pairings(vocabulary, bond, join.forms, typed.stance.is_denied())
    .map(mix => Draft {
      text: written(bond, mix),
      stance: :guessed,
      joined: Joined { bond, names: mix },
    })

  for tag in pairings_unlisted(vocabulary, bond, join.forms) {
    if not pairings_meant(vocabulary, join.joined).has(tag) { guesses.push(guess_at(tag)) }
  }

  // In "Dark!Y/N/B", the known name "Dark!Y" takes no place, but keeps its words in the text.
  if bond is :romantic and join.ends.names.end - join.ends.names.start > names.size {
    guesses.push(Draft { ..typed, text: written(bond, names) })
  }

  guesses
}

// Returns a guess at each known name that the outline's bare text wouldn't show. `pairings` has the
// draft of each join.
fn names_disguised(
  vocabulary: Vocabulary,
  loose: Scan,
  outline: Outline,
  joins: [TypedPairing],
  pairings: [Draft],
) -> List<Draft> {
  walk = Walk.of(vocabulary, loose, outline) else return []
  var mentions = Map<(Span, Bond), Draft>()
  for at, join in joins {
    if pairings[at].stance is :mentioned { mentions[(join.span, join.joined.bond)] = pairings[at] }
  }

  stretches =
    outline.groups.map(group => (group.span, Bond.romantic)) + [(loose.whole(), Bond.platonic)]
  reordered = stretches.flat_map(((span, bond)) => {
    names_in_any_order(walk, span, bond).map(text => guess_at(text, mentions.get((span, bond))))
  })

  reordered + names_in_own_order(walk).map(text => guess_at(text))
}

// As another wording of a mentioned pairing, a guess leaves out what the mention certainly means.
fn guess_at(text: Text, mention: Draft? = none) -> Draft {
  if mention is some(draft) { Draft { ..draft, text } } else { Draft { text, stance: :guessed } }
}

// If "Dark!Harry" and "Harry/Draco" are both known, "Dark!Harry/Draco" isn't split. Returns a guess
// at any other declared pairing that such a group gives when it's cut at every sign.
fn pairings_swallowed(
  vocabulary: Vocabulary,
  scan: Scan,
  outline: Outline,
  group: Group,
) -> List<Draft> {
  name = scan.text_of(group.sole_name() else return [])
  text = scan.text_without(group.span, outline.qualifiers)
  if text == name { return [] }
  meant = meanings_of(vocabulary, name)
  Bond.all
    .map(bond => Joined { bond, names: split_at(text, bond, no_compounds).map(part => copy part) })
    .filter(joined => pairings_meant(vocabulary, joined).any(tag => not meant.has(tag)))
    .map(joined => Draft { text, stance: :guessed, joined })
}
