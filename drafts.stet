// Lists what a tag with qualifiers says: each name and typed pairing in it, with its stance.

import ./outlines { Outline, are_qualified, outlines_of }
import ./reach { Stance }
import ./rewordings { rewordings_of_outline, rewordings_of_pairing }
import ./scans { Scan }
import ./statements { Statement, statements_uncut }
import ./typed_pairings { Joined }
import ./vocabulary { Vocabulary }
import ./wording { key_of }

// A phrase that hasn't been looked up. Unless it's literal, its texts have no qualifiers.
pub data Draft { text: Text, stance: Stance, joined: Joined<Text>? = none, quote: Quote? = none }

// Some words as they were typed, with the qualifiers at their two ends and without them.
pub data Quote { outer: Text, inner: Text }

// The two lists differ in whose words they have. How sure a draft is depends only on its stance.
pub data Drafts {
  // The author's words. It's empty if no qualifier comes off, and the tag is then read as it
  // stands.
  typed: List<Draft> = [],
  // Other words that the tag might be, which even a qualifier that stays on can lead to.
  rewordings: List<Draft> = [],
}

pub spec fn Drafts.is_empty(self) -> Bool { @typed.is_empty() and @rewordings.is_empty() }

// Returns each draft once, sorted by its text.
pub fn drafts_in(vocabulary: Vocabulary, wording: Str) -> Drafts {
  claim if vocabulary.qualifiers.is_empty() or is_known(vocabulary, wording) { result.is_empty() }

  if cannot_be_qualified(vocabulary, wording) { return Drafts {} }
  loose = Scan.loose(vocabulary, wording) else return Drafts {}
  scan = loose.settled(vocabulary)
  outlines = outlines_of(vocabulary, scan)
  var all = Drafts {}
  for outline in outlines {
    statement = Statement.of(vocabulary, scan, outline)
    all.typed += nameless_groups(scan, outline) + literal_drafts(scan, outline)
    all.rewordings += rewordings_of_outline(vocabulary, loose, scan, outline, statement)
    all.add(vocabulary, statement)
  }

  for statement in statements_uncut(vocabulary, loose, scan) { all.add(vocabulary, statement) }

  Drafts {
    typed: if are_qualified(outlines) { once_each(all.typed) } else { [] },
    rewordings: once_each(all.rewordings),
  }
}

fn Drafts.add(edit self, vocabulary: Vocabulary, statement: Statement) {
  @typed.extend(statement.names)
  for (pairing, draft) in statement.pairings {
    @typed.push(draft)
    @rewordings += rewordings_of_pairing(vocabulary, pairing, draft)
  }
}

fn once_each(drafts: [Draft]) -> List<Draft> {
  Set.of(drafts).keys().sorted_by(draft => draft.text[..])
}

pub fn cannot_be_qualified(vocabulary: Vocabulary, wording: Str) -> Bool {
  vocabulary.qualifiers.is_empty() or is_known(vocabulary, wording)
}

pub fn is_known(vocabulary: Vocabulary, text: Str) -> Bool {
  vocabulary.sense_of(key_of(text)) is not :unknown
}

// A group such as "/" has no names, so it's an unknown one itself.
fn nameless_groups(scan: Scan, outline: Outline) -> List<Draft> {
  outline.groups
    .filter(group => group.members.is_empty() and not group.span.is_empty())
    .map(group => Draft { text: scan.text_of(group.span), stance: :guessed })
}

// Returns the tag, and each part that has more than labels, as a reader might exclude them.
fn literal_drafts(scan: Scan, outline: Outline) -> List<Draft> {
  groups = outline.groups.filter(group => group.members.any(found => found.effect() is not :label))
  names = outline.names.filter(found => found.effect() is not :label)

  // "Dark!Harry" is a part of "Dark!Harry/Draco", even if "Harry/Draco" is a known name.
  others = outline.qualifiers.filter(each => each.kind is not :label)
  pieces = scan.pieces().filter(piece => {
    next = others.partition_point(each => each.span.start < piece.start)
    others.get(next) is some(each) and piece.has(each.span)
  })

  labels = outline.labels
  spans = groups.map(group => group.span) + names.map(found => found.extent) + pieces
  Set.of(spans + [scan.whole()])
    .map(span => Draft { text: scan.text_without(span, labels), stance: :literal })
}
