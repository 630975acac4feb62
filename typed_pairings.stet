// Finds the typed pairings in a tag that has qualifiers.
//
// What a typed pairing says is just its `Joined` names. A `TypedPairing` adds where it is in the
// tag, which only matters until it has been drafted.

import ./guesses { pairings_of }
import ./outlines { Group, Outline }
import ./qualifiers { combined }
import ./reach { Ends }
import ./rules { Bond }
import ./scans { Scan, Span }
import ./variants { Forms }
import ./vocabulary { Vocabulary }

// Names that the author joined with "/" or "&". There's only one in "MCD/". Each is a Text in a
// draft, and a Name once it has been looked up for a phrase.
pub data Joined<N> { bond: Bond, names: List<N> }

// Returns the declared pairings that the names can mean in any world.
pub fn pairings_meant(vocabulary: Vocabulary, joined: Joined<Text>) -> List<Text> {
  pairings_of(vocabulary, joined.bond, joined.names.map(name => name[..]))
}

pub data TypedPairing {
  joined: Joined<Text>,
  forms: List<Forms>,  // Of each of those names.
  span: Span,
  inner: Span,  // The span without the qualifiers at its very start and end.
  ends: Ends,   // What those qualifiers come to.
}

// Returns the couples, and then the list that "&" makes of the groups.
pub fn typed_pairings_in(
  vocabulary: Vocabulary,
  scan: Scan,
  outline: Outline,
) -> List<TypedPairing> {
  if outline.groups is [group] and group.sole_name() is not none { return [] }
  var couples = List<TypedPairing>(), items = List<Forms>()
  for group in outline.groups.filter(group => not group.span.is_empty()) {
    forms = group.members.map(found => Forms.of(vocabulary, scan, found.name))
    if group.sole_name() is not none {
      items.extend(forms)
    } else {
      items.push(Forms.of_couple(scan.text_without(group.span, outline.qualifiers), forms))
      if not forms.is_empty() {
        couples.push(TypedPairing.of(outline, group, :romantic, forms))
      }
    }
  }

  if outline.groups.size == 1 or outline.names.is_empty() { return couples }
  list = Group { span: scan.whole(), members: outline.members() }
  couples + [TypedPairing.of(outline, list, :platonic, items)]
}

fn TypedPairing.of(
  outline: Outline,
  group: Group,
  bond: Bond,
  take forms: List<Forms>,
) -> TypedPairing {
  Group { span, members } = group
  (first, last) = (members[0], members[members.size - 1])
  inner = Span {
    start: if first.extent.start == span.start { first.name.start } else { span.start },
    end: if last.extent.end == span.end { last.name.end } else { span.end },
  }

  names = Span {
    start: outline.names.partition_point(found => found.extent.start < span.start),
    end: outline.names.partition_point(found => found.extent.end <= span.end),
  }

  joined = Joined { bond, names: forms.map(each => each.typed()) }
  ends = Ends { effect: combined(first.before, last.after), names }
  TypedPairing { joined, forms, span, inner, ends }
}
