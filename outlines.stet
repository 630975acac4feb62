// Decides which names a tag with qualifiers has, and how they're joined.

import ./scans { Found, Qualifier, Scan, Span }
import ./vocabulary { Vocabulary }

// One way to read a tag. The lists are in the order that they were typed.
pub data Outline {
  names: List<Found>,
  groups: List<Group>,
  qualifiers: List<Qualifier>,
  labels: List<Qualifier>,
}

pub fn Outline.members(self) -> List<Found> { @groups.flat_map(group => group.members) }

// The stretch from one "&" to the next, and the names that "/" joins in it.
pub data Group { span: Span, members: List<Found> }

// Returns none if a sign splits the group.
pub fn Group.sole_name(self) -> Span? {
  if @members is [found] and found.extent == @span { found.name } else { none }
}

// Two known names that overlap, as in "Young Harry Jr.", each take their turn in a pairing. That
// doubles the outlines, so beyond this many they're both members, as if they'd been joined.
const most_outlines = 8

// Returns whether a qualifier comes off any name.
pub fn are_qualified(outlines: [Outline]) -> Bool {
  outlines.any(outline => outline.names.any(found => found.name != found.extent))
}

pub fn outlines_of(vocabulary: Vocabulary, scan: Scan) -> List<Outline> {
  var choices: List<List<Found>> = [[]]
  for overlapping in names_in(vocabulary, scan).chunks_by(found => found.extent) {
    rivals = unlike(scan, overlapping)
    if rivals.size > 1 and choices.size * rivals.size <= most_outlines {
      choices = choices.flat_map(choice => rivals.map(found => choice + [found]))
    } else {
      for edit choice in choices { choice.extend(rivals) }
    }
  }

  choices.map(choice => outline_of(scan, choice))
}

// A known name such as "##" can be left in thousands of ways that come to the same.
fn unlike(scan: Scan, names: [Found]) -> List<Found> {
  Map
    .of(names, found => ((copy scan.key_of(found.name), found.before, found.after), found))
    .values()
    .sorted_by(found => found.name.start)
}

fn outline_of(scan: Scan, with_blanks: [Found]) -> Outline {
  names = with_blanks.filter(found => not found.name.is_empty())
  qualifiers = names
    .flat_map(found => scan.qualifiers_of(found.name))
    .filter(qualifier => not cuts_any(qualifier.span, names))
    .sorted_by(qualifier => qualifier.span.start)
  labels = qualifiers.filter(qualifier => qualifier.kind is :label)
  Outline { groups: groups_of(scan, with_blanks), names, qualifiers, labels }
}

fn cuts_any(span: Span, names: [Found]) -> Bool {
  next = names.partition_point(found => found.name.end <= span.start)
  names.get(next) is some(found) and found.name.start < span.end
}

// Returns the names, and an empty one for each blank piece. A pairing's own name is only kept whole
// as the whole tag or a whole group, so that "A/B/C" is three people.
fn names_in(vocabulary: Vocabulary, scan: Scan) -> List<Found> {
  known = scan.known_names(vocabulary)
  never_cut = known.filter(found => not scan.is_cut_in_a_longer_tag(vocabulary, found.name))
  groups = groups_of(scan, names_around(vocabulary, scan, never_cut))
  wholes = Set.of(groups.map(group => group.span) + [scan.whole()])
  kept = known.filter(found => {
    wholes.has(found.extent) or not scan.is_cut_in_a_longer_tag(vocabulary, found.name)
  })

  names_around(vocabulary, scan, kept)
}

// Returns the known names that aren't inside another, and what's left of each piece that has none.
fn names_around(vocabulary: Vocabulary, scan: Scan, known: [Found]) -> List<Found> {
  var outer = List<Found>()
  for found in known {
    if outer.last() is some(last) and last.name.has(found.name) { continue }
    if outer.last() is some(last) and found.name.has(last.name) { _ = outer.pop() }
    outer.push(found)
  }

  unknown = scan.pieces().filter_map(piece => {
    earlier = outer[..outer.partition_point(found => found.extent.start <= piece.start)]
    if earlier.last() is some(found) and found.extent.has(piece) { return none }
    scan.found_at(scan.stripped(vocabulary.qualifiers, piece))
  })

  (outer + unknown).sorted_by(found => found.name.start)
}

fn groups_of(scan: Scan, with_blanks: [Found]) -> List<Group> {
  var groups = List<Group>()
  for found in members_among(with_blanks) {
    continues = groups.last() is some(last)
      and (last.span.end == found.extent.end or scan.sign_at(last.span.end) == :romantic)
    if not continues { groups.push(Group { span: found.extent, members: [] }) }
    edit group = groups[groups.size - 1]
    group.span.end = found.extent.end
    if not found.name.is_empty() { group.members.push(found) }
  }

  groups
}

// A name that lies within another's qualified wording counts, but is no member of a pairing.
fn members_among(names: [Found]) -> List<Found> {
  var members = List<Found>()
  for found in names {
    while members.last() is some(last) and is_enclosed(last, found) { _ = members.pop() }
    if members.last() is some(last) and is_enclosed(found, last) { continue }
    members.push(found)
  }

  members
}

fn is_enclosed(inner: Found, outer: Found) -> Bool {
  outer.extent.has(inner.extent) and outer.extent != inner.extent
}
