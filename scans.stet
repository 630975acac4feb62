// Finds the qualifiers in a tag, and the names that they can leave.
//
// A position here is a count of atoms. Qualifiers are followed inward from each end of the tag and
// from each sign, once for the whole tag, so that thousands in a row cost little.

import ./atoms { Atoms, is_in_a_word }
import ./qualifiers { Effect, Qualifiers, combined, effect_of }
import ./rules { Bond, Kind, Side }
import ./vocabulary { Vocabulary }
import ./wording { signs_in }

pub data Span { start: Int, end: Int }

pub fn Span.has(self, other: Span) -> Bool { @start <= other.start and other.end <= @end }

pub fn Span.is_empty(self) -> Bool { @start == @end }

// `edge` is at one of its two ends.
pub fn Span.without(self, edge: Span) -> Span {
  if edge.start == @start {
    Span { ..self, start: edge.end }
  } else {
    Span { ..self, end: edge.start }
  }
}

// A name, its `extent` with its qualifiers, and what those on each side come to.
pub data Found { name: Span, extent: Span, before: Effect, after: Effect }

pub fn Found.effect(self) -> Effect { combined(@before, @after) }

pub data Qualifier { span: Span, side: Side, kind: Kind }

// The qualifiers that lead to a position from `origin`. The last is of `kind`, from `previous`.
data Path { origin: Int, previous: Int, kind: Kind = :label, effect: Effect = :label }

pub type Scan {
  pub readonly wording: Text,
  pub readonly atoms: Atoms,
  ignored: List<(Side, Text)> = [],  // Qualifiers to take as undeclared, by their keys.
  starts: List<Path?> = [],          // For each position where a name can start.
  ends: List<Path?> = [],
}

// Returns none if no qualifier fits anywhere.
pub fn Scan.of(vocabulary: Vocabulary, wording: Str) -> Scan? {
  (try Scan.loose(vocabulary, wording)).settled(vocabulary)
}

// A loose scan keeps every sign, even one in a qualifier, so it has all that could be a name.
pub fn Scan.loose(vocabulary: Vocabulary, wording: Str) -> Scan? {
  scan = Scan.ignoring(vocabulary, wording, [])
  if has_a_qualifier(scan.starts) or has_a_qualifier(scan.ends) { scan } else { none }
}

fn Scan.ignoring(vocabulary: Vocabulary, wording: Str, take ignored: List<(Side, Text)>) -> Scan {
  var scan = Scan { wording, atoms: Atoms.of(wording), ignored }
  scan.uncover_signs(vocabulary.qualifiers)
  scan.follow(vocabulary.qualifiers, _ => true)
  scan
}

// Returns a loose scan without the signs that belong to its qualifiers.
pub fn Scan.settled(self, vocabulary: Vocabulary) -> Scan {
  // A qualifier can't take a sign by cutting a known name, as "w/" would in "B/W/Angst".
  kept = Set.of(
    @known_names(vocabulary)
      .filter(found => not @is_cut_in_a_longer_tag(vocabulary, found.name))
      .flat_map(found => @signs_in(found.name))
  )

  var scan = self
  scan.follow(vocabulary.qualifiers, sign => not kept.has(sign))
  scan.forget_signs_in_qualifiers()
  scan.follow(vocabulary.qualifiers, _ => false)
  scan
}

// Some known names that qualifiers cut, and the settled scan as if those weren't declared.
pub data Uncut { names: Set<Span>, scan: Scan }

// Returns the known names that a loose scan loses as it's settled, because a qualifier takes a sign
// and just some of their words. "Mentioned/Implied" does that to "Implied Character Death".
pub fn Scan.uncut(self, vocabulary: Vocabulary, settled: Scan) -> List<Uncut> {
  if @pieces() == settled.pieces() { return [] }
  signed =
    @all_qualifiers(vocabulary.qualifiers).filter(each => not @signs_in(each.span).is_empty())
  kept = Set.of(settled.known_names(vocabulary).map(found => found.name))
  var lost = Map<List<(Side, Text)>, Set<Span>>()
  for name in @known_names(vocabulary).map(found => found.name).filter(name => not kept.has(name)) {
    first =
      signed.partition_point(each => each.span.start < name.start - vocabulary.qualifiers.longest)
    last = signed.partition_point(each => each.span.start < name.end)
    cutters = signed[first..last]
      .filter(
        each => each.span.end > name.start and not each.span.has(name) and not name.has(each.span)
      )
      .map(each => (each.side, copy @key_of(each.span)))
    if not cutters.is_empty() { lost.get_or_insert(cutters, Set()).add(name) }
  }

  lost.map((cutters, names) => {
    Uncut { names, scan: Scan.ignoring(vocabulary, @wording, cutters).settled(vocabulary) }
  })
}

fn has_a_qualifier(paths: [Path?]) -> Bool {
  any at in 0..paths.size { paths[at] is some(path) and path.origin != at }
}

// A qualifier's own parenthesis hides no sign in its name, as it would in "(Harry/Draco)".
fn Scan.uncover_signs(edit self, qualifiers: Qualifiers) {
  for piece in @pieces() {
    name = @stripped(qualifiers, piece)
    if name == piece { continue }
    start = @atoms.all[name.start].start
    for (offset, bond) in signs_in(@text_of(name)) {
      at = @atoms.all.partition_point(atom => atom.start < start + offset)
      @atoms.all[at].sign = bond
    }
  }
}

// `can_take_signs` says whether the qualifiers that begin beside a sign may have others in them.
fn Scan.follow(edit self, qualifiers: Qualifiers, can_take_signs: fn(Int) -> Bool) {
  pieces = @pieces()
  starts = pieces.reversed().map(piece => piece.start)
  @starts = @paths_from(starts, qualifiers, :before, origin => can_take_signs(origin - 1))
  @ends = @paths_from(pieces.map(piece => piece.end), qualifiers, :after, can_take_signs)
}

// The search is depth first from the last origin, so a position keeps the path that starts furthest
// out, and that takes the longest qualifier at each step.
fn Scan.paths_from(
  self,
  origins: [Int],
  qualifiers: Qualifiers,
  side: Side,
  can_take_signs: fn(Int) -> Bool,
) -> List<Path?> {
  var paths: List<Path?> = List.filled(@atoms.all.size + 1, none)
  var waiting = origins.map(at => (at, Path { origin: at, previous: at }))
  while waiting.pop() is some((at, path)) {
    if paths[at] is not none { continue }
    paths[at] = path
    for (span, kind) in @qualifiers_at(qualifiers, side, at) {
      if not can_take_signs(path.origin) and not @signs_in(span).is_empty() { break }
      next = if side is :before { span.end } else { span.start }
      effect = combined(path.effect, effect_of(kind))
      waiting.push((next, Path { ..path, previous: at, kind, effect }))
    }
  }

  paths
}

// Returns each qualifier whose outer end is `at`, shortest first.
fn Scan.qualifiers_at(self, qualifiers: Qualifiers, side: Side, at: Int) -> List<(Span, Kind)> {
  var found = List<(Span, Kind)>(), span = Span { start: at, end: at }
  loop {
    if side is :before { span.end += 1 } else { span.start -= 1 }
    if not @whole().has(span) or @key_of(span).size > qualifiers.longest { return found }
    kind = qualifiers.kind_of(side, @key_of(span)) else continue
    if not @ignored.any(((its_side, key)) => its_side == side and key == @key_of(span)) {
      found.push((span, kind))
    }
  }
}

// Returns each qualifier that fits, even those that overlap, sorted by where they start.
pub fn Scan.all_qualifiers(self, qualifiers: Qualifiers) -> List<Qualifier> {
  var all = List<Qualifier>()
  for side in Side.all {
    paths = if side is :before { @starts } else { @ends }
    for at, path in paths {
      if path is none { continue }
      for (span, kind) in @qualifiers_at(qualifiers, side, at) {
        all.push(Qualifier { span, side, kind })
      }
    }
  }

  all.sorted_by(qualifier => qualifier.span.start)
}

// A wording that leaves no name isn't a qualifier, so its signs still split the tag.
fn Scan.forget_signs_in_qualifiers(edit self) {
  pieces = @pieces()
  var reach = @atoms.all.size
  for piece in reverse pieces {
    for path in @starts[piece.start..piece.end] { reach = min(reach, path?.origin else reach) }
    if reach < piece.start { @atoms.all[piece.start - 1].sign = none }
  }

  reach = 0
  for piece in pieces {
    for path in @ends[piece.start + 1..piece.end + 1] {
      reach = max(reach, path?.origin else reach)
    }

    if reach > piece.end { @atoms.all[piece.end].sign = none }
  }
}

pub fn Scan.whole(self) -> Span { Span { start: 0, end: @atoms.all.size } }

pub fn Scan.key_of(self, span: Span) -> Str {
  if span.is_empty() { "" } else { @atoms.key_between(span.start, span.end) }
}

// Returns a span as it was typed.
pub fn Scan.text_of(self, span: Span) -> Str {
  @wording[@atoms.all[span.start].start..@atoms.all[span.end - 1].end]
}

pub fn Scan.sign_at(self, at: Int) -> Bond? { @atoms.all[at].sign }

pub fn Scan.signs_in(self, span: Span) -> List<Int> {
  List
    .filled_by(span.end - span.start, at => span.start + at)
    .filter(at => @sign_at(at) is not none)
}

// Returns the stretches between the signs, even the blank ones.
pub fn Scan.pieces(self) -> List<Span> {
  var pieces = List<Span>(), start = 0
  for end in @signs_in(@whole()) + [@atoms.all.size] {
    pieces.push(Span { start, end })
    start = end + 1
  }

  pieces
}

// Returns each known name that the qualifiers can leave, sorted by its start and then its end.
pub fn Scan.known_names(self, vocabulary: Vocabulary) -> List<Found> {
  ends = List.filled_by(@ends.size, at => at).filter(at => @ends[at] is not none)
  var names = List<Found>()
  for start in 0..@atoms.all.size {
    if @starts[start] is none { continue }
    for end in ends[ends.partition_point(end => end <= start)..] {
      key = @atoms.key_between(start, end)
      if key.size > vocabulary.longest_key { break }
      if vocabulary.sense_of(key) is not :unknown { names.push(@found_at(Span { start, end })) }
    }
  }

  names
}

// Returns whether a known name is a pairing's, and has a sign in it.
pub fn Scan.is_cut_in_a_longer_tag(self, vocabulary: Vocabulary, name: Span) -> Bool {
  not @signs_in(name).is_empty() and vocabulary.can_be_pairing(vocabulary.sense_of(@key_of(name)))
}

// Returns what's left of a piece once all the qualifiers that fit are removed, longest first.
pub fn Scan.stripped(self, qualifiers: Qualifiers, piece: Span) -> Span {
  var name = piece
  loop {
    fits = @qualifiers_on(qualifiers, name)
    (longest, _) = fits.min_by(((span, _)) => -@key_of(span).char_count()) else return name
    name = name.without(longest)
  }
}

// Returns the qualifiers at the two ends of a name that leave some of it.
pub fn Scan.qualifiers_on(self, qualifiers: Qualifiers, name: Span) -> List<(Span, Kind)> {
  (
    @qualifiers_at(qualifiers, :before, name.start) + @qualifiers_at(qualifiers, :after, name.end)
  ).filter(((span, _)) => name.has(span) and span != name)
}

pub fn Scan.found_at(self, name: Span) -> Found {
  before = @starts[name.start] else panic("only qualifiers come before a name")
  after = @ends[name.end] else panic("only qualifiers come after a name")
  extent = Span { start: before.origin, end: after.origin }
  Found { name, extent, before: before.effect, after: after.effect }
}

pub fn Scan.qualifiers_of(self, name: Span) -> List<Qualifier> {
  var found = List<Qualifier>(), at = name.start
  while @starts[at] is some(path) and path.origin != at {
    span = Span { start: path.previous, end: at }
    found.push(Qualifier { span, side: :before, kind: path.kind })
    at = path.previous
  }

  at = name.end
  while @ends[at] is some(path) and path.origin != at {
    span = Span { start: at, end: path.previous }
    found.push(Qualifier { span, side: :after, kind: path.kind })
    at = path.previous
  }

  found
}

// Returns a span as it was typed, without some qualifiers or the spaces between each and its name.
// `omitted` is sorted by where they start.
pub fn Scan.text_without(self, span: Span, omitted: [Qualifier]) -> Text {
  atoms = @atoms.all
  var text = "", at = atoms[span.start].start
  for each in omitted[omitted.partition_point(other => other.span.start < span.start)..] {
    Span { start, end } = each.span
    if start >= span.end { break }
    (from, to) = match each.side {
      :before => (atoms[start].start, atoms[end].start)
      :after => (atoms[start - 1].end, atoms[end - 1].end)
    }

    if at < from { add_apart(edit text, @wording[at..from]) }
    at = max(at, to)
  }

  last = atoms[span.end - 1]
  if at < last.end { add_apart(edit text, @wording[at..last.end]) }
  text
}

// Two words that only a qualifier kept apart get a space.
pub fn add_apart(edit text: Text, more: Str) {
  would_meet = text.last_bytes(4).char_list().last() is some(last)
    and is_in_a_word(last)
    and more.first_bytes(4).char_list().first() is some(first)
    and is_in_a_word(first)
  if would_meet { text.push(' ') }
  text.add(more)
}
